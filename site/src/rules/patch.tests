import ./shapes { patch_of }
import ./trials { after_a_storm, fresh, planted }

test "a patch is ruled from its north-west post, whichever corners were picked" {
  (x, y, to_x, to_y) = each((5, 8, 10, 11), (10, 11, 5, 8), (5, 11, 10, 8), (10, 8, 5, 11))
  expect patch_of(x, y, to_x, to_y, 2).squares().map(it => (it.west, it.north, it.east, it.south))
    == [
      (5, 8, 7, 10), (7, 8, 9, 10), (9, 8, 10, 10), (5, 10, 7, 11), (7, 10, 9, 11), (9, 10, 10, 11),
    ]
}

test "a patch with no area has no squares" {
  (x, y) = each((5, 11), (9, 8), (5, 8))
  expect patch_of(5, 8, x, y, 2).squares().is_empty()
}

test "a square's posts go once round its border" (square: Square) {
  (width, height) = (square.east - square.west, square.south - square.north)
  posts = square.posts()
  walked =
    List.filled_by(posts.size, at => grid.edge_between(posts[at], posts[(at + 1) % posts.size]))
  expect walked.sorted() == shapes.box(square.west, square.north, width, height).sorted()
  expect walked.sorted() == square.border().sorted()
}

test "a square is done only while every row of its border is sound" {
  square = Square { west: 17, north: 10, east: 19, south: 12 }
  border = shapes.box(17, 10, 2, 2)
  expect square.is_done(planted(fresh(:crescent), border))
  expect not square.is_done(planted(fresh(:crescent), border[1..]))

  worn = after_a_storm(:crescent, border)
  expect worn.cells.count() == 1 and not square.is_done(worn)
}
