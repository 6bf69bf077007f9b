type Along = Int where 0 <= it <= grid.lines

test "a route arrives by a shortest way" (x: Along, y: Along, to_x: Along, to_y: Along) {
  (from, to) = (Post { x, y }, Post { x: to_x, y: to_y })
  visited = posts(from, between(from, to))
  expect (visited.last() else from) == to
  expect visited.size == (x - to_x).abs() + (y - to_y).abs()
}

test "there and back goes round a rectangle" {
  (from, to) = (Post { x: 1, y: 1 }, Post { x: 2, y: 3 })
  expect between(from, to) + between(to, from) == [:south, :south, :east, :north, :north, :west]
}
