test "every edge is the one between its own two ends" {
  for edge in 0..edge_count {
    (a, b) = ends(edge)
    expect edge_between(a, b) == edge and edge_between(b, a) == edge
    expect runs_north_south(edge) == (a.x == b.x)
  }
}

test "an edge on the rim has the outside on one side" {
  expect sides(edge_between(Post { x: 0, y: 0 }, Post { x: 1, y: 0 })) == (outside, 0)
  expect sides(edge_between(Post { x: 0, y: 1 }, Post { x: 0, y: 2 })) == (outside, 44)
}

test "the crawler can't step off the map or up to the road" {
  expect Post { x: 0, y: 0 }.step(:north) is none
  expect Post { x: 0, y: 0 }.step(:west) is none
  expect Post { x: 5, y: 22 }.step(:south) is none
  expect Post { x: 36, y: 3 }.step(:east) == Post { x: 37, y: 3 }
  expect Post { x: 37, y: 3 }.step(:east) is none
}
