import ./grid { place_at, plot_count }

test "a pillar of sand slumps into a heap that stands" {
  var sand =
    Sand(List.filled_by(plot_count, plot => if plot == place_at(9, 9) { 40_000 } else { 0 }))
  for _ in 0..200 { slump(edit sand) }
  for edge in 0..grid.edge_count {
    (a, b) = grid.sides(edge)
    if a != outside and b != outside { expect (sand.depths[a] - sand.depths[b]).abs() <= repose }
  }

  expect sand.depths[place_at(9, 9)] > 2 * repose
}
