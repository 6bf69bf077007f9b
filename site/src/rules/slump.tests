import ./grid { place_at }
import ./shapes

test "a pillar of sand slumps into a heap that stands" {
  var sand =
    Sand(List.filled_by(plot_count, plot => if plot == place_at(9, 9) { 40_000 } else { 0 }))
  for _ in 0..200 { slump(edit sand, Cells(List.filled(grid.edge_count, false))) }
  for edge in 0..grid.edge_count {
    (a, b) = grid.sides(edge)
    if a != outside and b != outside { expect (sand.depths[a] - sand.depths[b]).abs() <= repose }
  }

  expect sand.depths[place_at(9, 9)] > 2 * repose
}

test "a cell holds a step of sand that would slump in the open" {
  step = Sand(List.filled_by(plot_count, plot => if plot == place_at(9, 9) { 900 } else { 0 }))
  border = shapes.box(9, 9, 1, 1)
  var held = copy step, open = copy step
  slump(edit held, Cells(List.filled_by(grid.edge_count, edge => border.has(edge))))
  slump(edit open, Cells(List.filled(grid.edge_count, false)))
  expect held == step and open.depths[place_at(9, 9)] < 700
}

// Whether a square cell keeps sand this deep in place, with bare ground all around it.
fn stands(side: Int, depth: Int) -> Bool {
  border = shapes.box(9, 9, side, side)
  cells = Cells(List.filled_by(grid.edge_count, edge => border.has(edge)))
  block = Sand(List.filled_by(plot_count, plot => if cells.is_open(plot) { 0 } else { depth }))
  slumped(block, cells) == block
}

test "the smaller a cell is, the higher the step that it holds" {
  (side, highest) = each((1, 960), (2, 928), (3, 832), (4, 752), (5, 678), (7, 652))
  expect stands(side, highest) and not stands(side, highest + 1)
}
