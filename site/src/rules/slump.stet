// Sand can't stand steeper than its angle of repose, so the top of such a face runs down it.
import ./cells { Cells, Percent }
import ./grid { Plot, columns, lines, outside }
import ./sand { Sand }

// The steepest that sand can stand, in millimetres for each metre, and for each plot's diagonal.
pub const repose = 640
const diagonal_repose = 905

// Each plot sheds sand to its neighbours once, so a tall face takes several calls to settle.
pub fn slump(edit sand: Sand, cells: Cells) {
  claim sand.on_ground() == old sand.on_ground() and sand.airborne == old sand.airborne
  claim sand.at_start == old sand.at_start and sand.hauled_away == old sand.hauled_away
  claim sand.blown_in == old sand.blown_in and sand.blown_out == old sand.blown_out

  for y in 0..lines {
    for x in 0..columns {
      plot = grid.nearest_plot(x, y)
      even_out(edit sand, cells, plot, grid.place_at(x + 1, y), repose)
      even_out(edit sand, cells, plot, grid.place_at(x, y + 1), repose)
      even_out(edit sand, cells, plot, grid.place_at(x + 1, y + 1), diagonal_repose)
      even_out(edit sand, cells, plot, grid.place_at(x - 1, y + 1), diagonal_repose)
    }
  }
}

fn even_out(edit sand: Sand, cells: Cells, plot: Plot, neighbour: grid.Place, steepest: Size) {
  if neighbour == outside { return }
  fall = sand.depths[plot] - sand.depths[neighbour]
  if fall.abs() <= steepest { return }
  (high, low) = if fall > 0 { (plot, Plot(neighbour)) } else { (Plot(neighbour), plot) }
  excess = fall.abs() - held(steepest, cells.shelter(high))
  if excess > 0 { sand.shift(high, low, (excess + 1) / 2) }
}

// A cell's border holds its sand in, so sheltered ground can stand up to half as steep again.
fn held(steepest: Size, shelter: Percent) -> Int { steepest * (200 + shelter) / 200 }

pub proof fn smaller_cells_stand_as_steep(steepest: Size, small: Int, large: Int) {
  require small <= large and steepest <= diagonal_repose
  claim held(steepest, cells.protection(small))
    >= held(steepest, cells.protection(large))
    >= steepest
}
