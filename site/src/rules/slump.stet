// Sand can't stand steeper than its angle of repose, so the top of such a face runs down it.
import ./grid { Plot, columns, lines, outside }
import ./sand { Sand }

// The steepest that sand can stand, in millimetres for each metre, and for each plot's diagonal.
pub const repose = 640
const diagonal_repose = 905

// Each plot sheds sand to its neighbours once, so a tall face takes several calls to settle.
pub fn slump(edit sand: Sand) {
  claim sand.on_ground() == old sand.on_ground() and sand.airborne == old sand.airborne

  for y in 0..lines {
    for x in 0..columns {
      plot = grid.nearest_plot(x, y)
      even_out(edit sand, plot, grid.place_at(x + 1, y), repose)
      even_out(edit sand, plot, grid.place_at(x, y + 1), repose)
      even_out(edit sand, plot, grid.place_at(x + 1, y + 1), diagonal_repose)
      even_out(edit sand, plot, grid.place_at(x - 1, y + 1), diagonal_repose)
    }
  }
}

fn even_out(edit sand: Sand, plot: Plot, neighbour: grid.Place, steepest: Size) {
  if neighbour == outside { return }
  fall = sand.depths[plot] - sand.depths[neighbour]
  if fall > steepest {
    sand.shift(plot, neighbour, (fall - steepest + 1) / 2)
  } else if -fall > steepest {
    sand.shift(neighbour, plot, (-fall - steepest + 1) / 2)
  }
}
