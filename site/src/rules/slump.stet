// Sand can't stand steeper than its angle of repose, so the top of such a face runs down it.
import ./cells { Cells, Percent }
import ./grid { Plot, columns, lines, outside, plot_count }
import ./sand { Sand }

// The steepest that sand can stand, in millimetres for each metre, and for each plot's diagonal.
pub const repose = 640
const diagonal_repose = 905

// How many metres two plots are apart, from west to east and from north to south.
spec fn apart(a: Plot, b: Plot) -> (Int, Int) {
  ((a % columns - b % columns).abs(), (a / columns - b / columns).abs())
}

// By how much a plot stands higher over a neighbour than its own shelter can hold. That's 0 if it
// doesn't, or if the two don't touch.
spec fn overhang(sand: Sand, cells: Cells, high: Plot, low: Plot) -> Int {
  opaque

  (across, along) = apart(high, low)
  if max(across, along) != 1 { return 0 }
  steepest = if across == along { diagonal_repose } else { repose }
  max(sand.depths[high] - sand.depths[low] - held(steepest, cells.shelter(high)), 0)
}

spec fn is_at_rest(sand: Sand, cells: Cells) -> Bool {
  every high in 0..plot_count {
    every low in 0..plot_count { overhang(sand, cells, high, low) == 0 }
  }
}

// Each plot sheds sand to its neighbours once, so a tall face takes several calls to settle.
pub fn slump(edit sand: Sand, cells: Cells) {
  claim sand.on_ground() == old sand.on_ground() and sand.airborne == old sand.airborne
  claim sand.at_start == old sand.at_start and sand.hauled_away == old sand.hauled_away
  claim sand.blown_in == old sand.blown_in and sand.blown_out == old sand.blown_out

  // Sand runs only off an overhang, and just enough of it to even that out.
  claim before Sand.shift(now, from, to, amount) {
    amount > 0 and amount == overhang(now, cells, from, to).ceil_div(2)
  }

  // Sand that its cells can hold stays put, and an overhang anywhere on the map sets some moving.
  claim if is_at_rest(old sand, cells) { identical(sand, old sand) }
  claim is_at_rest(old sand, cells) or Sand.shift called

  for y in 0..lines {
    for x in 0..columns {
      invariant if is_at_rest(old sand, cells) { identical(sand, old sand) }
      invariant Sand.shift called
        or (identical(sand, old sand) and rests_up_to(sand, cells, y * columns + x))

      plot = grid.nearest_plot(x, y)
      proof four_neighbours_suffice(old sand, cells, x, y)
      even_out(edit sand, cells, plot, grid.place_at(x + 1, y), repose)
      even_out(edit sand, cells, plot, grid.place_at(x, y + 1), repose)
      even_out(edit sand, cells, plot, grid.place_at(x + 1, y + 1), diagonal_repose)
      even_out(edit sand, cells, plot, grid.place_at(x - 1, y + 1), diagonal_repose)
    }
  }
}

spec fn rests_beside(sand: Sand, cells: Cells, plot: Plot, other: grid.Place) -> Bool {
  other == outside
    or (overhang(sand, cells, plot, other) == 0 and overhang(sand, cells, other, plot) == 0)
}

// Whether each plot before `end` is at rest beside all of its neighbours.
spec fn rests_up_to(sand: Sand, cells: Cells, end: Int) -> Bool {
  every plot in 0..min(end, plot_count) {
    every other in 0..plot_count { rests_beside(sand, cells, plot, other) }
  }
}

// A plot's other four neighbours come before it, and so have been dealt with.
proof fn four_neighbours_suffice(sand: Sand, cells: Cells, x: Int, y: Int) {
  require 0 <= x < columns and 0 <= y < lines

  spec plot = y * columns + x
  claim if rests_up_to(sand, cells, plot)
      and rests_beside(sand, cells, plot, grid.place_at(x + 1, y))
      and rests_beside(sand, cells, plot, grid.place_at(x, y + 1))
      and rests_beside(sand, cells, plot, grid.place_at(x + 1, y + 1))
      and rests_beside(sand, cells, plot, grid.place_at(x - 1, y + 1)) {
    rests_up_to(sand, cells, plot + 1)
  }
}

// The sand that `slump` leaves, for claims to name.
pub fn slumped(take sand: Sand, cells: Cells) -> Sand {
  slump(edit sand, cells)
  sand
}

fn even_out(edit sand: Sand, cells: Cells, plot: Plot, neighbour: grid.Place, steepest: Size) {
  proved require neighbour == outside or match apart(plot, neighbour) {
    (1, 0) | (0, 1) => steepest == repose
    (1, 1) => steepest == diagonal_repose
    else => false
  }

  spec was_at_rest = rests_beside(old sand, cells, plot, neighbour)
  claim if was_at_rest { identical(sand, old sand) } else { Sand.shift called }

  if neighbour == outside { return }
  fall = sand.depths[plot] - sand.depths[neighbour]
  if fall.abs() <= steepest { return }
  (high, low) = if fall > 0 { (plot, Plot(neighbour)) } else { (Plot(neighbour), plot) }
  excess = fall.abs() - held(steepest, cells.shelter(high))
  if excess > 0 { sand.shift(high, low, (excess + 1) / 2) }
}

// A cell's border holds its sand in, so sheltered ground can stand up to half as steep again.
fn held(steepest: Size, shelter: Percent) -> Int {
  claim result - steepest == steepest * shelter / 100 / 2

  steepest * (200 + shelter) / 200
}

pub proof fn smaller_cells_stand_as_steep(steepest: Size, small: Int, large: Int) {
  require small <= large and steepest <= diagonal_repose
  claim held(steepest, cells.protection(small))
    >= held(steepest, cells.protection(large))
    >= steepest
}
