// How a gust moves sand. The wind crosses the map in lanes from the west. It lifts sand where it
// could carry more, as it speeds up over a dune's back, and drops it in the lee. That's all it
// takes to make a dune walk.
import ./cells { Cells, Percent }
import ./grid { Edge, Place, Plot, columns, lines, outside, plot_count }
import ./sand { Litres, Sand }

part gust

pub data Storm {
  // How many litres a lane can carry over bare, flat ground in one gust.
  strength: Litres,
  // How many litres each lane brings onto the map in one gust.
  supply: Litres,
  // How many metres the wind drifts south while it goes twelve metres east.
  veer: Int where -6 <= it <= 6 = 0,
}

// Over sand this many millimetres deep, the wind can carry twice what it can on the flat.
const doubling_depth = 700

// The calm air behind a crest reaches down by this many millimetres for each metre.
const lee_slope = 170

// What a plot catches of the sand that blows over it, in percent. Loose rows catch enough to pile
// up a ridge. With much more, a small square on a crest would do better with a gap than closed.
const road_catch = 4
const facing_row_catch = 33
const lengthwise_row_catch = 2
const best_cell_catch = 4

// What stands on a plot besides a cell. It catches a share of the passing sand, and if it's the
// road, the wind can't take that back.
pub data Snag { share: Percent = 0, is_road: Bool = false }

// A loose row that faces the wind drops sand in its lee, and one that runs along it, on both sides.
spec fn catches_on(row: Edge, plot: Plot) -> Bool {
  grid.sides(row).1 == plot or (grid.sides(row).0 == plot and not grid.runs_north_south(row))
}

// What the wind is like over one plot. `rounding` differs from gust to gust, so that a catch of
// less than a litre is neither always lost nor always made up to a whole one.
pub data Air { carried: Litres, capacity: Litres, rounding: Int where 0 <= it < 100 }

// How many litres the wind lifts from a plot.
fn lifted(air: Air, depth: Litres, shelter: Percent) -> Litres {
  claim result <= depth
  claim if shelter == 100 { result == 0 }

  felt = air.capacity * (100 - shelter) / 100
  min(max(felt - air.carried, 0) / 2, depth)
}

// How many litres the wind leaves on a plot. `snag` is the share that's caught there.
fn dropped(air: Air, shelter: Percent, snag: Percent) -> Litres {
  claim result <= air.carried

  excess = max(air.carried - air.capacity, 0)
  caught = (air.carried * (snag + shelter * best_cell_catch / 100) + air.rounding) / 100
  min((excess + 1) / 2 + caught, air.carried)
}

// How much deeper a gust leaves a plot, which is negative if the plot loses sand.
fn gain(air: Air, depth: Litres, shelter: Percent, snag: Snag) -> Int {
  claim result == exact_gain(air.carried, air.capacity, air.rounding, depth, shelter, snag)

  dropped(air, shelter, snag.share) - if snag.is_road { 0 } else { lifted(air, depth, shelter) }
}

// All else being equal, a gust leaves at least as much sand on a plot in a smaller cell as it would
// in a larger one, and at least as much in any cell as it would in the open.
pub proof fn smaller_cells_keep_more(air: Air, depth: Litres, snag: Snag, small: Int, large: Int) {
  require small <= large

  spec in_small = gain(air, depth, cells.protection(small), snag)
  spec in_large = gain(air, depth, cells.protection(large), snag)
  claim in_small >= in_large >= gain(air, depth, 0, snag)
}

// Off the road, only a cell weakens the wind. Whatever loose rows stand around a plot, the wind
// lifts as much from it as if there were none, so they can add only sand that was already in the
// air.
pub proof fn loose_rows_hold_nothing(
  air: Air,
  depth: Litres,
  shelter: Percent,
  loose_rows: [Edge],
  plot: Plot,
) {
  require not grid.is_road(plot)

  spec snag = snags(loose_rows)[plot]
  spec gained = gain(air, depth, shelter, snag)
  claim gained == dropped(air, shelter, snag.share) - lifted(air, depth, shelter)
  claim 0 <= gained - gain(air, depth, shelter, Snag {}) <= air.carried
}

// What catches sand on each plot: the road, and the loose rows around it.
pub fn snags(loose_rows: [Edge]) -> List<Snag> {
  claim result.size == plot_count

  // Only the road and a loose row catch sand, and only the road keeps it from the wind.
  claim every plot in 0..plot_count {
    (result[plot].share > 0) == (grid.is_road(plot) or loose_rows.any(row => catches_on(row, plot)))
  }

  claim every plot in 0..plot_count { result[plot].is_road == grid.is_road(plot) }

  road = Snag { share: road_catch, is_road: true }
  var snags = List.filled_by(plot_count, plot => if grid.is_road(plot) { road } else { Snag {} })
  for row in loose_rows {
    (north_or_west, south_or_east) = grid.sides(row)
    if grid.runs_north_south(row) {
      add_catch(edit snags, south_or_east, facing_row_catch)
    } else {
      add_catch(edit snags, north_or_west, lengthwise_row_catch)
      add_catch(edit snags, south_or_east, lengthwise_row_catch)
    }
  }

  snags
}

// A row on the rim has the outside on one side, where nothing is caught.
fn add_catch(edit snags: [Snag], place: Place, share: Percent) {
  if place != outside { snags[place].share = min(snags[place].share + share, 100) }
}

// What a gust brings onto the map. One lane comes in at each line of the western rim, and one more
// over the northern or southern rim for each metre that the wind drifts on its way across.
pub spec fn brought(storm: Storm, gust: Int) -> Int {
  storm.supply * (lines + drift(storm, gust, columns - 1).abs())
}

// The most that a lane can carry over sand this deep, which is when it has come off bare ground. It
// takes at most half of that from one plot.
spec fn most_carried(storm: Storm, depth: Int) -> Int {
  storm.strength * (doubling_depth + 3 * depth) / doubling_depth
}

// One gust, which is number `gust` of its storm.
pub fn blow(edit sand: Sand, storm: Storm, gust: Size, cells: Cells, snags: [Snag]) {
  require snags.size == plot_count and sand.airborne == 0
  claim sand.airborne == 0
  claim sand.at_start == old sand.at_start and sand.hauled_away == old sand.hauled_away
  claim sand.blown_in == old sand.blown_in + brought(storm, gust)

  // Each plot is crossed once, and gains or loses by its own depth, its own shelter and its own
  // snag.
  spec model = Gust { storm, number: gust, depths: old sand.depths, cells, snags }
  claim every plot in 0..plot_count { sand.depths[plot] == model.leaves(plot) }

  // The wind takes nothing from a fully sheltered plot.
  claim every plot in 0..plot_count {
    if cells.shelter(plot) == 100 { sand.depths[plot] >= old sand.depths[plot] }
  }

  // Whatever lies upwind, a plot loses only the share of the wind that its own shelter lets by.
  claim every plot in 0..plot_count {
    depth = old sand.depths[plot]
    100 * (depth - sand.depths[plot])
      <= (100 - cells.shelter(plot)) * most_carried(storm, depth) / 2
  } by {
    loses_its_share(model, plot)
  }

  // A slanting lane may begin or end beyond the map's northern or southern rim.
  reach = (storm.veer.abs() * columns).ceil_div(12)
  for lane in -reach..lines + reach {
    invariant sand.blown_in == old sand.blown_in + storm.supply * lanes_before(storm, gust, lane)
    invariant sand.airborne == 0 and model.has_reached(sand.depths, lane, 0)

    var lee = 0, upwind_depth: Int? = none
    spec booked = sand.blown_in
    for x in 0..columns {
      invariant (upwind_depth is not none)
        == (x > 0 and has_entered(lane, drift(storm, gust, x - 1)))
      invariant sand.blown_in == booked + if upwind_depth is none { 0 } else { storm.supply }
      invariant model.has_reached(sand.depths, lane, x)

      spec arriving = model.lane_at(lane, x)

      invariant arriving.lee == lee and arriving.upwind_depth == upwind_depth
      invariant arriving.carried
        == sand.airborne + if upwind_depth is none { storm.supply } else { 0 }

      // A lane steps sideways at other columns in each gust, so that it leaves no stair pattern.
      plot = grid.place_at(x, lane + (x * storm.veer + gust * 5 % 12).floor_div(12))
      if plot == outside { continue }
      if upwind_depth is none { sand.blow_in(storm.supply) }

      depth = sand.depths[plot]
      rise = depth - (upwind_depth else depth)
      upwind_depth = depth
      lee = max(lee - lee_slope, depth)
      air = Air {
        carried: sand.airborne,
        capacity: capacity(storm, depth, rise, lee - depth),
        rounding: (gust * 37 + plot * 11) % 100,
      }

      sand.settle(plot, gain(air, depth, cells.shelter(plot), snags[plot]))
    }

    sand.blow_out()
  }
}

// The sand that `blow` leaves, for claims to name.
pub fn blown(take sand: Sand, storm: Storm, gust: Size, cells: Cells, snags: [Snag]) -> Sand {
  require snags.size == plot_count and sand.airborne == 0

  blow(edit sand, storm, gust, cells, snags)
  sand
}

// Blow the same gust over the same sand, with two layouts of cells. The one that has a plot in a
// smaller cell leaves at least as much on it, if the wind has met the same shelter on its way
// there.
pub proof fn gust_spares_smaller_cells(
  sand: Sand,
  storm: Storm,
  gust: Size,
  snags: [Snag],
  fine: Cells,
  coarse: Cells,
  plot: Plot,
) {
  require snags.size == plot_count and sand.airborne == 0
  require fine.is_as_small_at(plot, coarse)
  require every other in 0..plot_count {
    if is_upwind(storm, gust, other, plot) { fine.shelter(other) == coarse.shelter(other) }
  }

  claim blown(sand, storm, gust, fine, snags).depths[plot]
    >= blown(sand, storm, gust, coarse, snags).depths[plot]

  more_shelter_leaves_more(
    Gust { storm, number: gust, depths: sand.depths, cells: fine, snags },
    coarse,
    plot,
  )
}

// How much the wind can carry over a plot that's `rise` higher than the last, and has `calm_above`
// millimetres of calm air over it. Speeding up on a rise is what sharpens a heap into a dune.
fn capacity(storm: Storm, depth: Litres, rise: Int, calm_above: Litres) -> Litres {
  claim result == exact_capacity(storm, depth, rise, calm_above)

  in_the_open = storm.strength * max(doubling_depth + depth + 2 * rise, 0) / doubling_depth
  in_the_open * max(lee_slope - calm_above, 0) / lee_slope
}
