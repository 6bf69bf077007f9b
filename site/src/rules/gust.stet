// What a gust does to each plot, for the claims of wind.stet. None of this is built into the page.
part of wind

// All that a gust depends on. The depths are those from before it.
spec data Gust { storm: Storm, number: Int, depths: [Litres], cells: Cells, snags: [Snag] }
  where depths.size == plot_count and snags.size == plot_count

// A lane of wind, as it arrives at a plot.
spec data Lane { carried: Int, lee: Int, upwind_depth: Int? }

// How many metres south of where it began each lane is, once it has gone this far east.
spec fn drift(storm: Storm, gust: Int, x: Int) -> Int {
  (x * storm.veer + gust * 5 % 12).floor_div(12)
}

// The number of the one lane that crosses a plot.
spec fn Gust.lane_over(self, plot: Plot) -> Int {
  plot / columns - drift(@storm, @number, plot % columns)
}

// Whether a gust's lane crosses one plot on its way to another.
spec fn is_upwind(storm: Storm, gust: Int, earlier: Plot, later: Plot) -> Bool {
  (from_x, to_x) = (earlier % columns, later % columns)
  southward = drift(storm, gust, to_x) - drift(storm, gust, from_x)
  from_x < to_x and later / columns - earlier / columns == southward
}

// How deep the gust leaves a plot.
spec fn Gust.leaves(self, plot: Plot) -> Int {
  @depths[plot] + @gain_at(plot, @lane_at(@lane_over(plot), plot % columns))
}

// A lane once it has crossed the columns west of `x`. It has lost whatever their plots have gained.
spec fn Gust.lane_at(self, lane: Int, x: Int) -> Lane {
  claim result.carried >= 0 and (result.upwind_depth else 0) >= 0

  if x <= 0 or x > columns {
    return Lane { carried: @storm.supply, lee: 0, upwind_depth: none }
  }

  earlier = @lane_at(lane, x - 1)
  y = lane + drift(@storm, @number, x - 1)
  if not (0 <= y < lines) { return earlier }
  plot = y * columns + x - 1
  Lane {
    carried: earlier.carried - @gain_at(plot, earlier),
    lee: max(earlier.lee - lee_slope, @depths[plot]),
    upwind_depth: @depths[plot],
  }
}

spec fn Gust.gain_at(self, plot: Plot, lane: Lane) -> Int {
  depth = @depths[plot]
  calm_above = max(lane.lee - lee_slope - depth, 0)
  can_carry = exact_capacity(@storm, depth, depth - (lane.upwind_depth else depth), calm_above)
  rounding = (@number * 37 + plot * 11) % 100
  exact_gain(lane.carried, can_carry, rounding, depth, @cells.shelter(plot), @snags[plot])
}

// These two are `capacity` and `gain`, in numbers that can't overflow.
spec fn exact_capacity(storm: Storm, depth: Int, rise: Int, calm_above: Int) -> Int {
  opaque

  claim result >= 0
  claim if rise <= depth and depth >= 0 and calm_above >= 0 { result <= most_carried(storm, depth) }

  in_the_open = storm.strength * max(doubling_depth + depth + 2 * rise, 0) / doubling_depth
  in_the_open * max(lee_slope - calm_above, 0) / lee_slope
}

spec fn exact_gain(
  carried: Int,
  can_carry: Int,
  rounding: Int,
  depth: Int,
  shelter: Int,
  snag: Snag,
) -> Int {
  opaque

  claim if depth >= 0 { result <= carried }

  too_much = (max(carried - can_carry, 0) + 1) / 2
  caught = (carried * (snag.share + shelter * best_cell_catch / 100) + rounding) / 100
  room = max(can_carry * (100 - shelter) / 100 - carried, 0)
  min(too_much + caught, carried) - if snag.is_road { 0 } else { min(room / 2, depth) }
}

// A lane depends on the shelter of the plots that it has crossed, and on that of no others.
proof fn lane_ignores_the_rest(gust: Gust, other: Cells, lane: Int, x: Int) {
  require every plot in 0..plot_count {
    if gust.lane_over(plot) == lane and plot % columns < x {
      gust.cells.shelter(plot) == other.shelter(plot)
    }
  }

  claim gust.lane_at(lane, x) == Gust { ..gust, cells: other }.lane_at(lane, x)

  if x > 0 { lane_ignores_the_rest(gust, other, lane, x - 1) }
}

proof fn more_shelter_leaves_more(gust: Gust, other: Cells, plot: Plot) {
  require gust.cells.shelter(plot) >= other.shelter(plot)
  require every earlier in 0..plot_count {
    if is_upwind(gust.storm, gust.number, earlier, plot) {
      gust.cells.shelter(earlier) == other.shelter(earlier)
    }
  }

  claim gust.leaves(plot) >= Gust { ..gust, cells: other }.leaves(plot)

  lane_ignores_the_rest(gust, other, gust.lane_over(plot), plot % columns)
}

proof fn loses_its_share(gust: Gust, plot: Plot) {
  spec depth = gust.depths[plot]
  claim 100 * (depth - gust.leaves(plot))
    <= (100 - gust.cells.shelter(plot)) * most_carried(gust.storm, depth) / 2
}

// Whether these are the depths when the gust has done the earlier lanes, and this one up to `x`.
spec fn Gust.has_reached(self, depths: [Litres], lane: Int, x: Int) -> Bool {
  every plot in 0..plot_count {
    is_done = @lane_over(plot) < lane or (@lane_over(plot) == lane and plot % columns < x)
    depths[plot] == if is_done { @leaves(plot) } else { @depths[plot] }
  }
}

// Whether a lane has been over the map by the time that it has drifted this far.
spec fn has_entered(lane: Int, drifted: Int) -> Bool {
  -max(drifted, 0) <= lane < lines - min(drifted, 0)
}

// How many of the lanes north of this one cross the map.
spec fn lanes_before(storm: Storm, gust: Int, lane: Int) -> Int {
  drifted = drift(storm, gust, columns - 1)
  min(max(lane + max(drifted, 0), 0), lines + drifted.abs())
}
