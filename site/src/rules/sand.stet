// All the sand on the map, and the account of what has come and gone. Sand is counted in whole
// litres, and a litre on a plot is a millimetre deep. Only this file can change a depth.
import ./grid { Edge, Plot, plot_count }

pub type Litres = Int where it >= 0

pub type Sand {
  pub readonly depths: List<Litres>,
  pub readonly airborne: Litres = 0,
  pub readonly at_start: Litres,
  pub readonly blown_in: Litres = 0,
  pub readonly blown_out: Litres = 0,
  pub readonly hauled_away: Litres = 0,
}
  claim @depths.size == plot_count
  // No litre is ever made or lost.
  claim @depths.sum() + @airborne == @at_start + @blown_in - @blown_out - @hauled_away

pub fn Sand.new(take depths: List<Litres>) -> Sand {
  require depths.size == plot_count
  claim result.depths == depths and result.airborne == 0
  claim result.blown_in == 0 and result.blown_out == 0 and result.hauled_away == 0

  Sand { at_start: depths.sum(), depths }
}

pub fn Sand.on_ground(self) -> Litres { @depths.sum() }

pub fn Sand.on_road(self) -> Litres {
  // Each plot of the road counts once, and no other plot does.
  claim result
    == range_list(0, plot_count).sum(plot => if grid.is_road(plot) { @depths[plot] } else { 0 })

  var total = 0
  for plot, depth in @depths {
    if grid.is_road(plot) { total += depth }
  }

  total
}

// How many metres east of the western rim the sand's centre of mass is.
pub fn Sand.middle_x(self) -> F64 {
  var moment = 0.0
  for plot, depth in @depths { moment += F64(depth) * (F64(plot % grid.columns) + 0.5) }
  moment / F64(max(@on_ground(), 1))
}

// How deep the sand is along an edge, which is halfway between the depths on its two sides.
pub fn Sand.level_at(self, edge: Edge) -> Litres {
  // This is the mean of the plots beside it, rounded down. On the map's rim there's only one.
  spec beside = [grid.sides(edge).0, grid.sides(edge).1].filter(place => place != grid.outside)
  claim beside.size > 0 and result == beside.sum(plot => @depths[plot]) / beside.size

  (a, b) = grid.sides(edge)
  if a == grid.outside { return @depths[b] }
  if b == grid.outside { return @depths[a] }
  (@depths[a] + @depths[b]) / 2
}

// The wind brings sand over the map's rim.
pub fn Sand.blow_in(edit self, amount: Litres) {
  @airborne += amount
  @blown_in += amount
}

// The wind takes all that it's carrying off the map.
pub fn Sand.blow_out(edit self) {
  @blown_out += @airborne
  @airborne = 0
}

// Moves sand from the air to a plot, or from the plot to the air if the amount is negative.
pub fn Sand.settle(edit self, plot: Plot, amount: Int) {
  require -@depths[plot] <= amount <= @airborne

  @depths[plot] += amount
  @airborne -= amount
}

pub fn Sand.shift(edit self, from: Plot, to: Plot, amount: Litres) {
  require amount <= @depths[from]
  claim every plot in 0..plot_count {
    (gained, lost) = (if plot == to { amount } else { 0 }, if plot == from { amount } else { 0 })
    @depths[plot] == old @depths[plot] + gained - lost
  }

  @depths[from] -= amount
  @depths[to] += amount
}

// The road crew takes away all the sand on the road, and touches no other.
pub spec fn Sand.is_cleared_from(self, before: Sand) -> Bool {
  takes_the_road = every plot in 0..plot_count {
    @depths[plot] == if grid.is_road(plot) { 0 } else { before.depths[plot] }
  }

  books_it = @hauled_away == before.hauled_away + before.on_road()
  books_no_more = (@airborne, @at_start, @blown_in, @blown_out)
    == (before.airborne, before.at_start, before.blown_in, before.blown_out)
  takes_the_road and books_it and books_no_more
}

pub fn Sand.clear_road(edit self) {
  claim @is_cleared_from(old self)

  for plot in 0..plot_count {
    if grid.is_road(plot) {
      @hauled_away += @depths[plot]
      @depths[plot] = 0
    }
  }
}
