// The sand, the straw and the cells together. The cells are found again whenever either of the
// others changes, so shelter is never out of date.
import ./cells { Cells }
import ./grid { Edge, Post, edge_count }
import ./sand { Sand }
import ./slump { slump, slumped }
import ./straw { Straw }
import ./wind { Storm }

pub type Land {
  pub readonly sand: Sand,
  pub readonly straw: Straw,
  pub readonly cells: Cells,
  // For how many gusts on end each plot has been firm, which is how far its shrub has grown.
  pub readonly growth: List<Int> = List.filled(grid.plot_count, 0),
}
  // Between gusts no sand is in the air, so the account covers just what lies on the ground.
  claim @sand.airborne == 0
  // Every stretch of a cell's border has a row of straw that isn't buried.
  claim every edge in 0..edge_count {
    if @cells.is_border(edge) { @straw.is_standing(@sand, edge) }
  }
  // The cells are those of the rows that are standing now.
  claim @cells == find_cells(@sand, @straw)
  // No row waits under the sand to be uncovered.
  claim every edge in 0..edge_count {
    (@straw.rows[edge] is :planted(_)) == @straw.is_standing(@sand, edge)
  }
  // Nothing but planting adds a row, raises one, or stands a lost one up again.
  claim every method except [plant] { gains_no_row(old self, self) }

// Whether each row that stands afterward stood before, with its top where it is now.
pub spec fn gains_no_row(before: Land, after: Land) -> Bool {
  every edge in 0..edge_count {
    if after.straw.is_standing(after.sand, edge) {
      before.straw.is_standing(before.sand, edge)
        and after.straw.rows[edge] == before.straw.rows[edge]
    }
  }
}

fn find_cells(sand: Sand, straw: Straw) -> Cells {
  // Every row whose top is above the sand can close a cell, and no other can.
  claim before Cells.new(standing) {
    every edge in 0..edge_count {
      standing.get(edge) == (straw.rows[edge] is :planted(top) and sand.level_at(edge) < top)
    }
  }

  Cells(List.filled_by(edge_count, edge => straw.is_standing(sand, edge)))
}

pub fn Land.new(take depths: List<sand.Litres>) -> Land {
  require depths.size == grid.plot_count
  claim result.sand == Sand(depths) and every row in result.straw.rows { row == :bare }

  (sand, straw) = (Sand(depths), Straw())
  Land { cells: find_cells(sand, straw), sand, straw }
}

pub fn Land.showing(self, edge: Edge) -> Int {
  claim result == if @straw.rows[edge] is :planted(top) { top - @sand.level_at(edge) } else { 0 }

  @straw.showing(@sand, edge)
}

pub fn Land.needs_row(self, edge: Edge) -> Bool {
  claim result == not (150 <= @showing(edge) <= 650)

  @straw.needs_row(@sand, edge)
}

pub fn Land.plant(edit self, edge: Edge) {
  claim @showing(edge) == straw.fresh_height
  claim every other in 0..edge_count {
    other == edge or @straw.rows[other] == old @straw.rows[other]
  }

  claim identical(@sand, old @sand)

  @straw.plant(@sand, edge)
  @cells = find_cells(@sand, @straw)
}

// A loose row is one that stands, but closes nothing.
pub fn Land.is_loose(self, edge: Edge) -> Bool {
  @straw.is_standing(@sand, edge) and not @cells.is_border(edge)
}

fn Land.loose_rows(self) -> List<Edge> {
  // It lists each standing row that closes nothing, once.
  spec edges = range_list(0, edge_count)
    .filter(edge => @straw.rows[edge] is :planted(_) and not @cells.is_border(edge))
  claim result.map(row => Int(row)) == edges

  var rows = List<Edge>()
  for edge in 0..edge_count {
    if @is_loose(edge) { rows.push(edge) }
  }

  rows
}

pub fn Land.blow(edit self, storm: Storm, gust: Size) {
  // The wind can't balance the account by any entry but its own two.
  claim @sand.at_start == old @sand.at_start and @sand.hauled_away == old @sand.hauled_away
  claim @sand.blown_in == old @sand.blown_in + wind.brought(storm, gust)

  // The wind blows and then the sand slumps, both under the cells that were closed as the gust
  // began.
  spec snags = wind.snags(old @loose_rows())
  claim @sand == slumped(wind.blown(old @sand, storm, gust, old @cells, snags), old @cells)

  // Each row is judged by the sand that the whole gust leaves, after it has slumped.
  claim every edge in 0..edge_count {
    @straw.rows[edge] == straw.weathered(old @straw.rows[edge], @sand.level_at(edge))
  }

  wind.blow(edit @sand, storm, gust, @cells, wind.snags(@loose_rows()))
  slump(edit @sand, @cells)
  @straw.weather(@sand)
  @cells = find_cells(@sand, @straw)
  for plot in 0..grid.plot_count {
    @growth[plot] = if @cells.is_firm(plot) { @growth[plot] + 1 } else { 0 }
  }
}

// The land that `blow` leaves, for claims to name.
pub fn Land.after_gust(take self, storm: Storm, gust: Size) -> Land {
  @blow(storm, gust)
  self
}

pub fn Land.clear_road(edit self) {
  claim @sand.is_cleared_from(old @sand) and identical(@straw, old @straw)

  @sand.clear_road()
  @cells = find_cells(@sand, @straw)
}
