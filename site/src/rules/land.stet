// The sand, the straw and the cells together. The cells are found again whenever either of the
// others changes, so shelter is never out of date.
import ./cells { Cells }
import ./grid { Edge, Post, edge_count }
import ./sand { Sand }
import ./slump { slump }
import ./straw { Straw }
import ./wind { Storm }

pub type Land {
  pub readonly sand: Sand,
  pub readonly straw: Straw,
  pub readonly cells: Cells,
  // For how many gusts on end each plot has been firm, which is how far its shrub has grown.
  pub readonly growth: List<Int> = List.filled(grid.plot_count, 0),
}
  // Between gusts no sand is in the air, so the account covers just what lies on the ground.
  claim @sand.airborne == 0
  // Every stretch of a cell's border has a row of straw that isn't buried.
  claim every edge in 0..edge_count {
    if @cells.is_border(edge) { @straw.is_standing(@sand, edge) }
  }
  // The cells are those of the rows that are standing now.
  claim @cells == find_cells(@sand, @straw)

fn find_cells(sand: Sand, straw: Straw) -> Cells {
  Cells(List.filled_by(edge_count, edge => straw.is_standing(sand, edge)))
}

pub fn Land.new(take depths: List<sand.Litres>) -> Land {
  require depths.size == grid.plot_count

  (sand, straw) = (Sand(depths), Straw())
  Land { cells: find_cells(sand, straw), sand, straw }
}

pub fn Land.showing(self, edge: Edge) -> Int { @straw.showing(@sand, edge) }
pub fn Land.needs_row(self, edge: Edge) -> Bool { @straw.needs_row(@sand, edge) }

pub fn Land.plant(edit self, edge: Edge) {
  claim @showing(edge) == straw.fresh_height
  claim identical(@sand, old @sand)

  @straw.plant(@sand, edge)
  @cells = find_cells(@sand, @straw)
}

// A loose row is one that stands, but closes nothing.
pub fn Land.is_loose(self, edge: Edge) -> Bool {
  @straw.is_standing(@sand, edge) and not @cells.is_border(edge)
}

pub fn Land.blow(edit self, storm: Storm, gust: Size) {
  // The wind can't balance the account by any entry but its own two.
  claim @sand.at_start == old @sand.at_start and @sand.hauled_away == old @sand.hauled_away

  var loose_rows = List<wind.LooseRow>()
  for edge in 0..edge_count {
    if not @is_loose(edge) { continue }
    loose_rows.push(wind.LooseRow { edge, has_drift: @showing(edge) < straw.fresh_height })
  }

  wind.blow(edit @sand, storm, gust, @cells, wind.snags(loose_rows))
  slump(edit @sand, @cells)
  @straw.weather(@sand)
  @cells = find_cells(@sand, @straw)
  for plot in 0..grid.plot_count {
    @growth[plot] = if @cells.is_firm(plot) { @growth[plot] + 1 } else { 0 }
  }
}

pub fn Land.clear_road(edit self) {
  @sand.clear_road()
  @cells = find_cells(@sand, @straw)
}
