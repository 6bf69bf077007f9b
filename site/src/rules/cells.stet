// Finds the cells that standing straw closes off, and says how well each one shelters its ground.
import ./grid { Edge, Place, Plot, edge_count, outside, plot_count }

pub type Percent = Int where 0 <= it <= 100

// The largest cell, in square metres, that the crawler's tracks can hold on to.
pub const largest_firm_cell = 4

// How much of the wind a closed cell keeps off its ground, by the cell's area in square metres.
pub table protection(area: Int) -> Percent {
  ..=1    => 100
  2       => 96
  3..=4   => 90
  5..=6   => 75
  7..=9   => 60
  10..=16 => 35
  17..=36 => 12
  else    => 4
}

pub proof fn smaller_cells_protect_as_well(smaller: Int, larger: Int) {
  require smaller <= larger
  claim protection(smaller) >= protection(larger) > 0
}

// Places have the same label if the wind can get from one to the other without crossing a standing
// row. Those with the outside's label are open ground, and each other label is a cell.
pub type Cells { pub readonly labels: List<Place>, areas: List<Int> }
  claim @labels.size == plot_count + 1 and @areas.size == plot_count + 1
  claim every label in 0..@areas.size { @areas[label] == @labels.count(other => other == label) }

// Whether labels only ever differ across a standing row, so that no border has a gap in it.
pub spec fn has_no_gaps(labels: [Place], standing: [Bool]) -> Bool {
  labels.size == plot_count + 1 and standing.size == edge_count and every edge in 0..edge_count {
    standing[edge] or labels[grid.sides(edge).0] == labels[grid.sides(edge).1]
  }
}

// `standing` says of each edge whether it has a row of straw that isn't buried.
pub fn Cells.new(standing: [Bool]) -> Cells {
  require standing.size == edge_count
  claim has_no_gaps(result.labels, standing)

  // No closed border is missed: if there's any way to part two places without a gap, this does.
  claim every other: List<Place> {
    if has_no_gaps(other, standing) {
      every a in 0..=plot_count {
        every b in 0..=plot_count {
          if result.labels[a] == result.labels[b] { other[a] == other[b] }
        }
      }
    }
  }

  var labels: List<Place> = List.filled_by(plot_count + 1, place => place)
  while spread_labels(edit labels, standing) {
    // Labels only spread through gaps, which is why no closed border is missed.
    invariant names_a_joined_place(labels, standing)
  }

  Cells { areas: count_labels(labels), labels }
}

// Whether each place's label is the number of a place that no closed border parts it from.
spec fn names_a_joined_place(labels: [Place], standing: [Bool]) -> Bool {
  every other: List<Place> {
    if has_no_gaps(other, standing) {
      every place in 0..labels.size { other[labels[place]] == other[place] }
    }
  }
}

// Gives the lower of two labels to both sides of each gap, and returns whether any changed.
fn spread_labels(edit labels: [Place], standing: [Bool]) -> Bool {
  require labels.size == plot_count + 1 and standing.size == edge_count
  proved require names_a_joined_place(labels, standing)
  claim names_a_joined_place(labels, standing)
  claim result or has_no_gaps(labels, standing)

  var has_changed = false
  for edge in 0..edge_count {
    (a, b) = grid.sides(edge)
    if standing[edge] or labels[a] == labels[b] { continue }

    // Looking a label up in turn lets it travel far in a single pass.
    lowest = min(labels[labels[a]], labels[labels[b]])
    labels[a] = lowest
    labels[b] = lowest
    has_changed = true
  }

  has_changed
}

fn count_labels(labels: [Place]) -> List<Int> {
  claim result.size == plot_count + 1
  claim every label in 0..result.size { result[label] == labels.count(other => other == label) }

  var areas = List.filled(plot_count + 1, 0)
  for label in labels { areas[label] += 1 }
  areas
}

pub fn Cells.is_open(self, place: Place) -> Bool { @labels[place] == @labels[outside] }

// The area of the cell that a plot is in, or none if it's open ground.
pub fn Cells.area_at(self, plot: Plot) -> Int? {
  claim (result is none) == (@labels[plot] == @labels[outside])
  claim if result is some(area) { area == @labels.count(label => label == @labels[plot]) }

  if @is_open(plot) { none } else { @areas[@labels[plot]] }
}

pub fn Cells.shelter(self, plot: Plot) -> Percent {
  claim result == if @area_at(plot) is some(area) { protection(area) } else { 0 }

  protection(@area_at(plot) else return 0)
}

// Whether a plot's cell is no larger here than it is in the other layout. Open ground counts as the
// largest of all.
pub spec fn Cells.is_as_small_at(self, plot: Plot, other: Cells) -> Bool {
  larger = other.area_at(plot) else return true
  @area_at(plot) is some(area) and area <= larger
}

pub fn Cells.is_firm(self, plot: Plot) -> Bool {
  spec area = @labels.count(label => label == @labels[plot])
  claim result == (@labels[plot] != @labels[outside] and area <= 4)

  @area_at(plot) is some(size) and size <= largest_firm_cell
}

// Whether an edge is part of some cell's border.
pub fn Cells.is_border(self, edge: Edge) -> Bool {
  claim result == (@labels[grid.sides(edge).0] != @labels[grid.sides(edge).1])

  (a, b) = grid.sides(edge)
  @labels[a] != @labels[b]
}

// How many square metres the cells cover.
pub fn Cells.closed_area(self) -> Int { plot_count + 1 - @areas[@labels[outside]] }

pub fn Cells.count(self) -> Int {
  @areas.count(area => area > 0) - 1  // One label is the open ground's.
}

// The plots that are better sheltered than they were.
pub fn Cells.improved_since(self, earlier: Cells) -> List<Plot> {
  var plots = List<Plot>()
  for plot in 0..plot_count {
    if @shelter(plot) > earlier.shelter(plot) { plots.push(plot) }
  }

  plots
}
