// A quick stand-in for a calm, in which a search can try thousands of drives. The real crawler
// finds all of the map's cells again for each row, while this only looks at those around one post.
import ./cells { largest_firm_cell }
import ./crawler { Crawler, full_grip }
import ./footing { Footing }
import ./grid { Edge, Heading, Place, Post, edge_count }
import ./land { Land }

// A drive that's being tried, with the post and the grip that it ends on.
pub type Trip {
  pub readonly post: Post,
  pub readonly grip: Int,
  pub readonly moves: List<Heading> = [],
  pub readonly planted: List<Edge> = [],
}

pub type Draft {
  // The trip of no moves, from where the crawler has got to.
  pub readonly start: Trip,
  rows_left: Int,
  sound: List<Bool>,
  standing: List<Bool>,
  // Each post's footing as the draft began. Rows can make it firm, but can't change it otherwise.
  ground: List<Footing>,
}

pub fn Draft.new(land: Land, crawler: Crawler) -> Draft {
  Draft {
    start: Trip { post: crawler.post, grip: crawler.grip },
    rows_left: crawler.rows_left,
    sound: List.filled_by(edge_count, edge => not land.needs_row(edge)),
    standing: List.filled_by(edge_count, edge => land.showing(edge) > 0),
    ground: List.filled_by(grid.post_count, number => footing.at(land, grid.post_numbered(number))),
  }
}

// Whether an edge has a sound row by the end of a trip.
pub fn Draft.is_sound(self, trip: Trip, edge: Edge) -> Bool {
  @sound[edge] or trip.planted.has(edge)
}

// The trip with one more move, unless that would be refused or would start a slide.
pub fn Draft.drive(self, take trip: Trip, heading: Heading) -> Trip? {
  next = try trip.post.step(heading)
  edge = grid.edge_between(trip.post, next)
  if not @is_sound(trip, edge) {
    if trip.planted.size >= @rows_left { return none }
    trip.planted.push(edge)
  }

  ground = @ground[next.number()]
  trip.grip -= ground.cost
  if trip.grip < full_grip and (ground == :firm or next.plots().any(plot => @is_firm(trip, plot))) {
    trip.grip = full_grip
  }

  if trip.grip < 0 { return none }
  trip.post = next
  trip.moves.push(heading)
  trip
}

// Whether a plot is in a small cell by the end of a trip.
fn Draft.is_firm(self, trip: Trip, plot: grid.Plot) -> Bool {
  var cell: List<Place> = [plot], next = 0
  while next < cell.size {
    for (edge, beyond) in grid.ways_out(cell[next]) {
      if @standing[edge] or cell.has(beyond) or trip.planted.has(edge) { continue }
      if beyond == grid.outside or cell.size == largest_firm_cell { return false }
      cell.push(beyond)
    }

    next += 1
  }

  true
}

// Takes a trip as driven, so that the next one starts from its end.
pub fn Draft.keep(edit self, trip: Trip) {
  for edge in trip.planted { (@sound[edge], @standing[edge]) = (true, true) }
  @rows_left -= trip.planted.size
  @start = Trip { post: trip.post, grip: trip.grip }
}

pub fn Draft.add_straw(edit self, rows: Int) { @rows_left += rows }
