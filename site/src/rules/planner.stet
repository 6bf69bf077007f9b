// Searches a draft of the calm for the moves that stitch a patch, one square after another.
import ./draft { Draft, Trip }
import ./grid { Edge, Heading, Post }
import ./patch { Square }
import ./route

pub type Planner {
  draft: Draft,
  squares: List<Square>,
  borders: List<List<Edge>>,
  // For each post, the numbers of the squares whose border it's on.
  squares_at: List<List<Int>>,
}

// A trip that's looking for a square. It may plant only until it has arrived at the patch.
data Scout { trip: Trip, has_arrived: Bool }

// How a scout has come to its post. The search keeps only the best scouts of each approach. A way's
// last row may help to close a cell, so ways that plant are kept apart by the side that they came
// from.
data Approach { post_number: Int, has_arrived: Bool, came_by: Heading? }

fn Scout.approach(self) -> Approach {
  came_by = if @trip.planted.is_empty() { none } else { @trip.moves.last() }
  Approach { post_number: @trip.post.number(), has_arrived: @has_arrived, came_by }
}

pub fn Planner.new(take draft: Draft, take squares: List<Square>) -> Planner {
  var squares_at = List.filled(grid.post_count, List<Int>())
  for number, square in squares {
    for post in square.posts() { squares_at[post.number()].push(number) }
  }

  Planner { draft, borders: squares.map(square => square.border()), squares, squares_at }
}

fn Planner.is_on_a_border(self, post: Post) -> Bool { not @squares_at[post.number()].is_empty() }

fn Planner.is_done_after(self, trip: Trip, number: Int) -> Bool {
  @borders[number].all(edge => @draft.is_sound(trip, edge))
}

// Finishes squares until no other can be finished, and returns the moves.
pub fn Planner.stitch(edit self) -> List<Heading> {
  var moves = List<Heading>()
  while @next_trip() is some(trip) {
    moves.extend(trip.moves)
    @draft.keep(trip)
  }

  moves
}

// The moves that come before the crawler is first on a square's border.
pub fn Planner.way_in(self, from: Post, moves: [Heading]) -> List<Heading> {
  posts = [from] + route.posts(from, moves)
  moves[..posts.find_where(post => @is_on_a_border(post)) else 0]
}

// Whether each square would be done, if the stitching went on with straw for the whole map.
pub fn Planner.done_with_more_straw(take self) -> List<Bool> {
  @draft.add_straw(grid.edge_count)
  _ = @stitch()
  List.filled_by(@squares.size, number => @is_done_after(@draft.start, number))
}

// A trip to a square and round it, which gets there on the least straw. It's the nearest one that
// costs no grip, since large squares give none back, or else the one that leaves the most.
fn Planner.next_trip(self) -> Trip? {
  start = @draft.start
  var waiting =
    Heap.of([Scout { trip: start, has_arrived: @is_on_a_border(start.post) }], is_cheaper)

  // Scouts come cheapest first, so a later one with the same approach only matters if it has more
  // grip.
  var most_grip = Map<Approach, Int>()
  var best: Trip? = none, best_straw = 0
  while waiting.pop(is_cheaper) is some(scout) {
    trip = scout.trip
    if best is some(found) and (found.grip >= start.grip or trip.planted.size > best_straw) {
      break
    }

    approach = scout.approach()
    if trip.grip <= (most_grip.get(approach) else -1) { continue }
    most_grip[approach] = trip.grip

    if @best_lap(trip) is some(lap) and lap.grip > (best?.grip else -1) {
      (best, best_straw) = (lap, trip.planted.size)
    }

    for heading in Heading.all {
      if @scout_on(scout, heading) is some(next) { waiting.push(next, is_cheaper) }
    }
  }

  best
}

fn is_cheaper(a: Scout, b: Scout) -> Bool {
  (a.trip.planted.size, a.trip.moves.size) < (b.trip.planted.size, b.trip.moves.size)
}

fn Planner.scout_on(self, scout: Scout, heading: Heading) -> Scout? {
  next = try scout.trip.post.step(heading)
  edge = grid.edge_between(scout.trip.post, next)
  if scout.has_arrived and not @draft.is_sound(scout.trip, edge) { return none }
  Scout {
    trip: try @draft.drive(scout.trip, heading),
    has_arrived: scout.has_arrived or @is_on_a_border(next),
  }
}

// The best way for a trip to go on round one of the squares that it has got to.
fn Planner.best_lap(self, trip: Trip) -> Trip? {
  var laps = List<Trip>()
  for number in @squares_at[trip.post.number()] {
    if @is_done_after(trip, number) { continue }
    for is_clockwise in [true, false] {
      if @lap(copy trip, number, is_clockwise) is some(lap) { laps.push(lap) }
    }
  }

  laps.min_by(lap => (-lap.grip, lap.planted.size, lap.moves.size))
}

// A lap ends at the last row that its square needs.
fn Planner.lap(self, take trip: Trip, number: Int, is_clockwise: Bool) -> Trip? {
  while not @is_done_after(trip, number) {
    heading = @squares[number].way_round(trip.post, is_clockwise)
    trip = try @draft.drive(trip, heading)
  }

  trip
}
