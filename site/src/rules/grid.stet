// The map is a grid of plots, each a metre square. Their corners are posts, and the line between
// two neighbouring posts is an edge. Sand lies on plots, straw stands on edges, and the crawler
// drives from post to post. x grows toward the east, where the road is, and y toward the south.

pub const columns = 44
pub const lines = 22
pub const plot_count = columns * lines

// The road runs from north to south, and covers the columns from `road_start` up to `road_end`.
pub const road_start = 38
pub const road_end = 41

// The crawler keeps a metre back from the road.
pub const last_post_x = road_start - 1

pub type Plot = Int where 0 <= it < plot_count

// A place is a plot, or else `outside`, which stands for all the ground beyond the map.
pub type Place = Int where 0 <= it <= plot_count
pub const outside = plot_count

// The edges that run from west to east are numbered first.
const west_east_count = columns * (lines + 1)
pub const edge_count = west_east_count + (columns + 1) * lines
pub type Edge = Int where 0 <= it < edge_count

pub data Post { x: Int, y: Int } where 0 <= x <= columns and 0 <= y <= lines

// Posts are numbered in reading order, as plots are.
pub const post_count = (columns + 1) * (lines + 1)

pub fn Post.number(self) -> Int { @y * (columns + 1) + @x }

pub fn post_numbered(number: Int) -> Post {
  require 0 <= number < post_count
  claim result.number() == number

  Post { x: number % (columns + 1), y: number / (columns + 1) }
}

pub table Heading | dx: Int | dy: Int {
  north           | 0       | -1
  east            | 1       | 0
  south           | 0       | 1
  west            | -1      | 0
}

pub fn place_at(x: Int, y: Int) -> Place {
  if 0 <= x < columns and 0 <= y < lines { y * columns + x } else { outside }
}

// The plot at these coordinates, or the nearest one if they're off the map.
pub fn nearest_plot(x: Int, y: Int) -> Plot {
  y.clamp(0, lines - 1) * columns + x.clamp(0, columns - 1)
}

pub fn is_road(plot: Plot) -> Bool { road_start <= plot % columns < road_end }

// The road is three metres wide, and runs from rim to rim.
pub proof fn road_crosses_the_map(x: Int, y: Int) {
  require 0 <= x < columns and 0 <= y < lines
  claim is_road(place_at(x, y)) == (38 <= x <= 40)
}

// The two posts that an edge joins, with the northern or western one first.
pub fn ends(edge: Edge) -> (Post, Post) {
  if edge < west_east_count {
    (x, y) = (edge % columns, edge / columns)
    return (Post { x, y }, Post { x: x + 1, y })
  }

  (x, y) = ((edge - west_east_count) % (columns + 1), (edge - west_east_count) / (columns + 1))
  (Post { x, y }, Post { x, y: y + 1 })
}

// The two places that an edge parts, with the northern or western one first.
pub fn sides(edge: Edge) -> (Place, Place) {
  if edge < west_east_count {
    (x, y) = (edge % columns, edge / columns)
    return (place_at(x, y - 1), place_at(x, y))
  }

  (x, y) = ((edge - west_east_count) % (columns + 1), (edge - west_east_count) / (columns + 1))
  (place_at(x - 1, y), place_at(x, y))
}

// The edges on a plot's four sides, each with the place that's beyond it.
pub fn ways_out(plot: Plot) -> [(Edge, Place); 4] {
  claim every way in result {
    sides(way.0) == (plot, way.1) or sides(way.0) == (way.1, plot)
  }

  (x, y) = (plot % columns, plot / columns)
  western = west_east_count + y * (columns + 1) + x
  [
    (plot, place_at(x, y - 1)),
    (western + 1, place_at(x + 1, y)),
    (plot + columns, place_at(x, y + 1)),
    (western, place_at(x - 1, y)),
  ]
}

pub fn runs_north_south(edge: Edge) -> Bool { edge >= west_east_count }

pub fn Post.is_beside(self, other: Post) -> Bool {
  (@x - other.x).abs() + (@y - other.y).abs() == 1
}

pub fn edge_between(a: Post, b: Post) -> Edge {
  require a.is_beside(b)
  claim ends(result) == (a, b) or ends(result) == (b, a)

  (x, y) = (min(a.x, b.x), min(a.y, b.y))
  if a.y == b.y { y * columns + x } else { west_east_count + y * (columns + 1) + x }
}

// The next post that way, unless the crawler may not go there.
pub fn Post.step(self, heading: Heading) -> Post? {
  claim if result is some(next) { @is_beside(next) and next.x <= last_post_x }

  spec wanted = (@x + heading.dx, @y + heading.dy)
  claim (result is not none) == (0 <= wanted.0 < road_start and 0 <= wanted.1 <= lines)
  claim if result is some(next) { (next.x, next.y) == wanted }

  (x, y) = (@x + heading.dx, @y + heading.dy)
  if 0 <= x <= last_post_x and 0 <= y <= lines { Post { x, y } } else { none }
}

// The plots that meet at a post: north-west, north-east, south-west and south-east. At the map's
// rim, the nearest plots stand in for the missing ones.
pub fn Post.plots(self) -> [Plot; 4] {
  claim every corner, plot in result {
    plot % columns == (@x - 1 + corner % 2).clamp(0, columns - 1)
      and plot / columns == (@y - 1 + corner / 2).clamp(0, lines - 1)
  }

  [
    nearest_plot(@x - 1, @y - 1),
    nearest_plot(@x, @y - 1),
    nearest_plot(@x - 1, @y),
    nearest_plot(@x, @y),
  ]
}

// Every plot has an edge on each of its four sides, which parts it from the place beyond. So a
// rule about all the edges leaves no way in or out of a plot uncovered.
pub proof fn edges_surround_each_plot(x: Int, y: Int) {
  require 0 <= x < columns and 0 <= y < lines

  spec here = place_at(x, y)
  claim sides(edge_between(Post { x, y }, Post { x: x + 1, y })) == (place_at(x, y - 1), here)
  claim sides(edge_between(Post { x, y }, Post { x, y: y + 1 })) == (place_at(x - 1, y), here)
  claim sides(edge_between(Post { x, y: y + 1 }, Post { x: x + 1, y: y + 1 }))
    == (here, place_at(x, y + 1))
  claim sides(edge_between(Post { x: x + 1, y }, Post { x: x + 1, y: y + 1 }))
    == (here, place_at(x + 1, y))
}
