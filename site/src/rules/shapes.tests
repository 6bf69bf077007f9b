// Shapes to plant in tests.
import ./grid { Edge, Post }
import ./patch { Patch, Side }

// The edges along a straight line between two posts.
pub fn line(x: Int, y: Int, to_x: Int, to_y: Int) -> List<Edge> {
  var edges = List<Edge>()
  for at in x..to_x {
    edges.push(grid.edge_between(Post { x: at, y }, Post { x: at + 1, y }))
  }

  for at in y..to_y {
    edges.push(grid.edge_between(Post { x, y: at }, Post { x, y: at + 1 }))
  }

  edges
}

// The border of a rectangle whose north-west corner is at x and y.
pub fn box(x: Int, y: Int, width: Int, height: Int) -> List<Edge> {
  (east, south) = (x + width, y + height)
  line(x, y, east, y)
    + line(x, south, east, south)
    + line(x, y, x, south)
    + line(east, y, east, south)
}

// Squares with sides this long, which fill a rectangle. The last ones are cut short to fit.
pub fn squares(x: Int, y: Int, width: Int, height: Int, side: Int) -> List<Edge> {
  var edges = List<Edge>()
  for down in 0..height by side {
    for across in 0..width by side {
      edges.extend(box(x + across, y + down, min(side, width - across), min(side, height - down)))
    }
  }

  edges
}

pub fn patch_of(x: Int, y: Int, to_x: Int, to_y: Int, side: Side) -> Patch {
  Patch { from: Post { x, y }, to: Post { x: to_x, y: to_y }, side }
}
