// Draws the straw, and tints the ground that it shelters.
import browser
import ../rules/grid { Edge, columns, edge_count }
import ../rules/land { Land }
import ../rules/straw { fresh_height }
import ./ground { speckle }
import ./posts { Posts }
import ./scene { Point }

const blades_per_row = 8
const tallest_blade = 9.0

// The color of a row's blades and of its foot.
table Look   | blades: Str | foot: Str {
  border     | "#fff0a8"   | "#7a5518"
  worn       | "#c9a868"   | "#8d6a36"
  loose      | "#e2693f"   | "#8a3218"
  worn_loose | "#a8949c"   | "#4a3640"
}

pub fn draw(pen: CanvasRenderingContext2D, land: Land) {
  posts = Posts(land)
  pen.line_cap = :round
  tint_cells(pen, land, posts)
  mark_buried_rows(pen, land, posts)
  for look in Look.all {
    var edges = List<Edge>()
    for edge in 0..edge_count {
      if look_of(land, edge) == look { edges.push(edge) }
    }

    draw_feet(pen, posts, edges, look)

    // One path for all the blades of a full map takes twice as long to stroke.
    for edge in edges { draw_blades(pen, land, posts, edge, look) }
  }
}

fn look_of(land: Land, edge: Edge) -> Look? {
  if land.showing(edge) == 0 { return none }
  match (land.is_loose(edge), land.needs_row(edge)) {
    (false, false) => :border
    (false, true) => :worn
    (true, false) => :loose
    (true, true) => :worn_loose
  }
}

// Lights up plots that have just been sheltered.
pub fn flash(pen: CanvasRenderingContext2D, land: Land, plots: [grid.Plot], opacity: F64) {
  posts = Posts(land)
  pen.fill_style = "rgb(240 255 220 / {opacity})"
  for plot in plots { fill_plot(pen, posts, plot) }
}

fn fill_plot(pen: CanvasRenderingContext2D, posts: Posts, plot: grid.Plot) {
  (x, y) = (plot % columns, plot / columns)
  pen.begin_path()
  for corner in [posts.at(x, y), posts.at(x + 1, y), posts.at(x + 1, y + 1), posts.at(x, y + 1)] {
    pen.line_to(corner.x, corner.y)
  }

  pen.fill()
}

// The better a plot is sheltered, the greener it is.
fn tint_cells(pen: CanvasRenderingContext2D, land: Land, posts: Posts) {
  pen.fill_style = "#2f9a55"
  for plot in 0..grid.plot_count {
    shelter = land.cells.shelter(plot)
    if shelter == 0 { continue }
    pen.global_alpha = 0.05 + 0.23 * F64(shelter) / 100.0
    fill_plot(pen, posts, plot)
  }

  pen.global_alpha = 1
}

fn mark_buried_rows(pen: CanvasRenderingContext2D, land: Land, posts: Posts) {
  pen.begin_path()
  for edge, row in land.straw.rows {
    if row != :buried { continue }
    (from, to) = posts.ends(edge)
    for share in [0.2, 0.5, 0.8] { add_line(pen, from + (to - from) * share, Point { x: 1.0 }) }
  }

  stroke(pen, "#6b3f1f40", 1.6)
}

fn draw_feet(pen: CanvasRenderingContext2D, posts: Posts, edges: [Edge], look: Look) {
  pen.begin_path()
  for edge in edges {
    (from, to) = posts.ends(edge)
    add_line(pen, from + Point { x: 1.0 }, to - from)
  }

  stroke(pen, "#4a221030", 6.0)
  stroke(pen, look.foot, 2.2)
}

// The blades are as tall as the part of the row that still shows.
fn draw_blades(pen: CanvasRenderingContext2D, land: Land, posts: Posts, edge: Edge, look: Look) {
  (from, to) = posts.ends(edge)
  tall = tallest_blade * min(0.15 + 0.85 * F64(land.showing(edge)) / F64(fresh_height), 1.2)
  pen.begin_path()
  for blade in 0..blades_per_row {
    chance = speckle(F64(edge), F64(blade))
    lean = (if blade % 2 == 0 { 0.7 } else { -0.55 }) * (1.0 - 0.8 * chance)
    root = from + (to - from) * ((F64(blade) + chance) / F64(blades_per_row))
    add_line(pen, root, Point { x: lean, y: -0.55 - 0.4 * chance } * tall)
  }

  stroke(pen, look.foot, 2.0)
  stroke(pen, look.blades, 1.1)
}

fn add_line(pen: CanvasRenderingContext2D, from: Point, length: Point) {
  pen.move_to(from.x, from.y)
  pen.line_to(from.x + length.x, from.y + length.y)
}

fn stroke(pen: CanvasRenderingContext2D, color: Str, width: F64) {
  pen.stroke_style = color
  pen.line_width = width
  pen.stroke()
}
