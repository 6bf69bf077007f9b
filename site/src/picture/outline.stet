// Draws a dashed line round where the dunes once lay, to show how far they've walked.
import browser
import ../rules/grid { columns, lines }
import ../rules/sand { Sand }
import ./scene { Point }

// The line is where the sand was this many metres deep.
const depth = 0.15

pub fn draw(pen: CanvasRenderingContext2D, then: Sand, now: Sand) {
  pen.begin_path()
  for y in 0..lines - 1 {
    for x in 0..columns - 1 {
      [from, to, ..] = crossings(then, x, y) else continue

      // Leaving off a piece's ends makes the gaps between the dashes.
      start = scene.project(now, from + (to - from) * 0.2)
      end = scene.project(now, from + (to - from) * 0.8)
      pen.move_to(start.x, start.y)
      pen.line_to(end.x, end.y)
    }
  }

  pen.stroke_style = "#fffaf0d0"
  pen.line_width = 1.8
  pen.stroke()
}

// Where the line crosses the square between the middles of four plots.
fn crossings(sand: Sand, x: Int, y: Int) -> List<Point> {
  corners = [(x, y), (x + 1, y), (x + 1, y + 1), (x, y + 1)]
  var found = List<Point>()
  for side, (from_x, from_y) in corners {
    (to_x, to_y) = corners[(side + 1) % 4]
    from = scene.metres_deep(sand.depths, from_x, from_y)
    to = scene.metres_deep(sand.depths, to_x, to_y)
    if (from < depth) == (to < depth) { continue }
    step = Point { x: F64(to_x - from_x), y: F64(to_y - from_y) }
    found.push(
      Point { x: F64(from_x) + 0.5, y: F64(from_y) + 0.5 } + step * ((depth - from) / (to - from))
    )
  }

  found
}
