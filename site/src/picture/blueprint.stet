// Draws a patch's corners, its squares and the way to it. Lines are `boldness` times their usual
// width, so that they still show on a map that's been shrunk to fit a phone.
import browser
import math { tau }
import ../rules/grid { Post }
import ../rules/job { Fate, Job }
import ../rules/land { Land }
import ../rules/patch { Square }
import ../rules/route
import ./posts { Posts }
import ./scene

const ink = "#0b4a6b"
const paper = "#fffaf0"

// A square's fill, and its border. They differ in lightness as well as in hue.
table colors(fate: Fate) -> (Str, Str) {
  :done_already                     => ("#00000000", "#fffaf0a0")
  :to_finish                        => ("#7fdcffa0", ink)
  :short_of_straw or :short_of_grip => ("#2b1d1b78", "#fffaf050")
}

pub fn draw_preview(
  pen: CanvasRenderingContext2D,
  land: Land,
  from: Post,
  job: Job,
  boldness: F64,
) {
  posts = Posts(land)
  for fate in [Fate.done_already, :short_of_straw, :short_of_grip, :to_finish] {
    squares = job.squares.filter(it => it.1 == fate).map(it => it.0)
    draw_squares(pen, posts, squares, fate, boldness)
  }

  pen.begin_path()
  add_line(pen, posts, [from] + route.posts(from, job.way))
  stroke_boldly(pen, boldness)
}

// The squares that a running job has yet to finish.
pub fn draw_remaining(pen: CanvasRenderingContext2D, land: Land, job: Job) {
  squares = job.squares.filter(it => it.1 == :to_finish and not it.0.is_done(land)).map(it => it.0)
  pen.global_alpha = 0.45
  draw_squares(pen, Posts(land), squares, :to_finish, 1.0)
  pen.global_alpha = 1
}

// The latest corner has the larger ring.
pub fn draw_corner(
  pen: CanvasRenderingContext2D,
  land: Land,
  corner: Post,
  is_latest: Bool,
  boldness: F64,
) {
  middle = scene.project(land.sand, scene.spot_of(corner))
  radius = boldness * if is_latest { 12.0 } else { 7.0 }
  pen.begin_path()
  pen.ellipse(middle.x, middle.y, radius, radius * scene.tilt, 0, 0, tau)
  stroke_boldly(pen, boldness)
}

fn draw_squares(
  pen: CanvasRenderingContext2D,
  posts: Posts,
  squares: [Square],
  fate: Fate,
  boldness: F64,
) {
  pen.begin_path()
  for square in squares {
    add_line(pen, posts, square.posts())
    pen.close_path()
  }

  (fill, border) = colors(fate)
  pen.fill_style = fill
  pen.fill()
  pen.stroke_style = border
  pen.line_width = 1.5 * boldness
  pen.stroke()
}

fn add_line(pen: CanvasRenderingContext2D, posts: Posts, line: [Post]) {
  for step, post in line {
    point = posts.at(post.x, post.y)
    if step == 0 { pen.move_to(point.x, point.y) } else { pen.line_to(point.x, point.y) }
  }
}

// A dark line with a pale edge shows on sunlit sand and in shadow.
fn stroke_boldly(pen: CanvasRenderingContext2D, boldness: F64) {
  for (color, width) in [(paper, 5.5), (ink, 3.0)] {
    pen.stroke_style = color
    pen.line_width = width * boldness
    pen.stroke()
  }
}
