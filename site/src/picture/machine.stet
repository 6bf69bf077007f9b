// Draws the crawler, and what its driver needs to know about the ground near it.
import browser
import math { tau }
import ../rules/crawler { Crawler, full_grip }
import ../rules/footing
import ../rules/grid { Heading, Post }
import ../rules/land { Land }
import ../rules/route
import ./blocks { Block }
import ./scene { Point }

// Where the crawler is drawn, which may be between two posts, and the way that it faces.
pub data Pose { spot: Point, angle: F64 = 0.0 }

const track = Block {
  length: 1.4,
  width: 0.3,
  bottom: 0.0,
  top: 0.3,
  side_color: "#1f1b1d",
  top_color: "#463f42",
}

const hull = Block {
  length: 1.15,
  width: 0.72,
  bottom: 0.15,
  top: 0.55,
  side_color: "#14606b",
  top_color: "#2496a3",
}

const windows = Block {
  forward: 0.28,
  length: 0.48,
  width: 0.56,
  bottom: 0.55,
  top: 0.85,
  side_color: "#16303c",
  top_color: "#16303c",
}

const roof = Block {
  ..windows,
  bottom: 0.85,
  top: 0.98,
  side_color: "#c9c2b2",
  top_color: "#fffaf0",
}

const bale = Block {
  forward: -0.33,
  length: 0.5,
  width: 0.62,
  bottom: 0.55,
  top: 0.55,
  side_color: "#b98a25",
  top_color: "#ffe07a",
}

// How many metres around the crawler the posts are marked.
const marked_range = 6

pub fn draw(pen: CanvasRenderingContext2D, land: Land, crawler: Crawler, pose: Pose) {
  load = Block { ..bale, top: bale.bottom + 0.5 * min(F64(crawler.rows_left) / 150.0, 1.0) }
  parts = [
    Block { ..track, right: -0.42 },
    Block { ..track, right: 0.42 },
    hull,
    windows,
    roof,
    load,
  ]
  blocks.draw(pen, land.sand, pose.spot, pose.angle, parts)
}

// The grip that's left hangs over the crawler, once it has lost any.
pub fn draw_grip(pen: CanvasRenderingContext2D, land: Land, crawler: Crawler, pose: Pose) {
  if crawler.grip == full_grip { return }
  middle = scene.project(land.sand, pose.spot)
  (left, top) = (middle.x - 25.0, max(middle.y - 48.0, 2.0))
  pen.fill_style = "#2b1d1bcc"
  pen.begin_path()
  pen.round_rect(left, top, 50, 11, 4)
  pen.fill()
  for pip in 0..full_grip {
    pen.fill_style = if pip < crawler.grip { "#7fe0d4" } else { "#7a4a40" }
    pen.fill_rect(left + 3.5 + 9.0 * F64(pip), top + 3.0, 7.5, 5)
  }
}

// Gentle posts get a dot, steep ones an orange triangle and sheer ones a larger red one. The dots
// fade away from the spot that they're `around`, and with none the marks cover the map. Triangles
// are `boldness` times their usual size.
pub fn mark_posts(pen: CanvasRenderingContext2D, land: Land, around: Point?, boldness: F64) {
  for y in 0..=grid.lines {
    for x in 0..=grid.last_post_x {
      spot = scene.spot_of(Post { x, y })
      nearness = 1.0 - (spot - (around else spot)).length() / F64(marked_range)
      if nearness <= 0.0 { continue }
      mark_post(pen, land, Post { x, y }, boldness, dot_opacity: min(nearness * 2.5, 1.0))
    }
  }
}

pub fn draw_route(
  pen: CanvasRenderingContext2D,
  land: Land,
  from: Post,
  headings: [Heading],
  opacity: F64,
) {
  posts = route.posts(from, headings)
  end = scene.project(land.sand, scene.spot_of(posts.last() else return))
  pen.stroke_style = "rgb(14 84 96 / {opacity})"
  pen.line_width = 2
  pen.begin_path()
  for post in [from] + posts {
    point = scene.project(land.sand, scene.spot_of(post))
    pen.line_to(point.x, point.y)
  }

  pen.set_line_dash([5, 4])
  pen.stroke()
  pen.set_line_dash(List<Int>())
  pen.begin_path()
  pen.ellipse(end.x, end.y, 8, 8.0 * scene.tilt, 0, 0, tau)
  pen.stroke()
  for post in posts { mark_post(pen, land, post, 1.0) }
}

fn mark_post(
  pen: CanvasRenderingContext2D,
  land: Land,
  post: Post,
  boldness: F64,
  dot_opacity: F64 = 1.0,
) {
  point = scene.project(land.sand, scene.spot_of(post))
  match footing.at(land, post) {
    :firm => {}
    :gentle => {
      pen.fill_style = "rgb(90 52 31 / {0.6 * dot_opacity})"
      pen.begin_path()
      pen.arc(point.x, point.y, 1.6, 0, tau)
      pen.fill()
    }
    // Orange needs a dark edge to show on sunlit sand, and red a pale one to show in shadow.
    :steep => draw_triangle(pen, point, 5.4 * boldness, "#f07a12", "#3a1a08")
    :sheer => draw_triangle(pen, point, 7.0 * boldness, "#b3201b", "#fff4dc")
  }
}

fn draw_triangle(pen: CanvasRenderingContext2D, middle: Point, size: F64, color: Str, edge: Str) {
  pen.begin_path()
  pen.move_to(middle.x, middle.y - size)
  pen.line_to(middle.x + size, middle.y + size * 0.7)
  pen.line_to(middle.x - size, middle.y + size * 0.7)
  pen.close_path()
  pen.stroke_style = edge
  pen.line_width = 3
  pen.stroke()
  pen.fill_style = color
  pen.fill()
}
