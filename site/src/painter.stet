// Keeps the three canvases up to date. The ground and the straw are slow to draw, so each has a
// canvas of its own, which is only drawn again when what's on it has changed.
import browser
import ./driving
import ./game
import ./keys
import ./lapse
import ./marking
import ./picture/blueprint
import ./picture/dust
import ./picture/life
import ./picture/machine
import ./picture/outline
import ./picture/scene
import ./picture/stitches
import ./picture/terrain
import ./pointer
import ./rules/grid { Plot }
import ./rules/land { Land }
import ./rules/route

// How many of a canvas's pixels there are across each of the scene's, where lines are drawn.
pub const sharpness = 1.5

// The land that the two lower canvases show. Only `paint` reads it.
var drawn: Land? = none

// When the sand last moved, and whether it was painted roughly then.
var moved_at = -1.0
var is_rough = false

// The plots of the cell that was closed last, and when that was.
var just_closed: List<Plot> = []
var closed_at = -1.0

// `seconds` is the page's age.
pub fn paint(seconds: F64) {
  land = lapse.land
  has_sand_moved = @drawn?.sand.depths != land.sand.depths
  refresh_ground(land, has_sand_moved, seconds)
  if @drawn != land {
    paint_straw(land)
    if @drawn is some(before) { note_new_cells(before, land, seconds) }
    @drawn = land
  }

  if clean_pen(document.element("canvas#action")) is some(pen) {
    draw_action(pen, land, seconds)
    draw_surroundings(pen, land, seconds)
  }
}

// A canvas comes back blank from a reset of the browser's graphics. That event doesn't bubble.
pub fn repaint_after_resets() { window.on_contextrestored(_ => @drawn = none, capture: true) }

// While the sand keeps moving it's painted at half the detail, to keep up with it.
fn refresh_ground(land: Land, has_sand_moved: Bool, seconds: F64) {
  is_moving = game.is_storming or lapse.is_playing or seconds - @moved_at < 0.25
  if has_sand_moved { @moved_at = seconds } else if is_moving or not @is_rough { return }

  @is_rough = is_moving
  paint_ground(land, if is_moving { scene.pixels_per_metre / 2 } else { scene.pixels_per_metre })
}

fn paint_ground(land: Land, detail: Int) {
  canvas = document.element("canvas#ground")
  pen = canvas.get_context("2d") else return
  image = terrain.paint(land.sand.depths, detail)
  canvas.width = image.width
  canvas.height = image.height
  pen.put_image_data(ImageData(Uint8ClampedArray(image.bytes), image.width, sh: image.height), 0, 0)
}

fn paint_straw(land: Land) {
  pen = clean_pen(document.element("canvas#straw")) else return
  stitches.draw(pen, land)
  life.draw_shrubs(pen, land)
}

// A cell flashes when the crawler closes it, but not when a storm or the time lapse changes it.
fn note_new_cells(before: Land, land: Land, seconds: F64) {
  if not game.is_calm or before.sand != land.sand { return }
  closed = land.cells.improved_since(before.cells)
  if not closed.is_empty() { (@just_closed, @closed_at) = (closed, seconds) }
}

fn draw_action(pen: CanvasRenderingContext2D, land: Land, seconds: F64) {
  glow = 0.8 - 2.0 * (seconds - @closed_at)
  if glow > 0.0 { stitches.flash(pen, land, @just_closed, glow) }
  if game.is_calm { draw_plans(pen, land) }
  if game.is_after_storm { outline.draw(pen, game.diary.frames[0].land.sand, land.sand) }
  if game.season.crawler.is_sliding {
    dust.draw_spray(pen, scene.project(land.sand, driving.pose.spot), seconds)
  }

  if lapse.shows_present { machine.draw(pen, land, game.season.crawler, driving.pose) }
  if game.is_calm {
    machine.draw_grip(pen, land, game.season.crawler, driving.pose)
  }

  draw_corners(pen, land)
}

// These move all the time, so they're left out or held still for someone who wants less motion.
fn draw_surroundings(pen: CanvasRenderingContext2D, land: Land, seconds: F64) {
  is_still = window.match_media("(prefers-reduced-motion: reduce)").matches
  life.draw_poplars(pen, land.sand, if is_still { 0.0 } else { seconds }, game.is_storming)
  if is_still { return }
  if game.is_calm { life.draw_lorries(pen, land.sand, seconds) }
  dust.draw(pen, game.season, seconds)
}

fn draw_plans(pen: CanvasRenderingContext2D, land: Land) {
  if marking.preview is some(job) {
    blueprint.draw_preview(pen, land, game.season.crawler.post, job, boldness())
  }

  if driving.job is some(job) { blueprint.draw_remaining(pen, land, job) }
  marks_every_post = keys.marks_every_post or marking.is_on
  machine.mark_posts(pen, land, if marks_every_post { none } else { driving.pose.spot }, boldness())
  if not marking.is_on and not driving.is_on_a_job { draw_routes(pen, land) }
}

// These go over the crawler, since marking begins at its post.
fn draw_corners(pen: CanvasRenderingContext2D, land: Land) {
  corners = marking.picked else return
  if corners.other is some(other) { blueprint.draw_corner(pen, land, other, false, boldness()) }
  blueprint.draw_corner(pen, land, corners.latest, true, boldness())
}

// How much larger marks have to be drawn, if the picture is small on the screen.
fn boldness() -> F64 {
  shown_width = F64(document.element("canvas#action").client_width)
  (0.5 * scene.width / max(shown_width, 1.0)).clamp(1.0, 1.5)
}

// The route that's been ordered, and more faintly the one that a click would add.
fn draw_routes(pen: CanvasRenderingContext2D, land: Land) {
  machine.draw_route(pen, land, game.season.crawler.post, driving.orders, 0.95)
  hovered = pointer.hovered else return
  preview = route.between(driving.destination, hovered)
  machine.draw_route(pen, land, driving.destination, preview, 0.55)
}

// Wipes a canvas, and gives a pen that draws on it in the scene's pixels.
fn clean_pen(canvas: HTMLCanvasElement) -> CanvasRenderingContext2D? {
  pen = try canvas.get_context("2d")
  pen.set_transform(sharpness, 0, 0, sharpness, 0, 0)
  pen.clear_rect(0, 0, scene.width, scene.height)
  pen
}
