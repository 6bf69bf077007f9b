// Draws what the work is for: shrubs in the calm cells, and the lorries and poplars of the road.
import browser
import math { pi, tau }
import ../rules/grid { columns, lines, road_end, road_start }
import ../rules/land { Land }
import ../rules/sand { Sand }
import ./blocks { Block }
import ./ground { speckle }
import ./scene { Point }

// A shrub is full grown after this many gusts in a firm cell.
const growing_gusts = 400.0

pub fn draw_shrubs(pen: CanvasRenderingContext2D, land: Land) {
  for plot, gusts in land.growth {
    (x, y) = (F64(plot % columns), F64(plot / columns))
    vigour = speckle(x + 50.0, y)
    size = 6.5 * (min(F64(gusts) / growing_gusts, 1.0) + 0.3) * vigour
    if gusts < 60 or size < 2.0 { continue }
    spot = Point { x: x + 0.3 + 0.4 * speckle(x, y + 40.0), y: y + 0.5 }
    root = scene.project(land.sand, spot)
    fill_oval(pen, root + Point { x: 0.7 * size }, 1.3 * size, 0.45 * size, "#3a142030")
    fill_oval(pen, root - Point { y: 0.4 * size }, size, 0.7 * size, "#3f6b3c")
    fill_oval(pen, root - Point { x: 0.25, y: 0.65 } * size, 0.65 * size, 0.45 * size, "#76a353")
  }
}

pub fn draw_poplars(pen: CanvasRenderingContext2D, sand: Sand, seconds: F64, is_storming: Bool) {
  for tree in 0..9 {
    chance = speckle(F64(tree), 7.0)
    root = scene.project(sand, Point { x: 42.0 + 1.1 * chance, y: 1.0 + 2.5 * F64(tree) })
    tall = 22.0 + 9.0 * speckle(F64(tree), 8.0)
    lean = if is_storming {
      0.24 + 0.07 * (9.0 * seconds + 6.0 * chance).sin()
    } else {
      0.02 * (1.3 * seconds + 6.0 * chance).sin()
    }

    fill_oval(pen, root + Point { x: 30.0 }, 30.0, 5.0, "#2a1a3038")
    pen.save()
    pen.translate(root.x, root.y)
    pen.rotate(lean)
    pen.fill_style = "#5b4130"
    pen.fill_rect(-1.5, -12, 3, 12)
    fill_oval(pen, Point { y: -6.0 - tall }, 9.0, tall, "#3c6238")
    fill_oval(pen, Point { x: -2.8, y: -8.0 - tall }, 5.5, tall * 0.82, "#7fa04c")
    pen.restore()
  }
}

const chassis = Block {
  length: 2.7,
  width: 0.95,
  bottom: 0.0,
  top: 0.25,
  side_color: "#1f1b1d",
  top_color: "#1f1b1d",
}

const cargo = Block {
  forward: -0.4,
  length: 1.9,
  width: 1.0,
  bottom: 0.25,
  top: 1.1,
  side_color: "#b9ae9c",
  top_color: "#f4ecdc",
}

const red_cab = Block {
  forward: 1.0,
  length: 0.7,
  width: 0.95,
  bottom: 0.25,
  top: 0.85,
  side_color: "#8e2f25",
  top_color: "#d2503a",
}

const blue_cab = Block { ..red_cab, side_color: "#28487c", top_color: "#4677bd" }

// One lorry goes each way, and comes again after a while. They fade in and out at the map's rims.
pub fn draw_lorries(pen: CanvasRenderingContext2D, sand: Sand, seconds: F64) {
  southbound = Point { x: F64(road_start) + 0.85, y: (seconds * 4.0 + 6.0).floor_mod(47.0) }
  northbound = Point { x: F64(road_end) - 0.85, y: F64(lines) - (seconds * 3.3).floor_mod(61.0) }
  for (spot, angle, cab) in [(southbound, pi / 2.0, red_cab), (northbound, -pi / 2.0, blue_cab)] {
    from_rim = min(spot.y, F64(lines) - spot.y) - 1.0
    if from_rim <= 0.0 { continue }
    pen.global_alpha = min(from_rim, 1.0).powi(2)
    blocks.draw(pen, sand, spot, angle, [chassis, cargo, cab])
  }

  pen.global_alpha = 1
}

fn fill_oval(pen: CanvasRenderingContext2D, middle: Point, across: F64, down: F64, color: Str) {
  pen.fill_style = color
  pen.begin_path()
  pen.ellipse(middle.x, middle.y, across, down, 0, 0, tau)
  pen.fill()
}
