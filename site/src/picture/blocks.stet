// Draws a vehicle as a stack of thin slices, which looks solid from every side.
import browser
import ../rules/sand { Sand }
import ./scene { Point }

// A box on a vehicle, in metres. Its middle is `forward` of the vehicle's and `right` of it.
pub data Block {
  forward: F64 = 0.0,
  right: F64 = 0.0,
  length: F64,
  width: F64,
  bottom: F64,
  top: F64,
  side_color: Literal,
  top_color: Literal,
}

const slice_height = 0.05

// `angle` is the way that it faces, in radians clockwise from the east. It leans with the ground.
pub fn draw(pen: CanvasRenderingContext2D, sand: Sand, spot: Point, angle: F64, blocks: [Block]) {
  middle = scene.project(sand, spot)
  ahead = Point { x: angle.cos(), y: angle.sin() }
  forward = scene.project(sand, spot + ahead * 0.5) - scene.project(sand, spot - ahead * 0.5)
  aside = Point { x: -ahead.y, y: ahead.x }
  right = scene.project(sand, spot + aside * 0.5) - scene.project(sand, spot - aside * 0.5)
  metre = F64(scene.pixels_per_metre)

  pen.fill_style = "#3a142030"
  for block in blocks {
    fill_slice(pen, block, middle + Point { x: block.top * metre * 0.5 }, forward, right)
  }

  tallest = blocks.map(block => block.top).max() else 0.0
  for slice in 0..(tallest / slice_height).ceil().to_int_clamped(0, 100) {
    level = F64(slice) * slice_height
    for block in blocks {
      if level < block.bottom or level >= block.top { continue }
      pen.fill_style = if level + slice_height >= block.top {
        block.top_color
      } else {
        block.side_color
      }

      fill_slice(pen, block, middle - Point { y: level * scene.lift * metre }, forward, right)
    }
  }
}

fn fill_slice(
  pen: CanvasRenderingContext2D,
  block: Block,
  middle: Point,
  forward: Point,
  right: Point,
) {
  pen.save()
  pen.transform(forward.x, forward.y, right.x, right.y, middle.x, middle.y)
  pen.begin_path()
  (back, left) = (block.forward - block.length / 2.0, block.right - block.width / 2.0)
  pen.round_rect(back, left, block.length, block.width, 0.09)
  pen.fill()
  pen.restore()
}
