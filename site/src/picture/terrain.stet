// Paints the ground, a column of pixels at a time from west to east. The sun is low in the west, so
// each column casts its shadow on the next ones.
import ../rules/grid { columns, lines }
import ../rules/sand { Litres }
import ./ground { Color }
import ./scene { Blend }

// How far a shadow's edge falls for each metre that it goes east.
const sun_slope = 0.36

// Four bytes for each pixel, which are red, green, blue and opacity. The sky is left clear.
pub data Image { width: Int, height: Int, bytes: List<u8> }

// `detail` is how many pixels there are to a metre.
export fn paint(depths: [Litres], detail: Int) -> Image {
  width = columns * detail
  height = (scene.height / F64(scene.pixels_per_metre) * F64(detail)).to_int_clamped(0, 4000)
  var image = Image { width, height, bytes: List.filled(width * height * 4, u8(0)) }
  blends = List.filled_by(lines * detail, step => scene.blend_at(F64(step) / F64(detail)))
  var shadows = List.filled(blends.size, 0.0)
  for column in 0..width {
    paint_column(edit image, depths, column, detail, blends, edit shadows)
  }

  image
}

// `shadows` has the height of the shadow's edge at each step down the column.
fn paint_column(
  edit image: Image,
  depths: [Litres],
  column: Int,
  detail: Int,
  blends: [Blend],
  edit shadows: [F64],
) {
  step_size = 1.0 / F64(detail)
  x = (F64(column) + 0.5) * step_size
  (altitudes, east_slopes) = section(depths, x)
  var row = 0, altitude = 0.0
  for step, blend in blends {
    y = F64(step) * step_size
    altitude = mix(altitudes, blend.first, blend.height)
    shadows[step] = max(shadows[step] - sun_slope * step_size, altitude)
    if step == 0 { row = row_of(y, altitude, detail) }
    end = min(row_of(y + step_size, altitude, detail), image.height)
    if row >= end { continue }

    east_slope = mix(east_slopes, blend.first, blend.height)
    south_slope = mix(altitudes, blend.first, blend.slope)
    color = ground.surface(x, y, altitude, east_slope, south_slope, shadows[step] - altitude)
    while row < end {
      set_pixel(edit image, column, row, color)
      row += 1
    }
  }

  // The map's southern rim is a cut through the sand and the rock below it.
  for below in row..image.height {
    level = (scene.metres_down(F64(lines), 0.0) - (F64(below) + 0.5) * step_size) / scene.lift
    set_pixel(edit image, column, below, ground.cut(x, level, altitude))
  }
}

// The sand's height and its slope toward the east, on each line of plots. Both lists go two lines
// past each rim.
fn section(depths: [Litres], x: F64) -> (List<F64>, List<F64>) {
  blend = scene.blend_at(x)
  var altitudes = List.filled(lines + 4, 0.0), slopes = List.filled(lines + 4, 0.0)
  for line in 0..lines + 4 {
    for i in 0..4 {
      depth = scene.metres_deep(depths, blend.first + i, line - 2)
      altitudes[line] += depth * blend.height[i]
      slopes[line] += depth * blend.slope[i]
    }
  }

  (altitudes, slopes)
}

fn mix(section: [F64], first_line: Int, parts: [F64; 4]) -> F64 {
  at = first_line + 2
  section[at] * parts[0]
    + section[at + 1] * parts[1]
    + section[at + 2] * parts[2]
    + section[at + 3] * parts[3]
}

fn row_of(y: F64, altitude: F64, detail: Int) -> Int {
  (scene.metres_down(y, altitude) * F64(detail) + 0.5).to_int_clamped(0, 4000)
}

fn set_pixel(edit image: Image, column: Int, row: Int, color: Color) {
  at = (row * image.width + column) * 4
  image.bytes[at] = u8(color.red.to_int_clamped(0, 255))
  image.bytes[at + 1] = u8(color.green.to_int_clamped(0, 255))
  image.bytes[at + 2] = u8(color.blue.to_int_clamped(0, 255))
  image.bytes[at + 3] = 255
}
