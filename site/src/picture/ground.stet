// The color of the ground at one point. All lengths are in metres.
import ../rules/grid

pub data Color { red: F64, green: F64, blue: F64 }
pub Color is vector

const sand = Color { red: 233.0, green: 178.0, blue: 112.0 }
const gravel = Color { red: 192.0, green: 152.0, blue: 116.0 }
const grass = Color { red: 158.0, green: 156.0, blue: 98.0 }
const asphalt = Color { red: 74.0, green: 70.0, blue: 76.0 }
const road_paint = Color { red: 236.0, green: 226.0, blue: 200.0 }
const rock = Color { red: 84.0, green: 56.0, blue: 48.0 }

const road_middle = F64(grid.road_start + grid.road_end) / 2.0
const road_half_width = F64(grid.road_end - grid.road_start) / 2.0

// `shadow` is how far the point is below the edge of a shadow.
pub fn surface(
  x: F64,
  y: F64,
  depth: F64,
  east_slope: F64,
  south_slope: F64,
  shadow: F64,
) -> Color {
  grain = speckle(x * 30.0, y * 22.0)

  // A thin layer of sand lies in patches.
  cover = ramp(depth * (0.4 + 1.2 * speckle(x * 9.0, y * 14.0)), 0.002, 0.06)
  sunlight = 1.0 - ramp(shadow, 0.0, 0.12)
  ripples = ripple(x, y, depth) * cover * (0.25 + 0.75 * sunlight)
  facing = (0.42 + 0.62 * east_slope - 0.3 * south_slope)
    / (1.0 + east_slope * east_slope + south_slope * south_slope).sqrt()
  color = blend(bare(x, y, grain), sand * (0.985 + 0.03 * grain), cover)
  lit(
    color,
    max(facing + 0.07 * ripples, 0.0) * sunlight,
    1.0 - 0.14 * south_slope + 0.12 * east_slope,
  )
}

// The sun is warm and the sky is cool, so that shadows turn violet.
fn lit(color: Color, sun: F64, sky: F64) -> Color {
  warmth = sun.sqrt()
  Color {
    red: color.red * (0.78 * sky + 0.33 * warmth),
    green: color.green * (0.68 * sky + 0.3 * warmth + 0.28 * sun),
    blue: color.blue * (0.84 * sky + 0.36 * sun),
  }
}

// What's under the sand.
fn bare(x: F64, y: F64, grain: F64) -> Color {
  from_middle = (x - road_middle).abs()
  if from_middle < road_half_width {
    is_dash = from_middle < 0.05 and fraction(y / 2.0) < 0.5
    is_side_line = (from_middle - road_half_width + 0.18).abs() < 0.035
    return (if is_dash or is_side_line { road_paint } else { asphalt }) * (0.95 + 0.1 * grain)
  }

  pebble = if speckle(x * 12.0, y * 12.0) > 0.985 { 0.88 } else { 1.0 }
  greenness = ramp(x + grain * 0.5, road_middle + 1.9, road_middle + 2.9)
  streaks = wave(y * 0.21 + 0.3 * wave(x * 0.05)) * wave(x * 0.04 + y * 0.47)
    + 0.5 * wave(y * 1.1 + 0.4 * wave(x * 0.09))
  blend(blend(gravel, sand, 0.2 + 0.13 * streaks), grass, greenness)
    * ((0.965 + 0.07 * grain) * pebble)
}

// The face of the cut along the southern rim, at `level` above the rock.
pub fn cut(x: F64, level: F64, depth: F64) -> Color {
  grain = 0.96 + 0.08 * speckle(x * 30.0, level * 20.0)
  if level < 0.0 {
    return rock * (grain * (1.0 + 0.22 * level + 0.04 * wave(level * 2.0 + 0.2 * wave(x * 0.13))))
  }

  // A dune's layers are its old lee faces.
  Color { red: 190.0, green: 128.0, blue: 80.0 }
    * (grain * (0.94 + 0.05 * wave(x * 1.3 + level * 2.0) - 0.03 * (depth - level)))
}

// Ripples lie across the wind, and bend with the dune.
fn ripple(x: F64, y: F64, depth: F64) -> F64 {
  bend = 0.45 * wave(y * 0.19 + x * 0.11) + 0.1 * wave(y * 0.83 - x * 0.27)
  wave(x * 2.6 + depth * 0.9 + bend) * (0.65 + 0.35 * wave(x * 0.23 - y * 0.37))
}

// Much like a sine with a period of 1, and far quicker.
fn wave(at: F64) -> F64 {
  t = fraction(at) * 2.0 - 1.0
  4.0 * t * (1.0 - t.abs())
}

// A number from 0 to 1 that looks random, and is the same all over each unit square.
pub fn speckle(x: F64, y: F64) -> F64 {
  (a, b) = (fraction(x.floor() * 0.1031), fraction(y.floor() * 0.1973))
  stirred = a * (b + 33.33) + b * (a + 71.17)
  fraction((a + b + 2.0 * stirred) * (a + stirred))
}

fn fraction(value: F64) -> F64 { value - value.floor() }

// Goes from 0 to 1 as the value goes from `low` to `high`.
fn ramp(value: F64, low: F64, high: F64) -> F64 { ((value - low) / (high - low)).clamp(0.0, 1.0) }

fn blend(from: Color, to: Color, share: F64) -> Color { from + (to - from) * share }
