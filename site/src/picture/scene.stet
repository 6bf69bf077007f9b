// Where things appear in the picture. The map is seen from above and to the south, so a point is
// drawn higher up if it's further north or on deeper sand.
import ../rules/grid { Post, columns, lines }
import ../rules/sand { Litres, Sand }

// The picture is measured in its own pixels, whatever size it has on the screen.
pub const pixels_per_metre = 30
pub const width = 1320.0
pub const height = 600.0

// How far down the picture the map's northern rim is, in metres.
const horizon = 3.2

// How much shorter a metre looks from north to south, and from bottom to top. With these, no slope
// that sand can stand at hides what's behind it.
pub const tilt = 0.72
pub const lift = 0.66

pub data Point { x: F64 = 0.0, y: F64 = 0.0 }
pub Point is vector

pub fn Point.length(self) -> F64 { @x.hypot(@y) }

pub fn spot_of(post: Post) -> Point { Point { x: F64(post.x), y: F64(post.y) } }

// How many metres down the picture a point is that's `y` south of the rim and `altitude` high.
pub fn metres_down(y: F64, altitude: F64) -> F64 { horizon + y * tilt - altitude * lift }

// Where the ground at a spot on the map is in the picture.
pub fn project(sand: Sand, spot: Point) -> Point {
  Point { x: spot.x, y: metres_down(spot.y, altitude(sand, spot)) } * F64(pixels_per_metre)
}

// The post that the crawler can reach which looks nearest to a point in the picture.
pub fn post_near(sand: Sand, point: Point) -> Post {
  x = (point.x / F64(pixels_per_metre)).round().to_int_clamped(0, grid.last_post_x)
  posts = List.filled_by(lines + 1, y => Post { x, y })
  posts.min_by(post => (project(sand, spot_of(post)).y - point.y).abs())
    else panic("every column has posts")
}

// The sand's surface is drawn as a smooth curve over the plots. This is the part
// that each of four plots in a row plays in the curve's height and slope at one place.
pub data Blend { first: Int, height: [F64; 4], slope: [F64; 4] }

// The curve is a cubic B-spline.
pub fn blend_at(metres: F64) -> Blend {
  before = (metres - 0.5).floor()
  t = metres - 0.5 - before
  rest = 1.0 - t
  Blend {
    first: before.to_int_clamped(-2, columns) - 1,
    height: [
      rest * rest * rest / 6.0,
      (0.5 * t - 1.0) * t * t + 2.0 / 3.0,
      (0.5 * rest - 1.0) * rest * rest + 2.0 / 3.0,
      t * t * t / 6.0,
    ],
    slope: [-0.5 * rest * rest, (1.5 * t - 2.0) * t, (2.0 - 1.5 * rest) * rest, 0.5 * t * t],
  }
}

pub fn metres_deep(depths: [Litres], x: Int, y: Int) -> F64 {
  F64(depths[grid.nearest_plot(x, y)]) / 1000.0
}

// The height of the sand at a spot, in metres.
pub fn altitude(sand: Sand, spot: Point) -> F64 {
  (across, along) = (blend_at(spot.x), blend_at(spot.y))
  var total = 0.0
  for j in 0..4 {
    for i in 0..4 {
      total += across.height[i] * along.height[j]
        * metres_deep(sand.depths, across.first + i, along.first + j)
    }
  }

  total
}
