// Draws the sand that's in the air.
import browser
import math { pi }
import ../rules/season { Season, gusts_per_storm }
import ./ground { speckle }
import ./scene { Point }

// A few wisps in a calm show which way the next storm will blow. `seconds` is the page's age.
pub fn draw(pen: CanvasRenderingContext2D, season: Season, seconds: F64) {
  storm = season.storm() else return
  slant = F64(storm.veer) / 12.0 * scene.tilt
  :storm(gust) = season.phase else {
    draw_streaks(pen, 14, seconds * 130.0, slant, 0.35)
    return
  }

  // A storm builds up and dies away.
  fury = min(2.5 * (pi * F64(gust + 1) / F64(gusts_per_storm)).sin(), 1.0)
  count = (fury * F64(storm.strength) * 22.0).to_int_clamped(0, 800)
  draw_streaks(pen, count, seconds * (400.0 + 25.0 * F64(storm.strength)), slant, 0.4)
}

// The sand that a sliding crawler throws up.
pub fn draw_spray(pen: CanvasRenderingContext2D, middle: Point, seconds: F64) {
  for puff in 0..14 {
    age = (3.0 * seconds + speckle(F64(puff), 4.0)).floor_mod(1.0)
    angle = F64(puff) * 2.4
    at = middle + Point { x: angle.cos(), y: angle.sin() * scene.tilt } * (12.0 + 24.0 * age)
    pen.fill_style = "rgb(255 232 190 / {0.7 * (1.0 - age)})"
    pen.begin_path()
    pen.arc(at.x, at.y - 8.0 * age, 4.0 + 6.0 * age, 0, 2.0 * pi)
    pen.fill()
  }
}

// Each streak has its own line and speed, and comes round again when it has crossed the picture.
fn draw_streaks(pen: CanvasRenderingContext2D, count: Int, travel: F64, slant: F64, opacity: F64) {
  pen.begin_path()
  for streak in 0..count {
    (speed, start, line) =
      (speckle(F64(streak), 1.0), speckle(F64(streak), 2.0), speckle(F64(streak), 3.0))
    x = (start * 1500.0 + travel * (0.6 + 0.8 * speed)).floor_mod(1500.0) - 100.0
    y = 70.0 + (line * 490.0 + x * slant + 4.0 * (x / 70.0 + 9.0 * start).sin()).floor_mod(490.0)
    tail = Point { x: 1.0, y: slant } * (14.0 + 60.0 * speed)
    pen.move_to(x, y)
    pen.line_to(x + tail.x, y + tail.y)
  }

  pen.stroke_style = "rgb(255 236 200 / {opacity})"
  pen.line_width = 0.9
  pen.stroke()
}
