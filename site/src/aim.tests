// Helpers for page tests, which find a spot of the map on the screen, and press it or look at it.
// A spot is in metres east and south, so a post is one with whole numbers.
import test_tabs { BrowserTab, TestColor, css }
import ./picture/scene { Point }
import ./rules/sand { Sand }
import ./rules/season { Season }

// The sand that a spot is taken to lie on, unless a test gives another.
const fresh_sand = Season(:crescent).land.sand

// Where a spot is, in pixels from the corner of the picture as that's laid out now. The picture
// shows 44 m by 20. This doesn't call `scene.project`, so that a slip there would show.
pub fn pixel_of(tab: BrowserTab, x: F64, y: F64, sand: Sand = fresh_sand) -> (F64, F64) {
  picture = tab.bounding_box(css("#action"))
  down = 3.2 + 0.72 * y - 0.66 * scene.altitude(sand, Point { x, y })
  (picture.width * x / 44.0, picture.height * down / 20.0)
}

pub fn color_at(
  tab: BrowserTab,
  canvas: Str,
  x: F64,
  y: F64,
  sand: Sand = fresh_sand,
) -> TestColor {
  (across, down) = pixel_of(tab, x, y, sand: sand)
  tab.color_at(css(canvas), across, down)
}

pub fn point_at(tab: BrowserTab, x: F64, y: F64) {
  (across, down) = pixel_of(tab, x, y)
  tab.point_at(css("#action"), across, down)
}

// Presses the mouse's button, and keeps it down.
pub fn hold_at(tab: BrowserTab, x: F64, y: F64) {
  point_at(tab, x, y)
  tab.pointer_down()
}

// Presses at the first spot, and lets go at the last.
pub fn drag_along(tab: BrowserTab, spots: [(F64, F64)]) {
  hold_at(tab, spots[0].0, spots[0].1)
  for (x, y) in spots[1..] { point_at(tab, x, y) }
  tab.pointer_up()
}

pub fn click_at(tab: BrowserTab, x: F64, y: F64) { drag_along(tab, [(x, y)]) }

// A finger rolls a little as it taps.
pub fn tap_at(tab: BrowserTab, x: F64, y: F64) {
  (across, down) = pixel_of(tab, x, y)
  tab.finger_down(css("#action"), across, down)
  tab.finger_move(css("#action"), across + 6.0, down + 4.0)
  tab.finger_up()
}

pub type Hand = finger | mouse

// Presses whatever is at a point of the screen, which is in the screen's pixels.
pub fn press_screen(tab: BrowserTab, hand: Hand, x: F64, y: F64) {
  layers = [css("dialog.confirm"), css("dialog"), css("html")]
  top = layers.first_where(layer => tab.is_visible(layer)) else panic("the page shows")
  box = tab.bounding_box(top)
  match hand {
    :finger => {
      tab.finger_down(top, x - box.x, y - box.y)
      tab.finger_up()
    }
    :mouse => {
      tab.point_at(top, x - box.x, y - box.y)
      tab.pointer_down()
      tab.pointer_up()
    }
  }
}
