import test_tabs { BrowserTab, css, wait }
import ./pilot { crawler_at, gauge, open_game, pixel_of, steer }

with test_tabs

fn point_to(tab: BrowserTab, x: F64, y: F64) {
  (across, down) = pixel_of(x, y)
  tab.point_at(css("#action"), across, down)
}

fn click_on(tab: BrowserTab, x: F64, y: F64) {
  point_to(tab, x, y)
  tab.pointer_down()
  tab.pointer_up()
}

// The opacity of a canvas at a spot on bare ground.
fn opacity_at(tab: BrowserTab, canvas: Str, x: F64, y: F64) -> Int {
  (across, down) = pixel_of(x, y)
  tab.color_at(css(canvas), across, down).a
}

test "clicking a far corner and then the first one closes a square, which is drawn tinted" {
  tab = open_game()
  click_on(tab, 6.0, 11.0)
  click_on(tab, 4.0, 9.0)
  wait(2s)
  expect crawler_at(tab) == (4, 9) and opacity_at(tab, "#straw", 5.0, 10.0) == 0
  click_on(tab, 6.0, 11.0)
  wait(1s)
  expect gauge(tab, "shelter") == "4 m² in 1 cell" and gauge(tab, "straw-left") == "168 rows"
  expect opacity_at(tab, "#straw", 5.0, 10.0) > 50 and opacity_at(tab, "#straw", 7.0, 10.0) == 0
}

test "a wobbly drag draws a clean route, and the pointer does nothing once it's up" {
  tab = open_game()
  point_to(tab, 6.0, 11.0)
  tab.pointer_down()
  for (x, y) in [(5.0, 11.1), (5.0, 11.6), (4.0, 11.0), (4.1, 13.0), (6.0, 13.1), (6.0, 11.0)] {
    point_to(tab, x, y)
  }

  tab.pointer_up()
  point_to(tab, 2.0, 2.0)
  wait(3s)
  expect crawler_at(tab) == (6, 11) and gauge(tab, "straw-left") == "168 rows"
}

test "Escape or an arrow key calls off a route" {
  tab = open_game()
  click_on(tab, 0.5, 11.0)
  wait(300ms)
  tab.press("escape")
  (x, y) = crawler_at(tab)
  wait(1s)
  expect x > 4 and crawler_at(tab) == (x, y)

  // The crawler sets off north before the key turns it back.
  click_on(tab, 1.0, 1.0)
  wait(100ms)
  (_, turned_at) = crawler_at(tab)
  steer(tab, "s")
  wait(2s)
  expect turned_at < y and crawler_at(tab) == (x, turned_at + 1)
}

test "Command doesn't call off a route" {
  tab = open_game()
  click_on(tab, 2.0, 11.0)
  wait(300ms)
  tab.press("meta")
  wait(2s)
  expect crawler_at(tab) == (2, 11)
}

test "a slide ends a drag" {
  tab = open_game()
  point_to(tab, 30.0, 11.0)
  tab.pointer_down()
  wait(4s)
  foot = crawler_at(tab)
  expect gauge(tab, "grip") == "0 of 5"
  point_to(tab, 3.0, 3.0)
  wait(1s)
  expect crawler_at(tab) == foot
}

test "a second finger doesn't steer, and an interrupted touch doesn't block the next" {
  tab = open_game()
  (picture, near, far) = (css("#action"), pixel_of(8.0, 11.0), pixel_of(8.0, 15.0))
  tab.finger_down(picture, near.0, near.1)
  tab.finger_down(picture, far.0, far.1, finger: 2)
  tab.cancel_touch()
  wait(2s)
  expect crawler_at(tab) == (8, 11)
  tab.finger_down(picture, far.0, far.1)
  tab.finger_up()
  wait(1s)
  expect crawler_at(tab) == (8, 15)
}

// If a context menu swallows the button's release, a lost capture is all that the page hears.
test "however the browser ends a press, its route is finished, and only a new press adds to it" {
  tab = open_game()
  point_to(tab, 8.0, 11.0)
  tab.pointer_down()
  tab.fire_event(css("#action"), each("pointerup", "pointercancel", "lostpointercapture"))
  point_to(tab, 2.0, 3.0)
  wait(3s)
  expect crawler_at(tab) == (8, 11) and gauge(tab, "straw-left") == "178 rows"
  tab.pointer_up()
  click_on(tab, 8.0, 9.0)
  wait(1s)
  expect crawler_at(tab) == (8, 9)
}
