import test_tabs { css, wait }
import ./aim { click_at, color_at, drag_along, hold_at, pixel_of, point_at }
import ./pilot { crawler_at, gauge, open_game, steer }

with test_tabs

test "clicking a far corner and then the first one closes a square, which is drawn tinted" {
  tab = open_game()
  click_at(tab, 6, 11)
  click_at(tab, 4, 9)
  wait(2s)
  expect crawler_at(tab) == (4, 9) and color_at(tab, "#straw", 5, 10).a == 0
  click_at(tab, 6, 11)
  wait(1s)
  expect gauge(tab, "shelter") == "4 m² in 1 cell" and gauge(tab, "straw-left") == "168 rows"
  expect color_at(tab, "#straw", 5, 10).a > 50 and color_at(tab, "#straw", 7, 10).a == 0
}

test "a wobbly drag draws a clean route, and the pointer does nothing once it's up" {
  tab = open_game()
  drag_along(tab, [(6, 11), (5, 11.1), (5, 11.6), (4, 11), (4.1, 13), (6, 13.1), (6, 11)])
  point_at(tab, 2, 2)
  wait(3s)
  expect crawler_at(tab) == (6, 11) and gauge(tab, "straw-left") == "168 rows"
}

test "Escape or an arrow key calls off a route" {
  tab = open_game()
  click_at(tab, 0.5, 11)
  wait(300ms)
  tab.press("escape")
  (x, y) = crawler_at(tab)
  wait(1s)
  expect x > 4 and crawler_at(tab) == (x, y)

  // The crawler sets off north before the key turns it back.
  click_at(tab, 1, 1)
  wait(100ms)
  (_, turned_at) = crawler_at(tab)
  steer(tab, "s")
  wait(2s)
  expect turned_at < y and crawler_at(tab) == (x, turned_at + 1)
}

test "opening the help calls off a route, and the crawler stays at the post that it had reached" {
  tab = open_game()
  click_at(tab, 0, 11)
  wait(400ms)
  reached = crawler_at(tab)
  tab.click("How to play")
  wait(1s)
  tab.click("Got it")
  wait(2s)
  expect 0 < reached.0 < 10 and crawler_at(tab) == reached
}

test "Command doesn't call off a route" {
  tab = open_game()
  click_at(tab, 2, 11)
  wait(300ms)
  tab.press("meta")
  wait(2s)
  expect crawler_at(tab) == (2, 11)
}

test "a slide ends a drag" {
  tab = open_game()
  hold_at(tab, 30, 11)
  wait(4s)
  foot = crawler_at(tab)
  expect gauge(tab, "grip") == "0 of 5"
  point_at(tab, 3, 3)
  wait(1s)
  expect crawler_at(tab) == foot
}

test "a second finger doesn't steer, and an interrupted touch doesn't block the next" {
  tab = open_game()
  (picture, near, far) = (css("#action"), pixel_of(tab, 8, 11), pixel_of(tab, 8, 15))
  tab.finger_down(picture, near.0, near.1)
  tab.finger_down(picture, far.0, far.1, finger: 2)
  tab.cancel_touch()
  wait(2s)
  expect crawler_at(tab) == (8, 11)
  tab.finger_down(picture, far.0, far.1)
  tab.finger_up()
  wait(1s)
  expect crawler_at(tab) == (8, 15)
}

// If a context menu swallows the button's release, a lost capture is all that the page hears.
test "however the browser ends a press, its route is finished, and only a new press adds to it" {
  tab = open_game()
  hold_at(tab, 8, 11)
  tab.fire_event(css("#action"), each("pointerup", "pointercancel", "lostpointercapture"))
  point_at(tab, 2, 3)
  wait(3s)
  expect crawler_at(tab) == (8, 11) and gauge(tab, "straw-left") == "178 rows"
  tab.pointer_up()
  click_at(tab, 8, 9)
  wait(1s)
  expect crawler_at(tab) == (8, 9)
}
