import test_tabs { css, wait }
import ./aim { click_at, drag_along, point_at }
import ./pilot {
  advice, crawler_at, gauge, mark, open_game, open_in_a_slide, preview, six_squares, steer,
}
import ./saves { saved_log }

with test_tabs

test "the keys mark a patch, its size can be changed, and leaving it costs nothing" {
  set_time_limit(120s)
  tab = open_game()
  for key in ["p", "enter"] + List.filled(6, "left") + List.filled(4, "up") + ["enter"] {
    tab.press(key)
  }

  expect preview(tab) == six_squares and advice(tab).starts_with("(10, 11) to (4, 7). Press Go")
  tab.click("1 m")
  expect preview(tab) == [
    "24 squares to finish, 0 done already, 0 left out.",
    "58 rows needed, 0 for getting there, 122 left. 24 m² sheltered afterwards.",
  ]

  if each(true, false) { tab.click("Cancel") } else { tab.press("escape") }
  wait(1s)
  expect preview(tab).is_empty() and tab.is_disabled("Redo the calm") and saved_log(tab) == ""
  expect crawler_at(tab) == (10, 11) and gauge(tab, "straw-left") == "180 rows"

  mark(tab, (4, 11), (10, 7))
  expect preview(tab) == six_squares
}

test "the arrows nudge the latest corner within bounds, and a third Enter begins another patch" {
  tab = open_game()
  mark(tab, (10, 11), (10, 1))
  for key in ["up", "up", "a", "enter"] { tab.press(key) }
  expect advice(tab).starts_with("(10, 11) to (9, 0).")
  tab.press("enter")
  expect advice(tab).starts_with("One corner is at (9, 0).") and preview(tab).is_empty()
}

test "Enter works a button that has the focus, and otherwise places a corner" {
  tab = open_game()
  tab.press_in("Stitch a patch", "enter")
  expect advice(tab).starts_with("Drag out a patch")
  tab.click("3 m")
  for key in ["enter", "left", "up", "enter"] { tab.press(key) }
  tab.press_in("4 m", "enter")
  expect advice(tab).starts_with("(10, 11) to (9, 10).")
  expect tab.texts(css(".patching [aria-pressed=true]")) == ["4 m"]
}

test "marking stops the crawler, and can't begin in a slide or a storm" {
  tab = open_in_a_slide()
  expect tab.is_disabled("Stitch a patch")
  tab.press("p")
  wait(2s)
  expect not tab.is_visible("Cancel")

  for _ in 0..8 { tab.press("right") }
  wait(200ms)
  tab.press("p")
  stopped = crawler_at(tab)
  wait(2s)
  expect tab.is_visible("Cancel") and crawler_at(tab) == stopped and 27 < stopped.0 < 31

  tab.click("Bring on the storm")
  tab.press("p")
  expect not tab.is_visible("Cancel") and tab.is_disabled("Stitch a patch")
}

test "marking that was dropped doesn't come back, and the next begins afresh" {
  tab = open_game(log: "w")
  mark(tab, (9, 11), (7, 9))
  tab.click("4 m")
  tab.press("backspace")
  steer(tab, "n")
  expect crawler_at(tab) == (10, 10) and not tab.is_visible("Cancel")
  tab.press("p")
  expect advice(tab).ends_with("from (10, 10).") and preview(tab).is_empty()
  expect tab.texts(css(".patching [aria-pressed=true]")) == ["2 m"]
}

test "the preview says what's for getting there, and why squares are left out" {
  set_time_limit(120s)
  tab = open_game()
  mark(tab, (2, 9), (6, 13))
  expect preview(tab) == [
    "4 squares to finish, 0 done already, 0 left out.",
    "28 rows needed, 4 for getting there, 152 left. 16 m² sheltered afterwards.",
  ]

  tab.click("Cancel")
  mark(tab, (10, 7), (22, 15))
  tab.click("4 m")
  expect preview(tab)[0] == "1 square to finish, 0 done already, 5 left out for want of grip."
}

test "two clicks or a drag mark a patch, whatever was marked before, and move nothing" {
  set_time_limit(120s)
  tab = open_game()
  tab.click("Stitch a patch")
  click_at(tab, 4, 7)
  click_at(tab, 10, 11)
  expect preview(tab) == six_squares

  click_at(tab, 20, 3)
  expect advice(tab).starts_with("One corner is at (20, 3).")
  box = tab.bounding_box(css("#action"))
  drag_along(tab, [(4, 11), (30, 20), (10, 7)])
  point_at(tab, 1, 1)
  expect preview(tab) == six_squares and tab.bounding_box(css("#action")) == box

  // The road is out of the crawler's bounds.
  drag_along(tab, [(33, 2), (42, 5)])
  expect advice(tab).starts_with("(33, 2) to (37, 5).")
  wait(500ms)
  expect crawler_at(tab) == (10, 11) and saved_log(tab) == ""
}
