// Backing up, by the button and by Backspace.
import test_tabs { BrowserTab, css, wait }
import ./aim { hold_at, point_at }
import ./pilot { advice, crawler_at, gauge, open_game, open_in_a_slide, open_on_a_phone, steer }
import ./saves { saved_log }

with test_tabs

fn post_straw_and_grip(tab: BrowserTab) -> ((Int, Int), Text, Text) {
  (crawler_at(tab), gauge(tab, "straw-left"), gauge(tab, "grip"))
}

type Control = button | key

fn back_up(tab: BrowserTab, control: Control) {
  match control {
    :button => tab.click("Back up")
    :key => tab.press("backspace")
  }
}

test "each press takes back one move, as far as the start, and the keys still drive from there" {
  control = each(Control.button, Control.key)
  tab = open_game()
  expect tab.is_disabled("Back up")
  steer(tab, "www")
  expect post_straw_and_grip(tab) == ((7, 11), "177 rows", "5 of 5")
  back_up(tab, control)
  expect post_straw_and_grip(tab) == ((8, 11), "178 rows", "5 of 5") and saved_log(tab) == "ww"
  for _ in 0..2 { back_up(tab, control) }
  expect tab.is_disabled("Back up") and tab.is_disabled("Redo the calm")
  tab.press("backspace")
  expect post_straw_and_grip(tab) == ((10, 11), "180 rows", "5 of 5") and saved_log(tab) == ""
  steer(tab, "n")
  expect post_straw_and_grip(tab) == ((10, 10), "179 rows", "5 of 5")
}

test "a move over a sound row gives no straw back, and leaves the row to be crossed again" {
  tab = open_game()
  steer(tab, "wwe")
  expect post_straw_and_grip(tab) == ((9, 11), "178 rows", "5 of 5")
  tab.click("Back up")
  expect post_straw_and_grip(tab) == ((8, 11), "178 rows", "5 of 5")
  steer(tab, "ee")
  expect post_straw_and_grip(tab) == ((10, 11), "178 rows", "5 of 5")
}

test "a refused move isn't one to take back" {
  tab = open_game()
  steer(tab, "w".repeat(11))
  expect post_straw_and_grip(tab) == ((0, 11), "170 rows", "5 of 5")
  tab.click("Back up")
  expect post_straw_and_grip(tab) == ((1, 11), "171 rows", "5 of 5")
}

test "the grip comes back too, a reload shows the same, and backing up goes on after it" {
  tab = open_game()
  steer(tab, "eeeeee")
  expect post_straw_and_grip(tab) == ((16, 11), "174 rows", "3 of 5")
  tab.click("Back up")
  expect post_straw_and_grip(tab) == ((15, 11), "175 rows", "4 of 5")
  tab.reload()
  expect post_straw_and_grip(tab) == ((15, 11), "175 rows", "4 of 5")
  tab.click("Back up")
  expect post_straw_and_grip(tab) == ((14, 11), "176 rows", "5 of 5")
}

test "one press takes back a move and its slide, in the slide or after it" {
  tab = open_in_a_slide(brink: "nneeeeeeee")
  wait(200ms)
  expect gauge(tab, "grip") == "Sliding!"
  if each(true, false) {
    wait(1s)
    expect post_straw_and_grip(tab) == ((19, 4), "164 rows", "0 of 5")
  }

  tab.click("Back up")
  wait(1s)
  expect post_straw_and_grip(tab) == ((18, 9), "170 rows", "0 of 5")
    and saved_log(tab) == "nneeeeeeee"
}

test "nothing is taken back in a storm, at its report, or from an earlier calm" {
  set_time_limit(120s)
  tab = open_game(log: "www")
  tab.click("Bring on the storm")
  for time in [1s, 8s] {
    wait(time)
    tab.press("backspace")
    expect tab.is_disabled("Back up") and crawler_at(tab) == (7, 11) and saved_log(tab) == "www!"
  }

  expect advice(tab).starts_with("It left 600 L")
  tab.click("Clear the road")
  expect post_straw_and_grip(tab) == ((7, 11), "357 rows", "5 of 5") and tab.is_disabled("Back up")
  steer(tab, "n")
  expect crawler_at(tab) == (7, 10)
  for _ in 0..2 { tab.press("backspace") }
  expect post_straw_and_grip(tab) == ((7, 11), "357 rows", "5 of 5") and saved_log(tab) == "www!."
}

test "a held Backspace repeats, late in a season too" {
  set_time_limit(120s)
  tab = open_game(log: "!.!.!.", site: :wall)
  steer(tab, "n".repeat(10))
  expect (crawler_at(tab), gauge(tab, "straw-left")) == ((7, 1), "910 rows")
  tab.key_down("backspace")
  for _ in 0..9 { tab.key_repeat("backspace") }
  tab.key_up("backspace")
  expect post_straw_and_grip(tab) == ((7, 11), "920 rows", "5 of 5")
}

type Order = taps | held_key | drag

test "backing up calls off taps that are waiting, a key that's held and a drag that's going on" {
  set_time_limit(120s)
  order = each(Order.taps, Order.held_key, Order.drag)
  tab = open_game()
  match order {
    :taps => for _ in 0..9 { tab.press("left") }
    :held_key => tab.key_down("left")
    :drag => hold_at(tab, 1, 11)
  }

  wait(600ms)
  moves = saved_log(tab).size
  tab.press("backspace")
  if order == :drag { point_at(tab, 1, 5) }
  wait(1s)
  expect 2 <= moves < 9 and saved_log(tab) == "w".repeat(moves - 1)
}

test "with no move to take back, Backspace doesn't call off a route" {
  tab = open_game(log: "w")
  tab.set_frame_rate(60)

  // The taps wait while the drawn crawler rolls back to the start.
  for key in ["backspace", "up", "up"] { tab.press(key) }
  expect tab.is_disabled("Back up")
  tab.press("backspace")
  wait(1s)
  expect saved_log(tab) == "nn"
}

test "Backspace does nothing behind a dialog, wherever the focus is, or with Ctrl" {
  set_time_limit(120s)
  tab = open_game(log: "www")
  tab.press("ctrl+backspace")
  for (opener, closer) in [
    ("How to play", "Got it"), ("Sites", "Close"), ("Redo the calm", "Cancel"),
  ] {
    tab.click(opener)
    tab.press("backspace")
    tab.click(css("dialog h2"))
    tab.press("backspace")
    for _ in 0..5 {
      tab.press("tab")
      tab.press("backspace")
    }

    tab.click(closer)
    expect saved_log(tab) == "www"
  }

  tab.press("backspace")
  expect saved_log(tab) == "ww"
}

test "on a phone, a tap on the button backs up" {
  tab = open_on_a_phone()
  for _ in 0..2 { tab.tap("Drive west") }
  wait(1s)
  tab.tap("Back up")
  expect post_straw_and_grip(tab) == ((9, 11), "179 rows", "5 of 5")
}
