// A second press on one spot, which lands on whatever the first has brought there.
import test_tabs { BoundingBox, BrowserTab, css, wait }
import ./aim { Hand, click_at, press_screen, tap_at }
import ./pilot { advice, crawler_at, gauge, load, mark, open_game, open_on_a_phone, screens, steer }
import ./rules/site { Site }
import ./saves { save_of, saved_log, stored_save }

with test_tabs

test "two slow taps on a site's Start keep the season, and one on Give it up still begins it" {
  set_time_limit(180s)
  (width, height) = each((820, 1100), (844, 340))
  tab = open_on_a_phone(width, height)
  for _ in 0..3 { tab.tap("Drive west") }
  wait(1s)
  tab.tap("Sites")
  for choice in Site.all {
    for (part, pause) in [(0.1, 600ms), (0.9, 3s)] {
      tab.focus("Start {choice.title}")
      wait(600ms)
      start = tab.bounding_box("Start {choice.title}")
      (x, y) = (start.x + start.width / 2.0, start.y + part * start.height)
      press_screen(tab, :finger, x, y)
      wait(pause)
      expect tab.is_visible("Give up this season?")
      press_screen(tab, :finger, x, y)
      expect stored_save(tab) == save_of("www")
      if tab.is_visible("Give up this season?") { tab.press("escape") }
    }
  }

  expect crawler_at(tab) == (7, 11) and gauge(tab, "straw-left") == "177 rows"
  wait(600ms)
  tab.tap("Start The Long Wall")
  tab.tap("Give it up")
  expect crawler_at(tab) == (7, 11) and gauge(tab, "straw-left") == "230 rows"
}

// A browser gives a tap to a button that's close by, so this adds a finger's width all round.
fn within_reach(box: BoundingBox) -> BoundingBox {
  BoundingBox {
    x: box.x - 24.0,
    y: box.y - 24.0,
    width: box.width + 48.0,
    height: box.height + 48.0,
  }
}

test "on any screen, a question's yes is well clear of the button that asked it" {
  set_time_limit(180s)
  tab = if each(true, false) { open_on_a_phone() } else { open_game() }
  sizes = [(320, 568), (360, 740), (640, 280), (844, 340)] + screens((320, 480), (1300, 1200))
  for (log, asker) in [
    ("", "Bring on the storm"), ("w", "Redo the calm"), ("!.!.!", "Redo the calm"),
    ("!.!.!", "Start again"), ("w", "Sites"),
  ] {
    load(tab, log)
    if asker == "Sites" { tab.click(asker) }
    buttons = if asker == "Sites" { css("dialog li button") } else { asker }
    places = sizes.map(((width, height)) => {
      tab.resize(width, height)
      tab.bounding_boxes(buttons)
    })

    tab.click(if asker == "Sites" { "Start The Long Wall" } else { asker })
    wait(500ms)
    for at, (width, height) in sizes {
      tab.resize(width, height)
      yes = within_reach(tab.bounding_box(css(".confirm-buttons :is(.primary, .danger)")))
      overlapped = places[at].filter(place => place.overlaps(yes))
      expect (asker, width, height, overlapped) == (asker, width, height, [])
    }
  }
}

// Clicks twice where a button is, whatever the first click leaves there.
fn click_twice(tab: BrowserTab, button: Str) {
  tab.hover(button)
  for pause in [150ms, 0ms] {
    tab.pointer_down()
    tab.pointer_up()
    wait(pause)
  }
}

test "a double click on a dialog's button doesn't drive, but a click a second later does" {
  set_time_limit(180s)
  (opener, button, post) = each(
    ("Redo the calm", "Go back", (10, 11)),
    ("Bring on the storm", "Cancel", (10, 11)),
    ("Sites", "Start Three Sisters", (16, 5)),
  )

  tab = open_game()
  if button == "Go back" { steer(tab, "www") }
  tab.click(opener)
  wait(600ms)
  click_twice(tab, button)
  wait(each(1s, 5s))
  expect crawler_at(tab) == post and gauge(tab, "straw-left") == "180 rows" and saved_log(tab) == ""
  tab.pointer_down()
  tab.pointer_up()
  wait(500ms)
  expect crawler_at(tab) != post
}

test "a triple click on a dialog's button doesn't drive, though its second lands on the map" {
  tab = open_game(log: "www")
  tab.click("Redo the calm")
  wait(600ms)
  click_twice(tab, "Go back")
  wait(150ms)
  tab.pointer_down()
  tab.pointer_up()
  wait(1s)
  expect crawler_at(tab) == (10, 11) and saved_log(tab) == ""
}

test "a click that's far from a dialog's button counts, however soon it comes" {
  tab = open_game()
  steer(tab, "www")
  tab.click("Redo the calm")
  tab.click("Cancel")
  wait(150ms)
  click_at(tab, 7, 8)
  wait(1s)
  expect crawler_at(tab) == (7, 8) and gauge(tab, "straw-left") == "174 rows"
}

// What's saved and said after the last of some buttons has been pressed once, or twice.
fn outcome(
  tab: BrowserTab,
  hand: Hand,
  log: Str,
  buttons: [Str],
  is_double: Bool,
) -> (Text?, Text) {
  load(tab, log)
  for button in buttons[..buttons.size - 1] {
    if button == "Stitch a patch" { mark(tab, (10, 11), (8, 9)) } else { tab.click(button) }
  }

  last = buttons[buttons.size - 1]
  tab.focus(last)
  wait(600ms)
  box = tab.bounding_box(last)
  (x, y) = (box.x + box.width / 2.0, box.y + box.height / 2.0)
  if is_double and hand == :mouse { tab.double_click(last) } else { press_screen(tab, hand, x, y) }
  wait(400ms)

  // A finger doesn't come down on the very same pixel.
  if is_double and hand == :finger { press_screen(tab, hand, x + 8.0, y) }
  wait(1500ms)
  (stored_save(tab), advice(tab))
}

test "a double press on a button that goes away does just what a single press does" {
  set_time_limit(360s)
  (hand, width, height) =
    each((Hand.mouse, 1280, 800), (Hand.finger, 320, 568), (Hand.finger, 640, 280))
  tab = if hand == :finger { open_on_a_phone(width, height) } else { open_game() }
  ways: List<(Str, List<Str>)> = [
    ("w", ["Redo the calm", "Go back"]),
    ("w", ["Redo the calm", "Cancel"]),
    ("", ["Sites", "Start The Long Wall"]),
    ("w", ["Sites", "Start The Crescent", "Give it up"]),
    ("w", ["Sites", "Close"]),
    ("w", ["How to play", "Got it"]),
    ("", ["Stitch a patch"]),
    ("", ["Stitch a patch", "Cancel"]),
    ("", ["Stitch a patch", "Go"]),
    ("w!", ["Clear the road"]),
  ]

  for (log, buttons) in ways {
    once = outcome(tab, hand, log, buttons, false)
    expect (buttons, outcome(tab, hand, log, buttons, true)) == (buttons, once)
  }
}

test "each quick press of the pad or Back up counts, and so does one elsewhere on the map" {
  set_time_limit(120s)
  tab = open_on_a_phone(640, 280)
  for _ in 0..4 { tab.tap("Drive west") }
  tab.tap("Drive north")
  wait(1s)
  for _ in 0..3 { tab.tap("Back up") }
  tab.tap("Drive south")
  wait(200ms)
  tap_at(tab, 8, 3)
  wait(2s)
  expect saved_log(tab).starts_with("wwsnnnn")
}

test "a double tap that slips off the pad, or that closes a dialog from outside, doesn't drive on" {
  set_time_limit(120s)
  tab = open_on_a_phone()
  west = tab.bounding_box("Drive west")
  press_screen(tab, :finger, west.x + 5.0, west.y + west.height / 2.0)
  press_screen(tab, :finger, west.x - 20.0, west.y + west.height / 2.0)
  wait(1s)
  expect saved_log(tab) == "w"

  tab.resize(1280, 800)
  for hand in Hand.all {
    tab.tap("Sites")
    wait(600ms)
    for _ in 0..2 { press_screen(tab, hand, 100.0, 400.0) }
    wait(1s)
    expect saved_log(tab) == "w" and not tab.is_visible("Choose a site")
  }
}
