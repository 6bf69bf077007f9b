// A second press on one spot, which lands on whatever the first has brought there.
import test_tabs { BrowserTab, css, wait }
import ./pilot { crawler_at, gauge, open_on_a_phone, saved_log }
import ./rules/site { Site }

with test_tabs

// Taps whatever is at a spot on the screen.
fn tap_at(tab: BrowserTab, x: F64, y: F64) {
  layers = [css("dialog.confirm"), css("dialog"), css("html")]
  top = layers.first_where(layer => tab.is_visible(layer)) else panic("the page shows")
  box = tab.bounding_box(top)
  tab.finger_down(top, x - box.x, y - box.y)
  tab.finger_up()
}

test "two slow taps on a site's Start keep the season, and one on Give it up still begins it" {
  set_time_limit(180s)
  (width, height) = each((820, 1100), (844, 340))
  tab = open_on_a_phone(width, height)
  for _ in 0..3 { tab.tap("Drive west") }
  wait(1s)
  tab.tap("Sites")
  for choice in Site.all {
    for (part, pause) in [(0.1, 600ms), (0.9, 3s)] {
      tab.focus("Start {choice.title}")
      wait(600ms)
      start = tab.bounding_box("Start {choice.title}")
      (x, y) = (start.x + start.width / 2.0, start.y + part * start.height)
      tap_at(tab, x, y)
      wait(pause)
      expect tab.is_visible("Give up this season?")
      tap_at(tab, x, y)
      expect tab.stored(:local, "dune-season") == `{"site":"crescent","log":"www"}`
      if tab.is_visible("Give up this season?") { tab.press("escape") }
    }
  }

  expect crawler_at(tab) == (7, 11) and gauge(tab, "straw-left") == "177 rows"
  wait(600ms)
  tab.tap("Start The Long Wall")
  tab.tap("Give it up")
  expect crawler_at(tab) == (7, 11) and gauge(tab, "straw-left") == "230 rows"
}
