import test_tabs { css }
import ./pilot { crawler_at, open_game, steer }

with test_tabs

test "the help gives each square's shelter, and keeps the keys from the crawler" {
  tab = open_game()
  parked = crawler_at(tab)
  tab.click("How to play")
  expect tab.texts(css(".sizes b")) == ["100%", "90%", "60%", "35%", "12%"]
  steer(tab, "ww")
  tab.click("Got it")
  steer(tab, "n")
  expect crawler_at(tab) == (parked.0, parked.1 - 1)
}
