import test_tabs { css, wait }
import ./pilot { advice, crawler_at, open_game, steer }

with test_tabs

test "the help gives each square's shelter, and keeps the keys from the crawler" {
  tab = open_game()
  parked = crawler_at(tab)
  tab.click("How to play")
  expect tab.texts(css(".sizes b")) == ["100%", "90%", "60%", "35%", "12%"]
  steer(tab, "ww")
  tab.click("Got it")
  steer(tab, "n")
  expect crawler_at(tab) == (parked.0, parked.1 - 1)
}

test "the help gives both ways that a row wears, and how to mend it" {
  tab = open_game()
  tab.click("How to play")
  expect tab.has_text(
    css(".help"),
    "more than half buried, or with more than half of their root bare",
  )
  expect tab.has_text(css(".help"), "driving over one renews it")
}

test "the first advice mentions patches, and the help explains them" {
  tab = open_game()
  expect advice(tab).contains("Stitch a patch")
  tab.click("How to play")
  for words in ["two opposite corners", "left out for want of straw or grip", "Finish now"] {
    expect tab.has_text(css(".help"), words)
  }
}

test "the help says how to back up" {
  tab = open_game()
  tab.click("How to play")
  expect tab.has_text(css(".help"), "“Back up” or Backspace takes back your latest move")
}
