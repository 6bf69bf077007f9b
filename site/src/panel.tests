import test_tabs { BrowserTab, css, wait }
import ./pilot { advice, crawler_at, gauge, open_game, sit_out_storm, steer }
import ./rules/players
import ./rules/season { Season }

with test_tabs

test "the gauges and the advice follow a line that becomes a square, and then two" {
  tab = open_game()
  expect gauge(tab, "straw-left") == "180 rows" and gauge(tab, "shelter") == "0 m² in 0 cells"
  expect advice(tab).starts_with("The wind is walking")
  steer(tab, "wwnnee")
  expect gauge(tab, "straw-left") == "174 rows" and advice(tab).starts_with("Red rows are loose")
  steer(tab, "ss")
  expect gauge(tab, "shelter") == "4 m² in 1 cell" and advice(tab).starts_with("Green ground")
  steer(tab, "wnn")
  expect gauge(tab, "straw-left") == "170 rows" and gauge(tab, "shelter") == "4 m² in 2 cells"
}

test "steep sand wears the grip away, and a slide forgets the keys that were pressed" {
  tab = open_game()
  steer(tab, "eeeeee")
  expect gauge(tab, "grip") == "3 of 5"
  steer(tab, "sssssnnnnnnnnnn")
  expect gauge(tab, "grip") == "0 of 5" and advice(tab).starts_with("No grip left")
  expect crawler_at(tab).1 > 14
}

// The figures in the sand's account, in order.
fn account(tab: BrowserTab) -> List<Int> {
  tab.texts(css("#account")).join("").replace(",", "").words().list().filter_map(it => it.to_int())
}

test "a storm is reported, the crew hauls its sand, and the account adds up" {
  set_time_limit(120s)
  var expected = Season(:crescent)
  players.weather_storm(edit expected)
  on_road = expected.land.sand.on_road()

  tab = open_game()
  expect tab.texts(css("#forecast")) == ["Storm 1 of 4 Breeze, W"]
  sit_out_storm(tab)
  expect tab.is_visible("Storm 1 has passed")
  expect advice(tab)
    == "It left {on_road} L on the road, which the crew can clear. You had closed no cells."
  expect gauge(tab, "road") == "{on_road} L closes above 8,000"

  tab.click("Clear the road")
  expect gauge(tab, "road") == "0 L closes above 8,000" and gauge(tab, "straw-left") == "360 rows"
  expect tab.texts(css("#forecast")) == ["Storm 2 of 4 Strong wind, W"]
  [at_start, blown_in, blown_out, hauled, on_map] = account(tab) else panic("five figures")
  expect blown_in == 22 * 120 and hauled == on_road and blown_out == expected.land.sand.blown_out
  expect on_map == at_start + blown_in - blown_out - hauled
}

test "a storm with nothing planted asks first, and the crawler can't be driven in one" {
  tab = open_game()
  tab.click("Bring on the storm")
  tab.click("Cancel")
  expect not tab.is_disabled("Bring on the storm")
  steer(tab, "w")
  parked = crawler_at(tab)
  tab.click("Bring on the storm")
  steer(tab, "nnn")
  expect crawler_at(tab) == parked and tab.is_disabled("Bring on the storm")
  expect tab.is_disabled("Redo the calm")
}

test "redoing a calm gives back its straw, but only after a yes" {
  tab = open_game()
  start = crawler_at(tab)
  expect tab.is_disabled("Redo the calm")
  steer(tab, "wnesw")
  tab.click("Redo the calm")
  tab.click("Cancel")
  expect gauge(tab, "straw-left") == "176 rows"
  tab.click("Redo the calm")
  tab.click("Go back")
  wait(300ms)
  expect gauge(tab, "straw-left") == "180 rows" and gauge(tab, "shelter") == "0 m² in 0 cells"
  expect crawler_at(tab) == start
}

test "each question says what's at stake, and only giving up is marked as a danger" {
  (log, button, words): (Str, Str, List<Text>) = each(
    (
      "",
      "Bring on the storm",
      ["Face the storm now?", "You haven't planted anything since the calm began."],
    ),
    (
      "w",
      "Redo the calm",
      [
        "Go back to the start of the latest calm?",
        "The rows that you planted in it are pulled up, and you get their straw back.",
      ],
    ),
    (
      "!.!.!",
      "Start again",
      ["Give up this season?", "All that you've planted in it will be lost."],
    ),
  )

  tab = open_game(log: log)
  tab.click(button)
  expect tab.texts(css("dialog :is(h2, p)")) == words
  expect tab.is_visible(css("dialog .danger")) == (button == "Start again")
}
