import test_tabs { BrowserTab, css, wait }
import ./pilot { gauge, open_game, sit_out_storm, steer }
import ./rules/players
import ./rules/season { Season }

with test_tabs

fn redness_of_lee(tab: BrowserTab) -> Int { tab.color_at(css("#ground"), 715.0, 280.0).r }

test "the time lapse winds the picture and the gauges back, plays, and shows the dune left alone" {
  set_time_limit(120s)
  var idle = Season(:crescent)
  before = idle.land.sand.middle_x()
  players.weather_storm(edit idle)
  walked = (idle.land.sand.middle_x() - before).to_fixed(1)

  tab = open_game()
  steer(tab, "eswn")
  sit_out_storm(tab)

  // By the storm's end, the sunny slope has moved to where the lee's shadow was.

  expect redness_of_lee(tab) > 220
  tab.type("Moment", "0")
  wait(200ms)
  expect redness_of_lee(tab) < 190
  expect gauge(tab, "walk") == "0.0 m east" and gauge(tab, "road") == "0 L closes above 8,000"

  tab.click("Time lapse")
  wait(900ms)
  tab.click("Pause")
  paused_at = tab.value("Moment")
  wait(500ms)
  expect tab.value("Moment") == paused_at and paused_at != "0" and paused_at != "40"
  tab.click("Time lapse")
  wait(2s)
  expect tab.value("Moment") == "40" and gauge(tab, "shelter") == "1 m² in 1 cell"

  tab.click("If left alone")
  expect gauge(tab, "shelter") == "0 m² in 0 cells" and gauge(tab, "walk") == "{walked} m east"
}

test "carrying on in the middle of the time lapse goes back to the present" {
  set_time_limit(120s)
  tab = open_game()
  steer(tab, "eswn")
  sit_out_storm(tab)
  tab.click("If left alone")
  tab.click("Time lapse")
  tab.click("Clear the road")
  expect gauge(tab, "shelter") == "1 m² in 1 cell"
  sit_out_storm(tab)
  expect tab.value("Moment") == "81" and not tab.is_checked("If left alone")
  expect tab.texts(css("#moment")) == ["Storm 2"]
}

test "the arrow keys step through the time lapse" {
  tab = open_game(log: "!")
  tab.press_in("Moment", "left")
  expect tab.value("Moment") == "39"
}
