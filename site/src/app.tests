import test_tabs { css }
import ./pilot { advice, gauge, open_game, sit_out_storm, steer }

with test_tabs

test "the first calm and storm go as README.md tells them" {
  set_time_limit(120s)
  tab = open_game()
  steer(tab, "wwnneess")
  expect gauge(tab, "straw-left") == "172 rows" and gauge(tab, "shelter") == "4 m² in 1 cell"
  sit_out_storm(tab)
  expect advice(tab)
    == "It left 600 L on the road, which the crew can clear. You had 1 cell before it, and have 1 now."
  expect tab.texts(css("#account")) == [
    "254,324 L at the start + 2,640 blown in − 4,415 blown out − 0 hauled away = 252,549 L of sand on the map",
  ]

  tab.click("Clear the road")
  expect gauge(tab, "straw-left") == "352 rows"
}

test "nothing that a player does at random breaks the page" {
  set_time_limit(120s)
  open_game(log: "eswn!").run_random_steps(30)
}
