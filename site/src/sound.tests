import test_tabs
import ./pilot { gauge, open_game, steer }

with test_tabs

test "the sound stays off once it's turned off, and the game plays either way" {
  tab = open_game()
  expect tab.attribute("Sound", "aria-pressed") == "true"
  steer(tab, "eswn")
  tab.click("Sound")
  tab.reload()
  expect tab.attribute("Sound", "aria-pressed") == "false"
  steer(tab, "wnes")
  expect gauge(tab, "shelter") == "2 m² in 2 cells"
}
