import test_tabs { BrowserTab, css, open_blank_tab, wait }
import ./pilot { come_back_to, crawler_at, gauge, open_game, open_in_a_slide, sit_out_storm, steer }
import ./saves { saved_log, season_key }

with test_tabs

test "a reload keeps the rows, and finishes a storm that it interrupts" {
  tab = open_game()
  steer(tab, "eswnw")
  parked = crawler_at(tab)
  tab.reload()
  expect crawler_at(tab) == parked and gauge(tab, "shelter") == "1 m² in 1 cell"
  expect gauge(tab, "straw-left") == "175 rows"
  tab.click("Bring on the storm")
  tab.reload()
  expect tab.is_visible("Storm 1 has passed")
}

fn post_and_panel(tab: BrowserTab) -> ((Int, Int), List<Text>) {
  (crawler_at(tab), tab.texts(css(".panel")))
}

test "a reload in a slide leaves the crawler where the slide would have" {
  watched = open_in_a_slide()
  wait(2s)
  at_the_foot = post_and_panel(watched)
  watched.close()

  tab = open_in_a_slide()
  expect crawler_at(tab) != at_the_foot.0
  tab.reload()
  expect post_and_panel(tab) == at_the_foot
}

test "a storm that's called in a slide, the clearing and a redo each survive a reload" {
  set_time_limit(120s)
  tab = open_in_a_slide()
  sit_out_storm(tab)
  expect tab.is_visible("Storm 1 has passed")
  reported = post_and_panel(tab)
  tab.reload()
  expect post_and_panel(tab) == reported

  tab.click("Clear the road")
  cleared = post_and_panel(tab)
  tab.reload()
  expect post_and_panel(tab) == cleared

  steer(tab, "n")
  expect post_and_panel(tab) != cleared
  tab.click("Redo the calm")
  tab.click("Go back")
  tab.reload()
  expect post_and_panel(tab) == cleared
}

test "a save that can't be read starts a new season" {
  tab = open_blank_tab()
  tab.store(:local, season_key, `{"site":"atlantis","log":7}`)
  tab.visit("/")
  expect gauge(tab, "straw-left") == "180 rows"
}

test "the game goes on when nothing can be saved" {
  tab = open_game()
  tab.set_storage_full(true)
  steer(tab, "eswn")
  expect gauge(tab, "shelter") == "1 m² in 1 cell"
}

test "moves that couldn't be saved aren't taken back, and are saved once there's room" {
  tab = open_game(log: "w")
  tab.set_storage_full(true)
  steer(tab, "nn")
  come_back_to(tab)
  steer(tab, "w")
  expect saved_log(tab) == "w" and gauge(tab, "straw-left") == "176 rows"
  tab.set_storage_full(false)
  steer(tab, "s")
  expect saved_log(tab) == "wnnws"
}

test "a save that's removed doesn't take the open season with it" {
  tab = open_game(log: "w")
  tab.store(:local, season_key, none)
  come_back_to(tab)
  steer(tab, "n")
  expect saved_log(tab) == "wn"
}
