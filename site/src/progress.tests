import test_tabs { BrowserTab, css, open_blank_tab, open_tab, wait }
import ./aim { click_at }
import ./pilot { come_back_to, crawler_at, gauge, open_game, open_in_a_slide, sit_out_storm, steer }
import ./saves { save_of, saved_log, season_key, store_save, stored_save }

with test_tabs

test "a reload keeps the rows, and finishes a storm that it interrupts" {
  tab = open_game()
  steer(tab, "eswnw")
  parked = crawler_at(tab)
  tab.reload()
  expect crawler_at(tab) == parked and gauge(tab, "shelter") == "1 m² in 1 cell"
  expect gauge(tab, "straw-left") == "175 rows"
  tab.click("Bring on the storm")
  tab.reload()
  expect tab.is_visible("Storm 1 has passed")
}

fn post_and_panel(tab: BrowserTab) -> ((Int, Int), List<Text>) {
  (crawler_at(tab), tab.texts(css(".panel")))
}

test "a reload in a slide leaves the crawler where the slide would have" {
  watched = open_in_a_slide()
  wait(2s)
  at_the_foot = post_and_panel(watched)
  watched.close()

  tab = open_in_a_slide()
  expect crawler_at(tab) != at_the_foot.0
  tab.reload()
  expect post_and_panel(tab) == at_the_foot
}

test "a storm that's called in a slide, the clearing and a redo each survive a reload" {
  set_time_limit(120s)
  tab = open_in_a_slide()
  sit_out_storm(tab)
  expect tab.is_visible("Storm 1 has passed")
  reported = post_and_panel(tab)
  tab.reload()
  expect post_and_panel(tab) == reported

  tab.click("Clear the road")
  cleared = post_and_panel(tab)
  tab.reload()
  expect post_and_panel(tab) == cleared

  steer(tab, "n")
  expect post_and_panel(tab) != cleared
  tab.click("Redo the calm")
  tab.click("Go back")
  tab.reload()
  expect post_and_panel(tab) == cleared
}

test "a save that can't be read starts a new season" {
  tab = open_blank_tab()
  tab.store(:local, season_key, `{"site":"atlantis","log":7}`)
  tab.visit("/")
  expect gauge(tab, "straw-left") == "180 rows"
}

test "the game goes on when nothing can be saved" {
  tab = open_game()
  tab.set_storage_full(true)
  steer(tab, "eswn")
  expect gauge(tab, "shelter") == "1 m² in 1 cell"
}

test "moves that couldn't be saved aren't taken back, and are saved once there's room" {
  tab = open_game(log: "w")
  tab.set_storage_full(true)
  steer(tab, "nn")
  come_back_to(tab)
  steer(tab, "w")
  expect saved_log(tab) == "w" and gauge(tab, "straw-left") == "176 rows"
  tab.set_storage_full(false)
  steer(tab, "s")
  expect saved_log(tab) == "wnnws"
}

test "a save that's removed doesn't take the open season with it" {
  tab = open_game(log: "w")
  tab.store(:local, season_key, none)
  come_back_to(tab)
  steer(tab, "n")
  expect saved_log(tab) == "wn"
}

test "a tab that the player comes back to opens on the present of the latest season" {
  tab = open_game(log: "w!")
  tab.type("Moment", "3")
  store_save(tab, "w!.nesw!")
  come_back_to(tab)
  expect tab.is_visible("Storm 2 has passed") and tab.value("Moment") == "81"
}

fn open_another_tab() -> BrowserTab {
  tab = open_tab("/")
  tab.set_frame_rate(10)
  wait(200ms)
  tab
}

test "a key in a tab that was left open doesn't erase what was played in another" {
  set_time_limit(120s)
  forgotten = open_game()
  played = open_another_tab()
  steer(played, "eswnwnes")
  steer(forgotten, "n")
  played.reload()
  expect gauge(played, "shelter") == "2 m² in 2 cells"
}

// Each thing that a player can do which saves.
type Act = drive | send | storm | clear | back_up | redo | change_site

fn perform(tab: BrowserTab, act: Act) {
  match act {
    :drive => steer(tab, "n")
    :send => {
      click_at(tab, 2, 2)
      wait(1s)
    }
    :storm => tab.click("Bring on the storm")
    :clear => tab.click("Clear the road")
    :back_up => tab.click("Back up")
    :redo => {
      tab.click("Redo the calm")
      tab.click("Go back")
    }
    :change_site => {
      tab.click("Sites")
      tab.click("Start Three Sisters")
      tab.click("Give it up")
    }
  }
}

test "nothing that a tab does saves over a season that it hasn't shown" {
  set_time_limit(120s)
  act = each(Act.drive, Act.send, Act.storm, Act.clear, Act.back_up, Act.redo, Act.change_site)
  tab = open_game(log: if act == :clear { "w!" } else { "w" })
  store_save(tab, "wnes", site: :wall, is_heard: each(true, false))
  perform(tab, act)
  expect saved_log(tab) == "wnes" and gauge(tab, "straw-left") == "226 rows"

  // It has caught up now, and can play on from there.
  steer(tab, "s")
  expect saved_log(tab) == "wness"
}

test "a question is gone once its tab has caught up with another, whose season it leaves alone" {
  set_time_limit(180s)
  (buttons, yes): (List<Str>, Str) =
    each((["Redo the calm"], "Go back"), (["Sites", "Start The Long Wall"], "Give it up"))

  tab = open_game()
  steer(tab, "www")
  for button in buttons { tab.click(button) }
  expect tab.is_visible(yes)
  tab.hide()
  other = open_another_tab()
  sit_out_storm(other)
  other.click("Clear the road")
  steer(other, "nn")
  tab.show()
  wait(200ms)
  expect not tab.is_visible(yes)
  if buttons[0] == "Sites" { tab.click("Close") }
  expect crawler_at(tab) == (7, 9) and gauge(tab, "straw-left") == "355 rows"
  expect stored_save(tab) == save_of("www!.nn")
}
