// Several tabs, which share the one saved season.
import test_tabs { BrowserTab, css, open_tab, wait }
import ./aim { click_at, press_screen }
import ./pilot {
  come_back_to, crawler_at, gauge, load, mark, open_game, open_on_a_job, preview, sit_out_storm,
  steer,
}
import ./saves { save_of, saved_log, store_save, stored_save }

with test_tabs

fn open_another_tab() -> BrowserTab {
  tab = open_tab("/")
  tab.set_frame_rate(10)
  wait(200ms)
  tab
}

test "a tab that the player comes back to opens on the present of the latest season" {
  tab = open_game(log: "w!")
  tab.type("Moment", "3")
  store_save(tab, "w!.nesw!")
  come_back_to(tab)
  expect tab.is_visible("Storm 2 has passed") and tab.value("Moment") == "81"
}

test "a key in a tab that was left open doesn't erase what was played in another" {
  set_time_limit(120s)
  forgotten = open_game()
  played = open_another_tab()
  steer(played, "eswnwnes")
  steer(forgotten, "n")
  played.reload()
  expect gauge(played, "shelter") == "2 m² in 2 cells"
}

// Each thing that a player can do which saves.
type Act = drive | send | storm | clear | back_up | redo | change_site

fn perform(tab: BrowserTab, act: Act) {
  match act {
    :drive => steer(tab, "n")
    :send => {
      click_at(tab, 2, 2)
      wait(1s)
    }
    :storm => tab.click("Bring on the storm")
    :clear => tab.click("Clear the road")
    :back_up => tab.click("Back up")
    :redo => {
      tab.click("Redo the calm")
      tab.click("Go back")
    }
    :change_site => {
      tab.click("Sites")
      tab.click("Start Three Sisters")
      tab.click("Give it up")
    }
  }
}

test "nothing that a tab does saves over a season that it hasn't shown" {
  set_time_limit(120s)
  act = each(Act.drive, Act.send, Act.storm, Act.clear, Act.back_up, Act.redo, Act.change_site)
  tab = open_game(log: if act == :clear { "w!" } else { "w" })
  store_save(tab, "wnes", site: :wall, is_heard: each(true, false))
  perform(tab, act)
  expect saved_log(tab) == "wnes" and gauge(tab, "straw-left") == "226 rows"

  // It has caught up now, and can play on from there.
  steer(tab, "s")
  expect saved_log(tab) == "wness"
}

test "a question is gone once its tab has caught up with another, whose season it leaves alone" {
  set_time_limit(180s)
  (buttons, yes): (List<Str>, Str) =
    each((["Redo the calm"], "Go back"), (["Sites", "Start The Long Wall"], "Give it up"))

  tab = open_game()
  steer(tab, "www")
  for button in buttons { tab.click(button) }
  expect tab.is_visible(yes)
  tab.hide()
  other = open_another_tab()
  sit_out_storm(other)
  other.click("Clear the road")
  steer(other, "nn")
  tab.show()
  wait(200ms)
  expect not tab.is_visible(yes)
  if buttons[0] == "Sites" { tab.click("Close") }
  expect crawler_at(tab) == (7, 9) and gauge(tab, "straw-left") == "355 rows"
  expect stored_save(tab) == save_of("www!.nn")
}

// A press on a window that's beside another gives it the focus first, and it catches up then.
test "no question outlasts a catching up, and a press that was meant for it does nothing" {
  set_time_limit(180s)
  tab = open_game()
  ways: List<(Str, List<Str>)> = [
    ("", ["Bring on the storm"]),
    ("w", ["Redo the calm"]),
    ("w!", ["Redo the calm"]),
    ("w", ["Sites", "Start The Long Wall"]),
    ("!.!.!", ["Start again"]),
  ]

  for (log, buttons) in ways {
    load(tab, log)
    for button in buttons { tab.click(button) }
    wait(600ms)
    yes = tab.bounding_box(css(".confirm-buttons :is(.primary, .danger)"))
    store_save(tab, "ss", is_heard: false)
    come_back_to(tab)
    expect (buttons, tab.is_visible(css("dialog.confirm"))) == (buttons, false)
    press_screen(tab, :mouse, yes.x + 10.0, yes.y + 10.0)
    wait(1s)
    expect stored_save(tab) == save_of("ss")

    // It was closed as if canceled, so the picker is still open, and the next question is heard.
    if buttons[0] == "Sites" { tab.click("Close") }
    tab.click("Redo the calm")
    tab.click("Go back")
    expect saved_log(tab) == ""
  }
}

test "a question goes when a job that's running behind it meets another tab's season" {
  set_time_limit(120s)
  tab = open_game(log: "w")
  mark(tab, (9, 11), (5, 7))
  for button in ["Go", "Sites", "Start The Long Wall"] { tab.click(button) }
  wait(300ms)
  expect tab.is_visible("Give it up")
  store_save(tab, "ss")
  wait(500ms)
  expect not tab.is_visible("Give it up") and saved_log(tab) == "ss"
}

test "another tab's season drops a preview or a job" {
  set_time_limit(120s)
  tab = open_game(log: "w")
  mark(tab, (9, 11), (5, 7))
  if each(true, false) { tab.click("Go") }
  wait(300ms)
  store_save(tab, "ss")
  come_back_to(tab)
  wait(500ms)
  expect saved_log(tab) == "ss" and preview(tab).is_empty() and tab.is_visible("Stitch a patch")
}

test "a job never saves over what another tab has played, even if this one didn't hear of it" {
  set_time_limit(120s)
  tab = open_on_a_job()
  store_save(tab, "wnes", site: :wall, is_heard: false)
  if each(true, false) { tab.click("Finish now") }
  wait(1s)
  expect saved_log(tab) == "wnes" and gauge(tab, "straw-left") == "226 rows"
  expect not tab.is_visible("Stop")
}
