import test_tabs { BrowserTab, wait }
import ./aim { drag_along }
import ./pilot { advice, come_back_to, crawler_at, gauge, mark, open_game, open_on_a_job, preview }
import ./rules/job { Job }
import ./rules/players { letters }
import ./rules/season { Season }
import ./rules/shapes { patch_of }
import ./saves { saved_log }

with test_tabs

// The log that driving a fresh season's job by hand would leave.
fn log_of_job(x: Int, y: Int, to_x: Int, to_y: Int) -> Text {
  letters(Job(Season(:crescent), patch_of(x, y, to_x, to_y, 2)).moves)
}

fn post_straw_and_shelter(tab: BrowserTab) -> ((Int, Int), Text, Text) {
  (crawler_at(tab), gauge(tab, "straw-left"), gauge(tab, "shelter"))
}

test "Go drives the job and saves it as if by hand, after which there's nothing to drive" {
  set_time_limit(120s)
  tab = open_game()
  mark(tab, (5, 8), (10, 11))
  tab.click("Go")
  wait(8s)
  expect gauge(tab, "straw-left") == "153 rows" and gauge(tab, "shelter") == "15 m² in 6 cells"
  expect saved_log(tab) == log_of_job(5, 8, 10, 11) and not tab.is_visible("Stop")

  mark(tab, (5, 8), (10, 11))
  expect preview(tab)[0] == "0 squares to finish, 6 done already, 0 left out."
  expect tab.is_disabled("Go") and advice(tab).ends_with("every square is done already.")
}

test "with nothing to drive, Go is disabled and the page says why" {
  set_time_limit(120s)
  tab = open_game()
  tab.press("p")
  expect tab.is_disabled("Go")
  mark(tab, (5, 8), (5, 11))
  expect tab.is_disabled("Go") and advice(tab).ends_with("this patch has no area.")

  tab.click("Cancel")
  mark(tab, (22, 9), (26, 13))
  tab.click("4 m")
  expect tab.is_disabled("Go") and advice(tab).ends_with("too little grip to finish a square.")
  expect preview(tab) == [
    "0 squares to finish, 0 done already, 1 left out for want of grip.",
    "0 rows needed, 0 for getting there, 180 left. 0 m² sheltered afterwards.",
  ]
}

test "a patch that took all the straw has nothing to drive when it's marked again" {
  set_time_limit(120s)
  tab = open_game()
  tab.press("p")
  drag_along(tab, [(0, 0), (30, 20)])
  for button in ["Go", "Finish now"] {
    tab.click(button)
    wait(600ms)
  }

  expect gauge(tab, "straw-left") == "2 rows" and gauge(tab, "shelter").starts_with("148 m²")
  tab.press("p")
  drag_along(tab, [(0, 0), (30, 20)])
  expect preview(tab)[0]
    == "0 squares to finish, 37 done already, 113 left out: 107 for want of straw and 6 of grip."
  expect advice(tab)
    .ends_with("Nothing to drive: each square that's left needs more straw or more grip.")
}

type Stopper = escape | button | key | map | marking | reload

fn stop_by(tab: BrowserTab, stopper: Stopper) {
  match stopper {
    :escape => tab.press("escape")
    :button => tab.click("Stop")
    :key => tab.press("left")
    :map => drag_along(tab, [(2, 2), (5, 2)])
    :marking => tab.press("p")
    :reload => tab.reload()
  }
}

test "however a job is stopped, the crawler stays at its post, and its moves are kept" {
  set_time_limit(120s)
  stopper = each(Stopper.escape, :button, :key, :map, :marking, :reload)
  tab = open_on_a_job()
  (stopped, log) = (post_straw_and_shelter(tab), saved_log(tab))
  stop_by(tab, stopper)
  wait(600ms)
  expect post_straw_and_shelter(tab) == stopped
    and saved_log(tab) == log
    and not tab.is_visible("Stop")
  expect log.size > 4 and log_of_job(10, 7, 22, 15).starts_with(log)
  tab.reload()
  expect post_straw_and_shelter(tab) == stopped
}

test "Finish now jumps to the job's end, which a reload keeps and a redo takes back" {
  set_time_limit(120s)
  tab = open_on_a_job()
  tab.click("Finish now")
  finished = post_straw_and_shelter(tab)
  expect (finished.1, finished.2) == ("64 rows", "96 m² in 24 cells")
  wait(500ms)
  expect saved_log(tab) == log_of_job(10, 7, 22, 15)
  tab.reload()
  expect post_straw_and_shelter(tab) == finished
  tab.click("Redo the calm")
  tab.click("Go back")
  expect gauge(tab, "straw-left") == "180 rows"
}

test "backing up stops a job, and takes back its moves one by one, even after Finish now" {
  set_time_limit(120s)
  tab = open_on_a_job()
  if each(true, false) { tab.click("Finish now") }
  log = saved_log(tab)
  for presses in 1..=2 {
    tab.press("backspace")
    wait(400ms)
    expect saved_log(tab) == log[..log.size - presses] and not tab.is_visible("Stop")
  }
}

test "backing up drops a preview, but with no move to take back Backspace leaves it" {
  set_time_limit(120s)
  tab = open_game(log: "w")
  mark(tab, (9, 11), (7, 9))
  tab.press("backspace")
  expect saved_log(tab) == "" and preview(tab).is_empty()
  mark(tab, (10, 11), (8, 9))
  tab.press("backspace")
  expect not preview(tab).is_empty()
}

test "a job goes on behind the help, and when the tab is left and shown again" {
  set_time_limit(120s)
  tab = open_on_a_job()
  tab.click("How to play")
  tab.click("Got it")
  come_back_to(tab)
  moves = saved_log(tab).size
  wait(1s)
  expect saved_log(tab).size > moves and tab.is_visible("Stop")
}

type Change = storm | redo | new_season

// Returns the log that the season is left with.
fn bring_about(tab: BrowserTab, change: Change) -> Text {
  match change {
    :storm => {
      log = saved_log(tab)
      tab.click("Bring on the storm")
      log + "!"
    }
    :redo => {
      tab.click("Redo the calm")
      tab.click("Go back")
      ""
    }
    :new_season => {
      for label in ["Sites", "Start The Crescent", "Give it up"] { tab.click(label) }
      ""
    }
  }
}

test "a storm, a redo or a new season drops a preview or a job" {
  set_time_limit(120s)
  change = each(Change.storm, :redo, :new_season)
  tab = open_game(log: "w")
  mark(tab, (9, 11), (5, 7))
  if each(true, false) { tab.click("Go") }
  wait(300ms)
  log = bring_about(tab, change)
  wait(500ms)
  expect saved_log(tab) == log and preview(tab).is_empty() and tab.is_visible("Stitch a patch")
}
