import test_tabs { BrowserTab, css, in_row, role, wait }
import ./logs
import ./pilot { advice, crawler_at, gauge, open_game, sit_out_storm, steer }
import ./rules/diary
import ./saves { records_key, saved_log }

with test_tabs

fn best_stars(tab: BrowserTab, site: Str) -> Text { tab.name_of(in_row(site, css(".stars"))) }

test "a win earns stars, plays the film, leads on to the next site and is remembered" {
  set_time_limit(120s)
  log = logs.winning(:crescent)
  reports = diary.replay(:crescent, log + "!").season.reports
  total = reports[0].on_road + reports[1].on_road + reports[2].on_road + reports[3].on_road

  tab = open_game(log: log)
  sit_out_storm(tab)
  expect tab.has_text(css("h2"), "The road stayed open")
    and tab.is_visible(role(:img, "3 of 3 stars"))
  expect advice(tab)
    == "{total.with_commas()} L reached the road in all. Three stars take 3,500 L or less, and two take 7,000 L or less."
  wait(2s)
  expect tab.is_visible("Pause")

  tab.click("On to Three Sisters")
  tab.reload()
  expect tab.texts(css("#forecast")) == ["Storm 1 of 5 Breeze, W"]
  tab.click("Sites")
  expect best_stars(tab, "The Crescent") == "3 of 3 stars"
  expect best_stars(tab, "Three Sisters") == "0 of 3 stars"
}

test "a win at the last site offers to start it again, which asks nothing and keeps its stars" {
  set_time_limit(120s)
  tab = open_game(log: logs.winning(:wall), site: :wall)
  sit_out_storm(tab)
  expect tab.is_visible(role(:img, "3 of 3 stars"))
  expect advice(tab).starts_with("518 L reached the road in all.")
  tab.click("Start again")
  expect not tab.is_visible("Give up this season?")
  expect crawler_at(tab) == (7, 11) and gauge(tab, "straw-left") == "230 rows"
  tab.click("Sites")
  expect best_stars(tab, "The Long Wall") == "3 of 3 stars"
}

test "left alone, The Long Wall closes its road in the fourth storm" {
  set_time_limit(180s)
  tab = open_game(site: :wall)
  for litres in [0, 119, 377] {
    sit_out_storm(tab)
    expect advice(tab).starts_with("It left {litres} L on the road, which the crew can clear.")
    tab.click("Clear the road")
    wait(600ms)
  }

  sit_out_storm(tab)
  expect tab.is_visible("Storm 4 closed the road")
  expect advice(tab)
    == "It left 51,442 L on the road, and the crew can only clear 8,000 L. You had closed no cells."
}

test "a closed road earns nothing, and its last calm or the whole season can be tried again" {
  tab = open_game(log: "!.!.!")
  expect tab.is_visible("Storm 3 closed the road") and not tab.is_visible("Clear the road")
  tab.click("Redo the calm")
  tab.click("Go back")
  expect tab.texts(css("#forecast")) == ["Storm 3 of 4 Gale, WNW"]
  tab.click("Bring on the storm")
  tab.click("Face it")
  tab.reload()
  tab.click("Start again")
  tab.click("Give it up")
  expect gauge(tab, "straw-left") == "180 rows"
  tab.click("Sites")
  expect best_stars(tab, "The Crescent") == "0 of 3 stars"
}

test "the picker asks before it gives up a season, even in a storm" {
  question = "Give up this season?"
  tab = open_game()
  tab.click("Sites")
  tab.click("Start Three Sisters")
  expect not tab.is_visible(question) and not tab.is_visible("Choose a site")
  steer(tab, "w")
  tab.click("Bring on the storm")
  tab.click("Sites")
  tab.click("Start The Long Wall")
  expect tab.is_visible(question)
  tab.click("Cancel")
  expect saved_log(tab) == "w!"
  tab.click("Start The Long Wall")
  tab.click("Give it up")
  expect not tab.is_visible("Choose a site")
  wait(1s)
  expect gauge(tab, "straw-left") == "230 rows" and tab.has_text(css("#account"), "+ 0 blown in")
}

test "a question that's asked in a storm is still there when the storm has passed" {
  set_time_limit(120s)
  tab = open_game(log: "w")
  for button in ["Bring on the storm", "Sites", "Start The Long Wall"] { tab.click(button) }
  wait(8500ms)
  expect tab.is_visible("Storm 1 has passed")
  tab.click("Give it up")
  expect gauge(tab, "straw-left") == "230 rows"
}

test "a later, worse season doesn't lower the best stars" {
  tab = open_game(log: logs.winning(:crescent) + "!")
  tab.click("Sites")
  tab.click("Start The Crescent")
  tab.reload()
  tab.click("Sites")
  expect best_stars(tab, "The Crescent") == "3 of 3 stars"
}

test "a later win with fewer stars doesn't lower them either" {
  set_time_limit(120s)
  open_game(log: logs.winning(:crescent) + "!").close()
  tab = open_game(log: logs.busy_calm + "!.!.!.!")
  expect tab.is_visible(role(:img, "2 of 3 stars"))
  tab.click("Sites")
  expect best_stars(tab, "The Crescent") == "3 of 3 stars"
}

test "a season from older rules opens without the moves that can't be made, and stars are kept" {
  set_time_limit(120s)
  (log, headline) =
    each((logs.old_save, "The road stayed open"), ("!.!.!.eswn!", "Storm 3 closed the road"))
  expect diary.replay(:crescent, log).log != log.replace("\n", "")

  earlier = open_game()
  earlier.store(:local, records_key, `{"stars":{"crescent":3,"wall":2}}`)
  earlier.close()
  tab = open_game(log: log)
  expect tab.has_text(css("h2"), headline)
  tab.click("Sites")
  expect best_stars(tab, "The Crescent") == "3 of 3 stars"
  expect best_stars(tab, "The Long Wall") == "2 of 3 stars"
}

test "a season whose road has closed can still be redone, so one key doesn't erase it" {
  tab = open_game(log: "eswn!.!.!")
  tab.press("space")
  expect saved_log(tab) == "eswn!.!.!"

  // Nor does the same key again, which answers no.
  wait(1s)
  tab.press("space")
  expect saved_log(tab) == "eswn!.!.!" and tab.is_focused("Start again")
}

test "until a season is won, no single press on the panel or the picker but Back up loses a move" {
  set_time_limit(120s)
  log = each("w", "w!", "w!.", "w!.!.!")
  tab = open_game(log: log)
  labels = tab.texts(css(".panel button:enabled"))
  tab.close()
  for label in labels + ["Start Three Sisters"] {
    pressed = open_game(log: log)
    if not pressed.is_visible(label) { pressed.click("Sites") }
    pressed.click(label)
    if label == "Back up" {
      expect log == "w" and saved_log(pressed) == ""
    } else {
      expect saved_log(pressed).starts_with(log)
    }

    pressed.close()
  }
}

test "a stored record of 99 stars counts as none, and the other records stand" {
  tab = open_game()
  tab.store(:local, records_key, `{"stars":{"wall":99,"crescent":2}}`)
  tab.reload()
  tab.click("Sites")
  expect best_stars(tab, "The Long Wall") == "0 of 3 stars"
  expect best_stars(tab, "The Crescent") == "2 of 3 stars"
}

test "if any stored record isn't a whole number, all count as none" {
  tab = open_game()
  tab.store(:local, records_key, `{"stars":{"wall":2.5,"crescent":2}}`)
  tab.reload()
  tab.click("Sites")
  expect best_stars(tab, "The Long Wall") == "0 of 3 stars"
  expect best_stars(tab, "The Crescent") == "0 of 3 stars"
}

test "a record counts only from 0 to 3, and a win takes the place of any other" {
  set_time_limit(180s)
  tab = open_game()
  tab.click("Sites")
  for (stored, shown) in [(-1, 0), (0, 0), (1, 1), (3, 3), (4, 0), (1_000_000_000_000, 0)] {
    tab.store(:local, records_key, `{"stars":{"wall":2,"crescent":` + "{stored}}}")
    expect best_stars(tab, "The Crescent") == "{shown} of 3 stars"
    expect best_stars(tab, "The Long Wall") == "2 of 3 stars"
  }

  tab.close()
  won = open_game(log: logs.winning(:crescent) + "!")
  expect won.stored(:local, records_key) == `{"stars":{"wall":2,"crescent":3}}`
}
