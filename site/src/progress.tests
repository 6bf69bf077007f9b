import test_tabs { open_blank_tab }
import ./pilot { crawler_at, gauge, open_game, steer }

with test_tabs

test "a reload keeps the rows, and finishes a storm that it interrupts" {
  tab = open_game()
  steer(tab, "eswnw")
  parked = crawler_at(tab)
  tab.reload()
  expect crawler_at(tab) == parked and gauge(tab, "shelter") == "1 m² in 1 cell"
  expect gauge(tab, "straw-left") == "175 rows"
  tab.click("Bring on the storm")
  tab.reload()
  expect tab.is_visible("Storm 1 has passed")
}

test "a save that can't be read starts a new season" {
  tab = open_blank_tab()
  tab.store(:local, "dune-season", `{"site":"atlantis","log":7}`)
  tab.visit("/")
  expect gauge(tab, "straw-left") == "180 rows"
}

test "the game goes on when nothing can be saved" {
  tab = open_game()
  tab.set_storage_full(true)
  steer(tab, "eswn")
  expect gauge(tab, "shelter") == "1 m² in 1 cell"
}
