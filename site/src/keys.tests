import test_tabs { BrowserTab, wait }
import ./pilot { crawler_at, gauge, open_game, steer }
import ./saves { saved_log }

with test_tabs

test "a tap moves the crawler one post, by the arrows or by WASD" {
  tab = open_game()
  (x, y) = crawler_at(tab)
  steer(tab, "wwn")
  expect crawler_at(tab) == (x - 2, y - 1)
  for key in ["s", "s", "a"] { tab.press(key) }
  wait(1s)
  expect crawler_at(tab) == (x - 3, y + 1)
}

test "a held key drives on until it's let go" {
  tab = open_game()
  (x, y) = crawler_at(tab)
  tab.key_down("up")
  wait(700ms)
  tab.key_up("up")
  (_, stopped_at) = crawler_at(tab)
  expect y - 6 <= stopped_at <= y - 4
  wait(1s)
  expect crawler_at(tab) == (x, stopped_at)
}

test "the crawler stops at the map's rim, and the browser keeps its own shortcuts" {
  tab = open_game()
  (x, _) = crawler_at(tab)
  tab.key_down("up")
  wait(3s)
  tab.key_up("up")
  tab.press("ctrl+s")
  wait(500ms)
  expect crawler_at(tab) == (x, 0)
}

// A Mac's browser never reports a key that's let go while Command is down.
test "Command lets go of a key whose release is never heard, and the key still works afterward" {
  tab = open_game()
  tab.key_down("up")
  wait(100ms)
  tab.press("meta")
  wait(3s)
  expect crawler_at(tab) == (10, 10) and gauge(tab, "straw-left") == "179 rows"
  tab.key_up("up")
  steer(tab, "n")
  expect crawler_at(tab) == (10, 9)
}

// The moves that are made if some taps are still waiting, and these keys are held, at `let_go`.
fn moves_after(keys: [Str], held_for: Duration, let_go: fn(BrowserTab)) -> Text {
  tab = open_game()
  for _ in 0..3 { tab.press("left") }
  for key in keys { tab.key_down(key) }
  wait(held_for)
  let_go(tab)
  wait(2s)
  moves = saved_log(tab)
  tab.close()
  moves
}

test "Command does just what letting go of every held key would" {
  set_time_limit(120s)
  keys: List<Str> = each(["w"], ["up", "left"], ["right", "s", "a"])
  held_for = each(100ms, 1s)
  expect moves_after(keys, held_for, tab => tab.key_down("meta"))
    == moves_after(keys, held_for, tab => {
      for key in keys { tab.key_up(key) }
    })
}
