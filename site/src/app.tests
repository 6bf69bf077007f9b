import test_tabs { css, wait }
import ./aim { click_at }
import ./pilot { crawler_at, open_game, open_on_a_phone }

with test_tabs

test "the ground shows a sunlit dune, its shadow and a dark road, under a clear sky" {
  tab = open_game()
  ground = css("#ground")
  (back, lee) = (tab.color_at(ground, 520.0, 290.0), tab.color_at(ground, 710.0, 290.0))
  expect back.r > 230 and lee.r < back.r - 50
  expect tab.color_at(ground, 1130.0, 300.0).r < 100
  expect tab.color_at(ground, 600.0, 20.0).a == 0
}

test "a phone fits the page, follows the crawler, and drives it by the pad" {
  tab = open_on_a_phone()
  (x, y) = crawler_at(tab)
  before = tab.bounding_box(css("#action"))
  for _ in 0..3 { tab.tap("Drive east") }
  wait(2s)
  expect crawler_at(tab) == (x + 3, y)
  expect tab.bounding_box(css("#action")).x < before.x - 30.0
  expect not tab.overflows_horizontally(css("html"))
    and not tab.overflows_horizontally(css(".panel"))
}

test "in a low window, where the picture is flattened, a click still finds its post" {
  tab = open_game()
  tab.resize(1440, 680)
  box = tab.bounding_box(css("#action"))
  expect box.width == 1440.0 and box.height < 560.0
  click_at(tab, 5, 20)
  wait(3s)
  expect crawler_at(tab) == (5, 20)
}

test "nothing that a player does at random breaks the page" {
  set_time_limit(120s)
  open_game(log: "eswn!").run_random_steps(30)
}
