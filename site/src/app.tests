import test_tabs { css, open_tab }

with test_tabs

test "the ground shows a sunlit dune, its shadow and a dark road, under a clear sky" {
  tab = open_tab("/")
  ground = css("#ground")
  (back, lee) = (tab.color_at(ground, 520.0, 290.0), tab.color_at(ground, 710.0, 290.0))
  expect back.r > 230 and lee.r < back.r - 50
  expect tab.color_at(ground, 1130.0, 300.0).r < 100
  expect tab.color_at(ground, 600.0, 20.0).a == 0
}
