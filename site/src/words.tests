import ./rules/diary { replay }
import ./rules/players
import ./rules/shapes { patch_of }

expect forecast(Storm { strength: 20, supply: 0, veer: -3 }) == "Gale, WSW"
expect forecast(Storm { strength: 26, supply: 0, veer: 2 }) == "Black storm, WNW"

expect survivors(Report { on_road: 0, cells_before: 9, cells_after: 4 })
  == "You had 9 cells before it, and have 4 now."

test "a closed road's report has the last storm's sand, and the crew's limit" {
  season = replay(:sisters, "!.!.!").season
  expect advice(season).starts_with(
    "It left {litres(season.land.sand.on_road())} on the road, and the crew can only clear 6,000 L."
  )
}

test "the advice says when the straw has run out" {
  there_and_back = "w".repeat(9) + "n" + "e".repeat(9) + "n"
  season = replay(
    :crescent,
    "n".repeat(11) + "e".repeat(27) + "s".repeat(22) + "w".repeat(28) + there_and_back.repeat(5),
  ).season
  expect season.crawler.rows_left == 0 and advice(season).starts_with("That's all the straw")
}

test "the preview tells squares that are short of straw from those short of grip" {
  var season = Season(:crescent)
  expect squares(Job(season, patch_of(0, 0, 30, 20, 2)))
    == "37 squares to finish, 0 done already, 113 left out: 107 for want of straw and 6 of grip."

  flat = patch_of(0, 0, 10, 22, 1)
  left_out = 220 - players.run_job(edit season, flat).count(:to_finish)
  again = Job(season, flat)
  expect squares(again)
    == "0 squares to finish, {220 - left_out} done already, {left_out} left out for want of straw."
  expect verdict(again) == "Nothing to drive: there's too little straw to finish a square."
}
