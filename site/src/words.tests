import ./rules/diary { replay }

expect forecast(Storm { strength: 20, supply: 0, veer: -3 }) == "Gale, WSW"
expect forecast(Storm { strength: 26, supply: 0, veer: 2 }) == "Black storm, WNW"

expect survivors(Report { on_road: 0, cells_before: 9, cells_after: 4 })
  == "You had 9 cells before it, and have 4 now."

test "a closed road's report has the last storm's sand, and the crew's limit" {
  season = replay(:sisters, "!.!.!").season
  expect advice(season).starts_with(
    "It left {litres(season.land.sand.on_road())} on the road, and the crew can only clear 6,000 L."
  )
}

test "the advice says when the straw has run out" {
  there_and_back = "w".repeat(9) + "n" + "e".repeat(9) + "n"
  season = replay(
    :crescent,
    "n".repeat(11) + "e".repeat(27) + "s".repeat(22) + "w".repeat(28) + there_and_back.repeat(5),
  ).season
  expect season.crawler.rows_left == 0 and advice(season).starts_with("That's all the straw")
}
