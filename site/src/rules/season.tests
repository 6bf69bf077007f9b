import ./diary
import ./players { go_to, play, weather_storm }

test "left alone, the sand closes every road, though not in the first storm" {
  season = play(each(Site.crescent, Site.sisters, Site.wall), (edit _) => {})
  expect season.phase == :road_closed and season.reports.size > 1 and season.stars() == 0
}

test "after a storm the crew hauls what was reported, and unused straw is kept" {
  var season = Season(:crescent)
  expect go_to(edit season, season.crawler.post.x - 3, season.crawler.post.y)
  weather_storm(edit season)
  expect season.phase == :road_open and season.reports[0].on_road > 0
  season.begin_calm()
  expect season.land.sand.hauled_away == season.reports[0].on_road
  expect season.land.sand.on_road() == 0
  expect season.crawler.rows_left == 2 * Site.crescent.rows_per_calm - 3
}

test "a report counts the cells before its storm, and those that are left" {
  // The first square is behind the dune, and the second is at the foot of its lee face.
  [report] = diary.replay(:crescent, "wnes" + "e".repeat(14) + "eswn!").season.reports
    else panic("one storm has passed")
  expect (report.cells_before, report.cells_after) == (2, 1)
}

test "nothing can be done out of turn" {
  var season = Season(:crescent)
  season.begin_calm()
  season.blow()
  expect season == Season(:crescent)

  season.begin_storm()
  season.blow()
  during = copy season
  expect not season.drive(:west)
  season.begin_storm()
  season.begin_calm()
  expect season == during
}

// A season at The Crescent, whose par is 3,500, that was won with this much on the road.
fn won_with(last_storm: Int) -> Season {
  reports =
    [1000, 0, 1000, last_storm].map(on_road => Report { on_road, cells_before: 0, cells_after: 0 })
  Season { ..Season(:crescent), phase: :won, reports }
}

expect [1500, 1501, 5000, 5001].map(litres => won_with(litres).stars()) == [3, 2, 2, 1]
