// Each site has to be winnable, and only by the kind of work that the game is about.
import ./players {
  build_fences, by_the_road, on_dune_backs, on_the_nearest_sand, play, run_job, stitch,
  winning_patches,
}

test "The Crescent earns three stars with two-metre squares up its back" {
  set_time_limit(120s)
  season = play(:crescent, (edit season) => {
    stitch(edit season, 2, on_dune_backs)
    stitch(edit season, 2, by_the_road)
  })

  expect season.stars() == 3
}

test "Three Sisters earns three stars when the nearest sand is stitched first" {
  set_time_limit(120s)
  expect play(:sisters, (edit season) => stitch(edit season, 2, on_the_nearest_sand)).stars() == 3
}

test "The Long Wall earns three stars with one-metre squares" {
  set_time_limit(120s)
  season = play(:wall, (edit season) => {
    stitch(edit season, 1, on_dune_backs)
    stitch(edit season, 2, by_the_road)
  })

  expect season.stars() == 3
}

test "patches alone earn three stars at every site" {
  set_time_limit(120s)
  site = each(Site.crescent, Site.sisters, Site.wall)
  season = play(site, (edit season) => {
    for patch in winning_patches(site) { _ = run_job(edit season, patch) }
  })

  expect season.stars() == 3
}

test "loose lines don't save any road" {
  expect play(each(Site.crescent, Site.sisters, Site.wall), build_fences).phase == :road_closed
}
