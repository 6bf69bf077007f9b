import ./diary
import ./grid { Post, edge_count, place_at }
import ./players { run_job, weather_storm }
import ./shapes { patch_of }
import ./site { Site }
import ./trials { fresh, planted }

// How many squares are done already, to be finished, short of straw and short of grip.
fn fates(job: Job) -> List<Int> { Fate.all.map(fate => job.count(fate)) }

// The rows needed, those for getting there, those left, and the sheltered area.
fn figures(job: Job) -> List<Int> {
  [job.rows_needed, job.rows_for_the_way, job.rows_left, job.sheltered]
}

fn loose_rows(season: Season) -> List<grid.Edge> {
  var rows = List<grid.Edge>()
  for edge in 0..edge_count {
    if season.land.is_loose(edge) { rows.push(edge) }
  }

  rows
}

test "a patch that has the crawler at a corner costs only its own lines" {
  (side, squares, rows) = each((2, 6, 34), (1, 24, 58))
  job = Job(Season(:crescent), patch_of(10, 11, 4, 7, side))
  expect fates(job) == [0, squares, 0, 0] and figures(job) == [rows, 0, 180 - rows, 24]
}

test "what's left over makes narrower cells, and a patch that's done has nothing to drive" {
  var season = Season(:crescent)
  patch = patch_of(5, 8, 10, 11, 2)
  expect run_job(edit season, patch).rows_needed == 27
  expect season.land == planted(fresh(:crescent), shapes.squares(5, 8, 5, 3, 2))
  areas = [(5, 8), (7, 8), (9, 8), (5, 10), (7, 10), (9, 10)].filter_map(
    ((x, y)) => season.land.cells.area_at(place_at(x, y))
  )
  expect areas == [4, 4, 2, 2, 2, 1] and season.land.cells.count() == 6

  again = Job(season, patch)
  expect fates(again) == [6, 0, 0, 0] and again.moves.is_empty()
}

test "a patch with no area has nothing to drive" {
  job = Job(Season(:crescent), patch_of(5, 8, 5, 11, 2))
  expect job.squares.is_empty() and job.moves.is_empty() and figures(job) == [0, 0, 180, 0]
}

test "the way to a patch is its only loose line" {
  var season = Season(:crescent)
  job = run_job(edit season, patch_of(2, 9, 6, 13, 2))
  expect fates(job) == [0, 4, 0, 0] and figures(job) == [28, 4, 152, 16]
  expect job.way == List.filled(4, Heading.west) and season.land.cells.count() == 4
  expect loose_rows(season) == shapes.line(6, 11, 10, 11)
}

test "two-metre squares climb the dune's back, and marking them again mends what a storm wore" {
  var season = Season(:crescent)
  patch = patch_of(10, 7, 22, 15, 2)
  job = run_job(edit season, patch)
  expect fates(job) == [0, 24, 0, 0] and figures(job) == [116, 0, 64, 96]

  weather_storm(edit season)
  expect season.reports[0].on_road == 605
  season.begin_calm()
  mending = run_job(edit season, patch)
  expect fates(mending) == [18, 6, 0, 0] and figures(mending) == [12, 0, 232, 96]
}

test "four-metre squares give no grip back, so most of those on the dune are left out" {
  job = Job(Season(:crescent), patch_of(10, 7, 22, 15, 4))
  expect fates(job) == [0, 1, 0, 5] and job.rows_needed == 16
  expect job.squares.any(((square, fate)) => fate == :to_finish and square.west == 10)
}

test "no straw is spent on getting to a patch where nothing can be finished" {
  job = Job(Season(:crescent), patch_of(22, 9, 26, 13, 4))
  expect fates(job) == [0, 0, 0, 1] and job.moves.is_empty() and figures(job) == [0, 0, 180, 0]
}

test "a job that runs short of straw leaves no loose row" {
  var season = Season(:crescent)
  job = run_job(edit season, patch_of(0, 0, 10, 22, 1))
  expect job.squares.size == 220 and job.count(:short_of_straw) > 110
  expect job.count(:short_of_grip) == 0 and job.rows_left < 3 and loose_rows(season).is_empty()
}

test "a square that there's straw to go round, but not to get to, is short of straw" {
  var season = Season(:crescent)
  expect run_job(edit season, patch_of(0, 0, 10, 14, 2)).rows_left == 16
  job = Job(season, patch_of(30, 21, 31, 22, 1))
  expect fates(job) == [0, 0, 1, 0] and job.moves.is_empty()
}

test "from the middle of a square, getting there is the way to its border" {
  job = Job(diary.replay(:crescent, "wwww").season, patch_of(4, 9, 8, 13, 4))
  expect fates(job) == [0, 1, 0, 0] and figures(job) == [16, 0, 160, 16]
  expect Job(Season(:crescent), patch_of(8, 10, 11, 13, 3)).rows_for_the_way == 1
}

test "the whole map in one-metre squares takes three calms' straw, and leaves no loose row" {
  set_time_limit(120s)
  var season = diary.replay(each(Site.crescent, Site.wall), "!.!.").season
  job = run_job(edit season, patch_of(0, 0, 37, 22, 1))
  expect job.squares.size == 37 * 22 and job.count(:short_of_grip) == 0
  expect job.rows_needed > 500 and job.rows_left < 3 and loose_rows(season).is_empty()
}
