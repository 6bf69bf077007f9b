// Simple players, which drive the real crawler through whole seasons.
import ./footing
import ./grid { Heading, Post }
import ./job { Job }
import ./patch { Patch }
import ./route
import ./season { Season }
import ./shapes { patch_of }
import ./site { Site }

// Returns false if the crawler slid or ran out of straw on the way.
pub fn go_to(edit season: Season, x: Int, y: Int) -> Bool {
  for heading in route.between(season.crawler.post, Post { x, y }) {
    if not season.drive(heading) { return false }
    if season.crawler.is_sliding {
      while season.crawler.is_sliding { season.slide() }
      return false
    }
  }

  true
}

// Drives a patch's job by hand, and holds it to what its preview said.
pub fn run_job(edit season: Season, patch: Patch) -> Job {
  (job, rows) = (Job(season, patch), season.crawler.rows_left)
  for heading in job.moves {
    expect season.drive(heading) and not season.crawler.is_sliding
  }

  expect (job.rows_left, job.rows_needed) == (season.crawler.rows_left, rows - job.rows_left)
  expect job.sheltered == season.land.cells.closed_area()
  job
}

// Moves as a log has them.
pub fn letters(moves: [Heading]) -> Text { moves.map(heading => heading.name[..1]).join("") }

pub fn weather_storm(edit season: Season) {
  season.begin_storm()
  while season.phase is :storm(_) { season.blow() }
}

pub fn play(site: Site, work: fn(edit Season)) -> Season {
  var season = Season(site)
  while not season.is_over() {
    season.begin_calm()
    work(edit season)
    weather_storm(edit season)
  }

  season
}

// The patches that earn three stars if they're marked in every calm, most urgent first.
pub fn winning_patches(site: Site) -> List<Patch> {
  on_the_dunes: List<Patch> = match site {
    :crescent => [patch_of(12, 5, 22, 17, 2), patch_of(12, 3, 30, 19, 2)]
    :sisters => [patch_of(16, 0, 26, 22, 2)]
    :wall => [patch_of(12, 4, 22, 18, 2), patch_of(12, 0, 26, 22, 2)]
  }

  on_the_dunes + [patch_of(30, 0, 37, 22, 2)]
}

// What it costs to drive to each post, and the post before it on the cheapest way. Rows that stand
// are nearly free, and steep sand is dear.
fn survey(season: Season) -> Map<Post, (Int, Post)> {
  start = season.crawler.post
  var best = Map.of([start], post => (post, (0, post))), waiting = Deque<Post>()
  waiting.push_back(start)
  while waiting.pop_front() is some(here) {
    for heading in Heading.all {
      next = here.step(heading) else continue
      planting = if season.land.needs_row(grid.edge_between(here, next)) { 10 } else { 0 }
      cost = best[here].0 + 1 + planting + 12 * footing.at(season.land, next).cost
      if best.get(next) is some((known, _)) and known <= cost { continue }
      best[next] = (cost, here)
      waiting.push_back(next)
    }
  }

  best
}

fn follow(edit season: Season, ways: Map<Post, (Int, Post)>, to: Post) -> Bool {
  to == season.crawler.post
    or (follow(edit season, ways, ways[to].1) and go_to(edit season, to.x, to.y))
}

// A square that a player might close, by the corner to begin at and the one across from it. The
// lowest rank is tried first.
data Candidate { rank: Int, near: Post, far: Post }

fn open_squares(
  season: Season,
  ways: Map<Post, (Int, Post)>,
  side: Int,
  worth: fn(Season, Int, Int) -> Int,
) -> List<Candidate> {
  var squares = List<Candidate>()
  for y in 0..=grid.lines - side by side {
    for x in 0..=grid.last_post_x - side by side {
      area = season.land.cells.area_at(grid.place_at(x, y)) else grid.plot_count
      value = worth(season, x, y)
      if area <= max(side * side, 4) or value <= 0 { continue }
      corners = [
        Post { x, y },
        Post { x: x + side, y },
        Post { x, y: y + side },
        Post { x: x + side, y: y + side },
      ]
      near = corners.min_by(corner => ways[corner].0) else continue
      far = Post { x: 2 * x + side - near.x, y: 2 * y + side - near.y }
      squares.push(Candidate { rank: ways[near].0 - 10 * value, near, far })
    }
  }

  squares.sorted_by(square => square.rank)
}

// Closes one of the best few squares, and returns false if it would slide or run out on them all.
fn close_one(edit season: Season, ways: Map<Post, (Int, Post)>, squares: [Candidate]) -> Bool {
  for square in squares[..min(squares.size, 6)] {
    var trial = copy season
    if follow(edit trial, ways, square.near)
        and go_to(edit trial, square.far.x, square.far.y)
        and go_to(edit trial, square.near.x, square.near.y) {
      season = trial
      return true
    }
  }

  false
}

// Spends a calm on closing squares with sides this long, or of one metre where those would slide.
pub fn stitch(edit season: Season, side: Int, worth: fn(Season, Int, Int) -> Int) {
  loop {
    ways = survey(season)
    if close_one(edit season, ways, open_squares(season, ways, side, worth)) { continue }
    if not close_one(edit season, ways, open_squares(season, ways, 1, worth)) { return }
  }
}

// These say how much a player wants a square at x and y, and 0 rules it out.
pub fn on_dune_backs(season: Season, x: Int, y: Int) -> Int {
  here = season.land.sand.depths[grid.nearest_plot(x, y)]
  ahead = season.land.sand.depths[grid.nearest_plot(x + 2, y)]
  if ahead > 150 and ahead > here - 100 { 1 + min(ahead, 1500) / 400 } else { 0 }
}

pub fn on_the_nearest_sand(season: Season, x: Int, y: Int) -> Int {
  if season.land.sand.depths[grid.nearest_plot(x + 1, y)] > 100 { 1 + x / 4 } else { 0 }
}

pub fn by_the_road(_season: Season, x: Int, _y: Int) -> Int {
  if x >= 28 { x } else { 0 }
}

// Spends a calm on long loose lines across the wind.
pub fn build_fences(edit season: Season) {
  for x in reverse 20..37 by 2 {
    _ = go_to(edit season, x, season.crawler.post.y)
    _ = go_to(edit season, x, if season.crawler.post.y > 11 { 0 } else { 22 })
  }
}
