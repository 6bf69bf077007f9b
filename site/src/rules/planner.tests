// Holds jobs to a slow model of the rules for them, which drives the real crawler.
import random
import ./crawler { Crawler, full_grip }
import ./footing
import ./job { Job }
import ./patch { Patch }
import ./players { go_to, run_job, weather_storm }
import ./season { Season }
import ./shapes { patch_of }
import ./site { Site }
import ./trials { planted, ramp }

// Whether the crawler can go once round a square from where it is, either way, without a slide.
fn can_go_round(season: Season, square: Square) -> Bool {
  [square.posts(), square.posts().reversed()].any(ring => {
    first = ring.find(season.crawler.post) else return false
    var trial = copy season
    for post in ring[first + 1..] + ring[..first + 1] {
      if not go_to(edit trial, post.x, post.y) { return false }
    }

    true
  })
}

// Every post and grip that the crawler can get to without a slide, each with the cheapest way there
// and its straw. A way may plant until it's first on one of the `borders`.
fn ways(season: Season, borders: Set<Post>) -> Map<(Post, Int, Bool), (Int, List<Heading>)> {
  start = (season.crawler.post, Int(season.crawler.grip), borders.has(season.crawler.post))
  var best = Map.of([start], state => (state, (0, List<Heading>()))), waiting = Deque.of([start])
  while waiting.pop_front() is some((post, grip, has_arrived)) {
    (straw, moves) = copy best[(post, grip, has_arrived)]
    for heading in Heading.all {
      next = post.step(heading) else continue
      cost = straw + if season.land.needs_row(grid.edge_between(post, next)) { 1 } else { 0 }
      ground = footing.at(season.land, next)
      if ground.cost > grip or cost > season.crawler.rows_left { continue }
      if has_arrived and cost > straw { continue }
      grip_left = if ground == :firm { full_grip } else { grip - ground.cost }
      state = (next, grip_left, has_arrived or borders.has(next))
      if best.get(state) is some((known, _)) and known <= cost { continue }
      best[state] = (cost, moves + [heading])
      waiting.push_back(state)
    }
  }

  best
}

// Whether some square can be finished after a way to it that takes less straw than this.
fn can_finish_another(season: Season, patch: Patch, under: Int) -> Bool {
  borders = Set.of(patch.squares().flat_map(square => square.posts()))
  unfinished = patch.squares().filter(square => not square.is_done(season.land))
  ways(season, borders).any(((post, _, _), (straw, moves)) => {
    if straw >= under or not unfinished.any(square => square.posts().has(post)) { return false }
    var there = copy season
    for heading in moves { _ = there.drive(heading) }
    unfinished.any(square => can_go_round(there, square))
  })
}

fn check_job(edit season: Season, patch: Patch) {
  before = copy season
  job = run_job(edit season, patch)
  expect job == Job(before, Patch { ..patch, from: patch.to, to: patch.from })

  // No cheaper way would have done, and if it stays put then no way would.
  cheapest = if job.moves.is_empty() { grid.edge_count } else { job.rows_for_the_way }
  expect not can_finish_another(before, patch, cheapest)
  expect not can_finish_another(season, patch, 1)

  finished = patch.squares()
    .filter(square => square.is_done(season.land) and not square.is_done(before.land))
  expect job.count(:to_finish) == finished.size and finished.is_empty() == job.moves.is_empty()

  var borders = Set.of(finished.flat_map(square => square.border())), other_rows = 0
  for edge in 0..grid.edge_count {
    is_planted = season.land.straw.rows[edge] != before.land.straw.rows[edge]
    if is_planted and not borders.has(edge) { other_rows += 1 }
  }

  expect other_rows == job.rows_for_the_way
}

test "jobs all over each site, on fresh sand and on old work, keep to their rules" {
  set_time_limit(120s)
  var season = Season(each(Site.crescent, Site.sisters, Site.wall))
  var dice = random.new(u64(each(1..=4)))
  for calm in 0..2 {
    if calm > 0 {
      weather_storm(edit season)
      season.begin_calm()
    }

    for _ in 0..8 {
      (x, y) = (4 + dice.below(26), dice.below(15))
      side = 1 + dice.below(4)
      check_job(edit season, patch_of(x, y, x + 1 + dice.below(8), y + 1 + dice.below(8), side))
    }
  }
}

test "a dearer way is taken when the cheapest arrives with too little grip to finish anything" {
  var season = Season(:crescent)
  patch = patch_of(27, 6, 31, 10, 4)
  arrivals = ways(season, Set.of(patch.squares()[0].posts())).filter((state, _) => state.2)
  expect arrivals.values().map(way => way.0).min() == 29
  expect Job(season, patch).rows_for_the_way == 32
  check_job(edit season, patch)
}

test "the way gets grip from a broken cell that it closes in passing" {
  // The patch is too far up for one load of grip.
  land = ramp(400)
  (crawler, squares) = (Crawler(Post { x: 9, y: 5 }, 99), patch_of(16, 5, 17, 6, 1).squares())
  var unaided = Planner(Draft(land, crawler), squares)
  expect unaided.stitch().is_empty()

  with_a_broken_cell = planted(land, shapes.box(13, 5, 1, 1)[1..])
  var aided = Planner(Draft(with_a_broken_cell, crawler), squares)
  moves = aided.stitch()
  expect aided.way_in(crawler.post, moves) == List.filled(7, Heading.east)
}

test "of several ways to a corner, it takes one whose last row helps the lap to close a cell" {
  (rows, last_move) = each(
    (shapes.line(11, 4, 13, 4) + shapes.line(13, 4, 13, 5), Heading.south),
    (shapes.line(10, 5, 10, 7) + shapes.line(10, 7, 11, 7), Heading.east),
  )

  land = planted(ramp(400), rows)
  crawler = Crawler(Post { x: each(7, 8, 9, 10), y: 4 }, 99)
  var planner = Planner(Draft(land, crawler), patch_of(11, 5, 13, 7, 2).squares())
  moves = planner.stitch()
  way = planner.way_in(crawler.post, moves)
  expect way.size == 12 - crawler.post.x and way.last() == last_move
}
