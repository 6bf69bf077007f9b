// The job that stitches a patch: its moves, and what they'll do. The planner only proposes the
// moves. The figures come from driving them with the real crawler, in a copy of the season.
import ./draft { Draft }
import ./grid { Heading }
import ./patch { Patch, Square }
import ./planner { Planner }
import ./season { Season, by_hand }

// What a job does about a square. One is short of straw if the job would go on to finish it with
// more.
pub type Fate = done_already | to_finish | short_of_straw | short_of_grip

pub type Job {
  pub readonly moves: List<Heading>,
  // The first of the moves, which lead to the patch.
  pub readonly way: List<Heading>,
  pub readonly squares: List<(Square, Fate)>,
  pub readonly rows_needed: Int,
  pub readonly rows_for_the_way: Int,
  pub readonly rows_left: Int,
  // In square metres, on the whole map.
  pub readonly sheltered: Int,
}

pub fn Job.new(season: Season, patch: Patch) -> Job {
  require season.phase == :calm and not season.crawler.is_sliding

  // The moves can all be made without a slide, and do just what the figures say.
  claim by_hand(season, result.moves) is some(end)
    and result.rows_left == end.crawler.rows_left
    and result.rows_needed == season.crawler.rows_left - end.crawler.rows_left
    and result.sheltered == end.land.cells.closed_area()
    and every entry in result.squares { is_fair_fate(entry.0, entry.1, season, end) }
  claim result.squares.map(entry => entry.0) == patch.squares()
  claim result.way.size <= result.moves.size and result.way == result.moves[..result.way.size]
  claim by_hand(season, result.way) is some(there)
    and result.rows_for_the_way == season.crawler.rows_left - there.crawler.rows_left

  squares = patch.squares()
  var planner = Planner(Draft(season.land, season.crawler), squares)
  moves = planner.stitch()
  way = planner.way_in(season.crawler.post, moves)
  arrived = rehearse(season, way)
  after = rehearse(season, moves)

  within_grip = planner.done_with_more_straw()
  Job {
    squares: List.filled_by(squares.size, number => {
      (squares[number], fate_of(squares[number], season, after, within_grip[number]))
    }),
    rows_needed: season.crawler.rows_left - after.crawler.rows_left,
    rows_for_the_way: season.crawler.rows_left - arrived.crawler.rows_left,
    rows_left: after.crawler.rows_left,
    sheltered: after.land.cells.closed_area(),
    moves,
    way,
  }
}

fn rehearse(start: Season, moves: [Heading]) -> Season {
  claim by_hand(start, moves) == result

  var season = copy start
  for at, heading in moves {
    invariant by_hand(start, moves[..at]) == season

    season = season.after_move(heading) else panic("a draft's moves can be made without a slide")
  }

  season
}

spec fn is_fair_fate(square: Square, fate: Fate, before: Season, after: Season) -> Bool {
  match fate {
    :done_already => square.is_done(before.land)
    :to_finish => not square.is_done(before.land) and square.is_done(after.land)
    :short_of_straw | :short_of_grip =>
      not square.is_done(before.land) and not square.is_done(after.land)
  }
}

fn fate_of(square: Square, before: Season, after: Season, is_within_grip: Bool) -> Fate {
  if square.is_done(before.land) { return :done_already }
  if square.is_done(after.land) { return :to_finish }
  if is_within_grip { :short_of_straw } else { :short_of_grip }
}

pub fn Job.count(self, wanted: Fate) -> Int { @squares.count(((_, fate)) => fate == wanted) }
