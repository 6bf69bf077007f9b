// The job that stitches a patch: its moves, and what they'll do. The planner only proposes the
// moves. The figures come from driving them with the real crawler, in a copy of the season.
import ./draft { Draft }
import ./grid { Heading }
import ./patch { Patch, Square }
import ./planner { Planner }
import ./season { Season }

// What a job does about a square. One is short of straw if the job would go on to finish it with
// more.
pub type Fate = done_already | to_finish | short_of_straw | short_of_grip

pub type Job {
  pub readonly moves: List<Heading>,
  // The first of the moves, which lead to the patch.
  pub readonly way: List<Heading>,
  pub readonly squares: List<(Square, Fate)>,
  pub readonly rows_needed: Int,
  pub readonly rows_for_the_way: Int,
  pub readonly rows_left: Int,
  // In square metres, on the whole map.
  pub readonly sheltered: Int,
}

pub fn Job.new(season: Season, patch: Patch) -> Job {
  require season.phase == :calm and not season.crawler.is_sliding

  squares = patch.squares()
  var planner = Planner(Draft(season.land, season.crawler), squares)
  moves = planner.stitch()
  way = planner.way_in(season.crawler.post, moves)
  arrived = rehearse(season, way)
  after = rehearse(arrived, moves[way.size..])

  within_grip = planner.done_with_more_straw()
  Job {
    squares: List.filled_by(squares.size, number => {
      (squares[number], fate(squares[number], season, after, within_grip[number]))
    }),
    rows_needed: season.crawler.rows_left - after.crawler.rows_left,
    rows_for_the_way: season.crawler.rows_left - arrived.crawler.rows_left,
    rows_left: after.crawler.rows_left,
    sheltered: after.land.cells.closed_area(),
    moves,
    way,
  }
}

fn rehearse(take season: Season, moves: [Heading]) -> Season {
  for heading in moves {
    if not season.drive(heading) or season.crawler.is_sliding {
      panic("the crawler can make each of a draft's moves without a slide")
    }
  }

  season
}

fn fate(square: Square, before: Season, after: Season, is_within_grip: Bool) -> Fate {
  if square.is_done(before.land) { return :done_already }
  if square.is_done(after.land) { return :to_finish }
  if is_within_grip { :short_of_straw } else { :short_of_grip }
}

pub fn Job.count(self, wanted: Fate) -> Int { @squares.count(((_, fate)) => fate == wanted) }
