// What the page says about a season.
import ./corners { Corners }
import ./rules/grid { Post }
import ./rules/job { Job }
import ./rules/season { Report, Season }
import ./rules/wind { Storm }

pub fn litres(amount: Int) -> Text { "{amount.with_commas()} L" }

table force(strength: Int) -> Str {
  ..=15   => "Breeze"
  16..=19 => "Strong wind"
  20..=25 => "Gale"
  else    => "Black storm"
}

// A wind that drifts south comes from north of west.
table quarter(veer: Int) -> Str {
  0    => "W"
  1..  => "WNW"
  else => "WSW"
}

pub fn forecast(storm: Storm) -> Text { "{force(storm.strength)}, {quarter(storm.veer)}" }

// What the player most needs to know now.
pub fn advice(season: Season) -> Text {
  report = season.reports.last() else Report { on_road: 0, cells_before: 0, cells_after: 0 }
  match season.phase {
    :calm => driving_hint(season).text
    :storm(_) => "The storm is testing your work."
    :road_open =>
      "It left {litres(report.on_road)} on the road, which the crew can clear. {survivors(report)}"
    :road_closed => "It left {litres(report.on_road)} on the road, and the crew can only clear {litres(season.site.crew_limit)}. {survivors(report)}"
    :won => "{litres(season.total_on_road())} reached the road in all. Three stars take {litres(season.site.par)} or less, and two take {litres(2 * season.site.par)} or less."
  }
}

fn survivors(report: Report) -> Text {
  if report.cells_before == 0 { return "You had closed no cells." }
  "You had {report.cells_before.with_noun("cell", "cells")} before it, and have {report.cells_after} now."
}

// All that can be said while the crawler is being driven.
pub table Hint | text: Str {
  no_straw     | "That's all the straw until the storm has passed."
  no_grip      | "No grip left, so steep sand (▲) will slide you downhill. Touch a cell of 4 m² or less to get it back."
  mend         | "Mend what the storm broke, and stitch the sand that's still on the move. Driving over sound rows is free."
  begin        | "The wind is walking this sand to the road. Drive round a small square by arrow keys, clicks or a drag, or press “Stitch a patch”."
  loose        | "Red rows are loose, and will only be buried. Drive back to your own row to close a square."
  climb        | "Green ground is sheltered. Stitch squares of 2 by 2 or smaller up the sunny slope, each one off the last, or mark a patch."
  job          | "The crawler is stitching your patch. Steer, press the map or press Escape to stop it."
}

fn driving_hint(season: Season) -> Hint {
  crawler = season.crawler
  if crawler.rows_left == 0 { return :no_straw }
  if crawler.grip == 0 { return :no_grip }
  if not season.reports.is_empty() { return :mend }
  if crawler.rows_left == season.site.rows_per_calm { return :begin }
  if season.land.cells.count() == 0 { :loose } else { :climb }
}

fn position(post: Post) -> Text { "({post.x}, {post.y})" }

pub fn marking_advice(corners: Corners, preview: Job?) -> Text {
  latest = position(corners.latest)
  (some(other), some(job)) = (corners.other, preview) else {
    if corners.is_placed {
      return "One corner is at {latest}. Now pick the opposite one."
    }

    return "Drag out a patch, or pick two opposite corners. Or use the arrow keys and Enter, from {latest}."
  }

  "{position(other)} to {latest}. {verdict(job)}"
}

fn verdict(job: Job) -> Str {
  if not job.moves.is_empty() {
    return "Press Go to stitch the blue squares, or change the corners or the size."
  }

  if job.squares.is_empty() { return "Nothing to drive: this patch has no area." }
  match (job.count(:short_of_straw), job.count(:short_of_grip)) {
    (0, 0) => "Nothing to drive: every square is done already."
    (_, 0) => "Nothing to drive: there's too little straw to finish a square."
    (0, _) => "Nothing to drive: there's too little grip to finish a square."
    else => "Nothing to drive: each square that's left needs more straw or more grip."
  }
}

pub fn squares(job: Job) -> Text {
  left_out = match (job.count(:short_of_straw), job.count(:short_of_grip)) {
    (0, 0) => "0 left out"
    (straw, 0) => "{straw} left out for want of straw"
    (0, grip) => "{grip} left out for want of grip"
    (straw, grip) => "{straw + grip} left out: {straw} for want of straw and {grip} of grip"
  }

  "{job.count(:to_finish).with_noun("square", "squares")} to finish, {job.count(:done_already)} done already, {left_out}."
}

pub fn cost(job: Job) -> Text {
  "{job.rows_needed.with_noun("row", "rows")} needed, {job.rows_for_the_way} for getting there, {job.rows_left} left. {job.sheltered} m² sheltered afterwards."
}

// What's written across the sky after a storm.
pub fn headline(season: Season) -> Text? {
  match season.phase {
    :calm | :storm(_) => none
    :road_open => "Storm {season.reports.size} has passed"
    :road_closed => "Storm {season.reports.size} closed the road"
    :won => "The road stayed open"
  }
}

// All that the page asks before it acts. `yes` is the label of the button that goes ahead.
pub table Question | title: Str                                 | yes: Str     | is_destructive: Bool {
  face_storm       | "Face the storm now?"                      | "Face it"    | false
  redo_calm        | "Go back to the start of the latest calm?" | "Go back"    | false
  give_up          | "Give up this season?"                     | "Give it up" | true
}

pub table detail(question: Question) -> Str {
  :face_storm => "You haven't planted anything since the calm began."
  :redo_calm  => "The rows that you planted in it are pulled up, and you get their straw back."
  :give_up    => "All that you've planted in it will be lost."
}
