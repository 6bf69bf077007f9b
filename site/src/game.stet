// The season that's being played.
import widgets/dialog
import ./double_press
import ./progress
import ./rules/diary { Diary }
import ./rules/grid { Heading }
import ./rules/site { Site }
import ./words { Question }

const gusts_per_second = 15.0

pub var diary = progress.resume()

pub live season = @diary.season
pub live is_calm = @season.phase == :calm
pub live is_storming = @season.phase is :storm(_)
pub live is_after_storm = not @is_calm and not @is_storming
pub live has_driven = @diary.has_driven_this_calm()
pub live can_back_up = @diary.can_back_up()

// A job, a marked patch or a question holds only in the era that it began in. An era goes on
// through moves, slides and a storm's gusts, which just carry the season on. Any other change ends
// it.
pub type Era { number: Int }

pub var era = Era { number: 0 }

pub fn has_ended(past: Era) -> Bool { past != @era }

fn end_era() { @era.number += 1 }

// The part of a gust that's due, but hasn't blown yet.
var gust_due = 0.0

// If another tab has played since, its season takes the place of this one, and nothing is saved.
fn save_or_catch_up() {
  if progress.save(@diary.season.site, @diary.log) is :overtaken(newer) { switch_to(newer) }
}

fn switch_to(take other: Diary) {
  @diary = other
  end_era()
}

// Returns false if the move was refused, or was lost by catching up with another tab.
pub fn drive(heading: Heading) -> Bool {
  driven_in = @era
  if not @diary.drive(heading) { return false }
  save_or_catch_up()
  not has_ended(driven_in)
}

// Makes the rest of a job's moves, and saves once.
pub fn drive_all(headings: [Heading]) {
  @diary.drive_all(headings)
  save_or_catch_up()
}

pub fn slide() { @diary.slide() }

pub fn back_up() {
  @diary.back_up()
  end_era()
  save_or_catch_up()
}

pub fn begin_storm() {
  @diary.begin_storm()
  end_era()
  save_or_catch_up()
}

pub fn begin_calm() {
  @diary.begin_calm()
  end_era()
  save_or_catch_up()
}

pub fn redo_calm() {
  switch_to(@diary.rewound())
  save_or_catch_up()
}

// Returns false if the player would rather keep this season. A win has been paid in stars, so it
// needs no question, but a closed road may yet be saved by redoing its calm.
pub fn begin_season(site: Site) -> Bool {
  is_at_stake = not @diary.log.is_empty() and @season.phase != :won
  if is_at_stake and not await ask(:give_up) { return false }
  switch_to(Diary(site))
  save_or_catch_up()
  true
}

// Asks a question about this season. If its era ends first, the question closes as if canceled.
pub fn ask(question: Question) -> Bool {
  asked_in = @era
  await race(
    () => await dialog.confirm(
      question.title,
      detail: words.detail(question),
      accept: question.yes,
      is_destructive: question.is_destructive,
    ),
    () => {
      await until has_ended(asked_in)
      double_press.note_vanished_question()
      false
    },
  )
}

// A replay is slow, so a tab only catches up with the others when the player comes back to it.
task follow_other_tabs {
  loop {
    await Window.wait_for(["focus", "visibilitychange"])
    if progress.take_newer() is some(newer) { switch_to(newer) }
  }
}

task keep_records {
  restart on @season.site, @season.stars()

  progress.record_stars(@season.site, @season.stars())
}

pub fn advance(seconds: F64) {
  if not @is_storming { return }
  @gust_due += seconds * gusts_per_second
  while @gust_due >= 1.0 {
    @diary.blow()
    @gust_due -= 1.0
  }
}
