// The season that's being played.
import widgets/dialog
import ./double_press
import ./progress
import ./rules/diary { Diary }
import ./rules/grid { Heading }
import ./rules/site { Site }
import ./words { Question }

const gusts_per_second = 15.0

pub var diary = progress.resume()

pub live season = @diary.season
pub live is_calm = @season.phase == :calm
pub live is_storming = @season.phase is :storm(_)
pub live is_after_storm = not @is_calm and not @is_storming
pub live has_driven = @diary.has_driven_this_calm()
pub live can_back_up = @diary.can_back_up()

// How often the season has changed other than by a move, after which no plan for it holds.
pub var upheavals = 0

// The part of a gust that's due, but hasn't blown yet.
var gust_due = 0.0

// Returns false if another tab has played since, whose season then takes the place of this one.
fn save() -> Bool {
  switch_to(progress.save(@diary.season.site, @diary.log) else return true)
  false
}

fn switch_to(take other: Diary) {
  @diary = other
  @upheavals += 1
}

pub fn drive(heading: Heading) -> Bool { @diary.drive(heading) and save() }

// Makes the rest of a job's moves, and saves once.
pub fn drive_all(headings: [Heading]) {
  @diary.drive_all(headings)
  _ = save()
}

pub fn slide() { @diary.slide() }

pub fn back_up() {
  @diary.back_up()
  @upheavals += 1
  _ = save()
}

pub fn begin_storm() {
  @diary.begin_storm()
  @upheavals += 1
  _ = save()
}

pub fn begin_calm() {
  @diary.begin_calm()
  _ = save()
}

pub fn redo_calm() {
  switch_to(@diary.rewound())
  _ = save()
}

// Returns false if the player would rather keep this season. A win has been paid in stars, so it
// needs no question, but a closed road may yet be saved by redoing its calm.
pub fn begin_season(site: Site) -> Bool {
  is_at_stake = not @diary.log.is_empty() and @season.phase != :won
  if is_at_stake and not await ask(:give_up) { return false }
  switch_to(Diary(site))
  _ = save()
  true
}

// Asks a question about this season. If another takes its place, the question goes unanswered.
pub fn ask(question: Question) -> Bool {
  asked_at = @upheavals
  await race(
    () => await dialog.confirm(
      question.title,
      detail: words.detail(question),
      accept: question.yes,
      is_destructive: question.is_destructive,
    ),
    () => {
      await until @upheavals != asked_at
      double_press.note_vanished_question()
      false
    },
  )
}

// A replay is slow, so a tab only catches up with the others when the player comes back to it.
task follow_other_tabs {
  loop {
    await Window.wait_for(["focus", "visibilitychange"])
    if progress.take_newer() is some(newer) { switch_to(newer) }
  }
}

task keep_records {
  restart on @season.site, @season.stars()

  progress.record_stars(@season.site, @season.stars())
}

pub fn advance(seconds: F64) {
  if not @is_storming { return }
  @gust_due += seconds * gusts_per_second
  while @gust_due >= 1.0 {
    @diary.blow()
    @gust_due -= 1.0
  }
}
