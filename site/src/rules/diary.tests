import ./players { letters, weather_storm }
import ./trials { blown, fresh }

test "the film runs from the land before a storm to the land after it" {
  var diary = Diary(:crescent)
  for heading in [Heading.east, :south, :west, :north] { expect diary.drive(heading) }
  before = copy diary.season.land
  diary.begin_storm()
  diary.begin_storm()
  for _ in 0..200 { diary.blow() }
  expect diary.frames.size == 41 and diary.frames.all(frame => frame.storm_number == 1)
  expect diary.frames[0].land == before and diary.frames[40].land == diary.season.land

  var idle = Season(:crescent)
  weather_storm(edit idle)
  expect diary.frames[40].untouched == idle.land and idle.land.sand != diary.season.land.sand
}

test "the land that's left alone meets each storm in turn, with no road crew" {
  var alone = fresh(:crescent)
  for storm in Site.crescent.storms()[..3] { alone = blown(alone, storm) }
  last = replay(:crescent, "eswn!.!.!").frames[3 * 41 - 1]
  expect last.storm_number == 3 and last.untouched == alone
}

// The diary once any slide or storm has run to its end, which is where a reload leaves it.
fn settled(take diary: Diary) -> Diary {
  while diary.season.crawler.is_sliding { diary.slide() }
  while diary.season.phase is :storm(_) { diary.blow() }
  diary
}

// All that the page can ask of a diary, which may come in a slide or in a storm.
type Step =
  | drive(heading: Heading, posts: u8)
  | slide
  | back_up(presses: u8)
  | storm
  | gusts(u8)
  | sit_out
  | calm

// This is long enough to get through three storms now and then.
type Script = List<Step> where it.size <= 30

// Returns how many moves the step made.
fn perform(edit diary: Diary, step: Step) -> Int {
  var moves = 0
  match step {
    :drive(heading, posts) => for _ in 0..posts % 12 {
      if diary.drive(heading) { moves += 1 }
    }
    :slide => diary.slide()
    :back_up(presses) => for _ in 0..presses % 20 { diary.back_up() }
    :storm => diary.begin_storm()
    :gusts(count) => for _ in 0..count { diary.blow() }
    :sit_out => diary = settled(diary)
    :calm => diary.begin_calm()
  }

  moves
}

test "a log replays to the very same season and film" (steps: List<Step>) {
  set_time_limit(120s)
  var diary = Diary(:sisters)
  for step in steps {
    _ = perform(edit diary, step)
    diary = settled(diary)
  }

  expect replay(:sisters, diary.log) == diary
}

// The Crescent, as the crawler tips over the crest and begins to slide down the lee face.
fn sliding() -> Diary {
  var diary = Diary(:crescent)
  while not diary.season.crawler.is_sliding { expect diary.drive(:east) }
  diary
}

test "a save or a storm at any step of a slide comes out as if the slide had ended first" {
  set_time_limit(120s)
  var diary = sliding(), steps = 0
  at_the_foot = settled(diary)
  after_the_storm = replay(:crescent, diary.log + "!")
  while diary.season.crawler.is_sliding {
    expect not diary.drive(:north)
    expect replay(:crescent, diary.log) == at_the_foot and diary.rewound() == Diary(:crescent)

    var interrupted = copy diary
    interrupted.begin_storm()
    expect interrupted.season.crawler == at_the_foot.season.crawler
    expect interrupted.frames[0].land == at_the_foot.season.land
    expect settled(interrupted) == after_the_storm

    diary.slide()
    steps += 1
  }

  expect steps == 3 and at_the_foot.season.crawler.post.x == 27
}

test "a log that's saved at any moment replays to where the season was heading" (script: Script) {
  set_time_limit(120s)
  var diary = sliding()
  for step in script { _ = perform(edit diary, step) }
  expect replay(:crescent, diary.log) == settled(diary)
}

test "rewinding goes back to the start of the latest calm, even after its storm" {
  start = replay(:crescent, "eswn!.")
  expect not start.has_driven_this_calm() and replay(:crescent, "eswn!.w").has_driven_this_calm()
  expect replay(:crescent, each("eswn!.", "eswn!.ww", "eswn!.ww!")).rewound() == start
  expect replay(:crescent, "eswn!").rewound() == Diary(:crescent)
}

expect replay(:crescent, "..é?w").log == "w"

// Where the crawler is, its straw and its grip, and how many rows stand on the map.
fn crawler_and_rows(diary: Diary) -> ((Int, Int), Int, Int, Int) {
  crawler = diary.season.crawler
  rows = diary.season.land.straw.rows.count(row => row is :planted(_))
  ((crawler.post.x, crawler.post.y), crawler.rows_left, crawler.grip, rows)
}

fn after_backing_up(log: Str) -> ((Int, Int), Int, Int, Int) {
  crawler_and_rows(replay(:crescent, log).backed_up())
}

test after_backing_up {
  ""            => ((10, 11), 180, 5, 0)
  "www"         => ((8, 11), 178, 5, 2)
  "wwe"         => ((8, 11), 178, 5, 2)
  "wwwwwwwwwww" => ((1, 11), 171, 5, 9)
  "eeeeee"      => ((15, 11), 175, 4, 5)
  "www!."       => ((7, 11), 357, 5, 3)
  "www!.n"      => ((7, 11), 357, 5, 3)
}

test "a move and its slide go back together, from any step of the slide" {
  at_the_brink = replay(:crescent, "nneeeeeeee")
  expect crawler_and_rows(at_the_brink) == ((18, 9), 170, 0, 10)
  var diary = copy at_the_brink
  expect diary.drive(:east)
  while diary.season.crawler.is_sliding {
    expect not diary.drive(:west) and diary.backed_up() == at_the_brink
    diary.slide()
  }

  expect crawler_and_rows(diary) == ((19, 4), 164, 0, 16) and diary.backed_up() == at_the_brink
}

test "backing up leaves a worn, buried or missing row as it was before the move" {
  set_time_limit(120s)
  var diary = replay(:crescent, "w".repeat(6) + "e".repeat(24) + "!.")
  var kinds = Set<Text>()
  for _ in 0..24 {
    before = copy diary
    expect diary.drive(:west)
    expect diary.backed_up() == before
    edge = grid.edge_between(before.season.crawler.post, diary.season.crawler.post)
    kinds.add(match before.season.land.straw.rows[edge] {
      :planted(_) => if before.season.land.needs_row(edge) { "worn" } else { "sound" }
      :buried => "buried"
      :bare | :blown_away => "missing"
    })

    diary = settled(diary)
  }

  expect kinds.has("worn") and kinds.has("buried")
}

// The model is a list of this calm's moves, which is replayed after all that came before them.
test "backing up leaves the season as if the move had never been made" (script: Script) {
  set_time_limit(120s)
  var diary = sliding(), earlier = "", moves = List.filled(14, Heading.east)
  for step in script {
    phase_before = diary.season.phase
    moves_made = perform(edit diary, step)
    match step {
      :drive(heading, _) => moves.extend(List.filled(moves_made, heading))
      :back_up(presses) => for _ in 0..presses % 20 { _ = moves.pop() }
      :storm if phase_before == :calm => {
        earlier += letters(moves) + "!"
        moves.clear()
      }
      :calm if phase_before == :road_open => earlier += "."
      else => {}
    }

    expect diary.log == earlier + letters(moves) and diary.can_back_up() == not moves.is_empty()
  }

  expect settled(diary) == replay(:crescent, earlier + letters(moves))
}
