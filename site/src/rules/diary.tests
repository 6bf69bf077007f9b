import ./players
import ./trials { blown, fresh }

test "the film runs from the land before a storm to the land after it" {
  var diary = Diary(:crescent)
  for heading in [Heading.east, :south, :west, :north] { expect diary.drive(heading) }
  before = copy diary.season.land
  diary.begin_storm()
  diary.begin_storm()
  for _ in 0..200 { diary.blow() }
  expect diary.frames.size == 41 and diary.frames.all(frame => frame.storm_number == 1)
  expect diary.frames[0].land == before and diary.frames[40].land == diary.season.land

  var idle = Season(:crescent)
  players.weather_storm(edit idle)
  expect diary.frames[40].untouched == idle.land and idle.land.sand != diary.season.land.sand
}

test "the land that's left alone meets each storm in turn, with no road crew" {
  var alone = fresh(:crescent)
  for storm in Site.crescent.storms()[..3] { alone = blown(alone, storm) }
  last = replay(:crescent, "eswn!.!.!").frames[3 * 41 - 1]
  expect last.storm_number == 3 and last.untouched == alone
}

type Step = drive(heading: Heading, posts: u8) | storm | calm

test "a log replays to the very same season and film" (steps: List<Step>) {
  set_time_limit(120s)
  var diary = Diary(:sisters)
  for step in steps {
    match step {
      :drive(heading, posts) => for _ in 0..posts % 12 { _ = diary.drive(heading) }
      :storm => diary.begin_storm()
      :calm => diary.begin_calm()
    }

    while diary.season.crawler.is_sliding { diary.slide() }
    while diary.season.phase is :storm(_) { diary.blow() }
  }

  expect replay(:sisters, diary.log) == diary
}

// The diary once any slide or storm has run to its end, which is where a reload leaves it.
fn settled(take diary: Diary) -> Diary {
  while diary.season.crawler.is_sliding { diary.slide() }
  while diary.season.phase is :storm(_) { diary.blow() }
  diary
}

// The Crescent, as the crawler tips over the crest and begins to slide down the lee face.
fn sliding() -> Diary {
  var diary = Diary(:crescent)
  while not diary.season.crawler.is_sliding { expect diary.drive(:east) }
  diary
}

test "a save or a storm at any step of a slide comes out as if the slide had ended first" {
  set_time_limit(120s)
  var diary = sliding(), steps = 0
  at_the_foot = settled(diary)
  after_the_storm = replay(:crescent, diary.log + "!")
  while diary.season.crawler.is_sliding {
    expect not diary.drive(:north)
    expect replay(:crescent, diary.log) == at_the_foot and diary.rewound() == Diary(:crescent)

    var interrupted = copy diary
    interrupted.begin_storm()
    expect interrupted.season.crawler == at_the_foot.season.crawler
    expect interrupted.frames[0].land == at_the_foot.season.land
    expect settled(interrupted) == after_the_storm

    diary.slide()
    steps += 1
  }

  expect steps == 3 and at_the_foot.season.crawler.post.x == 27
}

// All that the page can ask of a diary. Unlike a Step, it may come in a slide or in a storm.
type Call = drive(heading: Heading, posts: u8) | slide | storm | gusts(u8) | sit_out | calm
type Calls = List<Call> where it.size <= 12

test "a log that's saved at any moment replays to where the season was heading" (calls: Calls) {
  set_time_limit(120s)
  var diary = sliding()
  for call in calls {
    match call {
      :drive(heading, posts) => for _ in 0..posts % 12 { _ = diary.drive(heading) }
      :slide => diary.slide()
      :storm => diary.begin_storm()
      :gusts(count) => for _ in 0..count { diary.blow() }
      :sit_out => diary = settled(diary)
      :calm => diary.begin_calm()
    }
  }

  expect replay(:crescent, diary.log) == settled(diary)
}

test "rewinding goes back to the start of the latest calm, even after its storm" {
  start = replay(:crescent, "eswn!.")
  expect not start.has_driven_this_calm() and replay(:crescent, "eswn!.w").has_driven_this_calm()
  expect replay(:crescent, each("eswn!.", "eswn!.ww", "eswn!.ww!")).rewound() == start
  expect replay(:crescent, "eswn!").rewound() == Diary(:crescent)
}

expect replay(:crescent, "..é?w").log == "w"

// Where the crawler is, its straw and its grip, and how many rows stand on the map.
fn standing(diary: Diary) -> ((Int, Int), Int, Int, Int) {
  crawler = diary.season.crawler
  rows = diary.season.land.straw.rows.count(row => row is :planted(_))
  ((crawler.post.x, crawler.post.y), crawler.rows_left, crawler.grip, rows)
}

fn standing_after_backing_up(log: Str) -> ((Int, Int), Int, Int, Int) {
  standing(replay(:crescent, log).backed_up())
}

test standing_after_backing_up {
  ""            => ((10, 11), 180, 5, 0)
  "www"         => ((8, 11), 178, 5, 2)
  "wwe"         => ((8, 11), 178, 5, 2)
  "wwwwwwwwwww" => ((1, 11), 171, 5, 9)
  "eeeeee"      => ((15, 11), 175, 4, 5)
  "www!."       => ((7, 11), 357, 5, 3)
  "www!.n"      => ((7, 11), 357, 5, 3)
}

test "a move and its slide go back together, from any step of the slide" {
  at_the_brink = replay(:crescent, "nneeeeeeee")
  expect standing(at_the_brink) == ((18, 9), 170, 0, 10)
  var diary = copy at_the_brink
  expect diary.drive(:east)
  while diary.season.crawler.is_sliding {
    expect not diary.drive(:west) and diary.backed_up() == at_the_brink
    diary.slide()
  }

  expect standing(diary) == ((19, 4), 164, 0, 16) and diary.backed_up() == at_the_brink
}

test "backing up leaves a worn, buried or missing row as it was before the move" {
  set_time_limit(120s)
  var diary = replay(:crescent, "w".repeat(6) + "e".repeat(24) + "!.")
  var kinds = Set<Text>()
  for _ in 0..24 {
    before = copy diary
    expect diary.drive(:west)
    expect diary.backed_up() == before
    edge = grid.edge_between(before.season.crawler.post, diary.season.crawler.post)
    kinds.add(match before.season.land.straw.rows[edge] {
      :planted(_) => if before.season.land.needs_row(edge) { "worn" } else { "sound" }
      :buried => "buried"
      :bare | :blown_away => "missing"
    })

    diary = settled(diary)
  }

  expect kinds.has("worn") and kinds.has("buried")
}

type Play =
  | drive(heading: Heading, posts: u8)
  | slide
  | back_up(presses: u8)
  | storm
  | sit_out
  | calm

type Plays = List<Play> where it.size <= 12

// The model is a list of this calm's moves, which is replayed after all that came before them.
test "backing up leaves the season as if the move had never been made" (plays: Plays) {
  set_time_limit(120s)
  var diary = sliding(), earlier = "", moves = List.filled(14, Heading.east)
  for play in plays {
    match play {
      :drive(heading, posts) => for _ in 0..posts % 12 {
        if diary.drive(heading) { moves.push(heading) }
      }
      :slide => diary.slide()
      :back_up(presses) => for _ in 0..presses % 20 {
        diary.back_up()
        _ = moves.pop()
      }
      :storm => if diary.season.phase == :calm {
        diary.begin_storm()
        earlier += letters(moves) + "!"
        moves.clear()
      }
      :sit_out => diary = settled(diary)
      :calm => if diary.season.phase == :road_open {
        diary.begin_calm()
        earlier += "."
      }
    }

    expect diary.log == earlier + letters(moves) and diary.can_back_up() == not moves.is_empty()
  }

  expect settled(diary) == replay(:crescent, earlier + letters(moves))
}

fn letters(moves: [Heading]) -> Text { moves.map(heading => heading.name[..1]).join("") }
