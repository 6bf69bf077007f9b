import ./players

test "the film runs from the land before a storm to the land after it" {
  var diary = Diary(:crescent)
  for heading in [Heading.east, :south, :west, :north] { expect diary.drive(heading) }
  before = copy diary.season.land
  diary.begin_storm()
  diary.begin_storm()
  for _ in 0..200 { diary.blow() }
  expect diary.frames.size == 41 and diary.frames.all(frame => frame.storm_number == 1)
  expect diary.frames[0].land == before and diary.frames[40].land == diary.season.land

  var idle = Season(:crescent)
  players.weather_storm(edit idle)
  expect diary.frames[40].untouched == idle.land and idle.land.sand != diary.season.land.sand
}

test "the land that's left alone meets each storm in turn, with no road crew" {
  var alone = Season(:crescent).land
  for storm in Site.crescent.storms()[..3] {
    for gust in 0..120 { alone.blow(storm, gust) }
  }

  last = replay(:crescent, "eswn!.!.!").frames[3 * 41 - 1]
  expect last.storm_number == 3 and last.untouched == alone
}

type Step = drive(heading: Heading, posts: u8) | storm | calm

test "a log replays to the very same season and film" (steps: List<Step>) {
  set_time_limit(120s)
  var diary = Diary(:sisters)
  for step in steps {
    match step {
      :drive(heading, posts) => for _ in 0..posts % 12 { _ = diary.drive(heading) }
      :storm => diary.begin_storm()
      :calm => diary.begin_calm()
    }

    while diary.season.crawler.is_sliding { diary.slide() }
    while diary.season.phase is :storm(_) { diary.blow() }
  }

  expect replay(:sisters, diary.log) == diary
}

// The diary once any slide or storm has run to its end, which is where a reload leaves it.
fn settled(take diary: Diary) -> Diary {
  while diary.season.crawler.is_sliding { diary.slide() }
  while diary.season.phase is :storm(_) { diary.blow() }
  diary
}

// The Crescent, as the crawler tips over the crest and begins to slide down the lee face.
fn sliding() -> Diary {
  var diary = Diary(:crescent)
  while not diary.season.crawler.is_sliding { expect diary.drive(:east) }
  diary
}

test "a save or a storm at any step of a slide comes out as if the slide had ended first" {
  set_time_limit(120s)
  var diary = sliding(), steps = 0
  at_the_foot = settled(diary)
  after_the_storm = replay(:crescent, diary.log + "!")
  while diary.season.crawler.is_sliding {
    expect not diary.drive(:north)
    expect replay(:crescent, diary.log) == at_the_foot and diary.rewound() == Diary(:crescent)

    var interrupted = copy diary
    interrupted.begin_storm()
    expect interrupted.season.crawler == at_the_foot.season.crawler
    expect interrupted.frames[0].land == at_the_foot.season.land
    expect settled(interrupted) == after_the_storm

    diary.slide()
    steps += 1
  }

  expect steps == 3 and at_the_foot.season.crawler.post.x == 27
}

// All that the page can ask of a diary. Unlike a Step, it may come in a slide or in a storm.
type Call = drive(heading: Heading, posts: u8) | slide | storm | gusts(u8) | sit_out | calm
type Calls = List<Call> where it.size <= 12

test "a log that's saved at any moment replays to where the season was heading" (calls: Calls) {
  set_time_limit(120s)
  var diary = sliding()
  for call in calls {
    match call {
      :drive(heading, posts) => for _ in 0..posts % 12 { _ = diary.drive(heading) }
      :slide => diary.slide()
      :storm => diary.begin_storm()
      :gusts(count) => for _ in 0..count { diary.blow() }
      :sit_out => diary = settled(diary)
      :calm => diary.begin_calm()
    }
  }

  expect replay(:crescent, diary.log) == settled(diary)
}

test "rewinding goes back to the start of the latest calm, even after its storm" {
  start = replay(:crescent, "eswn!.")
  expect not start.has_driven_this_calm() and replay(:crescent, "eswn!.w").has_driven_this_calm()
  expect replay(:crescent, each("eswn!.", "eswn!.ww", "eswn!.ww!")).rewound() == start
  expect replay(:crescent, "eswn!").rewound() == Diary(:crescent)
}

expect replay(:crescent, "..é?w").log == "w"
