import ./players

test "the film runs from the land before a storm to the land after it" {
  var diary = Diary(:crescent)
  for heading in [Heading.east, :south, :west, :north] { expect diary.drive(heading) }
  before = copy diary.season.land
  diary.begin_storm()
  diary.begin_storm()
  for _ in 0..200 { diary.blow() }
  expect diary.frames.size == 41 and diary.frames.all(frame => frame.storm_number == 1)
  expect diary.frames[0].land == before and diary.frames[40].land == diary.season.land

  var idle = Season(:crescent)
  players.weather_storm(edit idle)
  expect diary.frames[40].untouched == idle.land and idle.land.sand != diary.season.land.sand
}

type Step = drive(heading: Heading, posts: u8) | storm | calm

test "a log replays to the very same season and film" (steps: List<Step>) {
  set_time_limit(120s)
  var diary = Diary(:sisters)
  for step in steps {
    match step {
      :drive(heading, posts) => for _ in 0..posts % 12 { _ = diary.drive(heading) }
      :storm => diary.begin_storm()
      :calm => diary.begin_calm()
    }

    while diary.season.crawler.is_sliding { diary.slide() }
    while diary.season.phase is :storm(_) { diary.blow() }
  }

  expect replay(:sisters, diary.log) == diary
}

test "rewinding goes back to the start of the latest calm, even after its storm" {
  start = replay(:crescent, "eswn!.")
  expect not start.has_driven_this_calm() and replay(:crescent, "eswn!.w").has_driven_this_calm()
  expect replay(:crescent, each("eswn!.", "eswn!.ww", "eswn!.ww!")).rewound() == start
  expect replay(:crescent, "eswn!").rewound() == Diary(:crescent)
}

expect replay(:crescent, "..é?w").log == "w"
