import ./players

test "the film runs from the land before a storm to the land after it" {
  var diary = Diary(:crescent)
  for heading in [Heading.east, :south, :west, :north] { expect diary.drive(heading) }
  before = copy diary.season.land
  diary.begin_storm()
  diary.begin_storm()
  for _ in 0..200 { diary.blow() }
  expect diary.frames.size == 41 and diary.frames.all(frame => frame.storm_number == 1)
  expect diary.frames[0].land == before and diary.frames[40].land == diary.season.land

  var idle = Season(:crescent)
  players.weather_storm(edit idle)
  expect diary.frames[40].untouched == idle.land and idle.land.sand != diary.season.land.sand
}
