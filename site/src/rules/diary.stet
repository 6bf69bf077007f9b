// A season, together with a film of its storms for the time lapse.
import ./grid { Heading }
import ./land { Land }
import ./season { Season }
import ./site { Site }

const gusts_per_frame = 3

// `untouched` is the same site after the same gusts, with no straw and no road crew.
pub data Frame { storm_number: Int, land: Land, untouched: Land }

pub type Diary {
  pub readonly season: Season,
  pub readonly frames: List<Frozen<Frame>> = [],
  untouched: Land,
}

pub fn Diary.new(site: Site) -> Diary {
  season = Season(site)
  Diary { untouched: season.land, season }
}

pub fn Diary.drive(edit self, heading: Heading) -> Bool { @season.drive(heading) }
pub fn Diary.slide(edit self) { @season.slide() }
pub fn Diary.begin_calm(edit self) { @season.begin_calm() }

pub fn Diary.begin_storm(edit self) {
  if @season.phase != :calm { return }
  @season.begin_storm()
  @take_frame(@season.reports.size + 1)
}

pub fn Diary.blow(edit self) {
  :storm(gust) = @season.phase else return
  storm_number = @season.reports.size + 1
  @untouched.blow(@season.storm() else panic("a storm is blowing"), gust)
  @season.blow()
  if (gust + 1) % gusts_per_frame == 0 { @take_frame(storm_number) }
}

fn Diary.take_frame(edit self, storm_number: Int) {
  @frames.push(Frozen.of(Frame { storm_number, land: @season.land, untouched: @untouched }))
}
