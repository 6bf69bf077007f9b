// The season that's being played.
import ./rules/grid { Heading }
import ./rules/season { Season }
import ./rules/site { Site }

const gusts_per_second = 15.0

pub var season = Season(:crescent)

// The season as it was when the latest calm began.
var checkpoint = Season(:crescent)

pub live is_calm = @season.phase == :calm
pub live is_storming = @season.phase is :storm(_)
pub live has_planted = @season.crawler.rows_left < @checkpoint.crawler.rows_left

// The part of a gust that's due, but hasn't blown yet.
var gust_due = 0.0

pub fn drive(heading: Heading) -> Bool { @season.drive(heading) }
pub fn slide() { @season.slide() }
pub fn begin_storm() { @season.begin_storm() }

pub fn begin_calm() {
  if @season.phase != :road_open { return }
  @season.begin_calm()
  @checkpoint = @season
}

pub fn redo_calm() { @season = @checkpoint }

pub fn begin_season(site: Site) {
  @season = Season(site)
  @checkpoint = @season
}

pub fn advance(seconds: F64) {
  if not @is_storming { return }
  @gust_due += seconds * gusts_per_second
  while @gust_due >= 1.0 {
    @season.blow()
    @gust_due -= 1.0
  }
}
