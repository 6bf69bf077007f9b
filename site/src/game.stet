// The season that's being played.
import ./rules/diary { Diary }
import ./rules/grid { Heading }
import ./rules/site { Site }

const gusts_per_second = 15.0

pub var diary = Diary(:crescent)

// The diary as it was when the latest calm began.
var checkpoint = Diary(:crescent)

pub live season = @diary.season
pub live is_calm = @season.phase == :calm
pub live is_storming = @season.phase is :storm(_)
pub live is_after_storm = not @is_calm and not @is_storming
pub live has_planted = @season.crawler.rows_left < @checkpoint.season.crawler.rows_left

// The part of a gust that's due, but hasn't blown yet.
var gust_due = 0.0

pub fn drive(heading: Heading) -> Bool { @diary.drive(heading) }
pub fn slide() { @diary.slide() }
pub fn begin_storm() { @diary.begin_storm() }

pub fn begin_calm() {
  if @season.phase != :road_open { return }
  @diary.begin_calm()
  @checkpoint = @diary
}

pub fn redo_calm() { @diary = @checkpoint }

pub fn begin_season(site: Site) {
  @diary = Diary(site)
  @checkpoint = @diary
}

pub fn advance(seconds: F64) {
  if not @is_storming { return }
  @gust_due += seconds * gusts_per_second
  while @gust_due >= 1.0 {
    @diary.blow()
    @gust_due -= 1.0
  }
}
