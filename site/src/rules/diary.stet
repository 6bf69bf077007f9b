// A season, together with a film of its storms for the time lapse, and a log of what the player
// did. Nothing in a season is random, so the log is all that has to be saved.
import ./crawler { Crawler }
import ./grid { Heading }
import ./land { Land }
import ./season { Season, by_hand }
import ./site { Site }

const gusts_per_frame = 3

const storm_mark = '!'
const calm_mark = '.'

// `untouched` is the same site after the same gusts, with no straw and no road crew.
pub data Frame { storm_number: Int, land: Land, untouched: Land }

// All that a move and its slide can change, as it was before them.
data Bookmark { land: Frozen<Land>, crawler: Crawler }

pub type Diary {
  pub readonly season: Season,
  pub readonly frames: List<Frozen<Frame>> = [],
  // The log has the first letter of each heading that was driven, and the two marks above.
  pub readonly log: Text = "",
  untouched: Land,
  // One for each move of this calm, so that backing up needs no replay.
  bookmarks: List<Bookmark> = [],
}
  // There's nothing to take back from the call for a storm until the next calm, and a slide can
  // always be taken back.
  claim @season.phase == :calm or @bookmarks.is_empty()
  claim if @season.crawler.is_sliding { not @bookmarks.is_empty() }
  claim every bookmark in @bookmarks {
    bookmark.land.value.sand == @season.land.sand and not bookmark.crawler.is_sliding
  }
  // In a calm, there's a bookmark for each move that's been logged since it began, and no more.
  claim if @season.phase == :calm { is_in_a_calm(@log.bytes, @bookmarks.size) }

// Whether a log ends with just this many moves since the start of a calm.
spec fn is_in_a_calm(log: [u8], moves: Int) -> Bool {
  start = log.size - moves
  start >= 0
    and (start == 0 or log[start - 1] == calm_mark)
    and every at in start..log.size { log[at] is 'n' | 'e' | 's' | 'w' }
}

pub fn Diary.new(site: Site) -> Diary {
  season = Season(site)
  Diary { untouched: season.land, season }
}

pub fn Diary.drive(edit self, heading: Heading) -> Bool {
  // Backing up undoes all that a move did, and a refused one leaves nothing to undo.
  claim if result { @backed_up() == old self } else { self == old self }

  before = @bookmark()
  if not @season.drive(heading) { return false }
  @bookmarks.push(before)
  @log.add(heading.name[..1])
  true
}

// There's no limit to the moves that plant nothing, so they share one copy of the land.
fn Diary.bookmark(self) -> Bookmark {
  if @bookmarks.last() is some(latest) and latest.land.value == @season.land {
    return Bookmark { land: latest.land, crawler: @season.crawler }
  }

  Bookmark { land: Frozen.of(@season.land), crawler: @season.crawler }
}

pub fn Diary.can_back_up(self) -> Bool { not @bookmarks.is_empty() }

// Takes back the latest move of this calm, if there is one, along with any slide that it began.
pub fn Diary.back_up(edit self) {
  claim if old @can_back_up() {
    @season.phase == :calm and not @season.crawler.is_sliding
  } else {
    self == old self
  }

  // It never takes back a storm or a clearing, and never has to replay one.
  claim @season.land.sand == old @season.land.sand and @season.reports == old @season.reports
  claim old @log.starts_with(@log) and every at in @log.size..old @log.size {
    old @log[at] != storm_mark and old @log[at] != calm_mark
  }

  claim never uses Season.blow

  before = @bookmarks.pop() else return
  @season.put_back(before.land.value, before.crawler)
  @log.truncate(@log.size - 1)
}

// The diary that `back_up` leaves, for claims to name.
fn Diary.backed_up(take self) -> Diary {
  @back_up()
  self
}

// Makes several moves at once, which the caller knows can be made.
pub fn Diary.drive_all(edit self, moves: [Heading]) {
  claim if by_hand(old @season, moves) is some(end) { @season == end }

  for at, heading in moves {
    invariant if by_hand(old @season, moves[..at]) is some(there) { @season == there }

    if not @drive(heading) { panic("the moves have been rehearsed") }
  }
}

pub fn Diary.slide(edit self) {
  // However far it has gone, a slide goes back with the move that began it.
  claim @backed_up() == (old self).backed_up()

  @season.slide()
}

pub fn Diary.begin_calm(edit self) {
  if @season.phase != :road_open { return }
  @season.begin_calm()
  @log.push(calm_mark)
}

pub fn Diary.begin_storm(edit self) {
  if @season.phase != :calm { return }
  @season.begin_storm()
  @bookmarks.clear()
  @log.push(storm_mark)
  @take_frame(@season.reports.size + 1)
}

pub fn Diary.blow(edit self) {
  :storm(gust) = @season.phase else return
  storm_number = @season.reports.size + 1
  @untouched.blow(@season.storm() else panic("a storm is blowing"), gust)
  @season.blow()
  if (gust + 1) % gusts_per_frame == 0 { @take_frame(storm_number) }
}

fn Diary.take_frame(edit self, storm_number: Int) {
  @frames.push(Frozen.of(Frame { storm_number, land: @season.land, untouched: @untouched }))
}

// Does what a log says, with each slide and storm run to its end. Whatever can't be done is
// skipped.
pub fn replay(site: Site, log: Str) -> Diary {
  var diary = Diary(site)
  for letter in log.bytes {
    if letter == storm_mark { diary.begin_storm() }
    if letter == calm_mark { diary.begin_calm() }
    if Heading.all.first_where(it => it.name[0] == letter) is some(heading) {
      _ = diary.drive(heading)
    }

    while diary.season.phase == :calm and diary.season.crawler.is_sliding { diary.slide() }
    while diary.season.phase is :storm(_) { diary.blow() }
  }

  diary
}

// The part of the log from before the latest calm's work.
fn Diary.earlier_log(self) -> Str {
  @log[..if @log.find_last(calm_mark) is some(at) { at + 1 } else { 0 }]
}

pub fn Diary.has_driven_this_calm(self) -> Bool {
  @log[@earlier_log().size..].bytes.any(letter => letter != storm_mark)
}

// The diary as it was when the latest calm began.
pub fn Diary.rewound(self) -> Diary { replay(@season.site, @earlier_log()) }
