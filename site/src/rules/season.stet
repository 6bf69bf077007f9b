// A season at one site. Calms, in which the crawler works, take turns with storms. After each storm
// the crew clears the road, and if there's more on it than they can haul, the season is lost.
import ./crawler { Crawler, is_fair_move, is_fair_slide }
import ./dunes
import ./grid { Heading }
import ./land { Land, gains_no_row }
import ./site { Site }
import ./wind { Storm }

pub const gusts_per_storm = 120

pub type Phase =
  | calm
  | storm(gust: Size)
  | road_open  // A storm has passed, and there's another to come.
  | road_closed
  | won

// What a storm did.
pub data Report { on_road: Int, cells_before: Int, cells_after: Int }

pub type Season {
  pub readonly site: Site,
  pub readonly land: Land,
  pub readonly crawler: Crawler,
  pub readonly phase: Phase = :calm,
  pub readonly reports: List<Report> = [],
  cells_before_storm: Int = 0,
}
  // The road is closed if, and only if, a storm left more on it than the crew can haul.
  claim (@phase == :road_closed) == @reports.any(report => report.on_road > @site.crew_limit)
  // Nobody wins without weathering every storm, and until then there's always a storm to come.
  claim match @phase {
    :won => @reports.size == @site.storms().size
    :road_closed => @reports.size <= @site.storms().size
    else => @reports.size < @site.storms().size
  }
  // No slide outlasts its calm.
  claim @phase == :calm or not @crawler.is_sliding
  // Only the crawler adds, raises or restores a row, and only in a calm.
  claim every method { old @phase == :calm or gains_no_row(old @land, @land) }
  // No sand moves in a calm, and the account is never begun again.
  claim every method {
    if old @phase == :calm { identical(@land.sand, old @land.sand) }
  }
  claim every method {
    @land.sand.at_start == old @land.sand.at_start and @site == old @site
  }
  claim every method except [blow] { @reports == old @reports }

pub fn Season.new(site: Site) -> Season {
  claim result.site == site and result.phase == :calm and result.reports.is_empty()
  claim result.crawler.rows_left == site.rows_per_calm and result.crawler.grip == crawler.full_grip
  claim every row in result.land.straw.rows { row == :bare }

  Season {
    site,
    land: Land(dunes.depths(site.dunes())),
    crawler: Crawler(site.start(), site.rows_per_calm),
  }
}

// The storm that's blowing, or else the next one.
pub fn Season.storm(self) -> Storm? { @site.storms().get(@reports.size) }

pub fn Season.is_over(self) -> Bool { @phase is :won | :road_closed }

pub fn Season.drive(edit self, heading: Heading) -> Bool {
  claim result
    == (old @phase == :calm
      and not old @crawler.is_sliding
      and (old @crawler).reach(old @land, heading) is not none)
  claim if result {
    is_fair_move(old @crawler, old @land, @crawler, @land)
      and (old @crawler.post).step(heading) == @crawler.post
      and @phase == :calm
  } else {
    identical(self, old self)
  }

  @phase == :calm and @crawler.drive(edit @land, heading)
}

// The season that `drive` leaves, unless it refuses the move or the crawler begins to slide.
pub fn Season.after_move(take self, heading: Heading) -> Season? {
  if @drive(heading) and not @crawler.is_sliding { self } else { none }
}

// The season after these moves are driven by hand, or none if any is refused or starts a slide.
pub spec fn by_hand(season: Season, moves: [Heading]) -> Season? {
  last = moves.last() else return season
  (try by_hand(season, moves[..moves.size - 1])).after_move(last)
}

pub fn Season.slide(edit self) {
  claim is_fair_slide(old @crawler, old @land, @crawler, @land) and @phase == old @phase

  if @phase == :calm { @crawler.slide(edit @land) }
}

// Puts the land and the crawler back as they were earlier in this calm.
pub fn Season.put_back(edit self, take land: Land, crawler: Crawler) {
  proved require @phase == :calm and land.sand == @land.sand

  (@land, @crawler) = (land, crawler)
}

// A slide that's under way runs to its end first, so a storm is no way out of one.
pub fn Season.begin_storm(edit self) {
  claim if old @phase == :calm { @phase == :storm(0) } else { identical(self, old self) }

  // Nothing but that slide moves the crawler or plants a row.
  claim never uses Crawler.new
  claim never uses Land.plant except [Crawler.slide]

  if @phase != :calm { return }
  while @crawler.is_sliding { @crawler.slide(edit @land) }
  @cells_before_storm = @land.cells.count()
  @phase = :storm(0)
}

// Blows one gust, if there's a storm.
pub fn Season.blow(edit self) {
  claim @reports == old @reports or @reports.last()?.on_road == @land.sand.on_road()

  // It's the next gust of the storm that was forecast, and the road is measured after the 120th.
  claim if old @phase is :storm(gust) {
    old @storm() is some(storm) and @land == (old @land).after_gust(storm, gust)
  }

  claim match old @phase {
    :storm(gust) if gust < 119 =>
      @phase is :storm(next) and next == gust + 1 and @reports == old @reports
    :storm(_) => @phase is :road_open | :road_closed | :won
      and @reports.map(report => report.on_road)
        == (old @reports).map(report => report.on_road) + [@land.sand.on_road()]
    else => identical(self, old self)
  }

  claim identical(@crawler, old @crawler)

  :storm(gust) = @phase else return
  @land.blow(@site.storms()[@reports.size], gust)
  if gust + 1 < gusts_per_storm {
    @phase = :storm(gust + 1)
    return
  }

  on_road = @land.sand.on_road()
  @reports.push(Report {
    on_road,
    cells_before: @cells_before_storm,
    cells_after: @land.cells.count(),
  })

  @phase = if on_road > @site.crew_limit {
    :road_closed
  } else if @reports.size == @site.storms().size {
    :won
  } else {
    :road_open
  }
}

// The crew clears the road and brings a load of straw, which is added to what's left.
pub fn Season.begin_calm(edit self) {
  claim if old @phase == :road_open {
    @phase == :calm
      and @land.sand.is_cleared_from(old @land.sand)
      and @crawler.post == old @crawler.post
      and @crawler.rows_left == old @crawler.rows_left + @site.rows_per_calm
      and @crawler.grip == crawler.full_grip
  } else {
    identical(self, old self)
  }

  if @phase != :road_open { return }
  @land.clear_road()
  @crawler = Crawler(@crawler.post, @crawler.rows_left + @site.rows_per_calm)
  @phase = :calm
}

// All the sand that the storms have left on the road.
pub fn Season.total_on_road(self) -> Int { @reports.sum(report => report.on_road) }

// One star for keeping the road open, and more for keeping it clean.
pub fn Season.stars(self) -> Int {
  claim 0 <= result <= 3 and (result > 0) == (@phase == :won)

  spec total = @reports.sum(report => report.on_road)
  claim if @phase == :won {
    (result == 3) == (total <= @site.par) and (result >= 2) == (total <= 2 * @site.par)
  }

  if @phase != :won { return 0 }
  if @total_on_road() <= @site.par { return 3 }
  if @total_on_road() <= 2 * @site.par { 2 } else { 1 }
}
