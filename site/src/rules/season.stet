// A season at one site. Calms, in which the crawler works, take turns with storms. After each storm
// the crew clears the road, and if there's more on it than they can haul, the season is lost.
import ./crawler { Crawler }
import ./dunes
import ./grid { Heading }
import ./land { Land }
import ./site { Site }
import ./wind { Storm }

pub const gusts_per_storm = 120

pub type Phase =
  | calm
  | storm(gust: Size)
  | road_open  // A storm has passed, and there's another to come.
  | road_closed
  | won

// What a storm did.
pub data Report { on_road: Int, cells_before: Int, cells_after: Int }

pub type Season {
  pub readonly site: Site,
  pub readonly land: Land,
  pub readonly crawler: Crawler,
  pub readonly phase: Phase = :calm,
  pub readonly reports: List<Report> = [],
  cells_before_storm: Int = 0,
}
  // The road is closed if, and only if, a storm left more on it than the crew can haul.
  claim (@phase == :road_closed) == @reports.any(report => report.on_road > @site.crew_limit)
  // Nobody wins without weathering every storm, and until then there's always a storm to come.
  claim match @phase {
    :won => @reports.size == @site.storms().size
    :road_closed => @reports.size <= @site.storms().size
    else => @reports.size < @site.storms().size
  }

pub fn Season.new(site: Site) -> Season {
  Season {
    site,
    land: Land(dunes.depths(site.dunes())),
    crawler: Crawler(site.start(), site.rows_per_calm),
  }
}

// The storm that's blowing, or else the next one.
pub fn Season.storm(self) -> Storm? { @site.storms().get(@reports.size) }

pub fn Season.is_over(self) -> Bool { @phase is :won | :road_closed }

pub fn Season.drive(edit self, heading: Heading) -> Bool {
  @phase == :calm and @crawler.drive(edit @land, heading)
}

pub fn Season.slide(edit self) {
  if @phase == :calm { @crawler.slide(edit @land) }
}

// A slide that's under way runs to its end first, so a storm is no way out of one.
pub fn Season.begin_storm(edit self) {
  if @phase != :calm { return }
  while @crawler.is_sliding { @crawler.slide(edit @land) }
  @cells_before_storm = @land.cells.count()
  @phase = :storm(0)
}

// Blows one gust, if there's a storm.
pub fn Season.blow(edit self) {
  claim @reports == old @reports or @reports.last()?.on_road == @land.sand.on_road()

  :storm(gust) = @phase else return
  @land.blow(@site.storms()[@reports.size], gust)
  if gust + 1 < gusts_per_storm {
    @phase = :storm(gust + 1)
    return
  }

  on_road = @land.sand.on_road()
  @reports.push(Report {
    on_road,
    cells_before: @cells_before_storm,
    cells_after: @land.cells.count(),
  })

  @phase = if on_road > @site.crew_limit {
    :road_closed
  } else if @reports.size == @site.storms().size {
    :won
  } else {
    :road_open
  }
}

// The crew clears the road and brings a load of straw, which is added to what's left.
pub fn Season.begin_calm(edit self) {
  if @phase != :road_open { return }
  @land.clear_road()
  @crawler = Crawler(@crawler.post, @crawler.rows_left + @site.rows_per_calm)
  @phase = :calm
}

// All the sand that the storms have left on the road.
pub fn Season.total_on_road(self) -> Int { @reports.sum(report => report.on_road) }

// One star for keeping the road open, and more for keeping it clean.
pub fn Season.stars(self) -> Int {
  claim 0 <= result <= 3 and (result > 0) == (@phase == :won)

  if @phase != :won { return 0 }
  if @total_on_road() <= @site.par { return 3 }
  if @total_on_road() <= 2 * @site.par { 2 } else { 1 }
}
