// Simple players, which drive the real crawler through whole seasons.
import ./grid { Post }
import ./route
import ./season { Season }
import ./site { Site }

// Returns false if the crawler slid or ran out of straw on the way.
pub fn go_to(edit season: Season, x: Int, y: Int) -> Bool {
  for heading in route.between(season.crawler.post, Post { x, y }) {
    if not season.drive(heading) { return false }
    if season.crawler.is_sliding {
      while season.crawler.is_sliding { season.slide() }
      return false
    }
  }

  true
}

pub fn weather_storm(edit season: Season) {
  season.begin_storm()
  while season.phase is :storm(_) { season.blow() }
}

pub fn play(site: Site, work: fn(edit Season)) -> Season {
  var season = Season(site)
  while not season.is_over() {
    season.begin_calm()
    work(edit season)
    weather_storm(edit season)
  }

  season
}
