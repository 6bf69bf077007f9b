// Helpers for tests that lay rows directly on a site, without the crawler.
import ./dunes
import ./grid { Edge }
import ./land { Land }
import ./season { gusts_per_storm }
import ./site { Site }

pub fn planted(site: Site, edges: [Edge]) -> Land {
  var land = Land(dunes.depths(site.dunes()))
  for edge in edges { land.plant(edge) }
  land
}

// A site after its first storm, if these rows are planted first.
pub fn after_a_storm(site: Site, edges: [Edge]) -> Land {
  var land = planted(site, edges)
  for gust in 0..gusts_per_storm { land.blow(site.storms()[0], gust) }
  land
}

// The sand on the square whose north-west post is at x and y.
pub fn on_square(land: Land, x: Int, y: Int, side: Int) -> Int {
  List
    .filled_by(side * side, at => land.sand.depths[grid.place_at(x + at % side, y + at / side)])
    .sum()
}

pub fn is_whole(land: Land) -> Bool { not land.straw.rows.any(row => row is :buried | :blown_away) }
