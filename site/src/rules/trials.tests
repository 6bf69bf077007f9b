// Helpers for tests that lay rows directly on the land, without the crawler.
import ./dunes
import ./grid { Edge, plot_count }
import ./land { Land }
import ./season { gusts_per_storm }
import ./site { Site }
import ./wind { Storm }

pub fn fresh(site: Site) -> Land { Land(dunes.depths(site.dunes())) }

// Flat ground, under this many millimetres of sand.
pub fn sheet(depth: Int) -> Land { Land(List.filled(plot_count, depth)) }

// Flat ground, which east of the tenth column rises by this many millimetres for each metre.
pub fn ramp(slope: Int) -> Land {
  Land(List.filled_by(plot_count, plot => max(plot % grid.columns - 9, 0) * slope))
}

pub fn planted(take land: Land, edges: [Edge]) -> Land {
  for edge in edges { land.plant(edge) }
  land
}

// The land after a whole storm, or after its first gusts.
pub fn blown(take land: Land, storm: Storm, gusts: Int = gusts_per_storm) -> Land {
  for gust in 0..gusts { land.blow(storm, gust) }
  land
}

// A site after its first storm, if these rows are planted first.
pub fn after_a_storm(site: Site, edges: [Edge]) -> Land {
  blown(planted(fresh(site), edges), site.storms()[0])
}

// The sand on the square whose north-west post is at x and y.
pub fn on_square(land: Land, x: Int, y: Int, side: Int) -> Int {
  List
    .filled_by(side * side, at => land.sand.depths[grid.place_at(x + at % side, y + at / side)])
    .sum()
}

pub fn is_whole(land: Land) -> Bool { not land.straw.rows.any(row => row is :buried | :blown_away) }
