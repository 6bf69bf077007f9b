// What the ground at a post is like to drive on.
import ./grid { Post }
import ./land { Land }

// Each kind of ground, and how much of the crawler's grip it takes to drive onto it.
pub table Footing | cost: Int {
  firm            | 0
  gentle          | 0
  steep           | 1
  sheer           | 2
}

// The slopes at which sand becomes steep and sheer, in millimetres for each metre.
const steep_slope = 340
const sheer_slope = 560

// The square of the slope at a post, from the mean rise across it each way.
spec fn steepness(land: Land, post: Post) -> Int {
  around = post.plots().map(plot => Int(land.sand.depths[plot]))
  eastward = ((around[1] - around[0]) + (around[3] - around[2])) / 2
  southward = ((around[2] - around[0]) + (around[3] - around[1])) / 2
  eastward * eastward + southward * southward
}

// Only a corner of a small closed cell is firm, and it's firm on any slope.
pub fn at(land: Land, post: Post) -> Footing {
  claim (result == :firm) == post.plots().any(plot => land.cells.is_firm(plot))

  // Anywhere else only the slope counts, so loose rows and large cells are no help.
  claim match result {
    :firm => true
    :gentle => steepness(land, post) < 340 * 340
    :steep => 340 * 340 <= steepness(land, post) < 560 * 560
    :sheer => 560 * 560 <= steepness(land, post)
  }

  if post.plots().any(plot => land.cells.is_firm(plot)) { return :firm }
  [north_west, north_east, south_west, south_east] = post.plots()
  depths = land.sand.depths
  eastward = (depths[north_east] + depths[south_east] - depths[north_west] - depths[south_west]) / 2
  southward =
    (depths[south_west] + depths[south_east] - depths[north_west] - depths[north_east]) / 2
  slope_squared = eastward * eastward + southward * southward
  if slope_squared >= sheer_slope * sheer_slope { return :sheer }
  if slope_squared >= steep_slope * steep_slope { :steep } else { :gentle }
}

// How deep the sand is at a post, in millimetres.
pub fn height(land: Land, post: Post) -> Int {
  claim 0 <= post.plots().sum(plot => land.sand.depths[plot]) - 4 * result < 4

  post.plots().sum(plot => land.sand.depths[plot]) / 4
}
