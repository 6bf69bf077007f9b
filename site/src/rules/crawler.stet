// The machine that plants the straw. It drives from post to post, and steep sand wears its grip
// away. With too little left it slides downhill, and only firm ground gives the grip back.
import ./footing
import ./grid { Heading, Post }
import ./land { Land }
import ./straw

// This is just enough to add a two-metre square to the side of another, on steep sand.
pub const full_grip = 5

pub type Crawler {
  pub readonly post: Post,
  pub readonly rows_left: Int where it >= 0,
  pub readonly grip: Int where 0 <= it <= full_grip = full_grip,
  pub readonly is_sliding: Bool = false,
}
  claim if @is_sliding { @grip == 0 }

pub fn Crawler.new(post: Post, rows: Int) -> Crawler {
  require rows >= 0
  claim result.post == post and result.rows_left == rows and result.grip == 5

  Crawler { post, rows_left: rows }
}

// The next post that way, unless it's out of bounds or there's no straw for the row to it.
pub fn Crawler.reach(self, land: Land, heading: Heading) -> Post? {
  claim match @post.step(heading) {
    some(next) if @rows_left > 0 or not land.needs_row(grid.edge_between(@post, next)) =>
      result == next
    else => result is none
  }

  next = try @post.step(heading)
  if @rows_left == 0 and land.needs_row(grid.edge_between(@post, next)) { return none }
  next
}

// Drives one post, and returns false if it can't. It can't be steered while it's sliding.
pub fn Crawler.drive(edit self, edit land: Land, heading: Heading) -> Bool {
  claim result == (not old @is_sliding and (old self).reach(old land, heading) is not none)
  claim if result {
    (old @post).step(heading) == @post and is_fair_move(old self, old land, self, land)
  }

  claim if not result { identical(self, old self) and identical(land, old land) }

  if @is_sliding { return false }
  @move_to(edit land, @reach(land, heading) else return false)
  true
}

// Slides one post, if it's sliding.
pub fn Crawler.slide(edit self, edit land: Land) {
  claim is_fair_slide(old self, old land, self, land)

  if @is_sliding and @downhill(land) is some(next) {
    @move_to(edit land, next)
  } else {
    @is_sliding = false
  }
}

// What's true of every step of a slide.
pub spec fn is_fair_slide(before: Crawler, land_before: Land, after: Crawler, land: Land) -> Bool {
  height = footing.height(land, after.post)

  // Each post is lower than the last, even the one where it comes to rest, so every slide ends.
  falls_or_stops = if after.post == before.post {
    after == Crawler { ..before, is_sliding: false } and identical(land, land_before)
  } else {
    before.is_sliding
      and height < footing.height(land, before.post)
      and after.post.x <= grid.last_post_x
      and is_fair_move(before, land_before, after, land)
  }

  // It takes the steepest way down that it can reach, and doesn't stop short while there is one.
  finds_the_lowest = every heading: Heading {
    if before.is_sliding and before.reach(land_before, heading) is some(next) {
      height <= footing.height(land, next)
    }
  }

  falls_or_stops and finds_the_lowest
}

// What's true of every move, whether it's driven or slid.
pub spec fn is_fair_move(before: Crawler, land_before: Land, after: Crawler, land: Land) -> Bool {
  if not before.post.is_beside(after.post) { return false }
  edge = grid.edge_between(before.post, after.post)
  leaves_a_sound_row = is_sound(land, edge)
  pays_for_it = after.rows_left
    == before.rows_left - if is_sound(land_before, edge) { 0 } else { 1 }
  plants_just_there = if is_sound(land_before, edge) {
    identical(land, land_before)
  } else {
    land.showing(edge) == straw.fresh_height and every other in 0..grid.edge_count {
      other == edge or land.straw.rows[other] == land_before.straw.rows[other]
    }
  }

  feels_the_ground = match footing.at(land, after.post) {
    :firm => not after.is_sliding and after.grip == full_grip
    :gentle => loses_grip(before, after, 0)
    :steep => loses_grip(before, after, 1)
    :sheer => loses_grip(before, after, 2)
  }

  leaves_a_sound_row
    and pays_for_it
    and plants_just_there
    and feels_the_ground
    and identical(land.sand, land_before.sand)
}

// Whether there's a row here that's neither half buried nor half uprooted.
spec fn is_sound(land: Land, edge: grid.Edge) -> Bool {
  land.straw.rows[edge] is :planted(top) and 150 <= top - land.sand.level_at(edge) <= 650
}

// Whether the crawler has given up this much grip, or else slides because it had less.
spec fn loses_grip(before: Crawler, after: Crawler, points: Int) -> Bool {
  if before.grip < points {
    after.is_sliding
  } else {
    not after.is_sliding and after.grip == before.grip - points
  }
}

fn Crawler.move_to(edit self, edit land: Land, next: Post) {
  edge = grid.edge_between(@post, next)
  if land.needs_row(edge) {
    land.plant(edge)
    @rows_left -= 1
  }

  // The row comes first, so one that closes a cell saves the crawler from a slide.
  @post = next
  ground = footing.at(land, next)
  @is_sliding = ground.cost > @grip
  @grip = if ground == :firm { full_grip } else { max(@grip - ground.cost, 0) }
}

// The lowest post that it can reach, if that's lower than this one.
fn Crawler.downhill(self, land: Land) -> Post? {
  var lowest = @post
  for heading in Heading.all {
    next = @reach(land, heading) else continue
    if footing.height(land, next) < footing.height(land, lowest) { lowest = next }
  }

  if lowest == @post { none } else { lowest }
}
