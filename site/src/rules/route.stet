// The way that the crawler takes to a post that it's sent to.
import ./grid { Heading, Post }

// The headings that lead from one post to another with at most one turn. The longer leg is first,
// so going to a post and back again goes round a rectangle.
pub fn between(from: Post, to: Post) -> List<Heading> {
  (dx, dy) = (to.x - from.x, to.y - from.y)
  across = List.filled(dx.abs(), if dx > 0 { Heading.east } else { Heading.west })
  along = List.filled(dy.abs(), if dy > 0 { Heading.south } else { Heading.north })
  if dx.abs() >= dy.abs() { across + along } else { along + across }
}

// The posts that these headings lead through, after the first, for as long as they stay in bounds.
pub fn posts(from: Post, headings: [Heading]) -> List<Post> {
  var visited = List<Post>(), here = from
  for heading in headings {
    here = here.step(heading) else break
    visited.push(here)
  }

  visited
}
