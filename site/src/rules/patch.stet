// A patch that the player has marked, and the squares that it's ruled into.
import ./grid { Edge, Heading, Post }
import ./land { Land }

// The side of a whole square, in metres.
pub type Side = Int where 1 <= it <= 4

// The corners are opposite ones, in either order.
pub data Patch { from: Post, to: Post, side: Side }

// A narrower piece at a patch's east or south counts as a square too.
pub data Square { west: Int, north: Int, east: Int, south: Int }
  where 0 <= west < east <= grid.columns and 0 <= north < south <= grid.lines

spec fn Square.covers(self, x: Int, y: Int) -> Bool { @west <= x < @east and @north <= y < @south }

// The squares in reading order, ruled from the north-west post.
pub fn Patch.squares(self) -> List<Square> {
  // Each plot between the corners is in just one square, and no other plot is in any.
  claim every x: Int {
    every y: Int {
      is_marked = (@from.x <= x) != (@to.x <= x) and (@from.y <= y) != (@to.y <= y)
      result.count(square => square.covers(x, y)) == if is_marked { 1 } else { 0 }
    }
  }

  // Only a square at the patch's east or south is narrower than was asked for, and none is wider.
  claim every square in result {
    (width, height) = (square.east - square.west, square.south - square.north)
    (width == @side or (width < @side and square.east == max(@from.x, @to.x)))
      and (height == @side or (height < @side and square.south == max(@from.y, @to.y)))
  }

  (left, right) = (min(@from.x, @to.x), max(@from.x, @to.x))
  (top, bottom) = (min(@from.y, @to.y), max(@from.y, @to.y))
  var squares = List<Square>()
  for north in top..bottom by @side {
    for west in left..right by @side {
      // The squares so far cover the lines above this one, and this one as far as `west`.
      invariant every x: Int {
        every y: Int {
          is_ruled = left <= x < right
            and top <= y < min(if x < west { north + @side } else { north }, bottom)
          squares.count(square => square.covers(x, y)) == if is_ruled { 1 } else { 0 }
        }
      }

      (east, south) = (min(west + @side, right), min(north + @side, bottom))
      squares.push(Square { west, north, east, south })
    }
  }

  squares
}

// The posts of the border, clockwise from the north-west one.
pub fn Square.posts(self) -> List<Post> {
  var posts = List<Post>()
  for x in @west..@east { posts.push(Post { x, y: @north }) }
  for y in @north..@south { posts.push(Post { x: @east, y }) }
  for x in reverse @west + 1..=@east { posts.push(Post { x, y: @south }) }
  for y in reverse @north + 1..=@south { posts.push(Post { x: @west, y }) }
  posts
}

pub fn Square.border(self) -> List<Edge> {
  var edges = List<Edge>()
  for x in @west..@east {
    for y in [@north, @south] {
      edges.push(grid.edge_between(Post { x, y }, Post { x: x + 1, y }))
    }
  }

  for y in @north..@south {
    for x in [@west, @east] {
      edges.push(grid.edge_between(Post { x, y }, Post { x, y: y + 1 }))
    }
  }

  edges
}

pub fn Square.is_done(self, land: Land) -> Bool { @border().all(edge => not land.needs_row(edge)) }

// The heading that keeps to the border, from a post that's on it.
pub fn Square.way_round(self, post: Post, is_clockwise: Bool) -> Heading {
  if is_clockwise {
    if post.y == @north and post.x < @east { return :east }
    if post.x == @east and post.y < @south { return :south }
    if post.x > @west { :west } else { :north }
  } else {
    if post.x == @west and post.y < @south { return :south }
    if post.y == @south and post.x < @east { return :east }
    if post.y > @north { :north } else { :west }
  }
}
