// Where each post is in the picture, for drawings that need many of them.
import ../rules/grid { Edge, Post }
import ../rules/land { Land }
import ./scene { Point }

pub type Posts { points: List<Point> }

pub fn Posts.new(land: Land) -> Posts {
  points = List.filled_by(grid.post_count, number => {
    scene.project(land.sand, scene.spot_of(grid.post_numbered(number)))
  })

  Posts { points }
}

pub fn Posts.at(self, x: Int, y: Int) -> Point { @points[Post { x, y }.number()] }

pub fn Posts.ends(self, edge: Edge) -> (Point, Point) {
  (from, to) = grid.ends(edge)
  (@at(from.x, from.y), @at(to.x, to.y))
}
