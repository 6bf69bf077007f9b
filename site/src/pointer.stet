// The mouse and the finger. A press sends the crawler to a post, and a drag draws its route. While
// marking, a press places a corner, and a drag goes from one corner to the other.
import ./double_press
import ./driving
import ./game
import ./marking
import ./picture/scene { Point }
import ./rules/grid { Post }
import ./screen { ScreenSpot }

// A press that strays by fewer of the screen's pixels than this is a click, and not a drag.
const least_drag = 10.0

// The post that a mouse is over.
pub var hovered: Post? = none

// Which pointer is down on the map, to steer or to mark. A second finger is ignored meanwhile.
var pressing: Int? = none
pub live is_down = @pressing is not none

// A press that placed a corner, and where it began.
data CornerPress { post: Post, spot: ScreenSpot, is_drag: Bool = false }

var corner_press: CornerPress? = none

pub fn press(event: PointerEvent) {
  // The same pointer may press again, since a context menu can swallow its release.
  if event.button != 0 or (@pressing else event.id) != event.id { return }
  if double_press.is_stray(event, :map) { return }
  @pressing = event.id
  post = scene.post_near(game.season.land.sand, point_of(event))
  if marking.is_on {
    @corner_press = CornerPress { post, spot: screen.spot_of(event) }
    marking.place(post)
  } else {
    @corner_press = none
    driving.send_to(post)
  }
}

pub fn move(event: PointerEvent) {
  (sand, point) = (game.season.land.sand, point_of(event))
  post = scene.post_near(sand, point)
  @hovered = if event.touch { none } else { post }
  if @pressing != event.id { return }
  if marking.is_on { return drag_corner(post, screen.spot_of(event)) }
  if not driving.is_following_pointer { return }

  // A hand wobbles, so the route only grows once the pointer is clearly nearer to another post.
  from_post = (scene.project(sand, scene.spot_of(post)) - point).length()
  from_end = (scene.project(sand, scene.spot_of(driving.destination)) - point).length()
  if 2.0 * from_post < from_end { driving.send_to(post) }
}

fn drag_corner(post: Post, spot: ScreenSpot) {
  if edit @corner_press is some(began) {
    if post != began.post and began.spot.distance_to(spot) >= least_drag { began.is_drag = true }
  }

  if @corner_press is some(began) and began.is_drag { marking.drag(began.post, post) }
}

// A browser that has missed a release says so at the next move, by ending its capture.
pub fn release(event: PointerEvent) {
  if @pressing == event.id { @pressing = none }
}

pub fn leave() { @hovered = none }

fn point_of(event: PointerEvent) -> Point {
  Point { x: event.x * scene.width / event.width, y: event.y * scene.height / event.height }
}
