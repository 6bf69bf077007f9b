// The mouse and the finger. A press sends the crawler to a post, and a drag draws its route. While
// marking, a press places a corner, and a drag goes from one corner to the other.
import ./double_press
import ./driving
import ./game
import ./marking
import ./picture/scene { Point }
import ./rules/grid { Post }

// A press that strays by fewer of the screen's pixels than this is a click, and not a drag.
const least_drag = 10.0

// The post that a mouse is over.
pub var hovered: Post? = none

// Which pointer is drawing a route, so that a second finger can't.
var drawing: Int? = none
pub live is_down = @drawing is not none

// A press that placed a corner. `spot` is where on the screen it began.
data CornerPress { post: Post, spot: Point, is_drag: Bool = false }

var corner_press: CornerPress? = none

pub fn press(event: PointerEvent) {
  // The same pointer may press again, since a context menu can swallow its release.
  if event.button != 0 or (@drawing else event.id) != event.id { return }
  if double_press.is_stray_on_map(event) { return }
  @drawing = event.id
  post = scene.post_near(game.season.land.sand, point_of(event))
  if marking.is_on {
    @corner_press = CornerPress { post, spot: screen_spot(event) }
    marking.place(post)
  } else {
    @corner_press = none
    driving.send_to(post)
  }
}

pub fn move(event: PointerEvent) {
  (sand, point) = (game.season.land.sand, point_of(event))
  post = scene.post_near(sand, point)
  @hovered = if event.touch { none } else { post }
  if @drawing != event.id { return }
  if marking.is_on { return drag_corner(post, screen_spot(event)) }
  if not driving.is_following_pointer { return }

  // A hand wobbles, so the route only grows once the pointer is clearly nearer to another post.
  from_post = (scene.project(sand, scene.spot_of(post)) - point).length()
  from_end = (scene.project(sand, scene.spot_of(driving.destination)) - point).length()
  if 2.0 * from_post < from_end { driving.send_to(post) }
}

fn drag_corner(post: Post, spot: Point) {
  if edit @corner_press is some(began) {
    if post != began.post and (spot - began.spot).length() >= least_drag { began.is_drag = true }
  }

  if @corner_press is some(began) and began.is_drag { marking.drag(began.post, post) }
}

// A browser that has missed a release says so at the next move, by ending its capture.
pub fn release(event: PointerEvent) {
  if @drawing == event.id { @drawing = none }
}

pub fn leave() { @hovered = none }

fn screen_spot(event: PointerEvent) -> Point { Point { x: event.client_x, y: event.client_y } }

fn point_of(event: PointerEvent) -> Point {
  Point { x: event.x * scene.width / event.width, y: event.y * scene.height / event.height }
}
