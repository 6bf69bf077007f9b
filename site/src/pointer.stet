// The mouse and the finger. A press sends the crawler to a post, and a drag draws its route.
import ./driving
import ./game
import ./picture/scene { Point }
import ./rules/grid { Post }

// The post that a mouse is over.
pub var hovered: Post? = none

// Which pointer is drawing a route, so that a second finger can't.
var drawing: Int? = none
pub live is_down = @drawing is not none

pub fn press(event: PointerEvent) {
  // The same pointer may press again, since a context menu can swallow its release.
  if event.button != 0 or (@drawing else event.id) != event.id { return }
  @drawing = event.id
  driving.send_to(scene.post_near(game.season.land.sand, point_of(event)))
}

pub fn move(event: PointerEvent) {
  (sand, point) = (game.season.land.sand, point_of(event))
  post = scene.post_near(sand, point)
  @hovered = if event.touch { none } else { post }
  if @drawing != event.id or not driving.is_following_pointer { return }

  // A hand wobbles, so the route only grows once the pointer is clearly nearer to another post.
  from_post = (scene.project(sand, scene.spot_of(post)) - point).length()
  from_end = (scene.project(sand, scene.spot_of(driving.destination)) - point).length()
  if 2.0 * from_post < from_end { driving.send_to(post) }
}

// A browser that has missed a release says so at the next move, by ending its capture.
pub fn release(event: PointerEvent) {
  if @drawing == event.id { @drawing = none }
}

pub fn leave() { @hovered = none }

fn point_of(event: PointerEvent) -> Point {
  Point { x: event.x * scene.width / event.width, y: event.y * scene.height / event.height }
}
