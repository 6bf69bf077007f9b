// Turns what the player asks for into the crawler's moves, one post at a time, and eases the drawn
// crawler after them.
import math { pi, tau }
import ./game { Era }
import ./picture/machine { Pose }
import ./picture/scene { Point }
import ./rules/grid { Heading, Post }
import ./rules/job { Job }
import ./rules/route
import ./sound

// In metres a second.
const driving_speed = 7.5
const sliding_speed = 10.0

// A key has to be down for this many seconds before it counts as held, so a tap is one post.
const hold_delay = 0.2

// A key, or one of the pad's buttons.
data Held { heading: Heading, is_key: Bool, seconds: F64 = 0.0 }

// A job that has been started.
data Run { job: Job, era: Era }

var run: Run? = none
var moves_made = 0

// The job that's running. It's gone the moment that the season is no longer the one it was for.
pub live job = if @run is some(run) and not game.has_ended(run.era) { run.job } else { none }
pub live is_on_a_job = @job is not none

// The moves that have been asked for and not yet made.
pub var orders: List<Heading> = []

// Where those moves lead.
pub live destination =
  route.posts(game.season.crawler.post, @orders).last() else game.season.crawler.post

// This is false once the crawler has been stopped, so that a drag that's still going on is ignored.
pub var is_following_pointer = false

// The latest of these is the one that counts.
var held: List<Held> = []

pub var pose = Pose { spot: scene.spot_of(game.season.crawler.post) }
var facing = Heading.east

pub fn press(heading: Heading, is_key: Bool = false) {
  if not game.is_calm { return }
  ends_a_job = @is_on_a_job
  if ends_a_job or @is_following_pointer { stop() }
  release(heading)
  @held.push(Held { heading, is_key })
  if not ends_a_job { @orders.push(heading) }
}

pub fn release(heading: Heading) { @held.retain(key => key.heading != heading) }

pub fn release_keys() { @held.retain(held => not held.is_key) }

pub fn send_to(post: Post) {
  if not game.is_calm { return }
  if @is_on_a_job { return stop() }
  @held = []
  @orders.extend(route.between(@destination, post))
  @is_following_pointer = true
}

pub fn start_job(take planned: Job) {
  require not planned.moves.is_empty()

  stop()
  (@run, @moves_made) = (Run { job: planned, era: game.era }, 0)
}

pub fn finish_job() {
  running = @job else return
  rest: List<Heading> = running.moves[@moves_made..]
  stop()
  game.drive_all(rest)
}

pub fn back_up() {
  if not game.can_back_up { return }
  stop()
  game.back_up()
}

pub fn stop() {
  @run = none
  stop_steering()
}

// Calls off what the player's hands have asked for, and lets a job go on.
pub fn stop_steering() {
  @is_following_pointer = false
  @orders = []
  @held = []
}

pub fn advance(seconds: F64) {
  for edit key in @held { key.seconds += seconds }
  speed = if game.season.crawler.is_sliding { sliding_speed } else { driving_speed }
  var distance = speed * seconds
  loop {
    gap = scene.spot_of(game.season.crawler.post) - @pose.spot

    // A longer gap than one post means that the season has gone back, or begun again.
    if distance < gap.length() <= 1.0 {
      @pose.spot += gap * (distance / gap.length())
      break
    }

    @pose.spot = scene.spot_of(game.season.crawler.post)
    distance = max(distance - gap.length(), 0.0)
    if not make_next_move() { break }
  }

  turn(seconds)
}

// Returns false if there's nothing to do.
fn make_next_move() -> Bool {
  if not game.is_calm { return false }
  if game.season.crawler.is_sliding {
    // What was asked for before or during a slide makes no sense from its foot.
    stop()
    game.slide()
    sound.slide()
    return true
  }

  heading = next_order() else return false
  @facing = heading
  (rows, cells) = (game.season.crawler.rows_left, game.season.land.cells.count())
  if not game.drive(heading) {
    stop()
    return false
  }

  if game.season.crawler.rows_left < rows { sound.plant() }
  if game.season.land.cells.count() > cells { sound.close_cell(cells) }
  true
}

fn next_order() -> Heading? {
  if @job is some(running) {
    heading = running.moves[@moves_made]
    @moves_made += 1
    if @moves_made == running.moves.size { @run = none }
    return heading
  }

  if not @orders.is_empty() { return @orders.remove(0) }
  key = try @held.last()
  if key.seconds >= hold_delay { key.heading } else { none }
}

// The crawler swings round by the shorter way, and slews sideways in a slide.
fn turn(seconds: F64) {
  slew = if game.season.crawler.is_sliding { 0.7 } else { 0.0 }
  wanted = F64(@facing.dy).atan2(F64(@facing.dx)) + slew
  swing = (wanted - @pose.angle + pi).floor_mod(tau) - pi
  @pose.angle += swing.clamp(-18.0 * seconds, 18.0 * seconds)
}
