// The patch that the player is marking, and the job that would stitch it.
import ./corners { Corners }
import ./driving
import ./game
import ./rules/grid { Heading, Post }
import ./rules/job { Job }
import ./rules/patch { Side }

const first_side = 2

var last_picked: Corners? = none
var began_in = game.era
pub var side: Side = first_side

// This is none unless the player is marking.
pub live picked = if game.has_ended(@began_in) { none } else { @last_picked }
pub live is_on = @picked is not none
pub live can_begin = game.is_calm and not game.season.crawler.is_sliding

live marked = @picked?.patch(@side)
pub live preview = if @can_begin { @marked.map(patch => Job(game.season, patch)) } else { none }
pub live can_go = @preview is some(job) and not job.moves.is_empty()

pub fn begin() {
  if not @can_begin { return }
  driving.stop()
  if not @is_on {
    @last_picked = Corners { latest: game.season.crawler.post }
    (@began_in, @side) = (game.era, first_side)
  }

  take_focus()
}

pub fn go() {
  if @can_go and @preview is some(job) {
    driving.start_job(job)
    leave()
  }
}

pub fn leave() { @last_picked = none }

// Enter belongs to a button for as long as that has the focus.
fn take_focus() { Window.focus("stage") }

pub fn choose_side(chosen: Side) {
  @side = chosen
  if @marked is none { take_focus() }
}

pub fn place(post: Post) { @last_picked = @picked?.placed(post) }

pub fn drag(from: Post, to: Post) {
  if @is_on {
    @last_picked = Corners { latest: to, other: from, is_placed: true }
  }
}

pub fn nudge(heading: Heading) { @last_picked = @picked?.nudged(heading) }

pub fn carry(heading: Heading) {
  @last_picked = @picked?.carried(heading)
  take_focus()
}
