// The patch that the player is marking, and the job that would stitch it.
import ./corners { Corners }
import ./driving
import ./game
import ./rules/grid { Heading, Post }
import ./rules/job { Job }
import ./rules/patch { Side }

const first_side = 2

// This is none unless the player is marking.
pub var picked: Corners? = none
pub var side: Side = first_side

pub live is_on = @picked is not none
pub live can_begin = game.is_calm and not game.season.crawler.is_sliding

live marked = @picked?.patch(@side)
pub live preview = if @can_begin { @marked.map(patch => Job(game.season, patch)) } else { none }
pub live can_go = @preview is some(job) and not job.moves.is_empty()

pub fn begin() {
  if not @can_begin { return }
  driving.stop()
  if not @is_on {
    (@picked, @side) = (Corners { latest: game.season.crawler.post }, first_side)
  }

  take_focus()
}

pub fn go() {
  if @can_go and @preview is some(job) {
    driving.start_job(job)
    leave()
  }
}

pub fn leave() { @picked = none }

// Enter belongs to a button for as long as that has the focus.
fn take_focus() { Window.focus("stage") }

pub fn choose_side(chosen: Side) {
  @side = chosen
  if @marked is none { take_focus() }
}

pub fn place(post: Post) { @picked = @picked?.placed(post) }

pub fn drag(from: Post, to: Post) {
  if @is_on {
    @picked = Corners { latest: to, other: from, is_placed: true }
  }
}

pub fn nudge(heading: Heading) { @picked = @picked?.nudged(heading) }

pub fn carry(heading: Heading) {
  @picked = @picked?.carried(heading)
  take_focus()
}

task drop_when_overtaken {
  restart on game.upheavals

  leave()
}
