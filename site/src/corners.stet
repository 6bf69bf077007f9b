// The two corners of a patch, as the player picks them.
import ./rules/grid { Heading, Post }
import ./rules/patch { Patch, Side }

// The arrow keys carry the latest corner about until Enter places it.
pub data Corners { latest: Post, other: Post? = none, is_placed: Bool = false }

pub fn Corners.patch(self, side: Side) -> Patch? { Patch { from: try @other, to: @latest, side } }

// The corner that stays where it is while the next one is picked.
fn Corners.anchor(self) -> Post? {
  if @is_placed and @other is none { @latest } else { @other }
}

// After a click or Enter. The third one begins another patch.
pub fn Corners.placed(self, post: Post) -> Corners {
  is_complete = @is_placed and @other is not none
  Corners { latest: post, other: if is_complete { none } else { @anchor() }, is_placed: true }
}

// After one of the pad's buttons.
pub fn Corners.nudged(self, heading: Heading) -> Corners {
  Corners { ..self, latest: @latest.step(heading) else @latest }
}

// After an arrow key.
pub fn Corners.carried(self, heading: Heading) -> Corners {
  Corners { latest: @nudged(heading).latest, other: @anchor() }
}
