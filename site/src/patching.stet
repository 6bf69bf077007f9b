// The panel's part in stitching a patch: its buttons, and the preview in words.
import icons { Icon }
import ./driving
import ./marking
import ./rules/patch { Side }
import ./words

const sides: List<Side> = [1, 2, 3, 4]

pub view Buttons() {
  <div class="patching">
    if marking.is_on {
      <div class="segmented" role="group" aria-label="Size of the squares">
        for side in sides {
          <button aria-pressed={side == marking.side} on.click={marking.choose_side(side)}>
            "{side} m"
          </button>
        }
      </div>
      <button on.click={marking.leave()}>"Cancel"</button>
      <button class="primary" disabled={not marking.can_go} on.click={marking.go()}>"Go"</button>
    } else if driving.is_on_a_job {
      <button on.click={driving.stop()}><Icon name={icons.square}/>"Stop"</button>
      <button on.click={driving.finish_job()}><Icon name={icons.fast_forward}/>"Finish now"</button>
    } else {
      <button disabled={not marking.can_begin} aria-keyshortcuts="P" on.click={marking.begin()}>
        <Icon name={icons.grid_3x3}/>"Stitch a patch"
      </button>
    }
  </div>
}

// This keeps its height while it's empty, so that the map doesn't move under a drag.
pub view Preview() {
  <div id="preview" role="status">
    if marking.preview is some(job) {
      <p>{words.squares(job)}</p>
      <p>{words.cost(job)}</p>
    }
  </div>
}
