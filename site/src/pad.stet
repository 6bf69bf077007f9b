// The pad, which is arrow keys for a touch screen.
import icons { Icon }
import ./double_press { Surface }
import ./driving
import ./marking
import ./rules/grid { Heading }
import ./screen { ScreenSpot }

// A press's click comes within this many milliseconds of its release.
const longest_click_delay = 500.0

pub view Pad() {
  <div class="pad">
    for heading in Heading.all { <PadButton heading={heading}/> }
  </div>
}

// A press moves the crawler at once, so a click only does if it isn't the end of a press.
view PadButton(heading: Heading) {
  var pressed_spot = ScreenSpot {}

  // When the latest press ended, if its click may be yet to come.
  var released_at: F64? = none

  fn push(event: PointerEvent) {
    if double_press.is_stray(event, :pad) { return }
    if marking.is_on { marking.nudge(heading) } else { driving.press(heading) }
  }

  fn press(event: PointerEvent) {
    push(event)
    @pressed_spot = screen.spot_of(event)
  }

  fn release(event: PointerEvent) {
    driving.release(heading)
    has_slid_off = @pressed_spot.distance_to(screen.spot_of(event)) > event.width
    @released_at = if has_slid_off { none } else { event.time_stamp }
  }

  fn click(event: PointerEvent) {
    if ends_a_press(event, @released_at.take()) { return }
    push(event)
    driving.release(heading)
  }

  <button
    class="pad-{heading.name}"
    aria-label="{if marking.is_on { "Nudge the corner" } else { "Drive" }} {heading.name}"
    data-surface={Surface.pad.name}
    on.pointerdown={press(event)}
    on.pointerup={release(event)}
    on.pointerleave={driving.release(heading)}
    on.pointercancel={driving.release(heading)}
    on.click={click(event)}
    on.contextmenu.prevent={}
  >
    <Icon name={icons.chevron_up}/>
  </button>
}

// A key's click has no count, but a screen reader's may have one, as a tap's does. A long press may
// end with no click at all, so the wait for one is short.
fn ends_a_press(click: PointerEvent, released_at: F64?) -> Bool {
  time = released_at else return false
  click.click_count > 0 and click.time_stamp - time < longest_click_delay
}
