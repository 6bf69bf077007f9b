// The pad, which is arrow keys for a touch screen.
import icons { Icon }
import ./double_press
import ./driving
import ./marking
import ./picture/scene { Point }
import ./rules/grid { Heading }

// A press's click comes within this many milliseconds of its release.
const longest_click_delay = 500.0

pub view Pad() {
  <div class="pad">
    for heading in Heading.all { <PadButton heading={heading}/> }
  </div>
}

// A press moves the crawler at once, so a click only does if it isn't the end of a press.
view PadButton(heading: Heading) {
  var pressed_spot = Point {}

  // When the latest press ended, if its click may be yet to come.
  var released_at: F64? = none

  fn push(event: PointerEvent) {
    if double_press.is_stray_on_pad(event) { return }
    if marking.is_on { marking.nudge(heading) } else { driving.press(heading) }
  }

  fn press(event: PointerEvent) {
    push(event)
    @pressed_spot = Point { x: event.client_x, y: event.client_y }
  }

  fn release(event: PointerEvent) {
    driving.release(heading)
    travel = Point { x: event.client_x, y: event.client_y } - @pressed_spot
    has_slid_off = travel.length() > event.width
    @released_at = if has_slid_off { none } else { event.time_stamp }
  }

  fn click(event: PointerEvent) {
    if ends_a_press(event, @released_at.take()) { return }
    push(event)
    driving.release(heading)
  }

  <button
    class="pad-{heading.name}"
    aria-label="{if marking.is_on { "Nudge the corner" } else { "Drive" }} {heading.name}"
    on.pointerdown={press(event)}
    on.pointerup={release(event)}
    on.pointerleave={driving.release(heading)}
    on.pointercancel={driving.release(heading)}
    on.click={click(event)}
    on.contextmenu.prevent={}
  >
    <Icon name={icons.chevron_up}/>
  </button>
}

// A key's click has no count, but a screen reader's may have one, as a tap's does. A long press may
// end with no click at all, so the wait for one is short.
fn ends_a_press(click: PointerEvent, released_at: F64?) -> Bool {
  time = released_at else return false
  click.click_count > 0 and click.time_stamp - time < longest_click_delay
}
