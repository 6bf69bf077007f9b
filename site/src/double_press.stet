// A button that closes a dialog or changes the panel can leave the map or the pad under the hand,
// and those act as soon as they're pressed. This tells them when a press was meant for the button.
import browser
import ./picture/scene { Point }

// The presses of a double click or tap are this close, in milliseconds and the screen's pixels.
const longest_gap = 500.0
const widest_gap = 40.0

data Release { spot: Point, time: F64, is_on_pad: Bool }

// How the latest press that wasn't on the map ended.
var latest: Release? = none

var question_vanished_at: F64? = none

// A dialog keeps its events from what's round it, so this hears them on their way in.
pub fn listen() {
  window.on_pointerup(event => {
    target = event.target?.as<Element>() else return
    if target.matches("#action") { return }
    spot = Point { x: event.client_x, y: event.client_y }
    @latest = Release { spot, time: window.performance.now(), is_on_pad: target.matches(".pad *") }
  }, capture: true)
}

// The press that brings a window back can close its question before it lands.
pub fn note_vanished_question() { @question_vanished_at = window.performance.now() }

pub fn is_stray_on_map(event: PointerEvent) -> Bool {
  follows_a_question(event) or follows_a_press(event)
}

// The pad's own presses all count, however quick.
pub fn is_stray_on_pad(event: PointerEvent) -> Bool {
  follows_a_question(event) or (follows_a_press(event) and @latest?.is_on_pad == false)
}

fn follows_a_question(event: PointerEvent) -> Bool {
  @question_vanished_at is some(time) and event.time_stamp - time <= longest_gap
}

fn follows_a_press(event: PointerEvent) -> Bool {
  first = @latest else return false
  spot = Point { x: event.client_x, y: event.client_y }
  event.time_stamp - first.time <= longest_gap and (spot - first.spot).length() <= widest_gap
}
