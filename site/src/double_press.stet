// A button that closes a dialog or changes the panel can leave the map or the pad under the hand,
// and those act as soon as they're pressed. This tells them when a press was meant for the button.
import browser
import ./screen { ScreenSpot }

// The presses of a double click or tap are this close, in milliseconds and the screen's pixels.
const longest_gap = 500.0
const widest_gap = 40.0

// What acts as soon as it's pressed. An element says that it's one by its `data-surface`.
pub type Surface = map | pad

data Release { spot: ScreenSpot, time: F64, surface: Surface? }

// How the latest press that wasn't on the map ended.
var latest: Release? = none

var question_vanished_at: F64? = none

// A dialog keeps its events from what's round it, so this hears them on their way in.
task hear_releases {
  window.on_pointerup(event => {
    surface = surface_under(event.target?.as<Element>() else return)
    if surface == :map { return }

    // This is the browser's own event, which `screen.spot_of` can't take.
    spot = ScreenSpot { x: event.client_x, y: event.client_y }
    @latest = Release { spot, time: window.performance.now(), surface }
  }, capture: true)

  // A listener lasts only as long as its task.
  await sleep(forever)
}

fn surface_under(target: Element) -> Surface? {
  Surface.from_name(try target.closest("[data-surface]")?.get_attribute("data-surface"))
}

// The press that brings a window back can close its question before it lands.
pub fn note_vanished_question() { @question_vanished_at = window.performance.now() }

pub fn is_stray(press: PointerEvent, surface: Surface) -> Bool {
  follows_a_question(press) or follows_another_control(press, surface)
}

fn follows_a_question(press: PointerEvent) -> Bool {
  @question_vanished_at is some(time) and press.time_stamp - time <= longest_gap
}

// A surface's own presses all count, however quick.
fn follows_another_control(press: PointerEvent, surface: Surface) -> Bool {
  first = @latest else return false
  first.surface != surface
    and press.time_stamp - first.time <= longest_gap
    and first.spot.distance_to(screen.spot_of(press)) <= widest_gap
}
