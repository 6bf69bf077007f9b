import test_tabs { BrowserTab, wait }
import ./pilot { crawler_at, open_on_a_phone }
import ./rules/grid { Heading }

with test_tabs

test "a tap on the pad moves the crawler one post, and so does Enter" {
  tab = open_on_a_phone()
  tab.tap("Drive east")
  wait(1s)
  expect crawler_at(tab) == (11, 11)
  tab.press_in("Drive east", "enter")
  wait(1s)
  expect crawler_at(tab) == (12, 11)
}

// A screen reader's click can have a count, as a tap's does.
const counted_click = PointerEvent { click_count: 1, time_stamp: 9000.0 }

expect [none, 2000.0, 8990.0].map(time => ends_a_press(counted_click, time)) == [false, false, true]

// Each way to work a button once.
type Activation = tap | mouse | enter | space | bare_click

fn activate(tab: BrowserTab, button: Str, how: Activation) {
  match how {
    :tap => tab.tap(button)
    :mouse => tab.click(button)
    :enter => tab.press_in(button, "enter")
    :space => tab.press_in(button, "space")
    :bare_click => tab.fire_event(button, "click")
  }
}

// How a finger can leave a button. Only the first ends in a click.
type Ending = lifted | slid_off | canceled

fn touch(tab: BrowserTab, button: Str, ending: Ending) {
  tab.finger_down(button, 22.0, 22.0)
  if ending == :slid_off { tab.finger_move(button, 22.0, -60.0) }
  if ending == :canceled { tab.cancel_touch() } else { tab.finger_up() }
}

test "however a pad's button is worked, and however its last touch ended, that's one post" {
  set_time_limit(120s)
  ending = each(Ending.lifted, Ending.slid_off, Ending.canceled)
  tab = open_on_a_phone()
  for turn, how in Activation.all {
    heading = Heading.all[turn % 4]
    (x, y) = crawler_at(tab)
    touch(tab, "Drive {heading.name}", ending)
    activate(tab, "Drive {heading.name}", how)
    wait(600ms)
    expect crawler_at(tab) == (x + 2 * heading.dx, y + 2 * heading.dy)
  }
}

test "a button that's held drives on, even past Command, and letting it go adds no move" {
  tab = open_on_a_phone()
  tab.hover("Drive north")
  tab.pointer_down()
  tab.press("meta")
  wait(700ms)
  (x, y) = crawler_at(tab)
  tab.pointer_up()
  wait(1s)
  expect 5 <= y <= 7 and crawler_at(tab) == (x, y)
}
