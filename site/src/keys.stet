// The keyboard.
import ./driving
import ./game
import ./marking
import ./rules/grid { Heading }

// These are the keys' places, so that WASD is the same shape on every layout.
table heading_of(code: Str) -> Heading? {
  "ArrowUp" or "KeyW"    => :north
  "ArrowRight" or "KeyD" => :east
  "ArrowDown" or "KeyS"  => :south
  "ArrowLeft" or "KeyA"  => :west
  else                   => none
}

// The keyboard's way to see the slopes that a mouse finds by pointing.
pub var marks_every_post = false

pub fn press(event: KeyEvent) {
  // On a Mac, a key that's let go while Command is down is never reported.
  if event.key == "Meta" { driving.release_keys() }

  // After a storm, the arrows belong to the time lapse's slider.
  if event.ctrl or event.alt or event.meta or game.is_after_storm { return }
  if event.key == "Escape" {
    driving.stop()
    marking.leave()
  }

  if event.key == "Backspace" {
    event.prevent_default()
    driving.back_up()
  }

  if event.key.lower_ascii() == "p" and not event.repeat { marking.begin() }
  if event.key == "Enter" and not event.repeat { place_corner() }
  if event.key.lower_ascii() == "m" and not event.repeat {
    @marks_every_post = not @marks_every_post
  }

  heading = heading_of(event.code) else return
  event.prevent_default()
  if marking.is_on {
    marking.carry(heading)
  } else if not event.repeat {
    driving.press(heading, is_key: true)
  }
}

fn place_corner() {
  corners = marking.picked else return
  if Window.find("button:focus", "id").is_empty() { marking.place(corners.latest) }
}

pub fn release(event: KeyEvent) {
  if heading_of(event.code) is some(heading) { driving.release(heading) }
}

// A key that's let go in another window is never reported.
task stop_on_leaving {
  loop {
    await Window.wait_for(["blur"])
    driving.stop_steering()
  }
}
