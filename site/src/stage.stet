// The picture of the dune, and the loop that moves it.
import icons { Icon }
import ./double_press
import ./driving
import ./game
import ./marking
import ./painter
import ./picture/scene { Point }
import ./pointer
import ./rules/grid { Heading, columns }
import ./sites { Stars }
import ./words

// A hidden tab gets no frames, so a long gap between two counts as this many milliseconds.
const longest_frame = 100.0

// A press's click comes within this many milliseconds of its release.
const longest_click_delay = 500.0

pub view Stage() {
  live post = game.season.crawler.post
  (width, height) = (scene.width * painter.sharpness, scene.height * painter.sharpness)

  // On a narrow screen the view follows the crawler, but it holds still under a finger.
  var followed_x = game.season.crawler.post.x
  task follow_crawler {
    run while not pointer.is_down
    restart on @post

    @followed_x = @post.x
  }

  task animate {
    painter.repaint_after_resets()
    var last_frame = await Window.next_frame()
    loop {
      painter.paint(last_frame / 1000.0)
      now = await Window.next_frame()
      seconds = min(now - last_frame, longest_frame) / 1000.0
      game.advance(seconds)
      driving.advance(seconds)
      last_frame = now
    }
  }

  <div
    id="stage"
    class="stage"
    class.storming={game.is_storming}
    class.marking={marking.is_on}
    tabindex={if marking.is_on { 0 } else { none }}
    on.mount={double_press.listen()}
  >
    <div
      class="scene"
      class.close={game.is_calm and not marking.is_on}
      style.--focus={F64(@followed_x) / F64(columns)}
    >
      <Horizon/>
      <canvas id="ground" aria-hidden="true"></canvas>
      <canvas id="straw" width={width} height={height} aria-hidden="true"></canvas>
      <canvas
        id="action"
        width={width}
        height={height}
        role="img"
        aria-label="The dune. The crawler is {@post.x} m east and {@post.y} m south."
        on.pointerdown={pointer.press(event)}
        on.pointermove={pointer.move(event)}
        on.pointerup={pointer.release(event)}
        on.pointercancel={pointer.release(event)}
        on.lostpointercapture={pointer.release(event)}
        on.pointerleave={pointer.leave()}
      ></canvas>
    </div>
    if game.is_calm { <Pad/> }
    if words.headline(game.season) is some(headline) {
      <h2>
        {headline} if game.season.phase == :won { <Stars count={game.season.stars()}/> }
      </h2>
    }
  </div>
}

// Arrow keys for a touch screen.
view Pad() {
  <div class="pad">
    for heading in Heading.all { <PadButton heading={heading}/> }
  </div>
}

// A press moves the crawler at once, so a click only does if it isn't the end of a press.
view PadButton(heading: Heading) {
  var pressed_spot = Point {}

  // When the latest press ended, if its click may be yet to come.
  var released_at: F64? = none

  fn push(event: PointerEvent) {
    if double_press.is_stray_on_pad(event) { return }
    if marking.is_on { marking.nudge(heading) } else { driving.press(heading) }
  }

  fn press(event: PointerEvent) {
    push(event)
    @pressed_spot = Point { x: event.client_x, y: event.client_y }
  }

  fn release(event: PointerEvent) {
    driving.release(heading)
    travel = Point { x: event.client_x, y: event.client_y } - @pressed_spot
    has_slid_off = travel.length() > event.width
    @released_at = if has_slid_off { none } else { event.time_stamp }
  }

  fn click(event: PointerEvent) {
    if ends_a_press(event, @released_at.take()) { return }
    push(event)
    driving.release(heading)
  }

  <button
    class="pad-{heading.name}"
    aria-label="{if marking.is_on { "Nudge the corner" } else { "Drive" }} {heading.name}"
    on.pointerdown={press(event)}
    on.pointerup={release(event)}
    on.pointerleave={driving.release(heading)}
    on.pointercancel={driving.release(heading)}
    on.click={click(event)}
    on.contextmenu.prevent={}
  >
    <Icon name={icons.chevron_up}/>
  </button>
}

// A key's click has no count, but a screen reader's may have one, as a tap's does. A long press may
// end with no click at all, so the wait for one is short.
fn ends_a_press(click: PointerEvent, released_at: F64?) -> Bool {
  time = released_at else return false
  click.click_count > 0 and click.time_stamp - time < longest_click_delay
}

// The sand sea that the dunes come from, far to the north.
view Horizon() {
  <svg class="horizon" viewBox="0 0 1320 100" preserveAspectRatio="none" aria-hidden="true">
    <path
      fill="#d9a583"
      d="M0 100V62Q70 58 150 36Q185 62 250 66Q360 60 440 44Q480 66 560 70Q690 64 770 34Q815 64 890 68Q990 66 1050 54Q1100 76 1320 78V100Z"
    />
    <path
      fill="#dfae80"
      d="M0 100V74Q30 84 90 84Q230 80 310 58Q345 82 420 86Q560 84 630 68Q670 86 760 87Q880 84 940 72Q990 88 1320 88V100Z"
    />
    <path
      fill="#c48f78"
      d="M310 58Q345 82 420 86Q360 90 330 88Q326 70 310 58M630 68Q670 86 760 87Q690 91 650 89Q646 76 630 68M940 72Q975 84 1040 86Q990 90 958 89Q954 78 940 72"
    />
    <path fill="#8d8180" d="M1182 88H1188L1230 97H1140Z"/>
  </svg>
}
