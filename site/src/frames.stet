// The loop that moves the game on and paints it, once for each of the screen's frames.
import ./driving
import ./game
import ./painter

// A hidden tab gets no frames, so a long gap between two counts as this many milliseconds.
const longest_frame = 100.0

// This needs the stage's canvases, so the stage runs it.
pub fn run() {
  painter.repaint_after_resets()
  var last_frame = await Window.next_frame()
  loop {
    painter.paint(last_frame / 1000.0)
    now = await Window.next_frame()
    seconds = min(now - last_frame, longest_frame) / 1000.0
    game.advance(seconds)
    driving.advance(seconds)
    last_frame = now
  }
}
