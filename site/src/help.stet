// How to play.
import widgets/dialog
import ./rules/cells
import ./rules/crawler { full_grip }

pub view Help(on.close) {
  <dialog.Dialog class="help" aria-label="How to play" on.close={on.close()}>
    <h2>"How to play"</h2>
    <p>
      "Keep the road open through every storm. There's no clock, but each calm brings only one load of straw."
    </p>
    <h3>"Drive"</h3>
    <p>
      "Tap or hold the arrow keys or WASD, click where to go, or drag a route. Escape stops. "
      "The crawler plants a row on every metre, unless a sound one is there already."
    </p>
    <p>
      "“Back up” or Backspace takes back your latest move, with any slide that it began, and gives back its straw. Press again to go further, as far as the start of the calm."
    </p>
    <h3>"Stitch a patch"</h3>
    <p>
      "Press P or “Stitch a patch”, and pick two opposite corners by a drag, two clicks or taps, or the arrow keys and Enter. The arrows or the pad nudge the latest corner. "
      "Choose a size of square, and read the cost: blue squares will be finished, and dark ones are left out for want of straw or grip. Marking old work mends it. "
      "After Go the crawler drives itself, and never slides. “Finish now” skips to the end, and Escape, “Stop”, steering or a press on the map stops it."
    </p>
    <h3>"Close small cells"</h3>
    <ul class="sizes">
      for side in 1..=5 {
        <li>
          <span style.width="{side * 11}px" style.height="{side * 11}px"></span>
          <b>"{cells.protection(side * side)}%"</b>
          <small>"{side} × {side} m"</small>
        </li>
      }
    </ul>
    <p>
      "That's how much of the wind a cell keeps off its ground, until one row of its border is buried or blown away. "
      "Dull rows are worn: more than half buried, or with more than half of their root bare. They still close their cell, and driving over one renews it for a row of straw. "
      "Red rows close nothing. They heap up sand that blows past, and can be buried in it, but they don't stop the wind from taking any. "
      "Once worn they turn grey, and cost a row of straw to cross."
    </p>
    <h3>"Keep your grip"</h3>
    <p>
      "You have {full_grip} points of grip. A "
      <span class="steep">"▲"</span>
      " steep post takes one, and a "
      <span class="sheer">"▲"</span> " sheer one takes two. Without enough, you slide downhill. "
      "Within a calm, only a cell of {cells.largest_firm_cell} m² or less gives it back, so climb by closing one square after another. "
      "Press M to mark the slopes of the whole map."
    </p>
    <h3>"See what the dune did"</h3>
    <p>"After a storm, play the time lapse. The dashed line is where the sand lay at first."</p>
    <footer><button class="primary" on.click={on.close()}>"Got it"</button></footer>
  </dialog.Dialog>
}
