// A game in which the player stitches a dune down with straw, before it reaches a road.
import site
import widgets/dialog
import ./keys
import ./panel { Panel }
import ./stage { Stage }

const config = site.Config { base: "./", wasm: ["site/src/picture/terrain"] }

view Page() {
  <main class="game dark" on.keydown={keys.press(event)} on.keyup={keys.release(event)}>
    <header><h1>"Stitching Down the Dune"</h1></header>
    <Stage/>
    <Panel/>
    <dialog.ConfirmDialog/>
  </main>
}
