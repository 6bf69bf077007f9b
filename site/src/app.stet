// A game in which the player stitches a dune down with straw, before it reaches a road.
import icons { Icon }
import site
import widgets/dialog
import ./driving
import ./game
import ./help { Help }
import ./keys
import ./panel { Panel }
import ./sites { SitePicker }
import ./sound
import ./stage { Stage }

const config = site.Config { base: "./", wasm: ["site/src/picture/terrain"] }

// A question that was asked in any other way could outlive the season that it's about.
claim never uses dialog.confirm except [game.ask]

type Sheet = sites | help

view Page() {
  var sheet: Sheet? = none

  fn open(chosen: Sheet) {
    driving.stop_steering()
    @sheet = chosen
  }

  <main class="game dark" on.keydown={keys.press(event)} on.keyup={keys.release(event)}>
    <header>
      <h1>"Stitching Down the Dune"</h1>
      <button aria-label="Sites" on.click={open(:sites)}>
        <Icon name={icons.map}/><span class="wide-only">{game.season.site.title}</span>
      </button>
      <button aria-label="How to play" on.click={open(:help)}>
        <Icon name={icons.circle_question_mark}/><span class="wide-only">"How to play"</span>
      </button>
      <button aria-label="Sound" aria-pressed={sound.is_on} on.click={sound.toggle()}>
        <Icon name={if sound.is_on { icons.volume_2 } else { icons.volume_x }}/>
      </button>
    </header>
    <Stage/>
    <Panel/>
    match @sheet {
      some(:sites) => <SitePicker on.close={@sheet = none}/>
      some(:help) => <Help on.close={@sheet = none}/>
      none => {}
    }
    <dialog.ConfirmDialog/>
  </main>
}
