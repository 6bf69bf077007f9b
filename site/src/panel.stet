// The panel under the picture, with the advice, the figures and the buttons that move a season on.
import icons { Icon }
import ./driving
import ./game
import ./gauges
import ./lapse
import ./marking
import ./patching
import ./words { Hint }

// Asking first also keeps a double click on the last button from skipping a whole calm.
action call_storm() {
  skip if running

  driving.stop()
  if game.has_driven or await game.ask(:face_storm) { game.begin_storm() }
}

action redo_calm() {
  skip if running

  driving.stop()
  if await game.ask(:redo_calm) { game.redo_calm() }
}

fn current_advice() -> Text {
  if driving.is_on_a_job { return Hint.job.text }
  corners = marking.picked else return words.advice(game.season)
  words.marking_advice(corners, marking.preview)
}

pub view Panel() {
  // Where the panel scrolls, each new set of controls is at its top.
  task show_top {
    restart on marking.is_on, game.is_calm, game.is_after_storm

    Window.scroll("panel", 0, 0)
  }

  <section id="panel" class="panel" class.marking={marking.is_on} aria-label="Controls">
    if marking.is_on { <patching.Preview/> }
    <p class="advice" role="status">
      <span>{current_advice()}</span>
      if not marking.is_on {
        for hint in Hint.all { <span data-room-for={hint.text}></span> }
      }
    </p>
    <div class="actions">
      if not game.is_after_storm { <patching.Buttons/> }
      <Actions/>
    </div>
    <div class="gauges" class.report={game.is_after_storm}>
      if game.is_after_storm {
        <lapse.Controls/>
        <gauges.Walk sand={lapse.land.sand}/>
      } else {
        <gauges.Straw/>
        <gauges.Grip/>
        <gauges.Forecast/>
      }
      <gauges.Shelter land={lapse.land}/>
      <gauges.Road sand={lapse.land.sand}/>
    </div>
    <footer><gauges.Account sand={lapse.land.sand}/></footer>
  </section>
}

view Actions() {
  <button
    class="ghost"
    disabled={not game.can_back_up}
    aria-keyshortcuts="Backspace"
    on.click={driving.back_up()}
  >
    <Icon name={icons.delete}/>"Back up"
  </button>
  <button
    class="ghost"
    disabled={game.is_storming or (game.is_calm and not game.has_driven)}
    on.click={redo_calm()}
  >
    <Icon name={icons.undo_2}/>"Redo the calm"
  </button>
  match game.season.phase {
    :calm | :storm(_) => {
      <button
        class.primary={not marking.is_on}
        disabled={game.is_storming}
        autofocus={game.season.crawler.rows_left == 0}
        on.click={call_storm()}
      >
        <Icon name={icons.wind}/>"Bring on the storm"
      </button>
    }
    :road_open => <button class="primary" autofocus on.click={game.begin_calm()}>
      "Clear the road"
    </button>
    :won if game.season.site.next() is some(next) => {
      <button class="primary" autofocus on.click={_ = await game.begin_season(next)}>
        "On to {next.title}"
      </button>
    }
    :road_closed | :won => {
      <button class="primary" autofocus on.click={_ = await game.begin_season(game.season.site)}>
        "Start again"
      </button>
    }
  }
}
