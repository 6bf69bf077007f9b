// The figures under the picture.
import ./game
import ./rules/crawler { full_grip }
import ./rules/land { Land }
import ./rules/sand { Sand }
import ./words { litres }

view Gauge(label: Str, children: view(), ...dl) {
  <dl class="gauge" ...><dt>{label}</dt><dd>children()</dd></dl>
}

view Bar(amount: Int, full: Int) {
  <span class="bar"><span style.width="{min(100 * amount / full, 100)}%"></span></span>
}

pub view Straw() {
  live rows = game.season.crawler.rows_left

  <Gauge label="Straw" id="straw-left">
    <b>{@rows.with_noun("row", "rows")}</b>
    <Bar amount={@rows} full={game.season.site.rows_per_calm}/>
  </Gauge>
}

pub view Grip() {
  live grip = game.season.crawler.grip

  <Gauge label="Grip" id="grip">
    <b>
      if game.season.crawler.is_sliding { "Sliding!" } else { "{@grip} of {full_grip}" }
    </b>
    <span class="pips">
      for pip in 0..full_grip { <span class.lit={pip < @grip}></span> }
    </span>
  </Gauge>
}

pub view Shelter(land: Land) {
  <Gauge label="Sheltered" id="shelter">
    <b>
      "{land.cells.closed_area()} m² "
      <small>"in {land.cells.count().with_noun("cell", "cells")}"</small>
    </b>
  </Gauge>
}

pub view Forecast() {
  live passed = game.season.reports.size
  live total = game.season.site.storms().size

  storm = game.season.storm() else return

  <Gauge label="Storm {@passed + 1} of {@total}" id="forecast">
    <b>{words.forecast(storm)}</b>
    <span class="pips">
      for pip in 0..@total { <span class.lit={pip < @passed}></span> }
    </span>
  </Gauge>
}

// How far the middle of the sand has moved since the first storm began.
pub view Walk(sand: Sand) {
  first = game.diary.frames.first() else return
  metres = (sand.middle_x() - first.land.sand.middle_x()).round_to(1)

  <Gauge label="Sand has walked" id="walk">
    <b>
      "{metres.abs().to_fixed(1)} m "
      <small>
        if metres < 0.0 { "west" } else { "east" }
      </small>
    </b>
  </Gauge>
}

pub view Road(sand: Sand) {
  live limit = game.season.site.crew_limit
  live on_road = sand.on_road()

  <Gauge label="Sand on the road" id="road" class.over={@on_road > @limit}>
    <b>"{litres(@on_road)} " <small>"closes above {@limit.with_commas()}"</small></b>
    <Bar amount={@on_road} full={@limit}/>
  </Gauge>
}

pub view Account(sand: Sand) {
  <p id="account">
    <span>"{litres(sand.at_start)} at the start"</span>
    <span>" + {sand.blown_in.with_commas()} blown in"</span>
    <span>" − {sand.blown_out.with_commas()} blown out"</span>
    <span>" − {sand.hauled_away.with_commas()} hauled away"</span>
    <span>" = {litres(sand.on_ground())} of sand on the map"</span>
  </p>
}
