// The time lapse, which plays back every storm so far.
import icons { Icon }
import ./game

const frame_time = 45ms

// The frame that has been wound back to. With none, the picture shows the present.
var wound_to: Int? = none
var shows_untouched = false
pub var is_playing = false

live last_frame = game.diary.frames.size - 1
live position = min(@wound_to else @last_frame, @last_frame)
live frame = if game.is_after_storm { game.diary.frames.get(@position) } else { none }

// The land that the picture and the gauges show.
pub live land = match @frame {
  some(frame) => if @shows_untouched { frame.untouched } else { frame.land }
  none => game.season.land
}

pub live shows_present = @frame is none or (@position == @last_frame and not @shows_untouched)

// Each report opens on the present, and a season's last one then plays the whole film.
task open_report {
  restart on game.is_after_storm, game.diary.log

  (@wound_to, @shows_untouched, @is_playing) = (none, false, false)
  if not game.season.is_over() { return }
  await sleep(2s)
  if @wound_to is none and not @shows_untouched { play() }
}

task run_film {
  run while @is_playing

  while @position < @last_frame {
    await sleep(frame_time)
    @wound_to = @position + 1
  }

  @is_playing = false
}

fn play() {
  if @position == @last_frame { @wound_to = 0 }
  @is_playing = true
}

fn wind_to(frame: Int) { (@wound_to, @is_playing) = (frame, false) }

pub view Controls() {
  <div class="lapse" role="group" aria-label="Time lapse">
    <button on.click={if @is_playing { @is_playing = false } else { play() }}>
      <Icon name={if @is_playing { icons.pause } else { icons.play }}/>
      if @is_playing { "Pause" } else { "Time lapse" }
    </button>
    <input
      type="range"
      aria-label="Moment"
      min="0"
      max={@last_frame}
      value={@position}
      on.input={wind_to(value)}
    />
    <span id="moment">"Storm {@frame?.storm_number else 1}"</span>
    <label>
      <input type="checkbox" role="switch" checked={edit @shows_untouched}/>"If left alone"
    </label>
  </div>
}
