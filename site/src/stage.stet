// The picture of the dune, and all that lies over it.
import ./double_press { Surface }
import ./frames
import ./game
import ./horizon { Horizon }
import ./marking
import ./pad { Pad }
import ./painter
import ./picture/scene
import ./pointer
import ./rules/grid { columns }
import ./sites { Stars }
import ./words

pub view Stage() {
  live post = game.season.crawler.post
  (width, height) = (scene.width * painter.sharpness, scene.height * painter.sharpness)

  // On a narrow screen the view follows the crawler, but it holds still under a finger.
  var followed_x = game.season.crawler.post.x
  task follow_crawler {
    run while not pointer.is_down
    restart on @post

    @followed_x = @post.x
  }

  task animate { await frames.run() }

  <div
    id="stage"
    class="stage"
    class.storming={game.is_storming}
    class.marking={marking.is_on}
    tabindex={if marking.is_on { 0 } else { none }}
  >
    <div
      class="scene"
      class.close={game.is_calm and not marking.is_on}
      style.--focus={F64(@followed_x) / F64(columns)}
    >
      <Horizon/>
      <canvas id="ground" aria-hidden="true"></canvas>
      <canvas id="straw" width={width} height={height} aria-hidden="true"></canvas>
      <canvas
        id="action"
        width={width}
        height={height}
        role="img"
        aria-label="The dune. The crawler is {@post.x} m east and {@post.y} m south."
        data-surface={Surface.map.name}
        on.pointerdown={pointer.press(event)}
        on.pointermove={pointer.move(event)}
        on.pointerup={pointer.release(event)}
        on.pointercancel={pointer.release(event)}
        on.lostpointercapture={pointer.release(event)}
        on.pointerleave={pointer.leave()}
      ></canvas>
    </div>
    if game.is_calm { <Pad/> }
    if words.headline(game.season) is some(headline) {
      <h2>
        {headline} if game.season.phase == :won { <Stars count={game.season.stars()}/> }
      </h2>
    }
  </div>
}
