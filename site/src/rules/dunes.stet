// The shapes that the sand has when a season begins.
import math { pi }
import ./grid { columns, plot_count }
import ./sand { Litres }
import ./slump { repose }

// A crescent dune, with a long back toward the wind and horns that point away from it. All of its
// measures are in metres.
pub data Dune {
  // Where its summit is.
  x: F64,
  y: F64,
  height: F64,
  // How far it reaches upwind of the summit, and to each side.
  back: F64,
  half_width: F64,
  // How far ahead of the summit its horns are.
  horns: F64,
}

fn Dune.height_at(self, x: F64, y: F64) -> F64 {
  outward = ((y - @y) / @half_width).powi(2)
  if outward >= 1.0 { return 0.0 }
  crest = @height * (1.0 - outward).pow(1.5)
  past_crest = x - @x - @horns * outward
  if past_crest > 0.0 { return max(crest - past_crest * F64(repose) / 1000.0, 0.0) }
  down_the_back = min(-past_crest / (@back * (1.0 - 0.3 * outward)), 1.0)
  crest * (0.5 + 0.5 * (down_the_back * pi).cos())
}

// The depth of sand on each plot. There's none on the road.
pub fn depths(dunes: [Dune]) -> List<Litres> {
  claim result.size == plot_count

  List.filled_by(plot_count, plot => {
    (x, y) = (F64(plot % columns) + 0.5, F64(plot / columns) + 0.5)
    metres = dunes.map(dune => dune.height_at(x, y)).max() else 0.0
    if grid.is_road(plot) { 0 } else { (metres * 1000.0).to_int_clamped(0, 10_000) }
  })
}
