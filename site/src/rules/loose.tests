// Loose rows catch sand, but they must never do the work of a closed cell.
import ./grid { lines, place_at }
import ./shapes { box, line }
import ./site { Site }
import ./trials { after_a_storm, blown, fresh, is_whole, on_square }

// A square's border, with each of its rows left out in turn.
fn with_a_gap(border: [grid.Edge]) -> List<List<grid.Edge>> {
  border.map(gap => border.filter(edge => edge != gap))
}

test "a square loses more with any one row left out than it does closed" {
  (x, y, side, bare, closed) = each((21, 6, 2, 2540, 520), (21, 16, 1, 772, 86))
  border = box(x, y, side, side)
  at_start = on_square(fresh(:crescent), x, y, side)
  losses = ([[], border] + with_a_gap(border)).map(
    rows => at_start - on_square(after_a_storm(:crescent, rows), x, y, side)
  )
  expect losses[..2] == [bare, closed]
  expect losses[2..].all(lost => lost > closed)
}

// Loose rows still catch passing sand, so this leaves out ground where sand settles anyway, and
// squares that the storm breaks, whose rows are then loose too.
test "wherever the wind takes sand, a small square that stays closed keeps more than with a gap" {
  set_time_limit(120s)
  (site, side, y) = (each(Site.crescent, Site.sisters, Site.wall), each(1, 2), 3 * each(0..7))
  (at_start, bare) = (fresh(site), after_a_storm(site, []))
  for x in 0..=grid.last_post_x - side {
    if on_square(bare, x, y, side) >= on_square(at_start, x, y, side) { continue }
    border = box(x, y, side, side)
    closed = after_a_storm(site, border)
    if not is_whole(closed) { continue }
    for rows in with_a_gap(border) {
      expect on_square(after_a_storm(site, rows), x, y, side) < on_square(closed, x, y, side)
    }
  }
}

test "loose lines a metre apart beside the road don't keep it open, even if they're mended" {
  set_time_limit(120s)
  site = each(Site.crescent, Site.sisters, Site.wall)
  var land = fresh(site), rows_left = 0, worst = 0
  for storm in site.storms() {
    rows_left += site.rows_per_calm
    for x in reverse 0..=grid.last_post_x {
      for edge in line(x, 0, x, lines) {
        if rows_left == 0 or not land.needs_row(edge) { continue }
        land.plant(edge)
        rows_left -= 1
      }
    }

    land = blown(land, storm)
    worst = max(worst, land.sand.on_road())
    land.clear_road()
  }

  expect worst > site.crew_limit
}

test "a loose line across the dune piles up a ridge, and some of it is buried" {
  fence = line(24, 0, 24, lines)
  (fenced, untouched) = (after_a_storm(:crescent, fence), after_a_storm(:crescent, []))
  expect fence.any(edge => fenced.straw.rows[edge] == :buried)
  expect fence.any(edge => fenced.sand.level_at(edge) >= untouched.sand.level_at(edge) + 300)
}
