import ../rules/shapes
import ../rules/trials
import ../rules/wind { Storm }

test "a cell's row looks sound, then worn, and then isn't drawn as the sand covers it" {
  border = shapes.box(0, 8, 1, 1)
  windward = border[2]
  var land = Land(List.filled(grid.plot_count, 0)), looks = List<Look?>()
  for edge in border { land.plant(edge) }
  for gust in 0..100 {
    look = look_of(land, windward)
    if not looks.has(look) { looks.push(look) }
    land.blow(Storm { strength: 20, supply: 30 }, gust)
  }

  expect looks == [Look.border, Look.worn, none]
}

test "a cell's row looks worn once more than half of its root is bare" {
  border = shapes.box(17, 10, 2, 2)
  land = trials.after_a_storm(:crescent, border)
  looks = border.sorted_by(edge => -land.showing(edge)).map(edge => look_of(land, edge))
  expect looks == [Look.worn, :worn, :worn, :worn, :worn, :worn, :border, :border]
}

test "a loose row looks worn exactly when crossing it would cost straw" {
  line = shapes.line(10, 11, 30, 11)
  land = trials.after_a_storm(:crescent, line)
  looks = Set.of(line.map(edge => (look_of(land, edge), land.needs_row(edge))))
  expect looks == Set.of([(some(Look.loose), false), (some(Look.worn_loose), true), (none, true)])
}
