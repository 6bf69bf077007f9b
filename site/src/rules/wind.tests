import ./grid { edge_count }

const breeze = Air { carried: 10, capacity: 110, rounding: 0 }

expect lifted(breeze, 500, 0) == 50
expect lifted(breeze, 500, 80) == 6
expect lifted(breeze, 7, 0) == 7
expect dropped(Air { carried: 100, capacity: 40, rounding: 0 }, 0, 0) == 30
expect dropped(Air { carried: 100, capacity: 100, rounding: 0 }, 100, 7) == 11

type Veer = Int where -6 <= it <= 6

test "a gust reaches every plot, however it slants" (veer: Veer, gust: u8) {
  var sand = Sand(List.filled(plot_count, 0))
  storm = Storm { strength: 0, supply: 1 << 50, veer }
  blow(
    edit sand,
    storm,
    gust,
    Cells(List.filled(edge_count, false)),
    List.filled(plot_count, Snag {}),
  )
  expect sand.depths.all(depth => depth > 0)
}

test "a west wind brings its supply down each of the 22 lines, and takes what isn't caught" {
  var sand = Sand(List.filled(plot_count, 0))
  storm = Storm { strength: 20, supply: 5 }
  blow(edit sand, storm, 0, Cells(List.filled(edge_count, false)), List.filled(plot_count, Snag {}))
  expect (sand.blown_in, sand.blown_out, sand.on_ground()) == (110, 110, 0)
}

// What one gust books as blown in, when each of its lanes brings 5 litres.
fn booked(veer: Veer, gust: Size) -> Int {
  var sand = Sand(List.filled(plot_count, 0))
  storm = Storm { strength: 20, supply: 5, veer }
  blow(edit sand, storm, gust, Cells(List.filled(edge_count, false)), snags([]))
  sand.blown_in
}

// A slanting wind also comes in over the northern or southern rim.
expect booked(3, 0) == 5 * (22 + 10)
expect booked(3, 1) == 5 * (22 + 11)
expect booked(-2, 0) == 5 * (22 + 8)
expect booked(-2, 2) == 5 * (22 + 7)
expect booked(6, 7) == 5 * (22 + 22)
expect booked(-6, 0) == 5 * (22 + 22)

test "a wind that veers south carries sand to the south-east" {
  var sand =
    Sand(List.filled_by(plot_count, plot => if plot == grid.place_at(2, 5) { 100 } else { 0 }))
  wall =
    List.filled_by(plot_count, plot => Snag { share: if plot % columns == 14 { 100 } else { 0 } })
  blow(
    edit sand,
    Storm { strength: 20, supply: 0, veer: 3 },
    0,
    Cells(List.filled(edge_count, false)),
    wall,
  )
  expect sand.depths[grid.place_at(14, 8)] > 0
}
