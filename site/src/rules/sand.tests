import ./grid { Post, place_at }

test "the account follows sand in, along the ground and out" {
  var sand = Sand(List.filled(plot_count, 10))
  sand.blow_in(7)
  sand.settle(0, -4)
  sand.settle(1, 9)
  sand.blow_out()
  sand.shift(1, 2, 5)
  expect sand.depths[..4] == [6, 14, 15, 10]
  expect (sand.at_start, sand.blown_in, sand.blown_out, sand.on_ground()) == (9680, 7, 2, 9685)
}

test "the crew hauls away the road's three columns and nothing else" {
  var sand = Sand(List.filled_by(plot_count, plot => plot % grid.columns))
  expect sand.on_road() == (38 + 39 + 40) * 22
  sand.clear_road()
  expect sand.on_road() == 0 and sand.hauled_away == (38 + 39 + 40) * 22
  expect sand.depths[place_at(37, 5)] == 37 and sand.depths[place_at(41, 5)] == 41
}

test "an edge's level is between its two sides, and on the rim it's the plot's own" {
  sand = Sand(List.filled_by(plot_count, plot => 100 + plot % grid.columns * 10))
  expect sand.level_at(grid.edge_between(Post { x: 2, y: 3 }, Post { x: 2, y: 4 })) == 115
  expect sand.level_at(grid.edge_between(Post { x: 0, y: 3 }, Post { x: 0, y: 4 })) == 100
}

test "the middle of the sand is nearer to its larger heap" {
  var depths: List<Litres> = List.filled(plot_count, 0)
  (depths[place_at(2, 1)], depths[place_at(10, 7)]) = (300, 100)
  expect Sand(depths).middle_x() == 4.5
}
