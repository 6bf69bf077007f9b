import ./grid { place_at }

test "a dune is highest at its summit, and its horns are downwind of that" {
  sand = depths([Dune { x: 20.5, y: 10.5, height: 3.0, back: 10.0, half_width: 8.0, horns: 8.0 }])
  expect sand[place_at(20, 10)] == 3000 and sand.max() == 3000
  expect sand[place_at(21, 10)] == 3000 - repose
  expect sand[place_at(26, 10)] == 0 and sand[place_at(26, 3)] > 0 and sand[place_at(26, 17)] > 0
}
