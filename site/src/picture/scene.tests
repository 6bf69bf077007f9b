import ../rules/season { Season }

test "flat ground is drawn to scale, and deeper sand higher up" {
  spot = Point { x: 10.0, y: 5.0 }
  bare = project(Sand(List.filled(grid.plot_count, 0)), spot)
  deep = project(Sand(List.filled(grid.plot_count, 1000)), spot)
  expect bare.x == 300.0 and bare.y.is_near(204.0, 0.01) and deep.y.is_near(184.2, 0.01)
}

test "pointing at where a post is drawn picks that post" {
  sand = Season(:wall).land.sand
  for y in 0..=lines {
    for x in 0..=grid.last_post_x {
      expect post_near(sand, project(sand, spot_of(Post { x, y }))) == Post { x, y }
    }
  }
}
