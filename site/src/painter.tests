import test_tabs { BrowserTab, TestColor, css, wait }
import ./aim { color_at, pixel_of, point_at }
import ./pilot { mark, open_game, steer }
import ./rules/diary
import ./rules/footing { Footing }
import ./rules/grid { Post }
import ./rules/job { Job }
import ./rules/sand { Sand }
import ./rules/season { Season }
import ./rules/shapes { patch_of }

with test_tabs

test "the ground shows a sunlit dune, its shadow and a dark road, under a clear sky" {
  tab = open_game()
  ground = css("#ground")
  (back, lee) = (tab.color_at(ground, 520.0, 290.0), tab.color_at(ground, 710.0, 290.0))
  expect back.r > 230 and lee.r < back.r - 50
  expect tab.color_at(ground, 1130.0, 300.0).r < 100
  expect tab.color_at(ground, 600.0, 20.0).a == 0
}

// How green the straw is for its redness, along a metre of the row that runs south from a post.
// Gold is over 0.65, and the red of a loose row is under 0.5.
fn goldness(tab: BrowserTab, x: F64, y: F64) -> F64 {
  colors = [0.1, 0.3, 0.5, 0.7].map(along => color_at(tab, "#straw", x, y + along))
  F64(colors.sum(color => color.g)) / F64(colors.sum(color => color.r))
}

test "a row is red while it's loose, and gold once it closes a cell" {
  tab = open_game(log: "wwwwnnww")
  expect goldness(tab, 6.0, 10.0) < 0.5
  steer(tab, "ssee")
  expect goldness(tab, 6.0, 10.0) > 0.65
}

test "a cell flashes as it's closed, and only for a moment" {
  tab = open_game(log: "wwnnees")
  tab.set_reduced_motion(true)
  wait(200ms)
  expect color_at(tab, "#action", 8.5, 9.5).a == 0
  tab.press("down")
  wait(200ms)
  expect color_at(tab, "#action", 8.5, 9.5).a > 50
  wait(500ms)
  expect color_at(tab, "#action", 8.5, 9.5).a == 0
}

test "backing up wipes the row that it pulls up, and opens the cell that the row closed" {
  tab = open_game(log: "wwwwnnwwssee")
  expect goldness(tab, 6.0, 10.0) > 0.65 and color_at(tab, "#straw", 5.5, 11.0).a > 50
  tab.press("backspace")
  wait(200ms)
  expect goldness(tab, 6.0, 10.0) < 0.5 and color_at(tab, "#straw", 5.5, 11.0).a == 0
}

test "the crawler is drawn where it is, and no longer where it was" {
  tab = open_game(log: "wwww")
  tab.set_reduced_motion(true)
  wait(200ms)
  expect color_at(tab, "#action", 6.3, 11.0).a == 255 and color_at(tab, "#action", 6.3, 15.0).a == 0
  steer(tab, "ssss")
  expect color_at(tab, "#action", 6.3, 11.0).a == 0 and color_at(tab, "#action", 6.3, 15.0).a == 255
}

test "the time lapse draws the straw of the moment, and none on the dune that's left alone" {
  tab = open_game(log: "wwww!.nnwwssee!")
  expect color_at(tab, "#straw", 5.0, 10.0).a > 50
  tab.type("Moment", "40")
  wait(200ms)
  expect color_at(tab, "#straw", 5.0, 10.0).a == 0
  tab.type("Moment", "41")
  wait(200ms)
  expect color_at(tab, "#straw", 5.0, 10.0).a > 50
  tab.click("If left alone")
  wait(200ms)
  expect color_at(tab, "#straw", 5.0, 10.0).a == 0
}

fn marker_at(tab: BrowserTab, post: Post) -> TestColor {
  color_at(tab, "#action", F64(post.x), F64(post.y))
}

test "the markers tell steep posts from sheer ones" {
  tab = open_game(log: "eeeeees")
  tab.set_reduced_motion(true)
  wait(200ms)
  steep = marker_at(tab, Post { x: 18, y: 13 })
  sheer = marker_at(tab, Post { x: 18, y: 15 })
  expect steep.r > 200 and 100 < steep.g < 130 and sheer.r > 160 and sheer.g < 50
}

// Whether the dashed line is drawn near a spot.
fn has_outline_near(tab: BrowserTab, sand: Sand, x: F64, y: F64) -> Bool {
  List
    .filled_by(30, step => x - 0.5 + F64(step) / 30.0)
    .any(at => color_at(tab, "#action", at, y, sand: sand).a > 100)
}

test "the dashed line stays where the dune's foot was at first" {
  tab = open_game(log: "nnnn!")
  tab.set_reduced_motion(true)
  wait(200ms)
  stormed = diary.replay(:crescent, "nnnn!").season.land.sand
  expect has_outline_near(tab, stormed, 11.0, 11.0)
}

test "the keyboard can find out that a far post is sheer, as a mouse can by pointing past it" {
  lee = Post { x: 24, y: 11 }
  tab = open_game()
  tab.set_reduced_motion(true)
  point_at(tab, 31, 11)
  wait(200ms)
  sheer = marker_at(tab, lee)
  expect sheer.r > 160 and sheer.g < 50

  tab.hover("How to play")
  wait(200ms)
  expect marker_at(tab, lee).a == 0
  tab.press("m")
  wait(200ms)
  expect marker_at(tab, lee) == sheer
}

test "M marks posts all over the map by their footing, until it's pressed again" {
  set_time_limit(120s)
  land = diary.replay(:crescent, "").season.land
  posts = List.filled_by(10 * 6, at => Post { x: 1 + at % 10 * 4, y: 1 + at / 10 * 4 })
  tab = open_game()
  tab.set_reduced_motion(true)
  tab.press("m")
  wait(200ms)
  for post in posts {
    color = marker_at(tab, post)
    expect match footing.at(land, post) {
      :firm => false
      :gentle => color.a > 100 and color.r < 120
      :steep => color.r > 200 and 100 < color.g < 130
      :sheer => color.r > 160 and color.g < 50
    }
  }

  expect [Footing.steep, Footing.sheer].all(kind => posts.any(it => footing.at(land, it) == kind))
  tab.press("m")
  wait(200ms)
  expect marker_at(tab, Post { x: 24, y: 11 }).a == 0
}

test "the preview shows the way, the squares to finish and those left out, until it's dropped" {
  set_time_limit(120s)
  tab = open_game(log: "www")
  tab.set_reduced_motion(true)
  mark(tab, (10, 7), (22, 15))
  tab.click("4 m")
  wait(200ms)
  job = Job(diary.replay(:crescent, "www").season, patch_of(10, 7, 22, 15, 4))
  expect job.count(:to_finish) == 1 and job.count(:short_of_grip) == 5
  for (square, fate) in job.squares {
    color = color_at(tab, "#action", F64(square.west) + 2.5, F64(square.north) + 2.5)
    expect color.a > 100 and if fate == :to_finish { color.b > 240 } else { color.b < 50 }
  }

  expect color_at(tab, "#action", 8.5, 11.0).a == 255 and color_at(tab, "#action", 8.5, 13.5).a == 0
  expect color_at(tab, "#action", 22.4, 15.0).a == 255  // This is the latest corner's ring.

  tab.click("Cancel")
  wait(200ms)
  expect color_at(tab, "#action", 8.5, 11.0).a == 0 and color_at(tab, "#action", 20.5, 13.5).a == 0
}

test "every slope is marked while the player marks a patch" {
  tab = open_game()
  tab.set_reduced_motion(true)
  wait(200ms)
  expect color_at(tab, "#action", 24.0, 11.0).a == 0
  tab.press("p")
  wait(200ms)
  sheer = color_at(tab, "#action", 24.0, 11.0)
  expect sheer.r > 160 and sheer.g < 50
}

test "a running job shows the squares that it has yet to finish" {
  set_time_limit(120s)
  tab = open_game()
  tab.set_reduced_motion(true)
  mark(tab, (10, 11), (4, 13))
  tab.click("Go")
  wait(2s)
  expect color_at(tab, "#action", 4.5, 12.5).b > 240 and color_at(tab, "#action", 9.5, 12.5).a == 0
}

test "a steep marker is wide, solid and edged in dark, even at the limit of the marked ground" {
  tab = open_game()
  tab.set_reduced_motion(true)
  wait(200ms)
  expect footing.at(Season(:crescent).land, Post { x: 15, y: 13 }) == :steep
  (x, y) = pixel_of(tab, 15, 13)
  across = List.filled_by(21, step => tab.color_at(css("#action"), x - 10.0 + F64(step), y + 2.0))

  solid = across.filter(color => color.a > 240)
  expect solid.size >= 10 and solid.count(color => color.r < 100) >= 2
}

// How blue the straw is for its redness, along the metre of row that runs east from a post.
fn greyness(tab: BrowserTab, land: Land, x: Int, y: Int) -> F64 {
  colors = [0.3, 0.4, 0.5, 0.6, 0.7].map(along => {
    color_at(tab, "#straw", F64(x) + along, F64(y), sand: land.sand)
  })

  F64(colors.sum(color => color.b)) / F64(colors.sum(color => color.r))
}

test "a worn loose row is grey, and a sound one is red" {
  log = "w".repeat(6) + "e".repeat(18) + "!."
  land = diary.replay(:crescent, log).season.land
  tab = open_game(log: log)
  var kinds = Set<Bool>()
  for x in 4..22 {
    edge = grid.edge_between(Post { x, y: 11 }, Post { x: x + 1, y: 11 })
    if not land.is_loose(edge) { continue }
    kinds.add(land.needs_row(edge))
    if land.needs_row(edge) {
      expect greyness(tab, land, x, 11) > 0.7
    } else {
      expect greyness(tab, land, x, 11) < 0.4
    }
  }

  expect kinds.size == 2
}
