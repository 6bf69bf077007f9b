import ./grid { place_at }
import ./shapes
import ./site { Site }
import ./trials { after_a_storm, planted, ramp }
import ./wind

// Drives by the first letters of headings, and doesn't let a slide run.
fn steer(edit crawler: Crawler, edit land: Land, letters: Str) {
  for letter in letters.bytes {
    heading = Heading.all.first_where(it => it.name[0] == letter) else panic("no such heading")
    expect crawler.drive(edit land, heading)
  }
}

test "driving round a square closes a cell, and driving round again costs nothing" {
  var land = ramp(0), crawler = Crawler(Post { x: 3, y: 3 }, 10)
  steer(edit crawler, edit land, "eswn")
  expect land.cells.area_at(place_at(3, 3)) == 1 and crawler.rows_left == 6
  steer(edit crawler, edit land, "senw")
  expect crawler.rows_left == 6
}

test "with no straw it keeps to the rows that stand" {
  var land = ramp(0), crawler = Crawler(Post { x: 3, y: 3 }, 1)
  steer(edit crawler, edit land, "e")
  expect not crawler.drive(edit land, :east)
  expect crawler.drive(edit land, :west)
}

test "it climbs five posts of a steep face, and from the sixth slides to the foot" {
  var land = ramp(400), crawler = Crawler(Post { x: 9, y: 5 }, 99)
  steer(edit crawler, edit land, "eeeee")
  expect crawler.grip == 0 and not crawler.is_sliding
  steer(edit crawler, edit land, "e")
  expect crawler.is_sliding and not crawler.drive(edit land, :north)
  while crawler.is_sliding { crawler.slide(edit land) }
  expect crawler.post == Post { x: 9, y: 5 } and crawler.grip == 0
}

test "sand is steep from 340 mm in a metre, and sheer from 560" {
  expect [339, 340, 559, 560].map(slope => footing.at(ramp(slope), Post { x: 12, y: 5 }))
    == [:gentle, :steep, :steep, :sheer]
}

test "a small cell stops a slide, and a large one doesn't" {
  (side, stops_at, grip) = each((2, 14, full_grip), (3, 9, 0))
  var land = planted(ramp(600), shapes.box(12, 8, side, side))
  var crawler = Crawler(Post { x: 18, y: 5 }, 99)
  steer(edit crawler, edit land, "sss")
  while crawler.is_sliding { crawler.slide(edit land) }
  expect crawler.post == Post { x: stops_at, y: 8 } and crawler.grip == grip
}

test "a slide stops where the straw runs out" {
  var land = ramp(600), crawler = Crawler(Post { x: 18, y: 5 }, 5)
  steer(edit crawler, edit land, "sss")
  while crawler.is_sliding { crawler.slide(edit land) }
  expect crawler.post == Post { x: 16, y: 8 } and crawler.rows_left == 0
}

test "a slide plants loose rows" {
  var land = ramp(600), crawler = Crawler(Post { x: 12, y: 5 }, 99)
  steer(edit crawler, edit land, "sss")
  while crawler.is_sliding { crawler.slide(edit land) }
  expect crawler.post == Post { x: 9, y: 8 } and crawler.rows_left == 93
  expect shapes.line(9, 8, 12, 8).all(edge => land.is_loose(edge))
}

test "it can climb even a sheer face by closing one small square after another" {
  var land = ramp(600), crawler = Crawler(Post { x: 8, y: 5 }, 99)
  steer(edit crawler, edit land, "eswne")
  for _ in 0..8 { steer(edit crawler, edit land, "eswne") }
  expect crawler.post == Post { x: 17, y: 5 } and crawler.grip == full_grip
}

test "a large cell isn't firm" {
  land = planted(ramp(400), shapes.box(12, 4, 3, 3))
  expect footing.at(land, Post { x: 12, y: 4 }) == :steep
}

test "a row that's more than half buried is planted afresh, and a sounder one isn't" {
  row = shapes.line(0, 3, 0, 4)[0]
  var land = ramp(0)
  land.plant(row)
  for gust in 0..100 {
    showing = land.showing(row)
    var driven = copy land, crawler = Crawler(Post { x: 0, y: 3 }, 1)
    steer(edit crawler, edit driven, "s")
    expect (crawler.rows_left, driven.showing(row))
      == if showing < 150 { (0, 300) } else { (1, showing) }
    land.blow(wind.Storm { strength: 20, supply: 20 }, gust)
  }

  expect land.showing(row) == 0
}

test "driving round an undermined square renews its worn rows, and it outlasts the next gust" {
  border = shapes.box(17, 10, 2, 2)
  stormed = after_a_storm(:crescent, border)
  rows = border.sorted_by(edge => -stormed.showing(edge))
  expect rows.map(edge => stormed.showing(edge)) == [993, 990, 975, 972, 787, 785, 611, 607]

  var land = copy stormed, crawler = Crawler(Post { x: 17, y: 10 }, 10)
  steer(edit crawler, edit land, "eesswwnn")
  expect crawler.rows_left == 4
  expect rows.map(edge => land.showing(edge)) == [300, 300, 300, 300, 300, 300, 611, 607]
  land.blow(Site.crescent.storms()[1], 0)
  expect land.cells.area_at(place_at(17, 10)) == 4
}
