import ./crawler { Crawler }
import ./grid { place_at, plot_count }
import ./shapes { box, line }
import ./trials { blown, planted, sheet }

const gale = Storm { strength: 20, supply: 3 }

test "a ridge walks downwind, and grows a steep face in its lee" {
  ridge = Land(List.filled_by(plot_count, plot => max(2400 - (plot % 44 - 12).abs() * 300, 0)))
  line = blown(ridge, gale).sand.depths[place_at(0, 10)..place_at(0, 11)].map(it => Int(it))
  crest = line.find(line.max() else 0) else 0
  expect 15 <= crest <= 19
  expect any x in crest..crest + 6 { line[x] - line[x + 1] > 550 }
}

// What's left in the corner of a square with sides this long, on the windward rim.
fn kept(side: Int) -> Int {
  blown(planted(sheet(400), box(0, 8, side, side)), gale, gusts: 12).sand.depths[place_at(0, 8)]
}

test "the wind strips open ground, and smaller cells keep more" {
  expect kept(1) >= 400 and kept(1) >= kept(2) > kept(3) > kept(5) > kept(0)
}

test "a loose line piles up a ridge and is buried in it, in a wind that cells outlast" {
  (fence, square) = (line(0, 5, 0, 15), box(0, 18, 1, 1))
  var land = planted(sheet(0), fence + square), gust = 0
  while land.is_loose(fence[5]) {
    land.blow(Storm { strength: 20, supply: 20 }, gust)
    gust += 1
    expect gust < 120
  }

  expect land.straw.rows[fence[5]] == :buried
  expect land.sand.level_at(fence[5]) >= 300 and land.sand.depths[place_at(0, 2)] == 0
  expect land.cells.shelter(place_at(0, 18)) == 100
}

test "a loose row catches sand whichever way it runs, and a clean wind takes that like any other" {
  row = each(line(0, 8, 0, 9), line(0, 8, 1, 8))
  drifted = blown(planted(sheet(0), row), Storm { strength: 20, supply: 20 }, gusts: 30)
  expect drifted.is_loose(row[0]) and drifted.showing(row[0]) < 300

  (clean, open_ground) = (Storm { strength: 20, supply: 0 }, Land(drifted.sand.depths))
  depths = [drifted, blown(drifted, clean, gusts: 1), blown(open_ground, clean, gusts: 1)].map(
    land => land.sand.depths[place_at(0, 8)]
  )
  expect depths[0] > depths[1] == depths[2]
}

test "a cell stops sheltering once its border is buried, and planting again mends it" {
  border = box(0, 8, 1, 1)
  var land = planted(sheet(0), border), gust = 0
  while border.all(edge => land.showing(edge) > 0) {
    expect land.cells.shelter(place_at(0, 8)) == 100
    expect land.growth[place_at(0, 8)] == gust and land.growth[place_at(1, 8)] == 0
    land.blow(Storm { strength: 20, supply: 30 }, gust)
    gust += 1
    expect gust < 100
  }

  expect land.cells.shelter(place_at(0, 8)) == 0 and land.growth[place_at(0, 8)] == 0
  expect planted(land, border).cells.shelter(place_at(0, 8)) == 100
}

test "a row blows away when the sand goes from around it" {
  row = line(0, 8, 0, 9)
  land = planted(sheet(1500), row)
  expect land.is_loose(row[0])
  expect blown(land, gale).straw.rows[row[0]] == :blown_away
}

test "a buried row stays down when the sand moves on, until it's planted again" {
  row = line(0, 8, 0, 9)
  buried = blown(planted(sheet(0), row), Storm { strength: 20, supply: 20 }, gusts: 80)
  expect buried.straw.rows[row[0]] == :buried
  uncovered = blown(buried, Storm { strength: 40, supply: 0 }, gusts: 60)
  expect uncovered.sand.level_at(row[0]) == 0 and uncovered.showing(row[0]) == 0
  expect planted(uncovered, row).showing(row[0]) == 300
}

// Flat ground with one row on it, which shows this many millimetres.
fn with_row_showing(row: Edge, showing: Int) -> Land {
  Land { ..planted(sheet(1000), [row]), sand: sheet(1300 - showing).sand }
}

test "crossing a row takes straw just when it's worn either way, and is refused with none" {
  (showing, is_worn) =
    each((1, true), (149, true), (150, false), (650, false), (651, true), (1000, true))
  (row, rows_left) = (line(5, 5, 6, 5)[0], each(0, 1))
  before = with_row_showing(row, showing)
  var land = copy before, driven = Crawler(Post { x: 5, y: 5 }, rows_left)
  has_moved = driven.drive(edit land, :east)
  expect has_moved == (rows_left > 0 or not is_worn)
  if has_moved and is_worn {
    expect driven.rows_left == 0 and land.showing(row) == 300
  } else {
    expect driven.rows_left == rows_left and land == before
  }
}
