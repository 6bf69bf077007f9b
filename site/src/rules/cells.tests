import ./grid { Post, place_at }
import ./shapes { box, line }

fn standing_on(edges: [Edge]) -> List<Bool> {
  var standing = List.filled(edge_count, false)
  for edge in edges { standing[edge] = true }
  standing
}

test "bare ground has no cells and no shelter" {
  cells = Cells(standing_on([]))
  expect cells.count() == 0 and cells.shelter(place_at(5, 5)) == 0
}

test "a closed square shelters only the ground inside it" {
  cells = Cells(standing_on(box(3, 4, 2, 2)))
  expect cells.count() == 1
  expect cells.area_at(place_at(4, 5)) == 4 and cells.shelter(place_at(4, 5)) == 90
  expect cells.shelter(place_at(5, 5)) == 0 and cells.shelter(place_at(3, 3)) == 0
}

test "a cell's shelter falls by its area, at each of the table's steps" {
  areas = [1, 2, 3, 4, 5, 6, 7, 9, 10, 16, 17, 36, 37]
  expect areas.map(area => Cells(standing_on(box(0, 4, area, 1))).shelter(place_at(0, 4)))
    == [100, 96, 90, 90, 75, 75, 60, 60, 35, 35, 12, 12, 4]
}

test "a gap anywhere in the border leaves the cell open" {
  var border = box(3, 4, 2, 2)
  _ = border.remove(each(0..8))
  expect Cells(standing_on(border)).count() == 0
}

test "the map's rim is no border, though a row along it is" {
  expect Cells(standing_on(line(0, 1, 1, 1) + line(1, 0, 1, 1))).count() == 0
  expect Cells(standing_on(box(0, 0, 1, 1))).shelter(0) == 100
}

test "dividing a large cell makes firm ones" {
  whole = Cells(standing_on(box(3, 4, 3, 2)))
  divided = Cells(standing_on(box(3, 4, 3, 2) + line(4, 4, 4, 6)))
  expect not whole.is_firm(place_at(3, 4)) and whole.closed_area() == 6
  expect divided.improved_since(whole).size == 6 and whole.improved_since(divided).is_empty()
  expect divided.area_at(place_at(3, 4)) == 2 and divided.area_at(place_at(5, 5)) == 4
  expect divided.is_firm(place_at(3, 4)) and divided.is_firm(place_at(5, 5))
}

test "a cell inside another is no part of its area, and a stub is no border" {
  stub = line(2, 3, 3, 3)
  cells = Cells(standing_on(box(2, 2, 5, 5) + box(4, 4, 1, 1) + stub))
  expect cells.area_at(place_at(2, 2)) == 24 and cells.area_at(place_at(4, 4)) == 1
  expect not cells.is_border(stub[0]) and box(4, 4, 1, 1).all(edge => cells.is_border(edge))
}

// A plain flood from one plot, which gives none if it gets off the map.
fn flooded_area(standing: [Bool], x: Int, y: Int) -> Int? {
  var reached = Set.of([(x, y)]), waiting: List<(Int, Int)> = [(x, y)]
  while waiting.pop() is some((at_x, at_y)) {
    if place_at(at_x, at_y) == outside { return none }
    beyond = [(at_x, at_y - 1), (at_x, at_y + 1), (at_x - 1, at_y), (at_x + 1, at_y)]
    for side, edge in box(at_x, at_y, 1, 1) {
      if standing[edge] or reached.has(beyond[side]) { continue }
      reached.add(beyond[side])
      waiting.push(beyond[side])
    }
  }

  reached.size
}

type Small = Int where 0 <= it < 4

test "cells match a plain flood" (boxes: List<(Small, Small, Small, Small)>, gaps: List<u8>) {
  var edges = boxes.flat_map(((x, y, width, height)) => box(x, y, width + 1, height + 1))
  for gap in gaps {
    if gap < edges.size { _ = edges.remove(gap) }
  }

  standing = standing_on(edges)
  cells = Cells(standing)
  for y in 0..7 {
    for x in 0..7 {
      expect cells.area_at(place_at(x, y)) == flooded_area(standing, x, y)
    }
  }
}
