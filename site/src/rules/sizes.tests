// The proofs compare cells of different sizes over one gust. These compare them over the sites'
// real storms, and show where the smaller ones stop being better.
import ./grid { place_at }
import ./season { gusts_per_storm }
import ./shapes { squares }
import ./site { Site }
import ./trials { blown, fresh, is_whole, on_square, planted }

test "until a row is lost, a patch never loses more in smaller squares, after any gust" {
  set_time_limit(120s)
  (site, y) = (each(Site.crescent, Site.sisters, Site.wall), each(3, 9, 15))
  var times_better = 0
  for x in 8..32 by 4 {
    var lands =
      [1, 2, 4].map(side => planted(fresh(site), squares(x, y, 4, 4, side))) + [fresh(site)]
    at_start = on_square(lands[0], x, y, 4)
    for storm in site.storms()[..2] {
      for gust in 0..gusts_per_storm {
        for edit land in lands { land.blow(storm, gust) }
        lands.retain(is_whole)

        // A patch in the lee gains sand, and which size gains most there is no matter of
        // protection.
        losses = lands.map(land => max(at_start - on_square(land, x, y, 4), 0))
        expect losses == losses.sorted()
        if losses.size == 4 and losses[0] < losses[1] < losses[2] < losses[3] { times_better += 1 }
      }
    }
  }

  expect times_better > 0
}

// The proof needs the same shelter upwind, which a cell's own plots seldom have.
test "in a gust, no plot of a patch loses more in smaller squares, by wind and slumping together" {
  set_time_limit(120s)
  (site, y) = (each(Site.crescent, Site.sisters, Site.wall), each(3, 9, 15))
  for x in 8..32 by 4 {
    stitched = [1, 2, 4].map(side => planted(fresh(site), squares(x, y, 4, 4, side)))
    for storm in site.storms() {
      lands = stitched.map(land => land.after_gust(storm, 0))
      for at in 0..16 {
        plot = place_at(x + at % 4, y + at / 4)
        losses = lands.map(land => max(stitched[0].sand.depths[plot] - land.sand.depths[plot], 0))
        expect losses == losses.sorted()
      }
    }
  }
}

// What reaches the road in a whole season, if these rows are planted first and never mended.
fn reaches_road(site: Site, edges: [grid.Edge]) -> Int {
  var land = planted(fresh(site), edges)
  for storm in site.storms() {
    land = blown(land, storm)
    land.clear_road()
  }

  land.sand.hauled_away
}

test "over a season, a site that's covered in smaller squares lets less reach the road" {
  set_time_limit(120s)
  site = each(Site.crescent, Site.sisters, Site.wall)
  litres = [1, 2, 3, 4, 6].map(side => reaches_road(site, squares(0, 0, 36, 22, side)))
  expect litres[0] < litres[1] < litres[2] < litres[3] < litres[4] < reaches_road(site, [])
}

// The rule is about cells while their borders stand, and this is why.
test "once rows are lost, a patch can end up losing more in smaller squares" {
  (side, lost) = each((1, 268), (2, 90))
  var land = planted(fresh(:crescent), squares(22, 7, 4, 4, side))
  at_start = on_square(land, 22, 7, 4)
  for storm in Site.crescent.storms()[..2] { land = blown(land, storm) }

  expect at_start - on_square(land, 22, 7, 4) == lost and land.cells.count() == 0
}
