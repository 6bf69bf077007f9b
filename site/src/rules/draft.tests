import random
import ./shapes
import ./site { Site }
import ./trials

test "a draft's moves are those that the real crawler makes without a slide" {
  set_time_limit(120s)

  // The storm leaves sound, worn and lost rows, and cells both whole and broken.
  site = each(Site.crescent, Site.wall)
  stormed = trials.after_a_storm(site, shapes.squares(10, 0, 16, 8, each(1, 2, 3)))
  var dice = random.new(1), refusals = 0, recoveries = 0
  for round in 0..12 {
    var land = copy stormed, crawler = Crawler(Post { x: 12 + round, y: round }, 10 + 4 * round)
    var draft = Draft(land, crawler)
    var trip = copy draft.start
    for _ in 0..150 {
      heading = Heading.all[dice.below(4)]
      var (moved, planted) = (copy crawler, copy land)
      is_allowed = moved.drive(edit planted, heading) and not moved.is_sliding
      longer = draft.drive(trip, heading)
      expect (longer is not none) == is_allowed
      trip = longer else {
        refusals += 1
        continue
      }

      if moved.grip > crawler.grip { recoveries += 1 }
      (crawler, land) = (moved, planted)
      expect (trip.post, trip.grip) == (crawler.post, crawler.grip)
      expect draft.rows_left - trip.planted.size == crawler.rows_left
      if dice.below(10) == 0 {
        draft.keep(trip)
        trip = copy draft.start
      }
    }
  }

  expect refusals > 0 and recoveries > 0
}
