// Fits where one run grazes a row of idlers. Threading pulls the belt straight past those, which
// changes its length and its wraps by about the tolerance, on and off along the track.

import tangents { Slot, Track, fit_belt, point }
import ./drives { a, z }
import ./helpers { counterclockwise, found, turned, with_centers }

test "a belt fits as it's drawn, though it's threaded shorter just before an idler leaves it" {
  degrees = each(0..360)
  (first, second) = (counterclockwise(35, 15, 5), counterclockwise(75, 15, 5))
  drawn = [a, first, second, z, counterclockwise(20, -13, 5)]
  pulleys = with_centers(drawn, center => turned(center, degrees))
  top = turned(point(0, 10), degrees)
  for (length, tolerance, reach) in [(262.959263, 1e-6, 1e-4), (262.96, 0.001, 0.01)] {
    for from in [top, -top] {
      track = Track.slot(Slot { from, to: -from })
      placements = found(fit_belt(pulleys, 0, track, length, none, tolerance))
      expect placements.size == 1 and placements[0].center.length() <= reach
    }
  }
}
