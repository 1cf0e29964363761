// Fits where one run grazes a row of idlers. Threading pulls the belt straight past those, which
// changes its length and its wraps by about the tolerance, on and off along the track.

import math { pi, tau }
import random { Rng }
import tangents { Arm, Pulley, Slot, Track, arm, fit_belt, point, slot, thread_belt }
import ./drives { Setup, a, on, z }
import ./helpers { Motion, clockwise, count, counterclockwise, found, turned, with_centers }

// Each drawn track passes through the moving pulley's center after this much travel.
const drawn_travel = 4.0

// The idlers graze the upper run from either side, and one more presses on the lower run.
fn flat_row(edit rng: Rng) -> List<Pulley> {
  loop {
    var pulleys: List<Pulley> = [a]
    for x in List.filled_by(rng.between(2, 4), _ => rng.between(1, 99)).sorted() {
      radius = F64(rng.below(7))
      above = counterclockwise(F64(x), 10.0 + radius, radius)
      pulleys.push(if rng.chance(0.5) { above } else { clockwise(F64(x), 10.0 - radius, radius) })
    }

    pulleys.extend([z, counterclockwise(F64(rng.between(10, 90)), F64(rng.between(-15, -11)), 5)])
    belt = thread_belt(pulleys) catch _ { continue }
    if belt.collisions().is_empty() { return pulleys }
  }
}

fn needing_drawn_wraps(pulleys: [Pulley]) -> List<Pulley> {
  wraps = thread_belt(pulleys).wraps
  List.filled_by(pulleys.size, at => Pulley { ..pulleys[at], least_wrap: wraps[at].angle })
}

// Turns a drawing, may round it, and gives the pulley at some position a track through its center.
fn on_drawn_track(row: [Pulley], position: Size, edit rng: Rng) -> Setup {
  (degrees, is_rounded) = (rng.below(360), rng.chance(0.5))
  listed = List.filled_by(row.size, at => row[(at + position + row.size - 1) % row.size])
  pulleys = with_centers(listed, center => {
    turned(center, degrees).map(each => if is_rounded { each.round_to(7) } else { each })
  })

  angle = F64(degrees).to_radians()
    + (if rng.chance(0.7) { F64(rng.below(4)) * pi / 2.0 } else { rng.float() * tau })
  (center, way) = (pulleys[1].circle.center, point(angle.cos(), angle.sin()))
  if rng.chance(0.5) {
    reach = way * drawn_travel
    return on(pulleys, :slot(Slot { from: center - reach, to: center + reach }))
  }

  length = F64(rng.between(4, 40))
  (pivot, swing) = (center - way * length, drawn_travel / length)
  on(pulleys, :arm(Arm { pivot, length, start: angle - swing, sweep: 2.0 * swing }))
}

// Returns what's wrong with the answer for a length that the belt has as it's drawn.
fn fault_as_drawn(setup: Setup, length: F64) -> Text? {
  misses = match setup.fit(length) {
    :infinitely_many => return none
    :no_solution => return "nothing fits"
    :found(list) => list.map(each => (each.travel - drawn_travel).abs())
  }

  // Where the length is flat, a place that's some way off can stand for the drawn one.
  if not misses.any(miss => miss < 2.0) { return "the drawn place is missing" }
  if misses.count(miss => miss < 1e-4) > 1 { return "the drawn place is listed twice" }
  none
}

test "a belt fits as it's drawn, though it's threaded shorter just before an idler leaves it" {
  degrees = each(0..360)
  (first, second) = (counterclockwise(35, 15, 5), counterclockwise(75, 15, 5))
  drawn = [a, first, second, z, counterclockwise(20, -13, 5)]
  pulleys = with_centers(drawn, center => turned(center, degrees))
  top = turned(point(0, 10), degrees)
  for (length, tolerance, reach) in [(262.959263, 1e-6, 1e-4), (262.96, 0.001, 0.01)] {
    for from in [top, -top] {
      track = Track.slot(Slot { from, to: -from })
      placements = found(fit_belt(pulleys, 0, track, length, none, tolerance))
      expect placements.size == 1 and placements[0].center.length() <= reach
    }
  }
}

test "a flat belt fits its own length, on any track through any pulley's center" (seed: u64) {
  var rng = random.new(seed)
  row = flat_row(edit rng)
  for position in 0..row.size {
    setup = on_drawn_track(row, position, edit rng)
    own = thread_belt(setup.pulleys).length()
    for miss in [-0.99e-6, 0.0, 0.99e-6] { expect fault_as_drawn(setup, own + miss) == none }

    ends = setup.ends().map(end => end.belt.length())
    expect ends[0] - 1e-6 <= own <= ends[1] + 1e-6
    expect setup.fit(ends[0] - 1.001e-6) is :no_solution
    expect setup.fit(ends[1] + 1.001e-6) is :no_solution
  }
}

test "a least wrap adds no placement where threading tilts the run beside it" {
  pulleys = [
    a,
    counterclockwise(29.9130376, 30.4993473, 5),
    clockwise(43.202298, 25.662452, 5),
    clockwise(78.1867547, 45.2861059, 2),
    Pulley { ..clockwise(90.6307787, 42.2618262, 10), least_wrap: each(0.0, pi) },
  ]

  placements = found(fit_belt(pulleys, 2, arm(41.0892067, 30.193991, 5, 4.5, 1), 262.831853))
  expect placements.map(one => one.travel.round_to(4)) == [3.2436]
  expect placements[0].center.map(number => number.round_to(4)) == point(43.2023, 25.6625)
}

test "least wraps that are met all along a track neither add a placement nor take one" (seed: u64) {
  var rng = random.new(seed)
  for _ in 0..16 {
    row = needing_drawn_wraps(flat_row(edit rng))
    idler = 1 + rng.below(row.size - 3)

    // Only the moving pulley's wrap changes, and its neighbors'.
    var setup = on_drawn_track(row, idler, edit rng).needing(0, 0).needing(1, 0).needing(2, 0)
    setup.allow_collisions = rng.chance(0.5)
    own = thread_belt(setup.pulleys).length()
    expect count(setup.fit(own)) == count(setup.plain().fit(own))
  }
}

test "a belt that needs every wrap that it's drawn with fits there once" (seed: u64) {
  var rng = random.new(seed)
  row = flat_row(edit rng)
  for position in 0..row.size {
    var setup = on_drawn_track(row, position, edit rng)
    setup.pulleys = needing_drawn_wraps(setup.pulleys)
    setup.allow_collisions = rng.chance(0.5)
    own = thread_belt(setup.pulleys).length()
    expect fault_as_drawn(setup, own + (rng.float() - 0.5) * 1.98e-6) == none
  }
}

test "a least wrap doesn't split a fit where a pin's loop comes with a step in the length" (
  motion: Motion,
) {
  (pin, idler) = (counterclockwise(16, 10, 0), counterclockwise(88, 13, 3))
  pulleys = needing_drawn_wraps([counterclockwise(72, -14, 5), a, pin, idler, z])
  setup = on(pulleys, slot(0, -7, 0, 7)).needing(4, 0).moved(motion)
  own = thread_belt(pulleys).length()
  expect count(fit_belt(setup.pulleys, 1, setup.track, own, none, 0.01, true)) == 1
}
