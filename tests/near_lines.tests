// Tangent lines and belts whose circles miss a special case by about the tolerance. The drawings
// are at any scale, and some are so far from the origin that floats can only just place them.

import math { tau }
import random { Rng }
import tangents {
  Belt, Circle, Hand, Point, Pulley, TangentLine, point, tangent_lines, thread_belt,
}
import ./helpers { clockwise, count, counterclockwise, grid_pulleys }

// Where a drawing is put. Its unit is 1e4 to 1e12 tolerances long.
data Frame { origin: Point, x_axis: Point, unit: F64, tolerance: F64 }

fn random_frame(edit rng: Rng) -> Frame {
  tolerance = F64.powi(10, rng.between(-90, 90))
  angle = tau * rng.float()
  reach = if rng.chance(0.3) { 0.9e14 * tolerance } else { 0.0 }
  Frame {
    origin: point(spread(edit rng), spread(edit rng)) * reach,
    x_axis: point(angle.cos(), angle.sin()),
    unit: tolerance * F64.pow(10, 4.0 + 8.0 * rng.float()),
    tolerance,
  }
}

// Returns a number from -1 to 1.
fn spread(edit rng: Rng) -> F64 { 2.0 * rng.float() - 1.0 }

// The circle is in units, and the nudge is in tolerances.
fn Frame.place(self, exact: Circle, nudge: Point) -> Circle {
  center = @origin + (exact.center * @unit + nudge * @tolerance).rotate(@x_axis)
  Circle { center, radius: exact.radius * @unit }
}

// Returns the most by which a line misses a circle, the side that it names, or its contact point.
fn miss(tangent: TangentLine, given: Circle, contact: Point, side: Hand) -> F64 {
  leftward = tangent.direction.cross(contact - given.center)
  height = if side == :left { leftward } else { -leftward }
  off_circle = (contact - given.center).length() - given.radius
  off_line = tangent.direction.cross(contact - tangent.from)
  max((height - given.radius).abs(), max(off_circle.abs(), off_line.abs()))
}

fn expect_touches(tangent: TangentLine, first: Circle, second: Circle, tolerance: F64) {
  expect tangent.direction.length().is_near(1, 1e-14)
  expect tangent.direction.dot(tangent.to - tangent.from) >= 0.0
  expect miss(tangent, first, tangent.from, tangent.sides[0]) <= tolerance
  expect miss(tangent, second, tangent.to, tangent.sides[1]) <= tolerance
}

// Each row has two radii, the distance between their centers at which the circles touch, and the
// number of lines if they're closer than that, touching and farther apart.
const touching_pairs: [(F64, F64, F64, [Int?; 3])] = [
  (1.0, 2.0, 3.0, [2, 3, 4]),
  (3.0, 0.001, 3.001, [2, 3, 4]),
  (3.0, 1.0, 2.0, [0, 1, 2]),
  (2.999, 3.0, 0.001, [0, 1, 2]),
  (2.0, 0.0, 2.0, [0, 1, 2]),
  (0.0, 2.0, 2.0, [0, 1, 2]),
  (2.0, 2.0, 0.0, [2, none, 2]),
  (0.0, 0.0, 0.0, [1, none, 1]),
]

test "circles share one line where they touch within the tolerance, and not beyond" (seed: u64) {
  var rng = random.new(seed)
  for (first_radius, second_radius, between, counts) in touching_pairs {
    frame = random_frame(edit rng)
    first = frame.place(Circle { center: point(0, 0), radius: first_radius }, point(0, 0))
    exact = Circle { center: point(between, 0), radius: second_radius }
    for gap in [-3.0, -1.05, -1.0, -0.95, -0.01, 0.0, 0.5, 0.95, 1.0, 1.05, 3.0] {
      second = frame.place(exact, point(gap, 0))
      answer = tangent_lines(first, second, tolerance: frame.tolerance)

      // At exactly the tolerance, rounding decides.
      if gap.abs() != 1.0 {
        expect count(answer) == counts[if gap < -1.0 { 0 } else if gap < 1.0 { 1 } else { 2 }]
      } else {
        expect [counts[1], counts[if gap < 0.0 { 0 } else { 2 }]].has(count(answer))
      }

      :found(lines) = answer else continue
      for tangent in lines { expect_touches(tangent, first, second, frame.tolerance) }
    }
  }
}

// Returns how much room the grid leaves for a run from one pulley to the next.
fn room(pulleys: [Pulley], at: Size) -> F64 {
  (a, b) = (pulleys[at], pulleys[(at + 1) % pulleys.size])
  other = if a.turn == b.turn { -b.circle.radius } else { b.circle.radius }
  (a.circle.center - b.circle.center).length() - (a.circle.radius + other).abs()
}

fn Frame.nudged(self, exact: [Pulley], nudge: F64, edit rng: Rng) -> List<Pulley> {
  exact.map(pulley => {
    shift = point(spread(edit rng), spread(edit rng)) * nudge
    Pulley { ..pulley, circle: @place(pulley.circle, shift) }
  })
}

fn expect_loop(belt: Belt, pulleys: [Pulley], tolerance: F64) {
  var turned = 0.0
  for at, pulley in pulleys {
    (given, wrap) = (pulley.circle, belt.wraps[at])
    expect_touches(belt.runs[at], given, pulleys[(at + 1) % pulleys.size].circle, tolerance)

    // The runs at a pulley that's grazed may overlap, but only while they're within the tolerance.
    angle = if pulley.turn == :clockwise { -wrap.angle } else { wrap.angle }
    reached = (wrap.from - given.center).rotate(point(angle.cos(), angle.sin()))
    overlap = if wrap.angle == 0.0 { (2.0 * given.radius).sqrt() * tolerance.sqrt() } else { 0.0 }
    expect (reached - (wrap.to - given.center)).length() <= 2.0 * tolerance + overlap

    // A graze counts as its bend, which is large if a run is hardly longer than the tolerance.
    (before, after) =
      (belt.runs[(at - 1).floor_mod(pulleys.size)].direction, belt.runs[at].direction)
    turned += max(wrap.angle, before.cross(after).atan2(before.dot(after)).abs())
  }

  // Any closed curve turns by at least a full turn. A wrap that's just over one is rounded down by
  // the tolerance over its radius, which is at most 2e-4 here. And a belt only closes to within a
  // tolerance at each pulley, which shows in one that's just a few tolerances long.
  shortfall = F64(pulleys.size) * (2e-4 + 4.0 * tolerance / belt.length())
  expect turned >= tau - min(shortfall, tau / 2.0)
}

fn expect_nudged_loops(seed: u64) {
  var rng = random.new(seed), threaded = 0
  for _ in 0..200 {
    (frame, exact) = (random_frame(edit rng), grid_pulleys(rng.between(2, 4), edit rng))
    pulleys = frame.nudged(exact, F64.pow(10, spread(edit rng)), edit rng)
    belt = thread_belt(pulleys, frame.tolerance) catch :cannot_join(from, _) {
      expect room(exact, from) <= 0.0
      continue
    }

    threaded += 1
    expect_loop(belt, pulleys, frame.tolerance)
  }

  // About half of these can be threaded.
  expect threaded >= 40
}

test "a nudged belt is one loop, unless a pair has no room for a run" (seed: u64) {
  expect_nudged_loops(seed)
}

// Fuzzing found this seed, which has a graze at the very limit and far from the origin.
test "rounding doesn't take a straightened run beyond the tolerance" {
  expect_nudged_loops(17062451566776855522)
}

test "a belt that's well within the tolerance of a special case has that case's wraps" (seed: u64) {
  var rng = random.new(seed)
  for _ in 0..200 {
    (frame, exact) = (random_frame(edit rng), grid_pulleys(rng.between(2, 4), edit rng))
    pulleys = frame.nudged(exact, 0.02, edit rng)
    expected = thread_belt(exact) catch :cannot_join(from, to) {
      expect thread_belt(pulleys, frame.tolerance) fails :cannot_join(from, to)
      continue
    }

    belt = thread_belt(pulleys, frame.tolerance)
    for at, wrap in belt.wraps { expect wrap.angle.is_near(expected.wraps[at].angle, 1e-3) }
    expect belt.collisions() == expected.collisions()
  }
}

// The closer two radii are, the farther a nudge moves the point where the pulleys touch.
test "pulleys that touch at nearly one point have the wraps that they would at one" (seed: u64) {
  var rng = random.new(seed)
  for _ in 0..200 {
    exact = List.filled_by(rng.between(3, 6), _ => {
      radius = F64(rng.between(1, 30)) / 10.0
      if rng.chance(0.3) {
        clockwise(0, -radius, radius)
      } else {
        counterclockwise(0, radius, radius)
      }
    })

    expected = thread_belt(exact) catch :cannot_join(from, to) {
      expect exact[from] == exact[to]
      continue
    }

    frame = random_frame(edit rng)
    belt = thread_belt(frame.nudged(exact, 0.2, edit rng), frame.tolerance)
    for at, wrap in belt.wraps { expect wrap.angle.is_near(expected.wraps[at].angle, 1e-3) }
  }
}
