// A wrap of 0 and a full turn end at the same point, so walking a belt can't tell them apart. These
// tests work out a belt's length in ways that don't use its own angles.

import math { pi, tau }
import random { Rng }
import tangents { Circle, Pulley, TangentLine, Turn, circle, point, thread_belt }
import ./helpers { Motion, clockwise, counterclockwise, grid_pulleys, moved, opposite }

test "two pulleys match the handbook's formula, from far apart down to touching" (motion: Motion) {
  for (large, small) in [(3.0, 0.0), (3.0, 1.0), (2.0, 2.0), (50.0, 0.01)] {
    for gap in [-0.9e-6, 0.0, 0.9e-6, 1.1e-6, 1e-5, 1e-2, 1.0, 100.0] {
      for (first, second) in [
        (Turn.clockwise, Turn.clockwise),
        (:clockwise, :counterclockwise),
        (:counterclockwise, :clockwise),
        (:counterclockwise, :counterclockwise),
      ] {
        needed = if first == second { large - small } else { large + small }
        if needed == 0.0 and gap < 1e-5 { continue }

        between = if gap < 1e-6 { needed } else { needed + gap }
        slope = F64.asin(needed / between)
        angles = [
          pi + 2.0 * slope,
          if first == second { pi - 2.0 * slope } else { pi + 2.0 * slope },
        ]
        pulleys = [
          Pulley { circle: circle(0, 0, large), turn: first },
          Pulley { circle: circle(needed + gap, 0, small), turn: second },
        ]

        belt = thread_belt(moved(pulleys, motion))
        expect belt.wraps[0].angle.is_near(angles[0], 1e-7)
        expect belt.wraps[1].angle.is_near(angles[1], 1e-7)
        expected = 2.0 * between * slope.cos() + large * angles[0] + small * angles[1]
        expect belt.length().is_near(expected, 1e-7)
      }
    }
  }
}

// Returns the pulleys that a rubber band around them all would touch, counterclockwise, with the
// band's length. By Cauchy's formula, that's the integral of how far they reach in each direction.
fn rubber_band(circles: [Circle]) -> (List<Pulley>, F64) {
  steps = 4096
  var touched = List<Circle>(), length = 0.0
  for step in 0..steps {
    angle = tau * (F64(step) + 0.5) / F64(steps)
    outward = point(angle.cos(), angle.sin())
    farthest =
      circles.max_by(each => each.center.dot(outward) + each.radius) else panic("no circles")
    length += (farthest.center.dot(outward) + farthest.radius) * tau / F64(steps)
    if touched.last() != farthest { touched.push(farthest) }
  }

  if touched.first() == touched.last() { _ = touched.pop() }
  (touched.map(each => Pulley { circle: each, turn: :counterclockwise }), length)
}

test "a belt around the outside of its pulleys is as long as a rubber band" (
  seed: u64,
  motion: Motion,
) {
  var rng = random.new(seed)
  (pulleys, length) = rubber_band(grid_pulleys(6, edit rng).map(pulley => pulley.circle))
  if pulleys.size < 2 { return }

  belt = thread_belt(moved(pulleys, motion))
  expect belt.length().is_near(length, 1e-4)
  expect belt.wraps.sum(wrap => wrap.angle).is_near(tau, 1e-9)
}

// Returns pulleys from the grid that can be threaded.
fn grid_belt(edit rng: Rng) -> List<Pulley> {
  loop {
    pulleys = grid_pulleys(rng.between(2, 5), edit rng)
    _ = thread_belt(pulleys) catch :cannot_join(_, _) { continue }
    return pulleys
  }
}

// Returns an idler on either side of a run, which misses it or presses on it by up to the
// tolerance.
fn idler_against(run: TangentLine, along: F64, radius: F64, edit rng: Rng) -> Pulley {
  miss = 0.99e-6 * (2.0 * rng.float() - 1.0)
  turn: Turn = if rng.chance(0.5) { :clockwise } else { :counterclockwise }
  leftward = if turn == :clockwise { -(radius + miss) } else { radius + miss }
  center = run.from + point(along, leftward).rotate(run.direction)
  Pulley { circle: Circle { center, radius }, turn }
}

test "putting an idler against a run, on either side, doesn't change the belt" (
  seed: u64,
  motion: Motion,
) {
  var rng = random.new(seed)
  for _ in 0..50 {
    var pulleys = moved(grid_belt(edit rng), motion)
    belt = thread_belt(pulleys)
    at = rng.below(pulleys.size)
    run = belt.runs[at]
    if run.length() == 0.0 { continue }

    along = run.length() * (0.02 + 0.96 * rng.float())
    pulleys.insert(at + 1, idler_against(run, along, 0.1 * rng.float(), edit rng))

    with_idler = thread_belt(pulleys)
    expect with_idler.wraps[at + 1].angle.is_near(0, 1e-3)
    expect with_idler.length().is_near(belt.length(), 1e-6)
  }
}

test "a row of idlers along a run doesn't change the belt, whatever their sizes and spacing" (
  seed: u64,
  motion: Motion,
) {
  var rng = random.new(seed), threaded = 0
  for _ in 0..100 {
    (first, last) = (F64.pow(1000, rng.float()), F64.pow(1000, rng.float()))
    var pulleys = moved([clockwise(9000, 0, last), clockwise(0, 0, first)], motion), along = 0.0
    belt = thread_belt(pulleys)
    for _ in 0..rng.between(1, 6) {
      along += F64.pow(10, -4.0 + 7.0 * rng.float())
      pulleys.push(idler_against(belt.runs[1], along, F64.pow(100, rng.float()) / 10.0, edit rng))
    }

    // Two idlers that press from opposite sides may overlap by more than the tolerance.
    with_idlers = thread_belt(pulleys) catch :cannot_join(2.., 3..) { continue }
    threaded += 1
    expect with_idlers.length().is_near(belt.length(), 1e-6)
    expect not with_idlers.collisions().any(each => each is :runs_cross(_, _))
  }

  expect threaded >= 80
}

test "a roller that nips the belt just beyond either end of a run doesn't change its length" (
  seed: u64,
  motion: Motion,
) {
  var rng = random.new(seed)
  (large, small) = (F64.pow(1000, rng.float()), F64.pow(100, rng.float()))
  var pulleys: List<Pulley> = [clockwise(0, 0, large), clockwise(5000, 0, large)]

  // This far along, the pulley has curved away from the roller by up to half the tolerance.
  beyond = (1e-6 * (large + small)).sqrt() * rng.float()
  x = if rng.chance(0.5) { -beyond } else { 5000.0 + beyond }
  pulleys.insert(1, counterclockwise(x, large + small + 0.9e-6 * (rng.float() - 0.5), small))
  belt = thread_belt(moved(pulleys, motion))
  expect belt.length().is_near(10_000.0 + large * tau, 1e-6)
  expect belt.collisions() == []
}

test "a belt has the same wraps when it's threaded backward, from another pulley" (
  seed: u64,
  motion: Motion,
) {
  var rng = random.new(seed)
  for _ in 0..50 {
    pulleys = grid_belt(edit rng)
    (size, start) = (pulleys.size, rng.below(pulleys.size))
    order = List.filled_by(size, at => (start - at).floor_mod(size))
    backward = order.map(at => Pulley { ..pulleys[at], turn: opposite(pulleys[at].turn) })

    (belt, other) = (thread_belt(pulleys), thread_belt(moved(backward, motion)))
    expect other.length().is_near(belt.length(), 1e-9)
    for at, original in order {
      expect other.wraps[at].angle.is_near(belt.wraps[original].angle, 1e-9)
    }
  }
}
