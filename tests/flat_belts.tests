// A belt has no collisions exactly when it can be laid flat. These tests judge that in other ways.

import math { pi, tau }
import random { Rng }
import tangents { Belt, Circle, Collision, Point, Pulley, point, thread_belt }
import ./helpers { Motion, clockwise, counterclockwise, moved, opposite }

fn spread(edit rng: Rng) -> F64 { 2.0 * rng.float() - 1.0 }

fn either_way(x: F64, y: F64, radius: F64, edit rng: Rng) -> Pulley {
  if rng.chance(0.5) { clockwise(x, y, radius) } else { counterclockwise(x, y, radius) }
}

// Returns a belt of two to seven drawn pulleys.
fn drawn_belt(edit rng: Rng, draw: fn(edit Rng) -> Pulley) -> Belt {
  loop {
    pulleys = List.filled_by(rng.between(2, 7), _ => draw(edit rng))
    return thread_belt(pulleys) catch :cannot_join(_, _) { continue }
  }
}

fn straddles(a: (Point, Point), b: (Point, Point)) -> Bool {
  (b.1 - b.0).cross(a.0 - b.0) * (b.1 - b.0).cross(a.1 - b.0) < 0.0
}

// Returns the pairs of segments that cross, supposing that none only touches another's interior.
fn plain_crossings(segments: [(Point, Point)]) -> List<Collision> {
  var crossings = List<Collision>()
  for i, a in segments {
    for j, b in segments {
      if i < j and straddles(a, b) and straddles(b, a) { crossings.push(:runs_cross(i, j)) }
    }
  }

  crossings
}

fn ends(belt: Belt) -> List<(Point, Point)> { belt.runs.map(run => (run.from, run.to)) }

// Returns the collisions of a belt that has no pins and no coincidences.
fn plain_collisions(belt: Belt) -> List<Collision> {
  var collisions = List<Collision>()
  circles = belt.pulleys.map(pulley => pulley.circle)
  for i, a in circles {
    for j, b in circles {
      if i < j and (a.center - b.center).length() < a.radius + b.radius - 1e-6 {
        collisions.push(:pulleys_overlap(i, j))
      }
    }
  }

  for i, run in belt.runs {
    for j, given in circles {
      along = run.direction.dot(given.center - run.from).clamp(0, run.length())
      if (run.from + run.direction * along - given.center).length() < given.radius - 1e-6 {
        collisions.push(:run_cuts_pulley(i, j))
      }
    }
  }

  collisions + plain_crossings(ends(belt))
}

test "a belt with no coincidences has the collisions of a plain model" (seed: u64) {
  var rng = random.new(seed)
  for _ in 0..50 {
    belt = drawn_belt(edit rng, (edit draws) => {
      (x, y, radius) = (1e6 * spread(edit draws), 1e6 * spread(edit draws), 3e5 * draws.float())
      either_way(x, y, radius, edit draws)
    })

    expect belt.collisions() == plain_collisions(belt)
  }
}

// On this grid, pulleys touch each other and the runs, and runs lie along each other.
fn grid_pulley(radii: [F64], edit rng: Rng) -> Pulley {
  (x, y) = (F64(rng.between(-2, 2)), F64(rng.between(-1, 1)))
  either_way(x, y, radii[rng.below(radii.size)], edit rng)
}

test "turning and moving a belt changes none of its collisions" (seed: u64, motion: Motion) {
  var rng = random.new(seed)
  for _ in 0..100 {
    belt = drawn_belt(edit rng, (edit draws) => grid_pulley([0.0, 0.0, 0.5, 0.5, 1.0], edit draws))
    expect thread_belt(moved(belt.pulleys, motion)).collisions() == belt.collisions()
  }
}

// Returns the pulleys that bear the belt, each a little smaller. That parts whatever only touches.
fn shrunk(belt: Belt, edit rng: Rng) -> List<Pulley> {
  var smaller = List<Pulley>()
  for at, pulley in belt.pulleys {
    circle = Circle { ..pulley.circle, radius: pulley.circle.radius - 0.01 * rng.float() }
    if belt.wraps[at].angle > 1e-9 { smaller.push(Pulley { ..pulley, circle }) }
  }

  smaller
}

test "a belt on a grid has no collisions exactly when smaller pulleys can part its strands" {
  var rng = random.new(1), flat = 0
  for _ in 0..5000 {
    belt = drawn_belt(edit rng, (edit draws) => grid_pulley([0.5], edit draws))
    circles = belt.pulleys.map(pulley => pulley.circle)
    if circles.any(a => circles.count(b => a == b) > 1) { continue }

    // The model leaves out a pulley that's grazed, so it can't see another run cut that.
    if belt.collisions()
        .any(each => each is :run_cuts_pulley(_, at) and belt.wraps[at].angle <= 1e-9) {
      continue
    }

    var can_part = false
    for _ in 0..40 {
      can_part = can_part or plain_collisions(thread_belt(shrunk(belt, edit rng))).is_empty()
    }

    expect belt.collisions().is_empty() == can_part
    if can_part { flat += 1 }
  }

  expect flat > 500
}

// Whether the belt doubles back along itself at a wrap.
fn is_fold(belt: Belt, at: Size) -> Bool {
  (wrap, before) = (belt.wraps[at], (at - 1).floor_mod(belt.runs.size))
  shorter_run = min(belt.runs[before].length(), belt.runs[at].length())
  wrap.length == 0.0 and wrap.angle.cos() < 0.0 and wrap.angle.sin().abs() * shorter_run <= 1e-6
}

// Whether moving each pin a little can give a polygon that doesn't cross itself.
fn can_part_pins(belt: Belt, tries: Size, edit rng: Rng) -> Bool {
  for _ in 0..tries {
    corners =
      belt.pulleys.map(pin => pin.circle.center + point(spread(edit rng), spread(edit rng)) * 0.06)
    sides = List.filled_by(corners.size, at => (corners[at], corners[(at + 1) % corners.size]))
    if plain_crossings(sides).is_empty() { return true }
  }

  false
}

// Returns the pins with each one's turn chosen so that it has no loop.
fn without_loops(belt: Belt) -> List<Pulley> {
  List.filled_by(belt.pulleys.size, at => {
    pin = belt.pulleys[at]
    if belt.wraps[at].angle <= pi { return pin }
    Pulley { ..pin, turn: opposite(pin.turn) }
  })
}

test "a belt on a grid of pins has no collisions exactly when its strands can be parted" {
  var rng = random.new(2), flat = 0
  for _ in 0..2000 {
    drawn = drawn_belt(edit rng, (edit draws) => grid_pulley([0.0], edit draws))
    belt = thread_belt(without_loops(drawn))
    if belt.collisions().is_empty() {
      flat += 1
      expect can_part_pins(belt, 1_000_000, edit rng)
    } else {
      expect not can_part_pins(belt, 100, edit rng)
    }
  }

  expect 500 < flat < 1500
}

// A closed curve that doesn't cross itself turns exactly once.
test "a nudged belt that has no collisions turns once" (seed: u64, motion: Motion) {
  var rng = random.new(seed)
  for _ in 0..200 {
    nudge = 1e-6 * F64.pow(10, 1.5 * spread(edit rng))
    belt = drawn_belt(edit rng, (edit draws) => {
      var pulley = grid_pulley([0.0, 0.5, 0.5, 1.0], edit draws)
      pulley.circle.center += point(spread(edit draws), spread(edit draws)) * nudge
      Pulley { ..pulley, circle: motion.circle(pulley.circle) }
    })

    if not belt.collisions().is_empty() { continue }
    var turned = 0.0, folds = 0.0
    for at, wrap in belt.wraps {
      sign = if belt.pulleys[at].turn == :clockwise { -1.0 } else { 1.0 }
      if is_fold(belt, at) { folds += 1.0 } else { turned += sign * wrap.angle }
    }

    // A graze has a wrap of 0 however its runs are tilted, and a fold may turn either way.
    expect turned.abs().is_near(tau, pi * folds + 2.0)
  }
}

// The roller is near the top run's start, on the wrap before it or along the run.
test "a roller gives a collision exactly when it keeps its loop, however slight the miss" (
  seed: u64,
  motion: Motion,
) {
  var rng = random.new(seed), loops = 0
  for _ in 0..200 {
    (first, last) = (F64.pow(1000, rng.float()), F64.pow(1000, rng.float()))
    radius = if rng.chance(0.2) { 0.0 } else { F64.pow(1000, rng.float()) / 10.0 }
    orbit = first + radius + 1e-6 * (2.0 * rng.float() - 0.99)
    angle = 3.0 * spread(edit rng) * (1e-6 / orbit).sqrt()
    roller = if rng.chance(0.7) {
      counterclockwise(orbit * angle.sin(), orbit * angle.cos() - first, radius)
    } else {
      counterclockwise(F64.pow(1000, spread(edit rng)), radius + 2e-6 * rng.float(), radius)
    }

    var pulleys: List<Pulley> = [clockwise(0, -first, first), roller, clockwise(5000, -last, last)]
    if rng.chance(0.5) {
      pulleys = [2, 1, 0].map(at => Pulley { ..pulleys[at], turn: opposite(pulleys[at].turn) })
    }

    belt = thread_belt(moved(pulleys, motion))
    has_loop = belt.wraps[1].angle > pi
    expect belt.collisions().is_empty() != has_loop
    if has_loop { loops += 1 }
  }

  expect 20 <= loops <= 180
}

test "a row of idlers that nearly touch a run has a crossing exactly when one keeps its loop" (
  seed: u64,
  motion: Motion,
) {
  var rng = random.new(seed)
  for _ in 0..100 {
    var pulleys: List<Pulley> = [clockwise(5000, -200, 200), clockwise(0, -200, 200)], x = 0.0
    for _ in 0..rng.between(1, 5) {
      x += F64.pow(1000, spread(edit rng))
      radius = if rng.chance(0.3) { 0.0 } else { F64.pow(30, spread(edit rng)) }
      y = 2e-6 * spread(edit rng)
      (above, below) = (counterclockwise(x, y + radius, radius), clockwise(x, y - radius, radius))
      pulleys.push(if rng.chance(0.5) { above } else { below })
    }

    // Idlers that are this close can overlap, which is a collision of another kind.
    belt = thread_belt(moved(pulleys, motion)) catch :cannot_join(_, _) { continue }
    collisions = belt.collisions()
    if belt.wraps[2..].any(wrap => wrap.angle > pi) {
      expect not collisions.is_empty()
    } else {
      expect not collisions.any(each => each is :runs_cross(_, _))
    }
  }
}

test "a belt around a ring of 1,000 pulleys has no collisions, and a star has all of its crossings" {
  set_time_limit(120s)
  (step, expected) = each((1, 0), (499, 498_000))
  pulleys = List.filled_by(1000, at => {
    angle = tau * F64(at * step) / 1000.0
    counterclockwise(1e3 * angle.cos(), 1e3 * angle.sin(), 0.001)
  })

  expect thread_belt(pulleys).collisions().size == expected
}
