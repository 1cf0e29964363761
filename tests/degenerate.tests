// A point and a straight line aren't solutions. Moving the objects a little turns either into a
// true circle, which should count only if they've moved by more than the tolerance.

import random { Rng }
import tangents { Circle, Line, Point, TangentCircle, Target, circle, line, point, tangent_circles }
import ../solver/triples
import ./helpers { Motion, listed }

fn either_sign(size: F64, edit rng: Rng) -> F64 {
  if rng.chance(0.5) { size } else { -size }
}

// Returns a line or a circle that passes through a point at an angle.
fn passing(at: Point, angle: F64, edit rng: Rng) -> Target {
  (along, radius) = (point(angle.cos(), angle.sin()), either_sign(1.0 + rng.float(), edit rng))
  if rng.chance(0.5) {
    return :line(Line { from: at + along, to: at + along * 2.0 })
  }

  :circle(Circle { center: at + along.perpendicular() * radius, radius: radius.abs() })
}

fn expect_specks_beyond_tolerance(seed: u64, motion: Motion) {
  var rng = random.new(seed)
  origin = point(0, 0)
  rising = passing(origin, 0.01 * F64.pow(40, rng.float()), edit rng)
  falling = passing(origin, -0.01 * F64.pow(40, rng.float()), edit rng)

  // A point halfway to the third object is within the tolerance until that misses by about two.
  var others = List<List<TangentCircle>>()
  for miss in [
    0.0, 1e-9, 0.1e-6, -0.9e-6, 0.9e-6, -1.2e-6, 1.2e-6, -1.9e-6, 1.9e-6, -2.2e-6, 2.2e-6,
  ] {
    var same_draws = copy rng
    var targets = [rising, falling, passing(point(0, miss), 0, edit same_draws)]
    same_draws.shuffle(edit targets)
    solutions = listed(tangent_circles(triples.map(targets, target => motion.target(target))))
    elsewhere = solutions.filter(each => {
      each.contacts.any(contact => (contact.point - motion.point(origin)).length() > 2e-3)
    })

    expect (elsewhere.size < solutions.size) == (miss.abs() > 2e-6)
    others.push(elsewhere)
  }

  // The other solutions stay, unless one of them is itself nearly a point or a line.
  if others.all(solutions => solutions.all(each => 1e-5 < each.circle.radius < 1e3)) {
    expect others.all(solutions => solutions.size == others[0].size)
  }
}

test "a speck counts only if the objects miss a common point by more than the tolerance" (
  seed: u64,
  motion: Motion,
) {
  expect_specks_beyond_tolerance(seed, motion)
}

// Fuzzing found these seeds.
test "that also holds if the objects nearly share a second point, or a tangent" (motion: Motion) {
  for seed in [u64(3560666409458362038), 1002134633034940721] {
    expect_specks_beyond_tolerance(seed, motion)
  }
}

// Returns a circle that's level at (x, y). It lies above that point if its radius is positive.
fn resting(x: F64, y: F64, radius: F64) -> Target {
  if radius == 0.0 { :point(point(x, y)) } else { :circle(circle(x, y + radius, radius.abs())) }
}

fn level(y: F64) -> Target { :line(line(0, y, 1, y)) }

fn small_radius(edit rng: Rng) -> F64 {
  if rng.chance(0.3) { 0.0 } else { either_sign(0.1 + 0.1 * rng.float(), edit rng) }
}

// Returns each way that three objects can touch the x axis or be parallel to it, with one of them
// moved by `miss`. With each is the radius of the circle that the axis bends into.
fn along_axis(miss: F64, edit rng: Rng) -> List<([Target; 3], F64)> {
  (before, after) = (F64.pow(100, rng.float()), F64.pow(100, rng.float()))
  (radius, height) = (small_radius(edit rng), either_sign(1.0 + rng.float(), edit rng))
  between = either_sign(0.3 + 0.2 * rng.float(), edit rng)
  first = resting(-before, 0, small_radius(edit rng))
  last = resting(after, 0, small_radius(edit rng))
  (middle, lifted) = (resting(0, 0, radius), resting(0, miss, radius))
  shifted = resting(miss, 0, radius + between)
  [
    ([first, lifted, last], before * after / (2.0 * miss)),
    ([middle, shifted, last], between * after / (2.0 * miss)),
    ([level(0), lifted, last], after * after / (2.0 * miss)),
    ([level(height), lifted, last], 2.0 * height * (after / miss).powi(2)),
    ([level(height), middle, shifted], 2.0 * height * (between / miss).powi(2)),
  ]
}

test "a nearly straight circle counts exactly when no line is within the tolerance" (
  seed: u64,
  motion: Motion,
) {
  tolerance = 1e-3  // This is coarse, so that floats can place even the flattest of these circles.
  var rng = random.new(seed)
  (origin, ahead) = (motion.point(point(0, 0)), motion.point(point(1, 0)))
  for tolerances in [1e-9, 0.01, 0.5, 0.9, 1.1, 2.0, 3.0] {
    for (targets, radius) in along_axis(either_sign(tolerances * tolerance, edit rng), edit rng) {
      var moved = triples.map(targets, target => motion.target(target))
      rng.shuffle(edit moved)

      // A parallel line is touched far away, but the other contacts are on the axis.
      flat = listed(tangent_circles(moved, tolerance: tolerance)).count(each => {
        each.circle.radius > radius.abs() / 2.0 and each.contacts.all(contact => {
          height = (ahead - origin).cross(contact.point - origin)
          contact.side is :left | :right or height.abs() < 5.0 * tolerance
        })
      })

      expect flat == if tolerances < 1.0 { 0 } else { 1 }
    }
  }
}
