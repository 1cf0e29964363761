// A point that lies within the tolerance of all three objects gets no circle.

import math { pi, tau }
import random { Rng }
import tangents { Circle, Direction, Line, Side, Target, circle, line, point, tangent_circles }
import ../solver/triples
import ./helpers { Motion, found, listed }

// These two arcs join at (10, 0), but their centers are in line with a point five tolerances away.
const outer = circle(0, 0, 10)
const inner = circle(1, 0.0000005, 9)
const axis = line(0, 0, 20, 0)

test "a line through the joint of two arcs has the exact drawing's two solutions" {
  solutions = found(tangent_circles([:circle(outer), :circle(inner), :line(axis)], point(0, 9)))
  expect solutions.size == 2
  for at, (y, side) in [(0.9972, Side.left), (-0.9972, Side.right)] {
    expect solutions[at].circle.radius.round_to(4) == 0.9972
    expect solutions[at].circle.center.map(each => each.round_to(4)) == point(-8.9474, y)
    expect solutions[at].sides() == [:inside, :outside, side]
  }
}

test "a circle through the joint of two arcs has the exact drawing's two solutions" {
  solutions = found(tangent_circles([:circle(outer), :circle(inner), :circle(circle(10, 4, 4))]))
  expect solutions.map(each => each.circle.radius.round_to(4)) == [0.1454, 0.1568]
}

test "nothing is inside two arcs and touches a line through their joint" {
  expect tangent_circles([:inside(outer), :inside(inner), :line(axis)]) is :no_solution
}

test "a line that's clear of the joint of two arcs keeps its small circle" {
  beside = Target.line(line(0, 0.1, 20, 0.1))
  solutions = found(tangent_circles([:inside(outer), :inside(circle(1, 0, 9)), beside]))
  expect solutions.size == 1
  expect (solutions[0].circle.center - point(9.9, 0)).length() <= 1e-9
  expect solutions[0].circle.radius.is_near(0.1, 1e-9)
}

// The arcs are two tolerances apart at a height of 0.019.
test "a real circle is only lost while a point is within the tolerance of all three" {
  (height, expected) = each((0.0185, 0), (0.0195, 1))
  beside = Target.line(line(0, height, 20, height))
  expect listed(tangent_circles([:inside(outer), :inside(circle(1, 0, 9)), beside])).size
    == expected
}

// A line or a circle through the origin. It curves toward its normal if its curvature is positive.
data Curve { normal: Direction, curvature: F64 }

fn heading(angle: F64) -> Direction { point(angle.cos(), angle.sin()) }

// Returns the curve after it's been moved by nearly the tolerance, in any direction.
fn Curve.rounded(self, tolerance: F64, edit rng: Rng) -> Target {
  shift = heading(tau * rng.float()) * (0.99 * tolerance)
  if @curvature == 0.0 {
    return :line(Line { from: shift, to: shift + @normal.perpendicular() })
  }

  :circle(Circle { center: shift + @normal / @curvature, radius: 1.0 / @curvature.abs() })
}

// Returns the radii of the exact drawing's solutions. Inverting in the origin makes each curve a
// line, and takes the origin itself out of the drawing.
fn exact_radii(curves: [Curve; 3]) -> List<F64> {
  [a, b, c] = curves
  var radii = List<F64>()
  for (b_side, c_side) in [(1.0, 1.0), (1.0, -1.0), (-1.0, 1.0), (-1.0, -1.0)] {
    (u, v) = (b.normal * b_side - a.normal, c.normal * c_side - a.normal)
    if u.cross(v) == 0.0 { continue }
    (s, t) = (b.curvature * b_side - a.curvature, c.curvature * c_side - a.curvature)
    center = (u.perpendicular() * t - v.perpendicular() * s) / (2.0 * u.cross(v))
    radius = a.normal.dot(center) - a.curvature / 2.0
    radii.push((radius / (center.length_squared() - radius * radius)).abs())
  }

  radii.sorted_by(radius => radius)
}

// Returns three curves, of which the first two may touch. Any one of them may be straight.
fn curves_through_origin(do_touch: Bool, edit rng: Rng) -> [Curve; 3] {
  var curvatures = [0.0, 0.13, -0.21, 0.34, -0.55, 0.89]
  rng.shuffle(edit curvatures)
  (between, slant) = (0.02 * F64.pow(50, rng.float()), 0.02 * F64.pow(50, rng.float()))
  angles = [0.0, if do_touch { 0.0 } else { between }, pi - slant]
  triples.map([0, 1, 2], at => Curve { normal: heading(angles[at]), curvature: curvatures[at] })
}

test "rounding a drawing whose objects share a point changes none of its solutions" (
  seed: u64,
  motion: Motion,
) {
  tolerance = 1e-9
  var rng = random.new(seed)
  for _ in 0..100 {
    curves = curves_through_origin(rng.chance(0.7), edit rng)
    var targets = triples.map(curves, curve => motion.target(curve.rounded(tolerance, edit rng)))
    rng.shuffle(edit targets)

    // Now and then a real solution is itself nearly a point or a line.
    exact = exact_radii(curves)
    if not exact.all(radius => 1e-5 < radius < 1e4) { continue }

    // Rounding changes a nearly straight circle's radius a lot, so this compares curvatures.
    solutions = found(tangent_circles(targets, tolerance: tolerance))
    expect solutions.size == exact.size
    for at, radius in exact {
      expect (1.0 / solutions[at].circle.radius).is_near(1.0 / radius, 1e-3 + 1e-3 / radius)
    }
  }
}

test "rounding a point where two objects cross gives it no circle" (seed: u64, motion: Motion) {
  var rng = random.new(seed)
  for _ in 0..100 {
    [a, b, _] = curves_through_origin(false, edit rng)
    given = Target.point(heading(tau * rng.float()) * 0.99e-6)
    var targets = [a.rounded(1e-6, edit rng), b.rounded(1e-6, edit rng), given]
    rng.shuffle(edit targets)
    expect tangent_circles(triples.map(targets, target => motion.target(target))) is :no_solution
  }
}
