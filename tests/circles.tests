import math { tau }
import random
import tangents { Circle, Line, Side, Target, circle, line, point, tangent_circles }
import ./helpers { count, found, is_near }

const separate: [Target; 3] = [
  :circle(circle(0, 0, 1)),
  :circle(circle(6, 0, 1)),
  :circle(circle(0, 8, 1)),
]

test "three separate circles have eight solutions, each with its own label, smallest first" {
  solutions = found(tangent_circles(separate))
  expect solutions.size == 8 and Set.of(solutions.map(each => each.sides())).size == 8
  expect solutions.map(each => each.circle.radius).is_sorted()
  expect solutions[0].circle == circle(3, 4, 4)
  expect solutions[0].sides() == [:outside, :outside, :outside]
  expect is_near(solutions[0].contacts[1].point, point(5.4, 0.8))
}

test "the circle whose outline is nearest to the hint is first" {
  hint = point(9, 4)
  solutions = found(tangent_circles(separate, hint))
  expect solutions[0].circle == circle(3, 4, 6)
  expect solutions[0].sides() == [:around, :around, :around]
  expect solutions.map(each => each.distance_to(hint)).is_sorted()
}

test "a triangle has an incircle and three excircles" {
  sides: [Target; 3] = [:line(line(0, 0, 4, 0)), :line(line(4, 0, 0, 3)), :line(line(0, 3, 0, 0))]
  solutions = found(tangent_circles(sides))
  expect solutions.map(each => each.circle.radius) == [1.0, 2.0, 3.0, 6.0]
  expect solutions[0].sides() == [:left, :left, :left]
  expect solutions[3].sides() == [:left, :right, :left]
}

test "inside and around are told apart" {
  (big, a, b) = (circle(0, 0, 5), Target.point(point(1, 0)), Target.point(point(0, 2)))
  expect count(tangent_circles([:inside(big), a, b])) == 2
  expect tangent_circles([:around(big), a, b]) is :no_solution
  expect tangent_circles([:outside(big), a, b]) is :no_solution
}

test "circles of radius 0 give one solution, and not eight copies of it" {
  (a, b, c) = (circle(0, 0, 0), circle(6, 0, 0), circle(0, 8, 0))
  expect count(tangent_circles([:circle(a), :circle(b), :circle(c)])) == 1
  solutions = found(tangent_circles([:around(a), :outside(b), :circle(c)]))
  expect solutions[0].sides() == [:around, :outside, :outside]
  expect tangent_circles([:inside(a), :circle(b), :circle(c)]) is :no_solution
}

test "points that are in line within the tolerance have no circle" {
  (start, end) = (Target.point(point(0, 0)), Target.point(point(2, 0)))
  expect tangent_circles([start, :point(point(1, each(0.0, 1e-200, 1e-16, 0.9e-6))), end])
    is :no_solution
  expect count(tangent_circles([start, :point(point(1, 1.1e-6)), end])) == 1

  close = Target.point(point(3e-6, 0))
  expect tangent_circles([start, :point(point(1.5e-6, 0.9e-6)), close]) is :no_solution
  expect count(tangent_circles([start, :point(point(1.5e-6, 1.1e-6)), close])) == 1
}

test "points that are in line have no circle, however unevenly they're spaced" {
  (middle, end) = each((point(0.01, 5e-7), point(1, 0)), (point(1, 1e-7), point(1000, 0)))
  expect tangent_circles([:point(point(0, 0)), :point(middle), :point(end)]) is :no_solution
}

test "an arc that leaves a line by a few tolerances is a solution" {
  targets: [Target; 3] = [:line(line(0, 0, 100, 0)), :point(point(0, 0)), :point(point(100, 0.025))]
  solutions = found(tangent_circles(targets, tolerance: 0.01))
  expect solutions.map(each => each.circle.radius.round()) == [200_000.0]
}

test "an enormous solution that floats can't place doesn't spoil an ordinary one" {
  targets: [Target; 3] = [:line(line(0, 0, 1, 0)), :point(point(0, 50)), :point(point(100, 50.01))]
  expect found(tangent_circles(targets)).map(each => each.circle.radius.round()) == [50.0]
  expect found(tangent_circles(targets, tolerance: 1e-3))[1].circle.radius > 1e10
}

test "any other solution that floats can't place is a failure" {
  only: [Target; 3] = [:point(point(0, 0)), :point(point(500, 1e-4)), :point(point(1000, 0))]
  expect tangent_circles(only) fails :tolerance_too_fine

  nearby: [Target; 3] = [:line(line(0, 0, 1, 0)), :point(point(0, 5)), :point(point(9, 6))]
  expect tangent_circles(nearby, tolerance: 1e-12) fails :tolerance_too_fine
  expect count(tangent_circles(nearby, tolerance: 1e-10)) == 2
}

// The second solution is too large to place. It's some 600 widths away, and then some 2,300.
test "an enormous solution is only left out beyond 1,000 widths" {
  (floor, left) = (Target.line(line(0, 0, 1, 0)), Target.point(point(0, 50)))
  expect tangent_circles(
    [floor, left, :point(point(100, 54))],
    tolerance: 1e-10,
  ) fails :tolerance_too_fine
  expect count(tangent_circles([floor, left, :point(point(100, 52))], tolerance: 1e-10)) == 1
}

fn on_circle(radius: F64, turns: F64) -> Target {
  :point(point((tau * turns).cos(), (tau * turns).sin()) * radius)
}

test "a solution has to differ from a point or a given circle by just the tolerance" {
  (margin, counts) = each((0.9e-6, [0, 0, 0]), (1.5e-6, [1, 2, 2]))
  tiny = [on_circle(margin, 0), on_circle(margin, 1.0 / 3.0), on_circle(margin, 2.0 / 3.0)]
  expect count(tangent_circles(tiny)) == counts[0]

  (ring, outer, inner) = (circle(0, 0, 1), 1.0 + margin, 1.0 - margin)
  expect count(tangent_circles([:around(ring), on_circle(outer, 0), on_circle(outer, 0.5)]))
    == counts[1]
  expect count(tangent_circles([:inside(ring), on_circle(inner, 0), on_circle(inner, 0.5)]))
    == counts[2]
}

test "bad input is refused" {
  (a, b) = (separate[0], separate[1])
  expect tangent_circles([a, b, :point(point(F64.nan(), 0))]) fails :not_finite(2)
  expect tangent_circles([a, :line(line(0, 0, F64.infinity(), 1)), b]) fails :not_finite(1)
  expect tangent_circles([:around(circle(0, 0, -1)), a, b]) fails :negative_radius(0)
  expect tangent_circles([a, :left_of(line(1, 1, 1, 1)), b]) fails :no_direction(1)
  expect tangent_circles(separate, point(F64.nan(), 0)) fails :invalid_hint
  expect tangent_circles(separate, tolerance: 0) fails :invalid_tolerance
  expect tangent_circles(separate, tolerance: 1e-15) fails :tolerance_too_fine
}

// Returns an object that the circle touches at the given angle and on the given side. It's returned
// both with that side asked for, and with any side allowed.
fn plant(solution: Circle, angle: F64, side: Side, share: F64) -> (Target, Target) {
  outward = point(angle.cos(), angle.sin())
  at = solution.center + outward * solution.radius
  (small, large) = (solution.radius * share, solution.radius / share)
  along = outward.perpendicular() * small
  forward = Line { from: at + along, to: at + along * 2.0 }
  backward = Line { from: forward.to, to: forward.from }
  neighbor = Circle { center: at + outward * small * 3.0, radius: small * 3.0 }
  holder = Circle { center: at - outward * large, radius: large }
  held = Circle { center: at - outward * small, radius: small }
  match side {
    :through => (:point(at), :point(at))
    :left => (:left_of(forward), :line(forward))
    :right => (:right_of(backward), :line(backward))
    :outside => (:outside(neighbor), :circle(neighbor))
    :inside => (:inside(holder), :circle(holder))
    :around => (:around(held), :circle(held))
  }
}

test "a planted circle is found, with every label and at any scale" {
  sides = [each(Side.all), each(Side.all), each(Side.all)]
  var rng = random.new(u64(36 * Int(sides[0]) + 6 * Int(sides[1]) + Int(sides[2])))
  for exponent in -90..=100 by 10 {
    scale = F64.powi(10, exponent)
    planted = circle(rng.normal() * scale, rng.normal() * scale, (0.1 + rng.float()) * scale)
    [a, b, c] = List.filled_by(3, at => {
      plant(planted, (F64(at) + 0.9 * rng.float()) * tau / 3.0, sides[at], 0.05 + 0.9 * rng.float())
    }) else panic("three were planted")

    for targets in [[a.0, b.0, c.0], [a.1, b.1, c.1]] {
      hint = planted.center + point(planted.radius, 0)
      nearest = found(tangent_circles(targets, hint, 1e-8 * scale))[0]
      expect nearest.sides() == sides
      expect is_near(nearest.circle.center / scale, planted.center / scale)
      expect nearest.circle.radius.is_near(planted.radius, 1e-9 * scale)
    }
  }
}

// From there, every distance rounds to the same float, so the order would be arbitrary.
test "a hint that's too far away to measure from is refused" {
  nearest = found(tangent_circles(separate, point(0, -1e7)))[0].circle
  expect (nearest.center.y - nearest.radius).round_to(2) == -2.32
  expect tangent_circles(separate, point(0, each(-1e20, -1e200))) fails :tolerance_too_fine
}
