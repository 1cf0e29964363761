// Objects that touch, coincide or are parallel. Each drawing is turned and moved first, so that
// this holds only to within rounding.

import tangents { Answer, TangentCircle, Target, circle, line, point, tangent_circles }
import ../solver/triples
import ./helpers { Motion, found }

fn Motion.solve(self, targets: [Target; 3]) -> Answer<TangentCircle> {
  tangent_circles(triples.map(targets, target => @target(target)))
}

fn Motion.radii(self, targets: [Target; 3]) -> List<F64> {
  found(@solve(targets)).map(solution => solution.circle.radius.round_to(4))
}

const floor = line(0, 0, 1, 0)
const ceiling = line(0, 4, 1, 4)

test "three circles that touch each other have Descartes' two solutions" (motion: Motion) {
  (a, b, c) = (circle(0, 0, 1), circle(3, 0, 2), circle(0, 4, 3))
  expect motion.radii([:circle(a), :circle(b), :circle(c)]) == [F64.round_to(6.0 / 23.0, 4), 6.0]
}

test "a point on a line is where the solution touches it" (motion: Motion) {
  for height in [-0.99e-6, 0.0, 0.99e-6] {
    expect motion.radii([:line(floor), :point(point(0, height)), :point(point(3, 1))]) == [5.0]
  }
}

test "a circle between parallel lines has a neighbor on each side" (motion: Motion) {
  expect motion.radii([:line(floor), :line(ceiling), :circle(circle(0, 2, 2))]) == [2.0, 2.0]
  expect motion.radii([:line(floor), :line(ceiling), :line(line(0, 0, 1, 1))]) == [2.0, 2.0]
}

test "points, lines and the given circles aren't solutions" (motion: Motion) {
  (upright, slanted, high) = (line(0, 0, 0, 1), line(1, 1, 2, 2), line(0, 9, 1, 9))
  expect motion.solve([:line(floor), :line(upright), :line(slanted)]) is :no_solution
  expect motion.solve([:line(floor), :line(ceiling), :line(high)]) is :no_solution

  (a, b) = (Target.point(point(5, 0)), Target.point(point(-5, 0)))
  expect motion.solve([:line(floor), a, b]) is :no_solution
  expect motion.solve([:circle(circle(0, 0, 5)), a, b]) is :no_solution
}

test "objects that touch at one point have infinitely many, if the sides allow" (motion: Motion) {
  (small, large) = (circle(0, 1, 1), circle(0, 3, 3))
  expect motion.solve([:line(floor), :circle(small), :circle(large)]) is :infinitely_many
  expect motion.solve([:line(floor), :around(small), :inside(large)]) is :infinitely_many
  expect motion.solve([:line(floor), :inside(small), :around(large)]) is :no_solution
  expect motion.solve([:left_of(floor), :outside(small), :circle(large)]) is :no_solution
}

test "an object that's given twice leaves infinitely many, or none" (motion: Motion) {
  (ring, within, beyond) = (circle(0, 0, 2), Target.point(point(1, 0)), Target.point(point(5, 0)))
  expect motion.solve([within, within, beyond]) is :infinitely_many
  expect motion.solve([:inside(ring), within, :circle(ring)]) is :infinitely_many
  expect motion.solve([:inside(ring), beyond, :circle(ring)]) is :no_solution
  expect motion.solve([:inside(ring), :outside(ring), :line(floor)]) is :no_solution
  expect motion.solve([:line(ceiling), :line(floor), :left_of(floor)]) is :infinitely_many
  expect motion.solve([:line(ceiling), :line(floor), :right_of(floor)]) is :no_solution
}

test "two lines are the same up to the tolerance, and parallel beyond it" (motion: Motion) {
  (near, far, above) = (line(0, 0.9e-6, 1, 0.9e-6), line(0, 1.1e-6, 1, 1.1e-6), point(0, 1))
  expect motion.solve([:left_of(floor), :left_of(near), :point(above)]) is :infinitely_many
  expect motion.solve([:left_of(floor), :left_of(far), :point(above)]) is :no_solution
}

// Fuzzing found this one and the next, which used up all of the solver's digits.
test "two circles that are nearly the same, and nearly touch a third" {
  a = circle(1.341534607923187e-83, -1.341803684461419e-83, 1.000000000023174e-85)
  b = circle(1.3828848981486177e-83, -1.3699133535834482e-83, 4.0000000000520224e-85)
  c = circle(1.3828848981495039e-83, -1.369913353583244e-83, 4e-85)
  answer = tangent_circles([:outside(a), :inside(b), :inside(c)], tolerance: 2.786e-97)
  expect found(answer).size == 2
}

test "three lines that are nearly the same, and meet at one point" {
  a = line(-1, -1, 0.9999999999998457, 0)
  b = line(-1, -1, 1.0000000000011622, 0)
  c = line(-1, -1, 1, 5.907268403314062e-13)
  expect tangent_circles([:line(a), :line(b), :line(c)], tolerance: 2.4e-13) is :no_solution
}

// Survey coordinates are so large that floats round them to about 1e-9.
test "three bearings from one station have no solution" {
  (x, y) = (512_345.678, 5_412_345.678)
  bearings = triples.map([30.0, 30.1, 30.3], degrees => {
    (east, north) = (degrees.to_radians().cos(), degrees.to_radians().sin())
    Target.line(line(x + 100.0 * east, y + 100.0 * north, x + 270.0 * east, y + 270.0 * north))
  })

  expect tangent_circles(bearings) is :no_solution
}

test "there's no speck of a solution where a ramp passes between a ball and the floor" {
  (ball, ramp) = (circle(0, 1, 1), line(0, 1e-7, 1, 0.1))
  solutions = found(tangent_circles([:line(floor), :circle(ball), :line(ramp)]))
  expect solutions[0].circle.radius > 1e-3
}

test "a circle of ordinary size is kept where the objects nearly touch a line at one point" {
  (ball, close) = (circle(0, -1, 1), point(2e-3, 5e-7))
  solutions = found(tangent_circles([:circle(ball), :point(point(0, 0)), :point(close)]))
  expect solutions.map(each => each.circle.radius.round_to(4)) == [4.0]
}

test "a given circle isn't a solution, whether or not a side of it is asked for" {
  (ring, on, near) = (circle(0, 0, 1), point(1, 0), point(-1.0 + each(1.5e-6, -1.5e-6), 0))
  target = each(Target.inside(ring), Target.around(ring), Target.circle(ring))
  expect tangent_circles([target, :point(on), :point(near)]) is :no_solution
}
