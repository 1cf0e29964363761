// A point that lies within the tolerance of all three objects gets no circle.

import tangents { Side, Target, circle, line, point, tangent_circles }
import ./helpers { found }

// These two arcs join at (10, 0), but their centers are in line with a point five tolerances away.
const outer = circle(0, 0, 10)
const inner = circle(1, 0.0000005, 9)
const axis = line(0, 0, 20, 0)

test "a line through the joint of two arcs has the exact drawing's two solutions" {
  solutions = found(tangent_circles([:circle(outer), :circle(inner), :line(axis)], point(0, 9)))
  expect solutions.size == 2
  for at, (y, side) in [(0.9972, Side.left), (-0.9972, Side.right)] {
    expect solutions[at].circle.radius.round_to(4) == 0.9972
    expect solutions[at].circle.center.map(each => each.round_to(4)) == point(-8.9474, y)
    expect solutions[at].sides() == [:inside, :outside, side]
  }
}

test "a circle through the joint of two arcs has the exact drawing's two solutions" {
  solutions = found(tangent_circles([:circle(outer), :circle(inner), :circle(circle(10, 4, 4))]))
  expect solutions.map(each => each.circle.radius.round_to(4)) == [0.1454, 0.1568]
}

test "nothing is inside two arcs and touches a line through their joint" {
  expect tangent_circles([:inside(outer), :inside(inner), :line(axis)]) is :no_solution
}

test "a line that's clear of the joint of two arcs keeps its small circle" {
  beside = Target.line(line(0, 0.1, 20, 0.1))
  solutions = found(tangent_circles([:inside(outer), :inside(circle(1, 0, 9)), beside]))
  expect solutions.size == 1
  expect (solutions[0].circle.center - point(9.9, 0)).length() <= 1e-9
  expect solutions[0].circle.radius.is_near(0.1, 1e-9)
}
