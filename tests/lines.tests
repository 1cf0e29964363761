import tangents { circle, point, tangent_lines }
import ./helpers { GridCircle, Motion, count, found, is_near }

test "two separate circles have four tangents, shortest first" {
  lines = found(tangent_lines(circle(0, 0, 3), circle(10, 0, 3)))
  expect lines.size == 4
  expect lines[0].sides == [:left, :right] and lines[1].sides == [:right, :left]
  expect is_near(lines[0].from, point(1.8, 2.4)) and is_near(lines[0].to, point(8.2, -2.4))
  expect lines[0].length().is_near(8, 1e-12)
  expect lines[2].sides == [:left, :left] and lines[3].sides == [:right, :right]
  expect lines[2].from == point(0, 3) and lines[2].to == point(10, 3)
}

test "the line nearest to the hint is first" {
  lines = found(tangent_lines(circle(0, 0, 3), circle(10, 0, 3), hint: point(-2, -3)))
  expect lines.map(each => each.distance_to(point(-2, -3)).round_to(6)) == [0.0, 1.8, 6.0, 6.6]
}

test "a side can be asked for on either circle" {
  (a, b) = (circle(0, 0, 3), circle(10, 0, 1))
  expect found(tangent_lines(a, b, :right)).map(each => each.sides[0]) == [:right, :right]
  expect found(tangent_lines(a, b, second_side: :left)).map(each => each.sides[1]) == [:left, :left]
  expect count(tangent_lines(a, b, :right, :left)) == 1
  expect tangent_lines(a, circle(3, 0, 1), :right, :left) is :no_solution
}

test "circles that touch within the tolerance share one line there" {
  gap = each(-1e-6 * 0.99, 0.0, 1e-6 * 0.99)
  lines = found(tangent_lines(circle(0, 0, 1), circle(3.0 + gap, 0, 2)))
  expect lines.size == 3
  expect lines[0].length() == 0.0 and lines[0].direction == point(0, -1)
}

test "a circle of radius 0 is a point" {
  expect count(tangent_lines(circle(5, 0, 0), circle(0, 0, 3))) == 2
  expect count(tangent_lines(circle(3, 0, 0), circle(0, 0, 3))) == 1
  expect count(tangent_lines(circle(1, 0, 0), circle(0, 0, 3))) == 0
  expect count(tangent_lines(circle(1, 0, 0), circle(0, 0, 0))) == 1
  expect tangent_lines(circle(1, 0, 0), circle(1, 0, 0)) is :infinitely_many
}

test "a circle shares all its tangents with itself, but none on opposite sides" {
  expect tangent_lines(circle(1, 2, 3), circle(1, 2, 3)) is :infinitely_many
  expect tangent_lines(circle(1, 2, 3), circle(1, 2, 3), :left, :right) is :no_solution
}

// The schoolbook count, in exact arithmetic.
fn expected_count(a: GridCircle, b: GridCircle) -> Int? {
  if a == b { return none }
  between = (a.x - b.x).pow(2) + (a.y - b.y).pow(2)
  outer = 1 + (between - (a.radius - b.radius).pow(2)).sign()
  inner = 1 + (between - (a.radius + b.radius).pow(2)).sign()
  outer + inner
}

test "every tangent is found once" (a: GridCircle, b: GridCircle, motion: Motion) {
  (first, second) = (motion.circle(a.circle()), motion.circle(b.circle()))
  answer = tangent_lines(first, second)
  expect count(answer) == expected_count(a, b)

  :found(lines) = answer else return
  for tangent in lines {
    expect tangent.distance_to(first.center).is_near(first.radius, 1e-9)
    expect tangent.distance_to(second.center).is_near(second.radius, 1e-9)
  }
}

test "bad input is refused" {
  (good, other) = (circle(0, 0, 1), circle(5, 0, 1))
  not_finite = each(F64.nan(), F64.infinity())
  expect tangent_lines(circle(not_finite, 0, 1), good) fails :not_finite(0)
  expect tangent_lines(good, circle(0, 0, not_finite)) fails :not_finite(1)
  expect tangent_lines(good, circle(5, 0, -1)) fails :negative_radius(1)
  expect tangent_lines(good, other, hint: point(0, not_finite)) fails :invalid_hint
  expect tangent_lines(good, other, tolerance: each(0.0, -1.0, not_finite)) fails :invalid_tolerance
  expect tangent_lines(good, other, hint: point(0, 1e20)) fails :tolerance_too_fine
  expect tangent_lines(good, other, tolerance: 1e-15) fails :tolerance_too_fine
  expect tangent_lines(good, circle(1e300, 0, 1)) fails :tolerance_too_fine
}
