// The terms in which the public calls state their claims. They're written from the definitions, and
// call none of the code that they judge, so that one slip can't change both.

part of tangents

spec fn how_far(a: Point, b: Point) -> F64 {
  (across, up) = (b.x - a.x, b.y - a.y)
  (across * across + up * up).sqrt()
}

// What solutions are ordered by: the distance from the hint to the outline, or else the size.
spec fn TangentCircle.measure(self, hint: Point?) -> F64 {
  near = hint else return @circle.radius
  (how_far(@circle.center, near) - @circle.radius).abs()
}

spec fn TangentLine.measure(self, hint: Point?) -> F64 {
  near = hint else return how_far(@from, @to)
  (@direction.x * (near.y - @from.y) - @direction.y * (near.x - @from.x)).abs()
}

spec fn TangentCircle.coincides(self, other: TangentCircle, tolerance: F64) -> Bool {
  how_far(@circle.center, other.circle.center) <= tolerance
    and (@circle.radius - other.circle.radius).abs() <= tolerance
}

spec fn TangentLine.coincides(self, other: TangentLine, tolerance: F64) -> Bool {
  how_far(@from, other.from) <= tolerance and how_far(@to, other.to) <= tolerance
}
