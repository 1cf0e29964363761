// Points, lines and circles in a plane whose y axis points up.

import vectors { Vec2 }

pub type Point = Vec2<F64>

// A vector of length 1.
pub type Direction = Vec2<F64>

// The endless line through two points. Its left and right are as seen from `from`, facing `to`.
pub data Line { from: Point, to: Point }

pub data Circle { center: Point, radius: F64 }

pub fn distance(a: Point, b: Point) -> F64 { (b - a).length() }

// The two points have to differ.
pub fn direction(from: Point, to: Point) -> Direction { (to - from) / distance(from, to) }

pub fn midpoint(a: Point, b: Point) -> Point { (a + b) / 2.0 }

// Returns the distance to the nearest point between two ends, which may be the same.
pub fn distance_to_segment(point: Point, from: Point, to: Point) -> F64 {
  (along, offset) = (to - from, point - from)
  if along.dot(offset) <= 0.0 { return distance(from, point) }
  if along.dot(point - to) >= 0.0 { return distance(to, point) }
  along.cross(offset).abs() / along.length()
}

pub fn Line.reversed(self) -> Line { Line { from: @to, to: @from } }

// Returns the direction that's square to the line, and points to its left.
pub fn Line.normal(self) -> Direction { direction(@from, @to).perpendicular() }

// Returns how far a point is to the left of the line. It's negative on the right.
pub fn Line.signed_distance(self, point: Point) -> F64 { @normal().dot(point - @from) }

// Returns how far a point is outside the circle. It's negative inside.
pub fn Circle.signed_distance(self, point: Point) -> F64 { distance(@center, point) - @radius }

pub fn Circle.is_finite(self) -> Bool { @center.is_finite() and @radius.is_finite() }

// A range of radii, with both its ends. It's empty if `low` is above `high`.
pub data Radii { low: F64, high: F64 }

pub fn Radii.has(self, radius: F64) -> Bool { @low <= radius <= @high }

pub fn Radii.overlaps(self, other: Radii) -> Bool { max(@low, other.low) <= min(@high, other.high) }

pub type Shape = point(Point) | line(Line) | circle(Circle)

pub fn Shape.is_finite(self) -> Bool {
  match self {
    :point(point) => point.is_finite()
    :line(line) => line.from.is_finite() and line.to.is_finite()
    :circle(circle) => circle.is_finite()
  }
}

pub fn Shape.distance_to(self, other: Point) -> F64 {
  match self {
    :point(point) => distance(point, other)
    :line(line) => line.signed_distance(other).abs()
    :circle(circle) => circle.signed_distance(other).abs()
  }
}

// Returns the size of the largest number in the shape, which decides how coarsely it's rounded.
pub fn Shape.magnitude(self) -> F64 {
  match self {
    :point(point) => point.max_abs_component()
    :line(line) => max(line.from.max_abs_component(), line.to.max_abs_component())
    :circle(circle) => max(circle.center.max_abs_component(), circle.radius)
  }
}

// Returns the greatest distance across the shapes. A line counts as just its two points.
pub fn width_of(shapes: [Shape]) -> F64 {
  discs = shapes.flat_map(shape => shape.discs())
  var width = 0.0
  for at, a in discs {
    for b in discs[at..] {
      width = max(width, distance(a.center, b.center) + a.radius + b.radius)
    }
  }

  width
}

fn Shape.discs(self) -> List<Circle> {
  match self {
    :point(center) => [Circle { center, radius: 0.0 }]
    :line(line) => [line.from, line.to].map(center => Circle { center, radius: 0.0 })
    :circle(circle) => [circle]
  }
}
