// Shapes with a chosen side. Once the sides are chosen, each tangency is a single equation.

import ./geometry { Circle, Direction, Line, Point, direction, distance, midpoint }

// A circle whose radius has a sign. Its normals point outward if that's positive, and inward if
// it's negative. Two oriented shapes touch where they share both a point and a normal.
pub data SignedCircle { center: Point, radius: F64 }

// A point is a circle of radius 0, and a line's normal points to its left.
pub type Oriented = circle(SignedCircle) | line(Line)

pub data Tangency { point: Point, normal: Direction }

// How two signed circles lie. They have two oriented tangent lines if they're `apart`, one if
// they're `touching`, and none if they're `nested`.
pub type Spacing = same | touching(Tangency) | apart | nested

pub fn SignedCircle.point_with_normal(self, normal: Direction) -> Point {
  @center + normal * @radius
}

// Returns the shape's normal where a circle touches it.
pub fn Oriented.normal_at(self, root: Circle) -> Direction {
  match self {
    :circle(circle) => (root.center - circle.center) / (root.radius + circle.radius)
    :line(line) => line.normal()
  }
}

pub fn spacing(a: SignedCircle, b: SignedCircle, tolerance: F64) -> Spacing {
  between = distance(a.center, b.center)
  difference = a.radius - b.radius
  if between + difference.abs() <= tolerance { return :same }

  gap = between - difference.abs()
  if gap > tolerance { return :apart }
  if gap < -tolerance { return :nested }

  // The middle of the gap is within half the tolerance of both, which leaves room for rounding.
  normal = direction(a.center, b.center) * difference.sign()
  point = midpoint(a.point_with_normal(normal), b.point_with_normal(normal))
  :touching(Tangency { point, normal })
}
