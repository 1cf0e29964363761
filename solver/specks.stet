// Tells a point from a tiny circle. If a point is within the tolerance of three shapes, one of
// their roots is just that point, opened into a speck by rounding. Its size and place can't say so,
// since a shallow angle makes both far more than the tolerance. So the point is found on its own.

import ./geometry { Circle, Direction, Point, Shape, distance }
import ./triples

// Returns some points from each patch that's within the tolerance of all three shapes. A patch has
// a corner where two shapes are each just the tolerance away. Rounding can lose every corner if two
// shapes run together, so the places where the shapes themselves cross are tried too.
pub fn common_points(shapes: [Shape; 3], tolerance: F64) -> List<Point> {
  [a, b, c] = triples.map(shapes, curve_of)
  var points = List<Point>()
  for (first, second, third) in [(a, b, c), (b, c, a), (c, a, b)] {
    for (x, y) in [(0.0, 0.0), (1.0, 1.0), (1.0, -1.0), (-1.0, 1.0), (-1.0, -1.0)] {
      corners = crossings(first.offset(x * tolerance), second.offset(y * tolerance)) else continue
      for corner in corners {
        if third.distance_to(corner) <= tolerance { points.push(corner) }
      }
    }
  }

  points
}

// Whether a root is the one that would shrink to a common point, if the shapes were moved onto it.
pub fn is_point(root: Circle, roots: [Circle], common: [Point], tolerance: F64) -> Bool {
  common.any(point => {
    roots.all(other => power(root, point, tolerance) <= power(other, point, tolerance))
  })
}

// Returns the size of a point's power with respect to a circle, which is the square of its tangent.
// The tolerance is added so that an enormous circle can't reach the point by rounding.
fn power(root: Circle, point: Point, tolerance: F64) -> F64 {
  (between, radius) = (distance(root.center, point), root.radius.abs())
  ((between - radius).abs() + tolerance) * (between + radius)
}

// A line is held as one of its points and its normal.
type Curve = round(Circle) | straight(Point, Direction)

fn curve_of(shape: Shape) -> Curve {
  match shape {
    :point(center) => :round(Circle { center, radius: 0.0 })
    :circle(circle) => :round(circle)
    :line(line) => :straight(line.from, line.normal())
  }
}

fn Curve.offset(self, by: F64) -> Curve {
  match self {
    :round(circle) => :round(Circle { ..circle, radius: (circle.radius + by).abs() })
    :straight(at, normal) => :straight(at + normal * by, normal)
  }
}

fn Curve.distance_to(self, point: Point) -> F64 {
  match self {
    :round(circle) => circle.signed_distance(point).abs()
    :straight(at, normal) => normal.dot(point - at).abs()
  }
}

// Two lines give the same point twice.
fn crossings(a: Curve, b: Curve) -> [Point; 2]? {
  match (a, b) {
    (:round(first), :round(second)) => {
      // Measuring from the larger circle would round the smaller one away.
      (small, large) = if first.radius < second.radius { (first, second) } else { (second, first) }
      between = distance(small.center, large.center)
      excess = (between - large.radius) * (between + large.radius) + small.radius * small.radius
      chord(small, (large.center - small.center) / between, excess / (2.0 * between))
    }
    (:round(circle), :straight(at, normal)) | (:straight(at, normal), :round(circle)) => {
      chord(circle, normal, normal.dot(at - circle.center))
    }
    (:straight(at, normal), :straight(other_at, other_normal)) => {
      along = normal.perpendicular()
      point = at + along * (other_normal.dot(other_at - at) / other_normal.dot(along))
      if point.is_finite() { [point, point] } else { none }
    }
  }
}

// Returns the ends of the chord that's a given height above the center.
fn chord(circle: Circle, up: Direction, height: F64) -> [Point; 2]? {
  if not (height.abs() <= circle.radius) { return none }
  middle = circle.center + up * height
  half = up.perpendicular() * ((circle.radius - height) * (circle.radius + height)).sqrt()
  [middle + half, middle - half]
}
