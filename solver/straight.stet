// Tells a straight line from a huge circle. If a line touches three shapes within the tolerance,
// one of their roots is just that line, bent a little by rounding. A given line counts as touched
// by any that's parallel to it.

import ./geometry { Circle, Direction, direction, distance }
import ./oriented { Oriented, SignedCircle, Tangency }

// Whether the root of three shapes, no two of which touch each other, is really a straight line.
pub fn is_line(root: Circle, shapes: [Oriented; 3], tolerance: F64) -> Bool {
  match shapes {
    [:circle(a), :circle(b), :circle(c)] => {
      [start, middle, end] = in_order(contact(root, a), contact(root, b), contact(root, c))
      across = direction(start.point, end.point).perpendicular()
      normal = if across.dot(middle.normal) > 0.0 { across } else { -across }
      normal.dot(middle.point - start.point).abs() <= tolerance
        and are_level([a, b, c], normal, tolerance)
    }
    [:line(line), :circle(a), :circle(b)]
        | [:circle(a), :line(line), :circle(b)]
        | [:circle(a), :circle(b), :line(line)] => {
      // Two level circles have a second root, which dips down to the line between them.
      (start, end) = (contact(root, a), contact(root, b))
      dip = distance(start.point, end.point) * distance(start.normal, end.normal) / 8.0
      dip <= tolerance
        and line.normal().dot(start.normal + end.normal) > 0.0
        and are_level([a, b], line.normal(), tolerance)
    }
    // No line is parallel to two that cross.
    else => false
  }
}

// Whether the root of two shapes that share a tangency, and another, is really a straight line.
pub fn is_line_through(
  tangency: Tangency,
  pair: (Oriented, Oriented),
  other: Oriented,
  tolerance: F64,
) -> Bool {
  // Moving one of two circles by the tolerance turns their tangency by this angle.
  play = if pair is (:circle(a), :circle(b)) {
    tolerance / distance(a.center, b.center)
  } else {
    0.0
  }

  match other {
    :circle(circle) => {
      offset = circle.point_with_normal(tangency.normal) - tangency.point
      tangency.normal.dot(offset).abs() <= max(tolerance, play * offset.length())
    }
    :line(line) => distance(tangency.normal, line.normal()) <= play
  }
}

// This is measured from the given circle, since the root may be too large to measure from.
fn contact(root: Circle, given: SignedCircle) -> Tangency {
  normal = Oriented.circle(given).normal_at(root)
  Tangency { point: given.point_with_normal(normal), normal }
}

// Puts the two contacts that are farthest apart at the ends.
fn in_order(a: Tangency, b: Tangency, c: Tangency) -> [Tangency; 3] {
  (ab, bc, ca) =
    (distance(a.point, b.point), distance(b.point, c.point), distance(c.point, a.point))
  if ca >= max(ab, bc) { [a, b, c] } else if ab >= bc { [a, c, b] } else { [b, a, c] }
}

// Whether a line with this normal that touches any of the circles touches them all.
fn are_level(circles: [SignedCircle], normal: Direction, tolerance: F64) -> Bool {
  points = circles.map(circle => circle.point_with_normal(normal))
  points.all(a => points.all(b => normal.dot(b - a) <= tolerance))
}
