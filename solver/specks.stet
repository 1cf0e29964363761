// Tells a point from a tiny circle. If three shapes cross at one point within the tolerance, one of
// their roots is just that point, opened into a speck by rounding. Its radius can't say so, since a
// shallow angle makes that far more than the tolerance.

import ./geometry { Circle }
import ./oriented { Oriented }
import ./triples

// Whether the root of three shapes, no two of which touch each other, is really a point.
pub fn is_point(root: Circle, shapes: [Oriented; 3], tolerance: F64) -> Bool {
  [a, b, c] = triples.map(shapes, shape => shape.normal_at(root))
  [a + b, b + c, c + a].any(bisector => {
    // Two shapes cross about where the tangents at their contacts do.
    spoke = bisector * (2.0 * root.radius / bisector.length_squared())
    [a, b, c].all(normal => normal.dot(spoke).is_near(root.radius, tolerance))
      and shapes.all(shape => shape.distance_to(root.center - spoke) <= tolerance)
  })
}
