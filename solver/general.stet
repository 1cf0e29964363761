// Finds the circles that touch three oriented shapes, when no two of those touch each other.
//
// A circle is taken as a point in space, with its center as x and y and its radius as z. Those that
// touch a given circle form a cone, and those that touch a given line form a plane. Two cones meet
// in a plane too. So the solutions are where two planes meet a cone, or a third plane.

import ./geometry { Circle, Point }
import ./oriented { Oriented, SignedCircle }
import ./wide { Vector, Wide, exact_difference }

// The points whose dot product with `normal` is `offset`.
type Plane { normal: Vector, offset: Wide }

// Returns up to two circles. One with a negative radius has every side the other way.
pub fn solve(shapes: [Oriented; 3]) -> List<Circle> {
  match shapes {
    [:circle(origin), a, b] | [a, :circle(origin), b] | [a, b, :circle(origin)] => {
      circles_at(meet_cone(plane_of(a, origin), plane_of(b, origin)), origin)
    }
    [:line(line), b, c] => {
      origin = SignedCircle { center: line.from, radius: 0.0 }
      root = meet_planes(plane_of(:line(line), origin), plane_of(b, origin), plane_of(c, origin))
      circles_at([root], origin)
    }
  }
}

// Coordinates are measured from the tip of the origin's cone, which is then x² + y² = z².
fn relative_to(origin: SignedCircle, center: Point, radius: F64) -> Vector {
  Vector {
    x: exact_difference(center.x, origin.center.x),
    y: exact_difference(center.y, origin.center.y),
    z: exact_difference(radius, -origin.radius),
  }
}

// Undoes `relative_to`. A root at infinity is a straight line, so it's left out.
fn circles_at(roots: [Vector], origin: SignedCircle) -> List<Circle> {
  roots.filter_map(root => {
    x = root.x.plus(Wide(origin.center.x)).rounded()
    y = root.y.plus(Wide(origin.center.y)).rounded()
    circle = Circle { center: Point { x, y }, radius: root.z.minus(Wide(origin.radius)).rounded() }
    if circle.is_finite() { some(circle) } else { none }
  })
}

// Returns the plane that holds every circle that touches both the shape and the origin. Its normal
// has a length near 1, so that products of normals can't overflow.
fn plane_of(shape: Oriented, origin: SignedCircle) -> Plane {
  match shape {
    :circle(circle) => {
      tip = relative_to(origin, circle.center, -circle.radius)
      normal = mirrored(tip).scaled(Wide(1.0 / tip.dot(tip).rounded().sqrt()))
      Plane { normal, offset: normal.dot(tip).times(Wide(0.5)) }
    }
    :line(line) => {
      x = exact_difference(line.from.y, line.to.y)
      y = exact_difference(line.to.x, line.from.x)
      length = x.times(x).plus(y.times(y)).sqrt()
      normal = Vector { x: x.over(length), y: y.over(length), z: Wide(-1.0) }
      Plane { normal, offset: normal.dot(relative_to(origin, line.from, 0.0)) }
    }
  }
}

// A vector is on the cone if its dot product with its mirror image is 0.
fn mirrored(vector: Vector) -> Vector { Vector { ..vector, z: vector.z.negated() } }

// Cramer's rule. The result isn't finite unless the planes meet in exactly one point.
fn meet_planes(a: Plane, second: Plane, third: Plane) -> Vector {
  b = second.square_to(a)
  c = third.square_to(a).square_to(b)
  (ab, bc, ca) = (a.normal.cross(b.normal), b.normal.cross(c.normal), c.normal.cross(a.normal))
  total = bc.scaled(a.offset).plus(ca.scaled(b.offset)).plus(ab.scaled(c.offset))
  total.scaled(Wide(1.0).over(a.normal.dot(bc)))
}

// Turns the plane about the line that it shares with another, until the two are square. Shapes that
// are nearly the same give planes that are nearly parallel, and a point that was worked out from
// those directly would stray from them.
fn Plane.square_to(self, other: Plane) -> Plane {
  share = @normal.dot(other.normal).over(other.normal.dot(other.normal)).negated()
  Plane {
    normal: @normal.plus(other.normal.scaled(share)),
    offset: @offset.plus(other.offset.times(share)),
  }
}

fn meet_cone(first: Plane, slanted: Plane) -> List<Vector> {
  second = slanted.square_to(first)

  // The planes share the line start + t * along, which is on the cone where a t² + 2 b t + c = 0.
  along = first.normal.cross(second.normal)
  if along.dot(along).rounded() == 0.0 { return [] }
  start = meet_planes(first, second, Plane { normal: along, offset: Wide(0.0) })

  a = mirrored(along).dot(along)
  b = mirrored(along).dot(start)
  c = mirrored(start).dot(start)
  discriminant = b.times(b).minus(a.times(c))
  if discriminant.rounded() < 0.0 { return [] }

  // In this form nothing cancels, so one root stays accurate as the other goes to infinity.
  root = discriminant.sqrt()
  q = if b.rounded() < 0.0 { root.minus(b) } else { root.plus(b).negated() }
  [c.over(q), q.over(a)].map(t => start.plus(along.scaled(t)))
}
