// Finds the circles that touch three oriented shapes, however those lie.
//
// The general equations break down just when two of the shapes touch or are the same. A drawing is
// full of such pairs, and rounding would turn their one solution into two or none. So they're
// recognized first, within the tolerance, and solved on their own.

import ./general
import ./geometry { Circle, Line, Point, Radii, distance }
import ./oriented { Oriented, SignedCircle, Tangency, spacing }
import ./specks
import ./straight
import ./triples

// A `family` has solutions of every radius in its ranges. In either case, only those with a
// positive radius are on the right sides.
pub type Roots = isolated(List<Circle>) | family(List<Radii>)

// Lines are `parallel` only if they also face the same way.
type Relation = same | touching(Tangency) | parallel | unrelated

// `common` is the shapes' `specks.common_points`, and `width` is that of the drawing, across which
// lines are compared.
pub fn solve(shapes: [Oriented; 3], common: [Point], width: F64, tolerance: F64) -> Roots {
  // Each relation is at the position of the shape that isn't part of it.
  [a, b, c] = shapes
  pairs = [(b, c), (c, a), (a, b)]
  relations = triples.map(pairs, ((x, y)) => relation(x, y, width, tolerance))
  if relations.has(:parallel) { return :isolated([]) }

  // If all three touch at one point, so does a circle of any size.
  unrelated = relations.count(each => each is :unrelated)
  if unrelated == 0 { return :family([at_least(0.0)]) }

  if relations.find(:same) is some(at) {
    return :family(radii_touching(shapes[at], shapes[(at + 1) % 3], width, tolerance))
  }

  // If one shape touches both of the others, then it's the only root itself.
  if unrelated == 1 { return :isolated([]) }

  for at, each in relations {
    :touching(tangency) = each else continue

    // If the other shape passes where the pair touches, the root is just that point.
    is_degenerate =
      not common.is_empty() or straight.is_line_through(tangency, pairs[at], shapes[at], tolerance)
    roots = circles_through(tangency, shapes[at])
    return :isolated(roots.filter(root => is_ordinary(root, shapes) or not is_degenerate))
  }

  // Two shapes that are each within the tolerance of touching split that point into both roots.
  is_split = not common.is_empty()
    and pairs.any(((x, y)) => relation(x, y, width, 2.0 * tolerance) is not :unrelated)

  roots = general.solve(shapes)
  :isolated(roots.filter(root => {
    is_ordinary(root, shapes)
      or not (is_split
        or specks.is_point(root, roots, common, tolerance)
        or straight.is_line(root, shapes, tolerance))
  }))
}

// A circle within this factor of a given one's size is plainly neither a point nor a line.
const ordinary_ratio = 20.0

// Where all three shapes nearly touch each other, a point and a line are both within the tolerance
// of them. A root of ordinary size shouldn't be lost on that account.
fn is_ordinary(root: Circle, shapes: [Oriented; 3]) -> Bool {
  shapes.any(shape => {
    shape is :circle(given)
      and 1.0 / ordinary_ratio <= (root.radius / given.radius).abs() <= ordinary_ratio
  })
}

fn relation(a: Oriented, b: Oriented, width: F64, tolerance: F64) -> Relation {
  match (a, b) {
    (:circle(first), :circle(second)) => match spacing(first, second, tolerance) {
      :same => :same
      :touching(tangency) => :touching(tangency)
      :apart | :nested => :unrelated
    }
    (:circle(circle), :line(line)) | (:line(line), :circle(circle)) => {
      normal = line.normal()
      gap = line.signed_distance(circle.center) + circle.radius
      if gap.abs() > tolerance { return :unrelated }
      :touching(Tangency { point: circle.point_with_normal(normal) - normal * (gap / 2.0), normal })
    }
    (:line(first), :line(second)) => {
      if not run_together(first, second, width, tolerance) { return :unrelated }
      if first.signed_distance(second.from).abs() <= tolerance { :same } else { :parallel }
    }
  }
}

// Whether two lines go the same way, drifting by no more than the tolerance across the drawing.
fn run_together(a: Line, b: Line, width: F64, tolerance: F64) -> Bool {
  distance(a.normal(), b.normal()) * width <= tolerance
}

// Returns the circle that shares a tangency and touches another shape, unless it's a straight line.
fn circles_through(tangency: Tangency, other: Oriented) -> List<Circle> {
  Tangency { point, normal } = tangency
  radius = match other {
    :circle(circle) => {
      offset = circle.point_with_normal(normal) - point
      offset.length_squared() / (2.0 * normal.dot(offset)) - circle.radius
    }
    :line(line) => 2.0 * line.signed_distance(point) / (normal - line.normal()).length_squared()
  }

  root = Circle { center: point + normal * radius, radius }
  if root.is_finite() { [root] } else { [] }
}

// Returns the radii of the circles that touch two unrelated shapes. The ends of the ranges are the
// circles that lie on the shapes' axis of symmetry.
fn radii_touching(a: Oriented, b: Oriented, width: F64, tolerance: F64) -> List<Radii> {
  match (a, b) {
    (:circle(first), :circle(second)) => {
      (between, total) = (distance(first.center, second.center), first.radius + second.radius)
      (low, high) = ((-between - total) / 2.0, (between - total) / 2.0)
      if spacing(first, second, tolerance) is :nested { return [Radii { low, high }] }
      [at_most(low), at_least(high)]
    }
    (:circle(circle), :line(line)) | (:line(line), :circle(circle)) => {
      height = line.signed_distance(circle.center)
      end = (height - circle.radius) / 2.0
      if height + circle.radius > 0.0 { [at_least(end)] } else { [at_most(end)] }
    }
    (:line(first), :line(second)) => {
      if not run_together(first, second.reversed(), width, tolerance) { return [at_least(0.0)] }

      // Circles of one size slide along between lines that face each other.
      radius = first.signed_distance(second.from) / 2.0
      [Radii { low: radius, high: radius }]
    }
  }
}

fn at_least(low: F64) -> Radii { Radii { low, high: F64.infinity() } }

fn at_most(high: F64) -> Radii { Radii { low: 0.0, high } }
