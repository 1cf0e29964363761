// Circles that touch three points, lines or circles, which is the problem of Apollonius.

part of tangents

// The contacts are in the same order as the targets.
pub data TangentCircle { circle: Circle, contacts: [Contact; 3] }

// Returns the solution's label. Two different solutions can have the same one.
pub fn TangentCircle.sides(self) -> [Side; 3] { triples.map(@contacts, contact => contact.side) }

// Returns the distance from a point to the circle's outline.
pub fn TangentCircle.distance_to(self, other: Point) -> F64 { @circle.signed_distance(other).abs() }

// Returns the circles that touch all three targets, nearest to the hint first, or else smallest
// first. A point, a straight line and a circle that was given don't count as solutions.
pub fn tangent_circles(
  targets: [Target; 3],
  hint: Point? = none,
  tolerance: F64 = default_tolerance,
) -> Answer<TangentCircle> fails InputError {
  spec is_valid = is_valid_tolerance(tolerance)
    and is_valid_hint(hint, tolerance)
    and every target in targets { is_valid_shape(target.shape(), tolerance) }

  claim if is_valid { succeeds or fails :tolerance_too_fine } else { fails }
  claim if fails InputError(error) and error.culprit() is some(at) {
    at < 3 and not is_valid_shape(targets[at].shape(), tolerance)
  }

  claim if succeeds and result is :found(list) {
    not list.is_empty() and every solution in list { solution.solves(targets, tolerance) }
  }

  claim if succeeds and result is :found(list) {
    every at, later in list {
      every earlier in list[..at] {
        not earlier.coincides(later, tolerance)
          and not (later.measure(hint) < earlier.measure(hint))
      }
    }
  }

  // Whatever the solver finds reaches the caller, unless floats can't place it.
  claim if succeeds {
    match (find_candidates(targets, tolerance), result) {
      (none, :infinitely_many) => true
      (some(candidates), :no_solution) => candidates.is_empty()
      (some(candidates), :found(list)) => every each in candidates {
        if is_placeable(each.circle, tolerance) {
          any kept in list { identical(kept, each) or kept.coincides(each, tolerance) }
            and not (each.measure(hint) < list[0].measure(hint))
        }
      }
      else => false
    }
  }

  // Good input is only refused for a solution that floats can't place.
  claim if is_valid and fails {
    find_candidates(targets, tolerance) is some(candidates)
      and any each in candidates { not is_placeable(each.circle, tolerance) }
  }

  check_tolerance(tolerance)
  check_hint(hint, tolerance)
  shapes = triples.map(targets, target => target.shape())
  for at, shape in shapes { check_shape(shape, at, tolerance) }

  candidates = find_candidates(targets, tolerance) else return :infinitely_many
  solutions = placeable(candidates, shapes, tolerance)
  if not solutions.all(solution => solution.solves(targets, tolerance)) {
    panic("a tangent circle misses its targets")
  }

  arrange(solutions, (a, b) => a.is_same(b, tolerance), solution => solution.rank(hint))
}

// Returns the solver's circles for every allowed combination of sides, or none if there are
// infinitely many.
fn find_candidates(targets: [Target; 3], tolerance: F64) -> List<TangentCircle>? {
  radii = allowed_radii(targets, tolerance)
  shapes = triples.map(targets, target => target.shape())
  (common, width) = (specks.common_points(shapes, tolerance), width_of(shapes))
  var candidates = List<TangentCircle>()
  for orientations in every_orientation(targets) {
    match apollonius.solve(orientations, common, width, tolerance) {
      :family(ranges) => if ranges.any(range => range.overlaps(radii)) { return none }
      :isolated(roots) => for root in roots {
        candidate = labeled(root, targets, orientations)
        sided = triples.map([0, 1, 2], at => targets[at].narrowed(candidate.contacts[at].side))
        if allowed_radii(sided, tolerance).has(root.radius) { candidates.push(candidate) }
      }
    }
  }

  candidates
}

fn every_orientation(targets: [Target; 3]) -> List<[Oriented; 3]> {
  [firsts, seconds, thirds] = triples.map(targets, target => target.orientations())
  var combinations = List<[Oriented; 3]>()
  for first in firsts {
    for second in seconds {
      for third in thirds { combinations.push([first, second, third]) }
    }
  }

  combinations
}

// A solution is larger than a point and any circle that it's around, and smaller than any that it's
// inside.
fn allowed_radii(targets: [Target; 3], tolerance: F64) -> Radii {
  var low = tolerance, high = F64.infinity()
  for target in targets {
    if target is :around(given) { low = max(low, given.radius + tolerance) }
    if target is :inside(given) { high = min(high, given.radius - tolerance) }
  }

  Radii { low, high }
}

fn labeled(root: Circle, targets: [Target; 3], orientations: [Oriented; 3]) -> TangentCircle {
  contacts = triples.map([0, 1, 2], at => targets[at].contact(root, orientations[at]))
  TangentCircle { circle: root, contacts }
}

// A circle whose center is this many of the drawing's widths away is of no use in the drawing.
const remote_widths = 1000.0

// Returns the solutions that floats can place within the tolerance. Nearly parallel objects often
// have an enormous solution beside the ordinary ones, which shouldn't be lost on its account. Any
// other loss is a failure, as is one that would look like "no solution".
fn placeable(candidates: [TangentCircle], shapes: [Shape; 3], tolerance: F64) -> List<TangentCircle>
    fails InputError {
  claim if succeeds {
    result.is_empty() == candidates.is_empty() and every each in candidates {
      if is_placeable(each.circle, tolerance) {
        any kept in result { identical(kept, each) }
      }
    }
  }

  claim if fails {
    fails :tolerance_too_fine
      and any each in candidates { not is_placeable(each.circle, tolerance) }
  }

  var solutions = List<TangentCircle>()
  for at, candidate in candidates {
    invariant every each in candidates[..at] {
      if is_placeable(each.circle, tolerance) {
        any kept in solutions { identical(kept, each) }
      }
    }

    if can_place(:circle(candidate.circle), tolerance) {
      solutions.push(candidate)
    } else if not is_remote(candidate.circle.center, shapes) {
      fail :tolerance_too_fine
    }
  }

  if solutions.is_empty() and not candidates.is_empty() { fail :tolerance_too_fine }
  solutions
}

fn is_remote(center: Point, shapes: [Shape; 3]) -> Bool {
  [a, b, c] = shapes
  width_of([a, b, c, :point(center)]) > remote_widths * width_of(shapes)
}

fn TangentCircle.solves(self, targets: [Target; 3], tolerance: F64) -> Bool {
  every at in 0..3 {
    targets[at].allows(@contacts[at].side)
      and touches(@circle, targets[at].shape(), @contacts[at], tolerance)
  }
}

fn TangentCircle.is_same(self, other: TangentCircle, tolerance: F64) -> Bool {
  claim result == @coincides(other, tolerance)

  distance(@circle.center, other.circle.center) <= tolerance
    and @circle.radius.is_near(other.circle.radius, tolerance)
}

fn TangentCircle.rank(self, hint: Point?) -> u64 {
  claim result == @measure(hint).ordered_bits()

  length = if hint is some(near) { @distance_to(near) } else { @circle.radius }
  length.ordered_bits()
}
