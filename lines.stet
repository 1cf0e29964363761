// Lines that touch two circles.

part of tangents

// The side of a circle that a line passes, as seen along the line's direction.
pub type Hand = left | right

// A line that touches one circle at `from`, and then another at `to`. If those are the same point,
// as where the circles touch each other, `direction` still says which way the line goes.
pub data TangentLine { from: Point, to: Point, direction: Direction, sides: [Hand; 2] }

// Returns the distance between the two contact points.
pub fn TangentLine.length(self) -> F64 { distance(@from, @to) }

// Returns the distance from a point to the endless line.
pub fn TangentLine.distance_to(self, other: Point) -> F64 { @direction.cross(other - @from).abs() }

// Returns the lines that touch both circles, nearest to the hint first, or else shortest first.
// There are up to four, or infinitely many if the circles are the same. For the tangents from a
// point, give a circle of radius 0.
pub fn tangent_lines(
  first: Circle,
  second: Circle,
  first_side: Hand? = none,
  second_side: Hand? = none,
  hint: Point? = none,
  tolerance: F64 = default_tolerance,
) -> Answer<TangentLine> fails InputError {
  claim succeeds
    == (is_valid_tolerance(tolerance)
      and is_valid_hint(hint, tolerance)
      and is_valid_circle(first, tolerance)
      and is_valid_circle(second, tolerance))

  claim if fails InputError(error) and error.culprit() is some(at) {
    at < 2 and not is_valid_circle([first, second][at], tolerance)
  }

  claim if succeeds and result is :found(list) {
    not list.is_empty() and every tangent in list {
      tangent.touches(first, second, tolerance)
        and is_asked_for(tangent.sides, first_side, second_side)
    }
  }

  claim if succeeds {
    (result is :infinitely_many) == any sides in side_pairs {
      is_asked_for(sides, first_side, second_side)
        and has_every_line(first, second, sides, tolerance)
    }
  }

  claim if succeeds {
    (result is :no_solution) == every sides in side_pairs {
      not is_asked_for(sides, first_side, second_side)
        or has_no_line(first, second, sides, tolerance)
    }
  }

  // No line is missing. `join` claims to find each one that there is.
  claim if succeeds and result is :found(list) {
    every sides in side_pairs {
      if is_asked_for(sides, first_side, second_side)
          and join(first, second, sides, tolerance) is some(tangent) {
        any kept in list {
          identical(kept, tangent) or kept.coincides(tangent, tolerance)
        }
      }
    }
  }

  claim if succeeds and result is :found(list) {
    every at, later in list {
      every earlier in list[..at] {
        not earlier.coincides(later, tolerance)
          and not (later.measure(hint) < earlier.measure(hint))
      }
    }
  }

  check_tolerance(tolerance)
  check_hint(hint, tolerance)
  check_shape(:circle(first), 0, tolerance)
  check_shape(:circle(second), 1, tolerance)

  var candidates = List<TangentLine>()
  for at, sides in side_pairs {
    invariant every done in side_pairs[..at] {
      if is_asked_for(done, first_side, second_side) {
        not has_every_line(first, second, done, tolerance)
      }
    }

    invariant every done in side_pairs[..at] {
      if is_asked_for(done, first_side, second_side)
          and join(first, second, done, tolerance) is some(tangent) {
        any each in candidates { identical(each, tangent) }
      }
    }

    invariant candidates.is_empty() == every done in side_pairs[..at] {
      not is_asked_for(done, first_side, second_side) or has_no_line(first, second, done, tolerance)
    }

    invariant every tangent in candidates {
      tangent.touches(first, second, tolerance) and allows(first_side, second_side, tangent.sides)
    }

    if not allows(first_side, second_side, sides) { continue }
    if spacing(passed_on(sides[0], first), passed_on(sides[1], second), tolerance) is :same {
      return :infinitely_many
    }

    if join(first, second, sides, tolerance) is some(tangent) { candidates.push(tangent) }
  }

  arrange(candidates, (a, b) => a.is_same(b, tolerance), tangent => tangent.rank(hint))
}

const side_pairs: [[Hand; 2]; 4] = [
  [:left, :left],
  [:right, :right],
  [:left, :right],
  [:right, :left],
]

claim every sides: [Hand; 2] { side_pairs.has(sides) }

fn allows(first_side: Hand?, second_side: Hand?, sides: [Hand; 2]) -> Bool {
  claim result == is_asked_for(sides, first_side, second_side)

  (first_side is none or first_side == sides[0])
    and (second_side is none or second_side == sides[1])
}

fn TangentLine.rank(self, hint: Point?) -> u64 {
  claim result == @measure(hint).ordered_bits()

  length = if hint is some(near) { @distance_to(near) } else { @length() }
  length.ordered_bits()
}

fn TangentLine.is_same(self, other: TangentLine, tolerance: F64) -> Bool {
  claim result == @coincides(other, tolerance)

  distance(@from, other.from) <= tolerance and distance(@to, other.to) <= tolerance
}

// A line's normal points to its left, which is out of a circle that it passes on the left.
fn passed_on(side: Hand, given: Circle) -> SignedCircle {
  radius = if side == :left { given.radius } else { -given.radius }
  SignedCircle { center: given.center, radius }
}

// Returns the line that passes two circles on the given sides, if there's exactly one. It's inline
// so that a belt's runs are worked out in a vectorized loop.
inline fn join(first: Circle, second: Circle, sides: [Hand; 2], tolerance: F64) -> TangentLine? {
  claim if is_valid_tolerance(tolerance) {
    (result is not none) == has_one_line(first, second, sides, tolerance)
  }

  claim if result is some(found) {
    found.sides == sides and found.touches(first, second, tolerance)
  }

  a = passed_on(sides[0], first)
  b = passed_on(sides[1], second)
  (from, to, normal) = match spacing(a, b, tolerance) {
    :same | :nested => return none
    :touching(at) => (at.point, at.point, at.normal)
    :apart => {
      shared = tangent_normal(a, b)
      (a.point_with_normal(shared), b.point_with_normal(shared), shared)
    }
  }

  tangent = TangentLine { from, to, direction: -normal.perpendicular(), sides }
  if not tangent.touches(first, second, tolerance) { panic("a tangent line misses its circles") }
  tangent
}

// Returns the normal of the tangent that goes from one circle to another that's apart from it.
fn tangent_normal(a: SignedCircle, b: SignedCircle) -> Direction {
  between = distance(a.center, b.center)
  difference = a.radius - b.radius
  length = ((between - difference) * (between + difference)).sqrt()
  direction(a.center, b.center).rotate(point(difference, length) / between)
}

// Whether the line leads from one contact point to the other, and has each circle's center one
// radius away from its contact point, square to the line and as its label says.
fn TangentLine.touches(self, first: Circle, second: Circle, tolerance: F64) -> Bool {
  distance(@from + @direction * @length(), @to) <= tolerance
    and distance(first.center + @toward(@sides[0]) * first.radius, @from) <= tolerance
    and distance(second.center + @toward(@sides[1]) * second.radius, @to) <= tolerance
}

fn TangentLine.toward(self, side: Hand) -> Direction {
  if side == :left { @direction.perpendicular() } else { -@direction.perpendicular() }
}
