// What the constructions accept, and how they refuse the rest.

part of tangents

// Things that are this close, in the drawing's own units, count as touching.
pub const default_tolerance = 1e-6

// A case's number is the position of the object at fault among those given, counting from 0.
pub type InputError =
  | not_finite(Size)
  | negative_radius(Size)
  | no_direction(Size)
  | invalid_hint
  | invalid_tolerance
  | tolerance_too_fine
  | invalid_least_wrap(Size)

pub InputError is Shown {
  fn text(self) -> Text {
    match self {
      :not_finite(at) => "object {at} has a number that isn't finite"
      :negative_radius(at) => "object {at} has a negative radius"
      :no_direction(at) => "object {at} is a line whose two points are the same"
      :invalid_hint => "the hint has to be finite"
      :invalid_tolerance => "the tolerance has to be between 1e-100 and 1e100"
      :tolerance_too_fine => "the tolerance is too fine for numbers of this size"
      :invalid_least_wrap(at) => "pulley {at} has a least wrap that isn't from 0 to 2 pi radians"
    }
  }
}

fn check_tolerance(tolerance: F64) fails InputError {
  claim if is_valid_tolerance(tolerance) { succeeds } else { fails :invalid_tolerance }

  // Beyond this range, the squares of a drawing's lengths could overflow or vanish.
  if not (1e-100 <= tolerance <= 1e100) { fail :invalid_tolerance }
}

fn check_hint(hint: Point?, tolerance: F64) fails InputError {
  claim if is_valid_tolerance(tolerance) { succeeds == is_valid_hint(hint, tolerance) }
  claim succeeds or fails :invalid_hint or fails :tolerance_too_fine

  near = hint else return
  if not near.is_finite() { fail :invalid_hint }

  // From farther away, rounding would decide which solution is nearest.
  if not can_place(:point(near), tolerance) { fail :tolerance_too_fine }
}

fn check_shape(shape: Shape, at: Size, tolerance: F64) fails InputError {
  claim if is_valid_tolerance(tolerance) { succeeds == is_valid_shape(shape, tolerance) }
  claim if fails InputError(error) and error.culprit() is some(blamed) { blamed == at }

  if not shape.is_finite() { fail :not_finite(at) }
  if shape is :circle(given) and given.radius < 0.0 { fail :negative_radius(at) }
  if shape is :line(given) and distance(given.from, given.to) <= tolerance {
    fail :no_direction(at)
  }

  if not can_place(shape, tolerance) { fail :tolerance_too_fine }
}

fn check_pulley(pulley: Pulley, at: Size, tolerance: F64) fails InputError {
  claim if is_valid_tolerance(tolerance) { succeeds == is_valid_pulley(pulley, tolerance) }
  claim if fails InputError(error) and error.culprit() is some(blamed) { blamed == at }

  check_shape(:circle(pulley.circle), at, tolerance)
  if not (0.0 <= pulley.least_wrap <= tau) { fail :invalid_least_wrap(at) }
}

// Whether floats are fine enough to put a shape within the tolerance of where it belongs. They have
// almost 16 digits, and the last two are left for rounding.
fn can_place(shape: Shape, tolerance: F64) -> Bool { can_measure(shape.magnitude(), tolerance) }

fn can_measure(size: F64, tolerance: F64) -> Bool { size <= tolerance * 1e14 }
