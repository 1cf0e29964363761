// The terms in which the public calls state their claims. They're written from the definitions, and
// call none of the code that they judge, so that one slip can't change both.

part of tangents

spec fn how_far(a: Point, b: Point) -> F64 {
  (across, up) = (b.x - a.x, b.y - a.y)
  (across * across + up * up).sqrt()
}

// What solutions are ordered by: the distance from the hint to the outline, or else the size.
spec fn TangentCircle.measure(self, hint: Point?) -> F64 {
  near = hint else return @circle.radius
  (how_far(@circle.center, near) - @circle.radius).abs()
}

spec fn TangentLine.measure(self, hint: Point?) -> F64 {
  near = hint else return how_far(@from, @to)
  (@direction.x * (near.y - @from.y) - @direction.y * (near.x - @from.x)).abs()
}

spec fn TangentCircle.coincides(self, other: TangentCircle, tolerance: F64) -> Bool {
  how_far(@circle.center, other.circle.center) <= tolerance
    and (@circle.radius - other.circle.radius).abs() <= tolerance
}

spec fn TangentLine.coincides(self, other: TangentLine, tolerance: F64) -> Bool {
  how_far(@from, other.from) <= tolerance and how_far(@to, other.to) <= tolerance
}

spec fn is_valid_tolerance(tolerance: F64) -> Bool { 1e-100 <= tolerance <= 1e100 }

spec fn is_in_range(number: F64, tolerance: F64) -> Bool {
  number.is_finite() and number.abs() <= tolerance * 1e14
}

spec fn is_valid_point(given: Point, tolerance: F64) -> Bool {
  is_in_range(given.x, tolerance) and is_in_range(given.y, tolerance)
}

spec fn is_valid_circle(given: Circle, tolerance: F64) -> Bool {
  is_valid_point(given.center, tolerance)
    and given.radius >= 0.0
    and is_in_range(given.radius, tolerance)
}

spec fn is_valid_pulley(given: Pulley, tolerance: F64) -> Bool {
  is_valid_circle(given.circle, tolerance) and 0.0 <= given.least_wrap <= tau
}

spec fn is_placeable(solution: Circle, tolerance: F64) -> Bool {
  solution.center.x.abs() <= tolerance * 1e14
    and solution.center.y.abs() <= tolerance * 1e14
    and solution.radius <= tolerance * 1e14
}

spec fn is_valid_shape(shape: Shape, tolerance: F64) -> Bool {
  match shape {
    :point(given) => is_valid_point(given, tolerance)
    :circle(given) => is_valid_circle(given, tolerance)
    :line(given) => is_valid_point(given.from, tolerance)
      and is_valid_point(given.to, tolerance)
      and not (how_far(given.from, given.to) <= tolerance)
  }
}

spec fn is_valid_hint(hint: Point?, tolerance: F64) -> Bool {
  near = hint else return true
  is_valid_point(near, tolerance)
}

// The position of the object that an error blames.
spec fn InputError.culprit(self) -> Size? {
  match self {
    :not_finite(at) | :negative_radius(at) | :no_direction(at) | :invalid_least_wrap(at) => at
    :invalid_hint | :invalid_tolerance | :tolerance_too_fine => none
  }
}

spec fn is_asked_for(sides: [Hand; 2], first_side: Hand?, second_side: Hand?) -> Bool {
  (first_side else sides[0]) == sides[0] and (second_side else sides[1]) == sides[1]
}

// How far apart two circles' centers have to be, for a line to pass them on the given sides.
// Each center lies one radius from the line, and this is the distance between them across it.
spec fn room_needed(first: Circle, second: Circle, sides: [Hand; 2]) -> F64 {
  first_offset = if sides[0] == :left { first.radius } else { -first.radius }
  second_offset = if sides[1] == :left { second.radius } else { -second.radius }
  (first_offset - second_offset).abs()
}

// Whether every line that passes the first circle on its side also passes the second on its own.
// That's so if they're the same circle and side, or the same point.
spec fn has_every_line(first: Circle, second: Circle, sides: [Hand; 2], tolerance: F64) -> Bool {
  how_far(first.center, second.center) + room_needed(first, second, sides) <= tolerance
}

spec fn has_no_line(first: Circle, second: Circle, sides: [Hand; 2], tolerance: F64) -> Bool {
  how_far(first.center, second.center) - room_needed(first, second, sides) < -tolerance
}

spec fn has_one_line(first: Circle, second: Circle, sides: [Hand; 2], tolerance: F64) -> Bool {
  not has_every_line(first, second, sides, tolerance)
    and not has_no_line(first, second, sides, tolerance)
}

// Whether exactly one straight run leads from the pulley at a position to the next.
spec fn can_join_next(pulleys: [Pulley], at: Int, tolerance: F64) -> Bool {
  require 0 <= at < pulleys.size

  (first, second) = (pulleys[at], pulleys[(at + 1) % pulleys.size])
  has_one_line(first.circle, second.circle, [first.turn.side, second.turn.side], tolerance)
}

// The angle from the arriving run to the leaving one, in the direction of the pulley's turn.
spec fn Corner.change_of_heading(self) -> F64 {
  (a, b) = (@arriving.direction, @leaving.direction)
  leftward = (a.x * b.y - a.y * b.x).atan2(a.x * b.x + a.y * b.y)
  if @pulley.turn == :clockwise { -leftward } else { leftward }
}

spec fn Corner.longer_run(self) -> F64 {
  max(how_far(@arriving.from, @arriving.to), how_far(@leaving.from, @leaving.to))
}

spec fn Corner.is_in_line(self, tolerance: F64) -> Bool {
  @change_of_heading().abs() * max(@pulley.circle.radius, @longer_run()) <= tolerance
}

// Whether an angle turns the belt from one run onto the other. Only where those are in line within
// the tolerance may it be rounded to no turn, or to a full turn if neither has any length.
spec fn Corner.turns_by(self, angle: F64, tolerance: F64) -> Bool {
  change = @change_of_heading()
  identical(angle, change.floor_mod(tau))
    or (@is_in_line(tolerance) and identical(angle, max(change, 0.0)))
    or (@is_in_line(tolerance)
      and @longer_run() == 0.0
      and identical(angle, tau + min(change, 0.0)))
}

// Whether rolling the pulley around either neighbor, by the bend, would keep it within the
// tolerance of a straight line.
spec fn Corner.hardly_bends(self, tolerance: F64) -> Bool {
  bend = @change_of_heading().abs()
  orbit = @pulley.circle.radius + max(@previous.circle.radius, @next.circle.radius)
  not (bend * orbit * bend / 2.0 > tolerance)
}

// `is_grazed` is the one judgment that's taken from the code, so `hardly_bends` limits its harm.
spec fn Corner.has_wrap(self, wrap: Wrap, tolerance: F64) -> Bool {
  identical(wrap.from, @arriving.to)
    and identical(wrap.to, @leaving.from)
    and identical(wrap.length, wrap.angle * @pulley.circle.radius)
    and (@turns_by(wrap.angle, tolerance)
      or (wrap.angle == 0.0 and @hardly_bends(tolerance) and @is_grazed(tolerance)))
}

// A wrap with no angle whose ends differ leads backward, over belt that a run has already covered.
spec fn Wrap.share_of_belt(self) -> F64 {
  @length - (if @angle == 0.0 { how_far(@from, @to) } else { 0.0 })
}

spec fn is_same_circle(a: Circle, b: Circle, tolerance: F64) -> Bool {
  how_far(a.center, b.center) <= tolerance and (a.radius - b.radius).abs() <= tolerance
}

// How far two circles would have to be moved apart for them to only touch.
spec fn reach_into(a: Circle, b: Circle) -> F64 {
  a.radius + b.radius - how_far(a.center, b.center)
}

// A collision's kind and its two positions, which is what a list of them is ordered by.
spec fn Collision.place(self) -> (Int, Int, Int) {
  match self {
    :pulleys_overlap(first, second) => (1, first, second)
    :run_cuts_pulley(run, pulley) => (2, run, pulley)
    :runs_cross(first, second) => (3, first, second)
  }
}

spec fn Collision.comes_before(self, other: Collision) -> Bool { @place() < other.place() }

spec fn is_valid_track(track: Track, tolerance: F64) -> Bool {
  match track {
    :slot(given) => is_valid_shape(:line(Line { from: given.from, to: given.to }), tolerance)
    :arm(given) => given.pivot.x.is_finite()
      and given.pivot.y.is_finite()
      and given.length.is_finite()
      and given.start.is_finite()
      and given.length > tolerance
      and 0.0 < given.sweep.abs() <= tau
      and max(given.pivot.x.abs(), given.pivot.y.abs()) + given.length <= tolerance * 1e14
  }
}

spec fn is_valid_drive(pulleys: [Pulley], position: Int, track: Track, tolerance: F64) -> Bool {
  is_valid_tolerance(tolerance)
    and 0 <= position < pulleys.size
    and is_valid_track(track, tolerance)
    and every pulley in pulleys { is_valid_pulley(pulley, tolerance) }
}

// Whether a placement's belt has the given pulleys, with each listing of one at its center.
spec fn Placement.has_moved(self, moving: Circle, pulleys: [Pulley], tolerance: F64) -> Bool {
  identical(@belt.tolerance, tolerance)
    and @belt.pulleys.size == pulleys.size
    and every at, given in pulleys {
      identical(
        @belt.pulleys[at],
        if is_same_circle(moving, given.circle, tolerance) {
          Pulley {
            circle: Circle { center: @center, radius: given.circle.radius },
            turn: given.turn,
            least_wrap: given.least_wrap,
          }
        } else {
          given
        },
      )
    }
}

// Whether a listing falls short of its least wrap by no more than the tolerance, along its rim.
spec fn Belt.grips(self, at: Int) -> Bool {
  require 0 <= at < @pulleys.size

  (@pulleys[at].least_wrap - @wraps[at].angle) * @pulleys[at].circle.radius <= @tolerance
}

spec fn Belt.grips_every_pulley(self) -> Bool {
  every at in 0..@pulleys.size { @grips(at) }
}

// `point_at` is taken from the code, and is only tested.
spec fn Placement.is_on(self, track: Track) -> Bool {
  0.0 <= @travel <= track.full_travel() and identical(@center, track.point_at(@travel))
}

// The two distances are equal, but it's easier to ask for both than to prove that in floats.
spec fn Placement.coincides(self, other: Placement, tolerance: F64) -> Bool {
  how_far(@center, other.center) <= tolerance and how_far(other.center, @center) <= tolerance
}

spec fn are_distinct(placements: [Placement], tolerance: F64) -> Bool {
  every at, later in placements {
    every earlier in placements[..at] { not earlier.coincides(later, tolerance) }
  }
}
