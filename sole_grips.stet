// Says whether least wraps leave just one place, on a stretch that keeps the belt's length.
//
// A wrap may fall short by the tolerance, so a belt that grips at one place also does for some way
// around it. That can be any distance, on an arm that's long enough. So this goes by how much of
// the stretch has its wraps in full.

part of tangents

// Least wraps leave more than one place if they're met in full along over this much of a span.
const met_share = 1.0 / 3.0

// Adds a span's sole grip, if it has one, to the places that were sampled.
fn Drive.with_sole_grip(self, take span: Span, length: F64) -> Span {
  if @pulleys.all(pulley => pulley.least_wrap == 0.0) { return span }

  // A short dip or peak is one placement already, at its turning point.
  has_turn = span.stops.any(stop => stop.kind == :turning_point)
  fits_anywhere =
    @is_level(span, length) or (span.fits_throughout(length, @tolerance) and not has_turn)
  if fits_anywhere and @sole_grip(span) is some(grip) {
    span.sampled.push(Stop { travel: grip.travel, length: grip.belt.length(), kind: :sole_grip })
  }

  span
}

// Returns where the belt grips best, if the wraps that run short leave it no other place.
fn Drive.sole_grip(self, span: Span) -> Placement? {
  tight = @running_short(span)
  if tight.is_empty() { return none }

  // This measures from mark to mark, since a span reaches a little beyond the exact drawing's.
  (from, to) = span.ends()
  marks = marks_between(0.0, @track.full_travel(), @marks() + @slip_marks(0.0))
  var travels = marks.filter(mark => from <= mark <= to), met = 0.0
  for at in 1..marks.size {
    middle = (marks[at - 1] + marks[at]) / 2.0
    if from <= middle <= to and @belt_at(middle) is some(belt) {
      travels.push(middle)
      if belt.least_spare(tight) >= -@wrap_rounding() { met += marks[at] - marks[at - 1] }
    }
  }

  if met > met_share * (to - from) { return none }
  if travels.is_empty() { travels.push((from + to) / 2.0) }
  travels.filter_map(travel => @placement_at(travel)).max_by(each => each.belt.least_spare(tight))
}

// Returns the positions whose wraps change along a span, and somewhere are below their least wraps.
fn Drive.running_short(self, span: Span) -> List<Size> {
  (rounding, orbits) = (@wrap_rounding(), @orbits())
  belts = span.sampled.filter_map(stop => @belt_at(stop.travel))
  var positions = List<Size>()
  for at in 0..@pulleys.size {
    least = belts.map(belt => belt.spare(at)).min() else panic("a span has an allowed place")
    swinging = [preceding(at, @pulleys.size), at].count(run => @swings(run))

    // In an orbit, two runs that swing do so together, even if the pivot is a little off.
    changes = if orbits {
      swinging == 1
    } else {
      swinging > 0 and belts.any(belt => belt.spare(at) - least > rounding)
    }

    if changes and least < -rounding { positions.push(at) }
  }

  positions
}

// Returns how far along the rim rounding may move a wrap that stays the same. In an orbit, the runs
// say which those are, so no wrap needs this allowance.
fn Drive.wrap_rounding(self) -> F64 {
  if @orbits() { 0.0 } else { 0.01 * @tolerance }
}

fn Belt.least_spare(self, positions: [Size]) -> F64 {
  positions.map(at => @spare(at)).min() else F64.infinity()
}
