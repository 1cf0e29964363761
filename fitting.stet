// Places a pulley so that its belt has a given length.

part of tangents

// Returns each place on a track where the pulley at a position makes the belt this long. The center
// that's nearest to the hint is first. Without a hint, or in a tie, the least travel is.
pub fn fit_belt(
  pulleys: [Pulley],
  position: Int,
  track: Track,
  length: F64,
  hint: Point? = none,
  tolerance: F64 = default_tolerance,
  allow_collisions: Bool = false,
) -> Answer<Placement> fails InputError | BeltError | PlacementError {
  claim (succeeds or fails :cannot_join(_, _))
    == (is_valid_drive(pulleys, position, track, tolerance)
      and is_valid_hint(hint, tolerance)
      and length > 0.0
      and is_in_range(length, tolerance))

  claim if succeeds and result is :found(list) {
    not list.is_empty() and every placement in list {
      placement.is_on(track)
        and placement.has_moved(pulleys[position].circle, pulleys, tolerance)
        and (allow_collisions or placement.belt.collisions().is_empty())
        and placement.belt.grips_every_pulley()
        and placement.belt.length().is_near(length, tolerance)
    }
  }

  claim if succeeds and result is :found(list) { are_distinct(list, tolerance) }
  claim if succeeds and result is :found(list) and hint is some(near) {
    every at, later in list {
      every earlier in list[..at] {
        not (how_far(earlier.center, near) - how_far(later.center, near) > tolerance)
      }
    }
  }

  claim if succeeds and result is :found(list) and hint is none {
    every at, later in list {
      every earlier in list[..at] { not (later.travel < earlier.travel) }
    }
  }

  check_tolerance(tolerance)
  check_hint(hint, tolerance)
  if not (length.is_finite() and length > 0.0) { fail PlacementError.invalid_length }
  if not can_measure(length, tolerance) { fail InputError.tolerance_too_fine }
  drive = Drive(pulleys, position, track, tolerance, allow_collisions)

  spans = drive.spans().map(span => drive.with_sole_grip(span, length))
  if spans.any(span => drive.keeps_length(span, length)) { return :infinitely_many }

  candidates = drive.fitting_stops(spans, length).map(stop => drive.place(stop))
  if not candidates.all(each => each.belt.length().is_near(length, tolerance)) {
    panic("a placement's belt has the wrong length")
  }

  answer = arrange(
    candidates,
    (a, b) => distance(a.center, b.center) <= tolerance,
    each => each.travel.ordered_bits(),
  )

  if answer is :found(list) and hint is some(near) {
    return :found(nearest_first(list, near, tolerance))
  }

  answer
}

// Returns one stop for each time that the belt comes within the tolerance of a length.
fn Drive.fitting_stops(self, spans: [Span], length: F64) -> List<Stop> {
  var visits = spans.flat_map(span => @visits(span, length))

  // On a full turn, the last visit may go on into the first.
  wraps_around = visits.size >= 2
    and visits[0].any(stop => stop.travel == 0.0)
    and visits[visits.size - 1].any(stop => stop.travel == @track.full_travel())
    and @is_same_place(0.0, @track.full_travel())
  if wraps_around and visits.pop() is some(last) { visits[0].extend(last) }

  var stops = visits.filter_map(visit => visit.min_by(stop => stop.rank(length)))

  // Rounding mustn't send a placement from the start to the far end.
  if wraps_around and @is_same_stop(visits[0][0], stops[0]) { stops[0] = visits[0][0] }
  stops
}

// Returns each unbroken series of a span's stops that fit a length, including fits between them.
fn Drive.visits(self, span: Span, length: F64) -> List<List<Stop>> {
  var stops = List<Stop>()
  for at, stop in span.stops {
    if at > 0 and @fit_between(span.stops[at - 1], stop, span, length) is some(between) {
      stops.push(between)
    }

    stops.push(stop)
  }

  visits = stops.split_where(stop => not stop.length.is_near(length, @tolerance))
  visits.map(visit => visit.filter(stop => not stop.slips)).filter(visit => not visit.is_empty())
}

// Returns the best fit between two neighboring stops. The length doesn't turn there, so it's one
// visit at most, even if threading makes it waver.
fn Drive.fit_between(self, from: Stop, to: Stop, span: Span, length: F64) -> Stop? {
  var places = span.sampled.filter(stop => from.travel <= stop.travel <= to.travel)
  if @passing(from, to, length) is some(stop) { places.push(stop) }
  places.retain(stop => stop.length.is_near(length, @tolerance))
  places.min_by(stop => stop.rank(length))
}

// Returns where the belt passes a length, between two neighboring stops.
fn Drive.passing(self, from: Stop, to: Stop, length: F64) -> Stop? {
  if not (min(from.length, to.length) <= length <= max(from.length, to.length)) { return none }
  sides = bisect(from.travel, to.travel, @tolerance, travel => {
    @belt_at(travel) is some(belt) and (belt.length() < length) == (to.length < from.length)
  })

  sides
    .filter_map(travel => @placement_at(travel))
    .map(each => Stop { travel: each.travel, length: each.belt.length(), kind: :passing })
    .min_by(stop => stop.rank(length))
}

// The stop with the lowest rank stands for its visit.
fn Stop.rank(self, length: F64) -> (Int, F64) { (Int(@kind), (@length - length).abs()) }

fn Drive.is_same_place(self, travel: F64, other: F64) -> Bool {
  distance(@track.point_at(travel), @track.point_at(other)) <= @tolerance
}

// Where the length is very flat, floats can't say just where it turns.
fn Drive.is_same_stop(self, a: Stop, b: Stop) -> Bool {
  @is_same_place(a.travel, b.travel) or a.length.is_near(b.length, 16.0 * F64.epsilon() * a.length)
}

// Distances that are within the tolerance tie, so that rounding can't reorder a symmetrical pair.
// Such ties aren't transitive, so this can't be a sort.
fn nearest_first(placements: [Placement], hint: Point, tolerance: F64) -> List<Placement> {
  claim result.size == placements.size
  claim if are_distinct(placements, tolerance) { are_distinct(result, tolerance) }
  claim every kept in result {
    any each in placements { identical(each, kept) }
  }

  claim every at, later in result {
    every earlier in result[..at] { not later.is_nearer(earlier, hint, tolerance) }
  }

  var rest = copy placements, ordered = List<Placement>()
  while not rest.is_empty() {
    invariant every earlier in ordered {
      every later in rest { not later.is_nearer(earlier, hint, tolerance) }
    }

    invariant if are_distinct(placements, tolerance) {
      are_distinct(ordered, tolerance)
        and are_distinct(rest, tolerance)
        and every earlier in ordered {
          every later in rest { not earlier.coincides(later, tolerance) }
        }
    }

    at = rest.find_where(each => not rest.any(other => other.is_nearer(each, hint, tolerance)))
      else panic("one placement has to be nearest")
    ordered.push(rest.remove(at))
  }

  ordered
}

fn Placement.is_nearer(self, other: Placement, hint: Point, tolerance: F64) -> Bool {
  distance(other.center, hint) - distance(@center, hint) > tolerance
}
