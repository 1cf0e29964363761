// Pulls a belt straight past the pulleys that it only grazes.
//
// Each run is first worked out from its own two pulleys. That bends the belt back to reach a pulley
// that it misses by a hair, and a belt can only bend back by going all the way around.

part of tangents

// The runs from one pulley to a later one. If those are the same, it's the whole belt.
type Stretch { first: Size, last: Size }

spec fn are_joined(pulleys: [Pulley], runs: [TangentLine], tolerance: F64) -> Bool {
  runs.size == pulleys.size and every at, run in runs {
    run.joins(pulleys[at], pulleys[(at + 1) % pulleys.size], tolerance)
  }
}

fn straighten(pulleys: [Pulley], edit runs: [TangentLine], tolerance: F64) {
  require runs.size == pulleys.size

  claim if are_joined(pulleys, old runs, tolerance) { are_joined(pulleys, runs, tolerance) }

  // Idlers in a row are taken together, since each may be too far from a run between the others.
  var bearing = List<Size>()
  for at in 0..pulleys.size {
    if not corner_at(at, pulleys, runs).is_slight(tolerance) { bearing.push(at) }
  }

  if bearing.size == pulleys.size { return }
  if bearing.is_empty() and shared_tangent(pulleys, tolerance) is some(tangent) {
    lay_along(tangent, Stretch { first: 0, last: 0 }, pulleys, edit runs, tolerance)
  }

  for at, first in bearing {
    last = bearing[following(at, bearing.size)]
    pull(Stretch { first, last }, pulleys, edit runs, tolerance)
  }

  // A row that isn't straight as a whole may still be straight past some of its idlers.
  for at in 0..pulleys.size {
    around = Stretch { first: preceding(at, pulleys.size), last: following(at, pulleys.size) }
    pull(around, pulleys, edit runs, tolerance)
  }
}

// Returns the line that the pulleys share, supposing that they all touch at one point. The two
// whose centers are then farthest apart say best where it is.
fn shared_tangent(pulleys: [Pulley], tolerance: F64) -> TangentLine? {
  across = pulleys.sorted_by(pulley => passed_on(pulley.turn.side, pulley.circle).radius)
  run_between(try across.first(), try across.last(), tolerance)
}

// Lays a stretch along the run between its ends, if it bends back somewhere and that run will do.
fn pull(stretch: Stretch, pulleys: [Pulley], edit runs: [TangentLine], tolerance: F64) {
  require runs.size == pulleys.size, stretch.first < pulleys.size, stretch.last < pulleys.size

  claim if are_joined(pulleys, old runs, tolerance) { are_joined(pulleys, runs, tolerance) }

  var at = following(stretch.first, pulleys.size)
  while at != stretch.last and corner_at(at, pulleys, runs).bend() >= 0.0 {
    at = following(at, pulleys.size)
  }

  if at == stretch.last { return }
  straight = run_between(pulleys[stretch.first], pulleys[stretch.last], tolerance) else return
  lay_along(straight, stretch, pulleys, edit runs, tolerance)
}

// Replaces a stretch's runs with pieces of one line, but only if every piece joins its pulleys.
fn lay_along(
  straight: TangentLine,
  stretch: Stretch,
  pulleys: [Pulley],
  edit runs: [TangentLine],
  tolerance: F64,
) {
  require runs.size == pulleys.size, stretch.first < pulleys.size, stretch.last < pulleys.size

  claim if are_joined(pulleys, old runs, tolerance) { are_joined(pulleys, runs, tolerance) }

  var pieces = List<(Size, TangentLine)>(), at = stretch.first, from = straight.from
  loop {
    invariant at < pulleys.size
    invariant every (position, piece) in pieces {
      position < pulleys.size
        and piece.joins(pulleys[position], pulleys[(position + 1) % pulleys.size], tolerance)
    }

    next = following(at, pulleys.size)
    to = if next == stretch.last {
      straight.to
    } else {
      straight.stop_beside(pulleys[next].circle.center, from, tolerance)
    }

    sides = [pulleys[at].turn.side, pulleys[next].turn.side]
    piece = TangentLine { from, to, direction: straight.direction, sides }
    if not piece.surely_touches(pulleys[at].circle, pulleys[next].circle, tolerance) { return }
    pieces.push((at, piece))
    if next == stretch.last { break }
    at = next
    from = to
  }

  for (position, piece) in pieces { runs[position] = piece }
}

// A piece may use up the whole tolerance, so this leaves room for the rounding in the check itself.
fn TangentLine.surely_touches(self, first: Circle, second: Circle, tolerance: F64) -> Bool {
  claim if result { @touches(first, second, tolerance) }

  magnitude = max(Shape.circle(first).magnitude(), Shape.circle(second).magnitude())
  @touches(first, second, tolerance - 4.0 * F64.epsilon() * magnitude)
}

// Returns the point of the run that's level with a center. Pulleys that touch have no run between
// them, so it's the last stop or the run's end if either is within the tolerance.
fn TangentLine.stop_beside(self, center: Point, last_stop: Point, tolerance: F64) -> Point {
  foot = @from + @direction * @direction.dot(center - @from)
  [last_stop, @to].first_where(stop => distance(stop, foot) <= tolerance) else foot
}

// Whether the bend could come from moving the pulleys by a few tolerances. This only has to be
// generous, since `lay_along` decides.
fn Corner.is_slight(self, tolerance: F64) -> Bool {
  tilt = distance(@arriving.direction, @leaving.direction) / 2.0
  if tilt * min(@arriving.length(), @leaving.length()) > 4.0 * tolerance { return false }

  // Where there's hardly a run, it tilts by one pulley rolling around the other.
  center = @pulley.circle.center
  nearest = min(distance(center, @previous.circle.center), distance(center, @next.circle.center))
  tilt * (tilt * nearest / 2.0) <= 4.0 * tolerance
}
