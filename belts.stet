// Taut belts around pulleys.

part of tangents

// The way that the belt goes around a pulley, and the side that it passes in doing so.
pub table Turn     | side: Hand {
  clockwise        | :left
  counterclockwise | :right
}

pub data Pulley { circle: Circle, turn: Turn }

// The arc where a belt lies on a pulley. The angle is in radians, from 0 to a full turn, and is
// measured in the direction of the pulley's own turn.
pub data Wrap { from: Point, to: Point, angle: F64, length: F64 }

// `wraps[i]` lies on pulley i, and `runs[i]` leads from there to the next. The last run leads back
// to the first pulley.
pub data Belt { runs: List<TangentLine>, wraps: List<Wrap> }

pub fn Belt.length(self) -> F64 {
  math.exact_sum(@runs.map(run => run.length()) + @wraps.map(wrap => wrap.length))
}

// `cannot_join` has the positions of the first two neighbors that no single run can join. One is
// inside the other, or they overlap and turn opposite ways, or they're the same.
pub type BeltError = no_pulleys | cannot_join(Size, Size)

pub BeltError is Shown {
  fn text(self) -> Text {
    match self {
      :no_pulleys => "a belt needs pulleys"
      :cannot_join(from, to) => "no straight run can join pulley {from} to pulley {to}"
    }
  }
}

// Threads a closed belt around the pulleys in order. A run isn't checked against other runs or
// pulleys, so the belt may cross them.
pub fn thread_belt(pulleys: [Pulley], tolerance: F64 = default_tolerance) -> Belt
    fails InputError | BeltError {
  spec is_valid = is_valid_tolerance(tolerance)
    and every pulley in pulleys { is_valid_circle(pulley.circle, tolerance) }

  claim (fails InputError) == not is_valid
  claim if succeeds {
    result.runs.size == pulleys.size and result.wraps.size == pulleys.size
  }

  claim if succeeds {
    every at, run in result.runs {
      run.joins(pulleys[at], pulleys[(at + 1) % pulleys.size], tolerance)
    }
  }

  // The belt has no gaps.
  claim if succeeds {
    every at, run in result.runs {
      identical(result.wraps[at].to, run.from)
        and identical(run.to, result.wraps[(at + 1) % pulleys.size].from)
    }
  }

  claim (fails :no_pulleys) == (is_valid and pulleys.is_empty())

  // Every belt that can be threaded is, and otherwise the first pair that can't be joined is named.
  claim succeeds
    == (is_valid
      and not pulleys.is_empty()
      and every at in 0..pulleys.size { can_join_next(pulleys, at, tolerance) })

  claim if fails :cannot_join(from, to) {
    from < pulleys.size
      and to == (from + 1) % pulleys.size
      and not can_join_next(pulleys, from, tolerance)
      and every at in 0..from { can_join_next(pulleys, at, tolerance) }
  }

  check_tolerance(tolerance)
  for at, pulley in pulleys { check_shape(:circle(pulley.circle), at, tolerance) }
  if pulleys.is_empty() { fail BeltError.no_pulleys }

  var runs = List<TangentLine>()
  for at in 0..pulleys.size {
    invariant every i in 0..at { can_join_next(pulleys, i, tolerance) }
    invariant every i, run in runs {
      run.joins(pulleys[i], pulleys[following(i, pulleys.size)], tolerance)
    }

    next = following(at, pulleys.size)
    run = run_between(pulleys[at], pulleys[next], tolerance)
      else fail BeltError.cannot_join(at, next)
    runs.push(run)
  }

  wraps = List.filled_by(pulleys.size, at => wrap_around(at, pulleys, runs, tolerance))
  Belt { runs, wraps }
}

spec fn TangentLine.joins(self, first: Pulley, second: Pulley, tolerance: F64) -> Bool {
  @sides == [first.turn.side, second.turn.side] and @touches(first.circle, second.circle, tolerance)
}

fn following(at: Size, count: Size) -> Int {
  if at + 1 == count { 0 } else { at + 1 }
}

fn preceding(at: Size, count: Size) -> Int {
  if at == 0 { count - 1 } else { at - 1 }
}

fn run_between(first: Pulley, second: Pulley, tolerance: F64) -> TangentLine? {
  join(first.circle, second.circle, [first.turn.side, second.turn.side], tolerance)
}

fn wrap_around(at: Size, pulleys: [Pulley], runs: [TangentLine], tolerance: F64) -> Wrap {
  require at < pulleys.size, runs.size == pulleys.size

  (before, after) = (preceding(at, pulleys.size), following(at, pulleys.size))
  (pulley, arriving, leaving) = (pulleys[at], runs[before], runs[at])
  angle = pulley.wrap_angle(pulleys[before], arriving, leaving, pulleys[after], tolerance)
  Wrap { from: arriving.to, to: leaving.from, angle, length: angle * pulley.circle.radius }
}

fn Pulley.wrap_angle(
  self,
  previous: Pulley,
  arriving: TangentLine,
  leaving: TangentLine,
  next: Pulley,
  tolerance: F64,
) -> F64 {
  bend = bend_between(arriving.direction, leaving.direction, @turn)
  longer_run = max(arriving.length(), leaving.length())

  // This is the length over which the bend shows. A pin with no runs has only its neighbors to go
  // by.
  var reach = max(@circle.radius, longer_run)
  if reach <= tolerance {
    reach = max(reach, min(previous.circle.radius, next.circle.radius))
  }

  // A belt that leaves in line with how it came either grazes the pulley or goes all the way
  // around. The bend's sign can't say which, since rounding decides that. It goes around only if
  // there's no run on either side, as in a crossed belt on two pulleys that touch.
  if bend.abs() * reach <= tolerance {
    is_enclosed = previous.could_enclose(self) or next.could_enclose(self)
    return if longer_run == 0.0 and not is_enclosed { tau + min(bend, 0.0) } else { max(bend, 0.0) }
  }

  // If the belt bends away from a pulley and gets no wrap there, its two runs overlap. That can't
  // take up more than either has, or a belt that doubles back could be left with no turn at all.
  overlap = -bend * @circle.radius
  can_overlap = bend < 0.0 and overlap <= max(min(arriving.length(), leaving.length()), tolerance)
  if can_overlap and @is_grazed(previous, next, tolerance) { 0.0 } else { bend.floor_mod(tau) }
}

// Returns the angle between two directions, from -pi to pi. It's positive if it follows the turn.
fn bend_between(arriving: Direction, leaving: Direction, turn: Turn) -> F64 {
  leftward = arriving.cross(leaving).atan2(arriving.dot(leaving))
  if turn == :counterclockwise { leftward } else { -leftward }
}

// Whether a belt that went straight between the pulley's neighbors would touch it. The bend alone
// can't say, since the same miss bends a short run more than a long one.
fn Pulley.is_grazed(self, previous: Pulley, next: Pulley, tolerance: F64) -> Bool {
  straight = run_between(previous, next, tolerance) else return false
  contact = @circle.center + straight.toward(@turn.side) * @circle.radius
  along = straight.direction.dot(contact - straight.from).clamp(0.0, straight.length())
  distance(straight.from + straight.direction * along, contact) <= tolerance
}

fn Pulley.could_enclose(self, other: Pulley) -> Bool {
  @turn == other.turn and @circle.radius > other.circle.radius
}
