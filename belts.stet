// Taut belts around pulleys.

part of tangents

// The way that the belt goes around a pulley, and the side that it passes in doing so.
pub table Turn     | side: Hand {
  clockwise        | :left
  counterclockwise | :right
}

// The belt slips if it wraps the pulley by less than `least_wrap`, in radians. Such a belt is still
// threaded, but placing a pulley passes over it.
pub data Pulley { circle: Circle, turn: Turn, least_wrap: F64 = 0.0 }

// `wraps[i]` lies on pulley i, and `runs[i]` leads from there to the next. The last run leads back
// to the first pulley. The pulleys and the tolerance are those that it was threaded with.
pub data Belt { runs: List<TangentLine>, wraps: List<Wrap>, pulleys: List<Pulley>, tolerance: F64 }
  where runs.size == pulleys.size and wraps.size == pulleys.size

// Returns the length of the runs and wraps. Where two runs overlap, that's counted once.
pub fn Belt.length(self) -> F64 {
  claim identical(
    result,
    math.exact_sum(
      @runs.map(run => how_far(run.from, run.to)) + @wraps.map(wrap => wrap.share_of_belt())
    ),
  )

  math.exact_sum(@runs.map(run => run.length()) + @wraps.map(wrap => wrap.length - wrap.overlap()))
}

// `cannot_join` has the positions of the first two neighbors that no single run can join. One is
// inside the other, or they overlap and turn opposite ways, or they're the same.
pub type BeltError = no_pulleys | cannot_join(Size, Size)

pub BeltError is Shown {
  fn text(self) -> Text {
    match self {
      :no_pulleys => "a belt needs pulleys"
      :cannot_join(from, to) => "no straight run can join pulley {from} to pulley {to}"
    }
  }
}

// Threads a closed belt around the pulleys in order. It may cross itself or pass through a pulley,
// so ask for its `collisions` before you trust its length.
pub fn thread_belt(pulleys: [Pulley], tolerance: F64 = default_tolerance) -> Belt
    fails InputError | BeltError {
  spec is_valid = is_valid_tolerance(tolerance)
    and every pulley in pulleys { is_valid_pulley(pulley, tolerance) }

  claim (fails InputError) == not is_valid
  claim if fails InputError(error) and error.culprit() is some(at) {
    at < pulleys.size and not is_valid_pulley(pulleys[at], tolerance)
  }

  claim if succeeds {
    result.runs.size == pulleys.size and result.wraps.size == pulleys.size
  }

  claim if succeeds {
    identical(result.pulleys[..], pulleys) and identical(result.tolerance, tolerance)
  }

  claim if succeeds {
    every at, run in result.runs {
      run.joins(pulleys[at], pulleys[(at + 1) % pulleys.size], tolerance)
    }
  }

  // The belt has no gaps.
  claim if succeeds {
    every at, run in result.runs {
      identical(result.wraps[at].to, run.from)
        and identical(run.to, result.wraps[(at + 1) % pulleys.size].from)
    }
  }

  // Each wrap turns the belt from one run onto the next, and is as long as its arc.
  claim if succeeds {
    every at, wrap in result.wraps {
      corner_at(at, pulleys, result.runs).has_wrap(wrap, tolerance) and 0.0 <= wrap.angle <= tau
    }
  }

  claim (fails :no_pulleys) == (is_valid and pulleys.is_empty())

  // Every belt that can be threaded is, and otherwise the first pair that can't be joined is named.
  claim succeeds
    == (is_valid
      and not pulleys.is_empty()
      and every at in 0..pulleys.size { can_join_next(pulleys, at, tolerance) })

  claim if fails :cannot_join(from, to) {
    from < pulleys.size
      and to == (from + 1) % pulleys.size
      and not can_join_next(pulleys, from, tolerance)
      and every at in 0..from { can_join_next(pulleys, at, tolerance) }
  }

  check_tolerance(tolerance)
  for at, pulley in pulleys { check_pulley(pulley, at, tolerance) }
  if pulleys.is_empty() { fail BeltError.no_pulleys }

  var runs = List<TangentLine>()
  runs.reserve(pulleys.size)
  for at in 0..pulleys.size {
    invariant every i in 0..at { can_join_next(pulleys, i, tolerance) }

    next = following(at, pulleys.size)
    run = run_between(pulleys[at], pulleys[next], tolerance)
      else fail BeltError.cannot_join(at, next)
    runs.push(run)
  }

  straighten(pulleys, edit runs, tolerance)
  wraps = wraps_between(pulleys, runs, tolerance)
  if not wraps.all(wrap => 0.0 <= wrap.angle <= tau) { panic("a wrap's angle is out of range") }
  Belt { runs, wraps, pulleys, tolerance }
}

spec fn TangentLine.joins(self, first: Pulley, second: Pulley, tolerance: F64) -> Bool {
  @sides == [first.turn.side, second.turn.side] and @touches(first.circle, second.circle, tolerance)
}

fn following(at: Size, count: Size) -> Int {
  if at + 1 == count { 0 } else { at + 1 }
}

fn preceding(at: Size, count: Size) -> Int {
  if at == 0 { count - 1 } else { at - 1 }
}

// This has to be inline for the same reason as `join`.
inline fn run_between(first: Pulley, second: Pulley, tolerance: F64) -> TangentLine? {
  join(first.circle, second.circle, [first.turn.side, second.turn.side], tolerance)
}
