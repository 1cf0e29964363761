// What keeps a belt from being laid flat as it's drawn.

part of tangents

// The numbers are positions, counting from 0. Run i leaves pulley i. Two pulleys or two runs have
// the lower position first, and `run_cuts_pulley` has the run and then the pulley.
pub type Collision =
  | pulleys_overlap(Size, Size)
  | run_cuts_pulley(Size, Size)
  | runs_cross(Size, Size)

pub Collision is Shown {
  fn text(self) -> Text {
    match self {
      :pulleys_overlap(first, second) => "pulleys {first} and {second} overlap"
      :run_cuts_pulley(run, pulley) => "run {run} cuts pulley {pulley}"
      :runs_cross(first, second) => "runs {first} and {second} cross"
    }
  }
}

// Returns the belt's collisions, at the tolerance that it was threaded with. They're in order of
// kind, and then of position. Every pair of its parts is compared.
pub fn Belt.collisions(self) -> List<Collision> {
  // They're in order, and none is listed twice.
  claim every at, later in result {
    every earlier in result[..at] { earlier.comes_before(later) }
  }

  claim every each in result {
    match each {
      :pulleys_overlap(first, second) =>
        first < second < @pulleys.size and @has_overlap(first, second)
      :run_cuts_pulley(run, pulley) =>
        run < @runs.size and pulley < @pulleys.size and @has_cut(run, pulley)
      :runs_cross(_, _) => true
    }
  }

  claim every first in 0..@pulleys.size {
    every second in first + 1..@pulleys.size {
      if @has_overlap(first, second) { result.has(:pulleys_overlap(first, second)) }
    }
  }

  claim every run in 0..@runs.size {
    every pulley in 0..@pulleys.size {
      if @has_cut(run, pulley) { result.has(:run_cuts_pulley(run, pulley)) }
    }
  }

  @intrusions() + @crossings().map(pair => Collision.runs_cross(pair.0, pair.1))
}

// Returns the overlaps and cuts, which are much quicker to find than the crossings.
inline fn Belt.intrusions(self) -> List<Collision> {
  overlaps =
    pairs_where(@pulleys.size, (first, second) => first < second and @has_overlap(first, second))
  cuts = pairs_where(@pulleys.size, (run, pulley) => @has_cut(run, pulley))
  overlaps.map(pair => Collision.pulleys_overlap(pair.0, pair.1))
    + cuts.map(pair => Collision.run_cuts_pulley(pair.0, pair.1))
}

spec fn is_rising(pairs: [(Size, Size)]) -> Bool {
  every at, later in pairs {
    every earlier in pairs[..at] { earlier < later }
  }
}

// Returns the pairs of positions below a count that pass a test, in order.
fn pairs_where(count: Size, passes: pure fn(Size, Size) -> Bool) -> List<(Size, Size)> {
  claim is_rising(result)
  claim every (first, second) in result {
    first < count and second < count and passes(first, second)
  }

  claim every first in 0..count {
    every second in 0..count {
      if passes(first, second) { result.has((first, second)) }
    }
  }

  var pairs = List<(Size, Size)>()
  for first in 0..count {
    invariant every pair in pairs { pair.0 < first }

    for second in 0..count {
      invariant every pair in pairs { pair < (first, second) }
      invariant every done in 0..second {
        if passes(first, done) { pairs.has((first, done)) }
      }

      if passes(first, second) { pairs.push((first, second)) }
    }
  }

  pairs
}

fn Belt.has_overlap(self, first: Size, second: Size) -> Bool {
  require first < @pulleys.size, second < @pulleys.size

  claim is_same_circle(@pulleys[first].circle, @pulleys[second].circle, @tolerance)
    or result == (reach_into(@pulleys[first].circle, @pulleys[second].circle) > @tolerance)

  (a, b) = (@pulleys[first].circle, @pulleys[second].circle)
  between = distance(a.center, b.center)
  if between <= @tolerance and (a.radius - b.radius).abs() <= @tolerance {
    return @shared_angle(first, second) * a.radius > @tolerance
  }

  a.radius + b.radius - between > @tolerance
}

// Returns how much of a pulley that's listed twice is under both of its wraps.
fn Belt.shared_angle(self, first: Size, second: Size) -> F64 {
  require first < @pulleys.size, second < @pulleys.size

  (a, b) = (@first_spoke(first), @first_spoke(second))
  start = a.cross(b).atan2(a.dot(b)).floor_mod(tau)
  (end, limit) = (start + @wraps[second].angle, @wraps[first].angle)

  // The second wrap may go on past a full turn, and reach the first one's start.
  max(min(end, limit) - start, 0.0) + max(min(end - tau, limit), 0.0)
}

// Returns the direction from a pulley's center to the end of its wrap that the rest of the wrap is
// counterclockwise from.
fn Belt.first_spoke(self, at: Size) -> Direction {
  require at < @pulleys.size

  turn = @pulleys[at].turn
  run = if turn == :clockwise { at } else { preceding(at, @runs.size) }
  @runs[run].toward(turn.side)
}

fn Belt.has_cut(self, run: Size, pulley: Size) -> Bool {
  require run < @runs.size, pulley < @pulleys.size

  given = @pulleys[pulley].circle
  given.radius - distance_to_segment(given.center, @runs[run].from, @runs[run].to) > @tolerance
}
