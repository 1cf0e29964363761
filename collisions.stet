// What keeps a belt from being laid flat as it's drawn.

part of tangents

// The numbers are positions, counting from 0. Run i leaves pulley i. Two pulleys or two runs have
// the lower position first, and `run_cuts_pulley` has the run and then the pulley.
pub type Collision =
  | pulleys_overlap(Size, Size)
  | run_cuts_pulley(Size, Size)
  | runs_cross(Size, Size)

pub Collision is Shown {
  fn text(self) -> Text {
    match self {
      :pulleys_overlap(first, second) => "pulleys {first} and {second} overlap"
      :run_cuts_pulley(run, pulley) => "run {run} cuts pulley {pulley}"
      :runs_cross(first, second) => "runs {first} and {second} cross"
    }
  }
}

// Returns the belt's collisions, at the tolerance that it was threaded with. They're in order of
// kind, and then of position. Every pair of its parts is compared.
pub fn Belt.collisions(self) -> List<Collision> {
  var collisions = List<Collision>()
  for first in 0..@pulleys.size {
    for second in first + 1..@pulleys.size {
      if @has_overlap(first, second) { collisions.push(:pulleys_overlap(first, second)) }
    }
  }

  for run in 0..@runs.size {
    for pulley in 0..@pulleys.size {
      if @has_cut(run, pulley) { collisions.push(:run_cuts_pulley(run, pulley)) }
    }
  }

  for (first, second) in @crossings() { collisions.push(:runs_cross(first, second)) }
  collisions
}

fn Belt.has_overlap(self, first: Size, second: Size) -> Bool {
  require first < @pulleys.size, second < @pulleys.size

  (a, b) = (@pulleys[first].circle, @pulleys[second].circle)
  between = distance(a.center, b.center)
  if between <= @tolerance and (a.radius - b.radius).abs() <= @tolerance {
    return @shared_angle(first, second) * a.radius > @tolerance
  }

  a.radius + b.radius - between > @tolerance
}

// Returns how much of a pulley that's listed twice is under both of its wraps.
fn Belt.shared_angle(self, first: Size, second: Size) -> F64 {
  require first < @pulleys.size, second < @pulleys.size

  (a, b) = (@first_spoke(first), @first_spoke(second))
  start = a.cross(b).atan2(a.dot(b)).floor_mod(tau)
  (end, limit) = (start + @wraps[second].angle, @wraps[first].angle)

  // The second wrap may go on past a full turn, and reach the first one's start.
  max(min(end, limit) - start, 0.0) + max(min(end - tau, limit), 0.0)
}

// Returns the direction from a pulley's center to the end of its wrap that the rest of the wrap is
// counterclockwise from.
fn Belt.first_spoke(self, at: Size) -> Direction {
  require at < @pulleys.size

  turn = @pulleys[at].turn
  run = if turn == :clockwise { at } else { preceding(at, @runs.size) }
  @runs[run].toward(turn.side)
}

fn Belt.has_cut(self, run: Size, pulley: Size) -> Bool {
  require run < @runs.size, pulley < @pulleys.size

  given = @pulleys[pulley].circle
  given.radius - distance_to_segment(given.center, @runs[run].from, @runs[run].to) > @tolerance
}
