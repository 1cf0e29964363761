// How far a belt goes around each of its pulleys.

part of tangents

// The arc where a belt lies on a pulley. The angle is in radians, from 0 to a full turn, and is
// measured in the direction of the pulley's own turn.
pub data Wrap { from: Point, to: Point, angle: F64, length: F64 }

// Returns how far the two runs overlap. That's 0 except where a roller nips the belt just before it
// leaves a pulley, or just after it arrives, so that one run starts a little before the other ends.
pub fn Wrap.overlap(self) -> F64 {
  if @angle == 0.0 { distance(@from, @to) } else { 0.0 }
}

// A pulley, with its neighbors and the runs that join it to them.
type Corner {
  previous: Pulley,
  arriving: TangentLine,
  pulley: Pulley,
  leaving: TangentLine,
  next: Pulley,
}

fn corner_at(at: Size, pulleys: [Pulley], runs: [TangentLine]) -> Corner {
  require at < pulleys.size, runs.size == pulleys.size

  claim identical(result.pulley, pulleys[at]) and identical(result.leaving, runs[at])
  claim identical(result.next, pulleys[(at + 1) % pulleys.size])
  claim every i in 0..pulleys.size {
    if (i + 1) % pulleys.size == at {
      identical(result.previous, pulleys[i]) and identical(result.arriving, runs[i])
    }
  }

  before = preceding(at, pulleys.size)
  Corner {
    previous: pulleys[before],
    arriving: runs[before],
    pulley: pulleys[at],
    leaving: runs[at],
    next: pulleys[following(at, pulleys.size)],
  }
}

fn wraps_between(pulleys: [Pulley], runs: [TangentLine], tolerance: F64) -> List<Wrap> {
  require runs.size == pulleys.size

  claim result.size == pulleys.size
  claim every at, wrap in result { corner_at(at, pulleys, runs).has_wrap(wrap, tolerance) }

  var wraps = List.filled_by(pulleys.size, at => {
    corner = corner_at(at, pulleys, runs)
    corner.wrap(corner.angle(tolerance))
  })

  // This is a separate pass since it's seldom needed, and would slow the vectorized one above.
  for at in 0..pulleys.size {
    if wraps[at].angle > pi {
      corner = corner_at(at, pulleys, runs)
      if corner.is_grazed(tolerance) { wraps[at] = corner.wrap(0.0) }
    }
  }

  if wraps.sum(wrap => wrap.angle) >= pi { return wraps }

  // A loop turns at least once, so these can't all be grazes. That happens where several pulleys
  // touch at nearly one point, and then each bend is taken as it is.
  List.filled_by(pulleys.size, at => {
    corner = corner_at(at, pulleys, runs)
    corner.wrap(corner.bend().floor_mod(tau))
  })
}

fn Corner.wrap(self, angle: F64) -> Wrap {
  Wrap { from: @arriving.to, to: @leaving.from, angle, length: angle * @pulley.circle.radius }
}

fn Corner.angle(self, tolerance: F64) -> F64 {
  claim @turns_by(result, tolerance)

  // A belt that carries straight on gets no loop, however its bend was rounded.
  claim if @is_in_line(tolerance) and @longer_run() > tolerance > 0.0 {
    identical(result, max(@change_of_heading(), 0.0))
  }

  // A belt with no run to leave by goes around, unless a neighbor may hold the pulley.
  claim if @is_in_line(tolerance) and @longer_run() == 0.0 and @pulley.circle.radius > tolerance {
    [@previous, @next].any(
      other => other.turn == @pulley.turn and other.circle.radius > @pulley.circle.radius
    ) or identical(result, tau + min(@change_of_heading(), 0.0))
  }

  bend = @bend()
  longer_run = max(@arriving.length(), @leaving.length())

  // A bend shows over this length. A pin with no runs has only its neighbors to go by.
  reach = max(@pulley.circle.radius, longer_run)
  smaller_neighbor = min(@previous.circle.radius, @next.circle.radius)
  is_in_line = bend.abs() * reach <= tolerance
    and (reach > tolerance or bend.abs() * smaller_neighbor <= tolerance)

  // A belt that leaves in line with how it came either grazes the pulley or goes all the way
  // around. The bend's sign can't say which, since rounding decides that. It goes around only if
  // there's no run on either side, as in a crossed belt on two pulleys that touch.
  if is_in_line {
    is_enclosed = @previous.could_enclose(@pulley) or @next.could_enclose(@pulley)
    return if longer_run == 0.0 and not is_enclosed { tau + min(bend, 0.0) } else { max(bend, 0.0) }
  }

  bend.floor_mod(tau)
}

// Returns the angle between the runs, from -pi to pi. It's positive if it follows the pulley's
// turn.
fn Corner.bend(self) -> F64 {
  claim identical(result, @change_of_heading())

  (before, after) = (@arriving.direction, @leaving.direction)
  leftward = before.cross(after).atan2(before.dot(after))
  if @pulley.turn == :counterclockwise { leftward } else { -leftward }
}

// Whether a belt that went straight between the pulley's neighbors would touch it. This is for the
// grazes that `straighten` has to leave, such as one that's just beyond the end of that run.
fn Corner.is_grazed(self, tolerance: F64) -> Bool {
  claim if result { @hardly_bends(tolerance) }

  if @arriving.length() == 0.0 and @leaving.length() == 0.0 { return false }

  // The bend slides the contact points around this pulley and its neighbors. If that takes them
  // more than the tolerance out of line, the belt really turns, as where it doubles back.
  bend = @bend().abs()
  slide = bend * (@pulley.circle.radius + max(@previous.circle.radius, @next.circle.radius))
  if slide * bend / 2.0 > tolerance { return false }

  straight = run_between(@previous, @next, tolerance) else return false
  contact = @pulley.circle.center + straight.toward(@pulley.turn.side) * @pulley.circle.radius
  along = straight.direction.dot(contact - straight.from).clamp(-slide, straight.length() + slide)
  distance(straight.from + straight.direction * along, contact) <= tolerance
}

fn Pulley.could_enclose(self, other: Pulley) -> Bool {
  @turn == other.turn and @circle.radius > other.circle.radius
}
