// Where a belt slips, because it wraps a pulley too little.

part of tangents

// Returns the positions of the pulleys that are short of their least wraps.
fn Belt.slips(self) -> List<Size> {
  claim result.is_empty() == @grips_every_pulley()
  claim every at in 0..@pulleys.size { result.has(at) == not @grips(at) }

  // Nobody loses a placement to a pin, or to a pulley that they gave no least wrap.
  claim every at, pulley in @pulleys {
    if is_valid_tolerance(@tolerance)
        and is_valid_pulley(pulley, @tolerance)
        and 0.0 <= @wraps[at].angle <= tau
        and (pulley.least_wrap == 0.0 or pulley.circle.radius == 0.0) {
      not result.has(at)
    }
  }

  var positions = List<Size>()
  for at, pulley in @pulleys {
    shortfall = (pulley.least_wrap - @wraps[at].angle) * pulley.circle.radius
    if not (shortfall <= @tolerance) { positions.push(at) }
  }

  positions
}

// Returns how much more than its least wrap a pulley has, along its rim.
fn Belt.spare(self, at: Size) -> F64 {
  require at < @pulleys.size

  (@wraps[at].angle - @pulleys[at].least_wrap) * @pulleys[at].circle.radius
}

// Whether a pulley that slips would do so however its runs were threaded.
fn Drive.surely_slips(self, belt: Belt, at: Size) -> Bool {
  require at < belt.pulleys.size

  missing = (-belt.spare(at) - @tolerance) / belt.pulleys[at].circle.radius
  not [preceding(at, belt.pulleys.size), at].any(run => @may_tilt(belt, run, missing))
}

// Whether threading may have tilted a run by some angle. It does that to pull the belt past a
// graze, and where it takes the moving pulley to touch a neighbor. Both come and go along a track.
fn Drive.may_tilt(self, belt: Belt, run: Size, angle: F64) -> Bool {
  require run < belt.pulleys.size

  ends = [run, following(run, belt.pulleys.size)].map(at => corner_at(at, belt.pulleys, belt.runs))
  length = belt.runs[run].length()
  is_loose = ends.any(end => end.is_slight(@tolerance)) or (length == 0.0 and @swings(run))

  // Each end may be off by the tolerance as it's drawn, and again as it's threaded. Where there's
  // hardly a run, it tilts by one pulley rolling around the other.
  between = distance(ends[0].pulley.circle.center, ends[1].pulley.circle.center)
  is_loose and angle * max(length, angle * between / 2.0) <= 4.0 * @tolerance
}

// Marks where a wrap may start or stop being enough, if it may fall short by some slack. A pulley
// between two listings of the one that moves needs none. Its wrap only turns where their distance
// does, and that's marked already.
fn Drive.slip_marks(self, slack: F64) -> List<F64> {
  var marks = List<F64>()
  for at, pulley in @pulleys {
    previous = @pulleys[preceding(at, @pulleys.size)]
    next = @pulleys[following(at, @pulleys.size)]
    marks += match (@moves(previous), @moves(pulley), @moves(next)) {
      (_, true, _) => @own_marks(previous, pulley, next, slack)
      (false, false, true) => @neighbor_marks(previous, pulley, next, slack)
      (true, false, false) =>
        @neighbor_marks(next.reversed(), pulley.reversed(), previous.reversed(), slack)
      else => []
    }
  }

  marks
}

// Both of its runs swing. They lead outward as tethers, so the one that leaves is reversed.
fn Drive.own_marks(self, previous: Pulley, moving: Pulley, next: Pulley, slack: F64) -> List<F64> {
  bend = moving.least_bend(slack) else return []
  (arriving, leaving) = (Link(previous, moving), Link(next.reversed(), moving.reversed()))
  spread_marks(arriving.tether, leaving.tether, -bend, @track)
}

// The run that arrives at a neighbor stays put, so its least wrap fixes the one that leaves.
fn Drive.neighbor_marks(
  self,
  fixed: Pulley,
  neighbor: Pulley,
  moving: Pulley,
  slack: F64,
) -> List<F64> {
  bend = neighbor.least_bend(slack) else return []
  arriving = run_between(fixed, neighbor, @tolerance) else panic("`Drive.new` joined these")
  run_marks(Link(neighbor, moving).tether, arriving.direction.rotate(bend), @track)
}

// Returns how the belt is turned by a wrap that's just enough, or none if any is. It keeps a little
// inside the slack. At the very limit, rounding could break a stretch up between its marks.
fn Pulley.least_bend(self, slack: F64) -> Direction? {
  if @least_wrap * @circle.radius <= slack { return none }
  angle = @least_wrap - 0.99 * slack / @circle.radius
  Direction { x: angle.cos(), y: if @turn == :clockwise { -angle.sin() } else { angle.sin() } }
}
