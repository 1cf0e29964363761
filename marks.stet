// Marks the places on a track where a belt may gain or lose a collision, a loop or a run.
//
// Each of those happens as the pulley's center crosses some line or circle. The marks are for an
// exact drawing, so the change itself may be a little to one side. A needless mark only costs time.

part of tangents

// A run between a pulley that stays put and one that moves, as if the belt went in that direction.
type Link { fixed: Circle, side: Hand, tether: Tether }

fn Drive.links(self) -> List<Link> {
  var links = List<Link>()
  for at, pulley in @pulleys {
    next = @pulleys[following(at, @pulleys.size)]
    if @moves(next) { links.push(Link(pulley, next)) }
    if @moves(pulley) { links.push(Link(next.reversed(), pulley.reversed())) }
  }

  links
}

fn Link.new(fixed: Pulley, moving: Pulley) -> Link {
  (a, b) = (passed_on(fixed.turn.side, fixed.circle), passed_on(moving.turn.side, moving.circle))
  tether = Tether { center: a.center, radius: a.radius - b.radius }
  Link { fixed: fixed.circle, side: fixed.turn.side, tether }
}

fn Pulley.reversed(self) -> Pulley {
  Pulley { ..self, turn: if @turn == :clockwise { :counterclockwise } else { :clockwise } }
}

fn Drive.tethers(self) -> List<Tether> { @links().map(link => link.tether) }

fn Drive.marks(self) -> List<F64> {
  fixed = @pulleys.filter(pulley => not @moves(pulley)).map(pulley => pulley.circle)
  runs = @fixed_runs()
  var marks = List<F64>()

  // The pulley touches another, from outside or inside.
  for other in fixed {
    for radius in [other.radius + @moving.radius, (other.radius - @moving.radius).abs()] {
      marks += circle_marks(@track, Circle { ..other, radius })
    }
  }

  // It touches a run that stays put, from either side.
  for run in runs {
    for side in Hand.all {
      marks += line_marks(@track, run.from + run.toward(side) * @moving.radius, run.direction)
    }
  }

  // It's nearly touching a neighbor. Threading treats that specially, and it can last a long way.
  for tether in @tethers() {
    radius = tether.radius.abs() + @tolerance / 2.0
    marks += circle_marks(@track, Circle { center: tether.center, radius })
  }

  // One of its own runs swings to where something is in the way.
  for link in @links() {
    for heading in link.headings(fixed, runs, @tolerance) {
      marks += run_marks(link.tether, heading, @track)
    }
  }

  marks
}

fn Drive.fixed_runs(self) -> List<TangentLine> {
  var runs = List<TangentLine>()
  for at, pulley in @pulleys {
    next = @pulleys[following(at, @pulleys.size)]
    if @moves(pulley) or @moves(next) { continue }
    runs.push(run_between(pulley, next, @tolerance) else panic("`Drive.new` joined these"))
  }

  runs
}

// Returns the headings at which the run touches another pulley, or is in line with another run that
// touches its own.
fn Link.headings(self, others: [Circle], runs: [TangentLine], tolerance: F64) -> List<Direction> {
  var headings = List<Direction>()
  for other in others {
    for side in Hand.all {
      if join(@fixed, other, [@side, side], tolerance) is some(tangent) {
        headings.push(tangent.direction)
      }
    }
  }

  for run in runs {
    gap = distance_to_segment(@fixed.center, run.from, run.to) - @fixed.radius
    if gap <= 2.0 * tolerance { headings.extend([run.direction, -run.direction]) }
  }

  headings
}
