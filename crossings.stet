// Finds where a belt crosses itself.
//
// Two runs alone can't always say whether they cross. They may meet at a pin, lie along each other,
// or have no length, and then it depends on where the belt comes from and goes to. So the belt is
// taken as a closed path of straight pieces, and two strands of it are followed for as long as they
// stay within the tolerance. They cross if the gap between them then has turned all the way around.

part of tangents

// A run, or a chord that stands for part of a wrap. A chord counts as part of the nearer run.
type Piece { from: Joint, to: Joint, run: Size, wrapped: Size? }

// The path turns left by `turn` here. Where it doubles back along itself, `is_fold` is true.
type Joint { point: Point, turn: F64, is_fold: Bool = false }

// The pairs of pieces along which two strands stay within the tolerance. The gap between the
// strands turns by `winding` around the edge of that stretch, give or take the `play` in its folds.
type Meeting { pairs: List<(Size, Size)>, winding: F64 = 0.0, play: F64 = 0.0 }

// Returns the pairs of runs that cross, in order.
fn Belt.crossings(self) -> List<(Size, Size)> {
  claim is_rising(result)

  path = @path()
  var followed = List.filled(path.size, BitSet()), crossings = List<(Size, Size)>()
  for first, a in path {
    for second in first + 1..path.size {
      b = path[second]
      if a.is_far_from(b, @tolerance) { continue }
      if followed[first].has(second) or followed[second].has(first) { continue }
      if @is_within_pulley(a, b) { continue }

      meeting = follow((first, second), path, edit followed, @tolerance)
      if @is_crossing(meeting, path) and @runs_at(meeting, path) is some(runs) {
        crossings.push(runs)
      }
    }
  }

  crossings.sort()
  crossings.dedup()
  crossings
}

fn Belt.path(self) -> List<Piece> {
  joints = List.filled_by(@pulleys.size, at => @joints_of(at))
  var path = List<Piece>()
  for at, own in joints {
    for step in 1..own.size {
      run = if step == 1 { preceding(at, joints.size) } else { at }
      path.push(Piece { from: own[step - 1], to: own[step], run, wrapped: at })
    }

    next = joints[following(at, joints.size)]
    path.push(Piece { from: own[own.size - 1], to: next[0], run: at, wrapped: none })
  }

  path
}

// A wrap is followed until it has curved this many tolerances away from each run. That's well clear
// of anything that only touches the pulley there.
const peel_tolerances = 16.0

// Returns the joints that stand for a wrap. Its chords are inside the pulley, where another strand
// can only reach them by a collision of another kind.
fn Belt.joints_of(self, at: Size) -> List<Joint> {
  require at < @pulleys.size

  (corner, wrap) = (corner_at(at, @pulleys, @runs), @wraps[at])
  Pulley { circle, turn, .. } = corner.pulley
  sign = if turn == :clockwise { -1.0 } else { 1.0 }
  if wrap.length <= @tolerance {
    // Where the runs overlap, the longer one gives way.
    point = if corner.arriving.length() < corner.leaving.length() { wrap.from } else { wrap.to }
    return [Joint { point, turn: sign * wrap.angle, is_fold: corner.is_fold(@tolerance) }]
  }

  peel = min((2.0 * peel_tolerances * @tolerance / circle.radius).sqrt(), wrap.angle / 3.0)
  (end_turn, inner_turn) = (sign * peel / 2.0, sign * (wrap.angle - peel) / 2.0)
  after_start = corner.arriving.toward(turn.side).rotate(point(peel.cos(), sign * peel.sin()))
  before_end = corner.leaving.toward(turn.side).rotate(point(peel.cos(), -sign * peel.sin()))
  [
    Joint { point: wrap.from, turn: end_turn },
    Joint { point: circle.center + after_start * circle.radius, turn: inner_turn },
    Joint { point: circle.center + before_end * circle.radius, turn: inner_turn },
    Joint { point: wrap.to, turn: end_turn },
  ]
}

// Whether the belt goes back along itself, for the whole of its shorter run that has any length. A
// pin with no runs has only its neighbors to go by.
fn Corner.is_fold(self, tolerance: F64) -> Bool {
  (a, b) = (@arriving.length(), @leaving.length())
  reach = [min(a, b), max(a, b)].first_where(length => length > tolerance)
    else max(@previous.circle.radius, @next.circle.radius)
  (before, after) = (@arriving.direction, @leaving.direction)
  before.dot(after) < 0.0 and before.cross(after).abs() * reach <= tolerance
}

// Whether a gap along either axis keeps two pieces apart. This only saves time.
fn Piece.is_far_from(self, other: Piece, tolerance: F64) -> Bool {
  low = @from.point.min(@to.point).max(other.from.point.min(other.to.point))
  high = @from.point.max(@to.point).min(other.from.point.max(other.to.point))
  low.x - high.x > tolerance or low.y - high.y > tolerance
}

// Whether one piece is a chord of a pulley that the other piece's run cuts, or its pulley overlaps.
fn Belt.is_within_pulley(self, a: Piece, b: Piece) -> Bool {
  match (a.wrapped, b.wrapped) {
    (none, none) => false
    (none, some(pulley)) => @has_cut(a.run, pulley)
    (some(pulley), none) => @has_cut(b.run, pulley)
    (some(first), some(second)) =>
      first != second and @has_overlap(min(first, second), max(first, second))
  }
}

// Returns the meeting that a pair of pieces is part of, and adds its pairs to `followed`. Each of a
// pair's four joints either leads on to another pair, or is clear of the other piece and so is part
// of the meeting's edge. That edge is over the tolerance away, so rounding can't change its
// winding.
fn follow(start: (Size, Size), path: [Piece], edit followed: [BitSet], tolerance: F64) -> Meeting {
  var meeting = Meeting { pairs: [start] }, done = 0
  followed[start.0].add(start.1)
  while done < meeting.pairs.size {
    (first, second) = meeting.pairs[done]
    done += 1
    (a, b) = (path[first], path[second])
    for (joint, piece, next, sign) in [
      (b.from, a, (first, preceding(second, path.size)), 1.0),
      (a.to, b, (following(first, path.size), second), 1.0),
      (b.to, a, (first, following(second, path.size)), -1.0),
      (a.from, b, (preceding(first, path.size), second), -1.0),
    ] {
      if next.0 == next.1 {
        // The strands are one and the same here, so the gap turns as the belt does. That's how a
        // loop around a pin shows. Both of the pair's pieces have this joint, and each counts half.
        if joint.is_fold {
          meeting.play += pi / 2.0
        } else {
          meeting.winding += sign * joint.turn / 2.0
        }
      } else if distance_to_segment(joint.point, piece.from.point, piece.to.point) > tolerance {
        (from, to) = (piece.from.point - joint.point, piece.to.point - joint.point)
        meeting.winding += sign * from.cross(to).atan2(from.dot(to))
      } else if followed[next.0].add(next.1) {
        meeting.pairs.push(next)
      }
    }
  }

  meeting
}

fn Belt.is_crossing(self, meeting: Meeting, path: [Piece]) -> Bool {
  if meeting.winding.abs() > pi + meeting.play { return true }

  // A belt that makes the same lap again never parts from itself, but has to cross somewhere. If it
  // has any wraps, it's enough that those overlap.
  path.size == @runs.size
    and meeting.pairs.size >= path.size
    and meeting.pairs.all(
      ((first, second)) => following(first, path.size) != second
        and following(second, path.size) != first
    )
    and Set.of(meeting.pairs.map(pair => pair.0)).size == path.size
}

// Returns the first two runs that are in a meeting. A run may stop a tolerance short of its pulley,
// so a strand that only touches the pulley can cross just beyond the run's end. Then it's the runs
// nearest to the chords, unless that's a collision of another kind.
fn Belt.runs_at(self, meeting: Meeting, path: [Piece]) -> (Size, Size)? {
  pieces = meeting.pairs.map(((first, second)) => (path[first], path[second]))
  var named = pieces.filter(((a, b)) => a.wrapped is none and b.wrapped is none)
  if named.is_empty() and not pieces.any(((a, b)) => @is_within_pulley(a, b)) {
    named = pieces.filter(((a, b)) => a.run != b.run)
  }

  named.map(((a, b)) => (min(a.run, b.run), max(a.run, b.run))).min()
}
