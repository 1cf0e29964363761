// How a belt's length changes as one pulley moves, leaving aside the loops that it gains or loses.
//
// Each of the pulley's runs acts as a tether: a string from its center, wound on a circle about the
// neighbor's. That circle's radius is the difference of their signed radii. The belt gets longer by
// as much as the tethers pay out.

import ./geometry { Circle, Direction, Point, direction, distance }
import ./oriented { SignedCircle }
import ./tracks { Arm, Track, circle_marks, heading_at, line_marks, marks_between }

pub type Tether = SignedCircle

// Returns the travels where the length stops falling or rising. One that's within the tolerance
// beyond an end of the track counts as being at that end.
pub fn turning_points(tethers: [Tether], track: Track, tolerance: F64) -> List<F64> {
  // A pulley can't be joined to its neighbor inside these.
  holes = tethers.map(tether => Circle {
    center: tether.center,
    radius: (tether.radius.abs() - tolerance).abs(),
  })

  marks = holes.flat_map(hole => circle_marks(track, hole))
  edges = marks_between(-tolerance, track.full_travel() + tolerance, marks)
  var turns = List<F64>()
  for at in 1..edges.size {
    middle = track.point_at((edges[at - 1] + edges[at]) / 2.0)
    if holes.all(hole => hole.signed_distance(middle) >= 0.0) {
      turns += turns_between(edges[at - 1], edges[at], tethers, track, tolerance)
    }
  }

  turns.map(travel => travel.clamp(0.0, track.full_travel()))
}

// Returns the marks of the line that a tether lies along, when it leads outward at some heading.
pub fn run_marks(tether: Tether, heading: Direction, track: Track) -> List<F64> {
  line_marks(track, tether.point_with_normal(heading.perpendicular()), heading)
}

// Whether an arm pivots on every tether's center, and they wind on as much as they pay out.
pub fn orbits_evenly(tethers: [Tether], arm: Arm, tolerance: F64) -> Bool {
  tethers.all(tether => distance(tether.center, arm.pivot) <= tolerance)
    and tethers.sum(tether => tether.radius).abs() <= tolerance
}

// Whether the tethers all lie along a slot at some travel, and as many lead each way.
pub fn slides_evenly(tethers: [Tether], slot: Track, travel: F64, tolerance: F64) -> Bool {
  center = slot.point_at(travel)
  var lines = tethers.map(tether => (outward(tether, center), distance(tether.center, center)))
  lines.push((heading_at(slot, travel), slot.full_travel()))

  // Two lines have four ends, and each may be off by the tolerance.
  lines.all(a => lines.all(b => a.0.cross(b.0).abs() * min(a.1, b.1) <= 4.0 * tolerance))
    and probe(travel, tethers, slot).steepest < 1.0
}

// Narrows two travels down to where a test changes. It has to be false at the first, and true at
// the second.
pub fn bisect(from: F64, to: F64, tolerance: F64, is_past: fn(F64) -> Bool) -> [F64; 2] {
  var low = from, high = to
  while halfway(low, high, tolerance) is some(middle) {
    if is_past(middle) { high = middle } else { low = middle }
  }

  [low, high]
}

// Returns none if two travels are too close to be worth telling apart.
pub fn halfway(from: F64, to: F64, tolerance: F64) -> F64? {
  middle = (from + to) / 2.0
  if from < middle < to and to - from > tolerance * 1e-5 { middle } else { none }
}

// The length's slope along the track, its slope in the steepest direction, and the distance to the
// nearest tether's circle.
type Probe { travel: F64, slope: F64, steepest: F64, clearance: F64 }

// A ripple in the length may go unseen if it's no deeper than this many tolerances.
const unseen_ripple = 0.01

fn turns_between(from: F64, to: F64, tethers: [Tether], track: Track, tolerance: F64) -> List<F64> {
  var turns = List<F64>(), last = probe(from, tethers, track)
  var ahead: List<Probe> = [probe(to, tethers, track)]
  while ahead.pop() is some(next) {
    width = next.travel - last.travel
    stray = greatest_stray(last, width, tethers, track)
    may_turn = min(last.slope, next.slope) <= stray and max(last.slope, next.slope) >= -stray
    if may_turn
        and stray * width > unseen_ripple * tolerance
        and halfway(last.travel, next.travel, tolerance) is some(middle) {
      ahead.push(next)
      ahead.push(probe(middle, tethers, track))
      continue
    }

    falls = next.slope < 0.0
    if falls != (last.slope < 0.0) {
      [_, turn] = bisect(last.travel, next.travel, tolerance, travel => {
        (probe(travel, tethers, track).slope < 0.0) == falls
      })

      turns.push(turn)
    }

    last = next
  }

  turns
}

fn probe(travel: F64, tethers: [Tether], track: Track) -> Probe {
  center = track.point_at(travel)
  var gradient = Point.zero(), clearance = F64.infinity()
  for tether in tethers {
    gradient += outward(tether, center)
    clearance = min(clearance, distance(tether.center, center) - tether.radius.abs())
  }

  slope = gradient.dot(heading_at(track, travel))
  Probe { travel, slope, steepest: gradient.length(), clearance }
}

// Returns the way that a tether leads, from its circle to the pulley's center.
fn outward(tether: Tether, center: Point) -> Direction {
  between = max(distance(tether.center, center), tether.radius.abs())
  length = ((between - tether.radius) * (between + tether.radius)).sqrt()
  direction(tether.center, center).rotate(Point { x: length, y: -tether.radius } / between)
}

// Returns the most that the slope can stray, over some more travel, beyond what it is at each end.
fn greatest_stray(start: Probe, width: F64, tethers: [Tether], track: Track) -> F64 {
  // A tether's length is convex along any straight line, so on a slot the slope only rises.
  :arm(arm) = track else return 0.0

  // It falls as an arm curves, but only by as much as the tethers' centers are off the pivot.
  pull = tethers.sum(tether => min(distance(tether.center, arm.pivot) / arm.length, 1.0))
  fall = pull * width / arm.length
  gap = start.clearance - width
  if gap <= 0.0 { return fall }

  // That's loose where the pulls cancel, so this also bounds the length's third derivative. A
  // tether's second and third, along a straight line, are at most 1 / gap and 2 / gap squared.
  second = F64(tethers.size) / gap
  first = start.steepest + second * width
  third = 2.0 * second / gap + (3.0 * second + first / arm.length) / arm.length
  min(fall, third * width * width / 8.0)
}
