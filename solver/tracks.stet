// The paths that a pulley's center can follow. A travel is a distance along one, from its start.

import math { pi, tau }
import ./geometry { Circle, Direction, Point, direction, distance }

pub data Slot { from: Point, to: Point }

// The angles are in radians, counterclockwise from the x axis. A negative sweep goes clockwise.
pub data Arm { pivot: Point, length: F64, start: F64, sweep: F64 }

pub type Track = slot(Slot) | arm(Arm)

// Returns the travel at the track's end.
pub fn Track.full_travel(self) -> F64 {
  match self {
    :slot(slot) => distance(slot.from, slot.to)
    :arm(arm) => arm.length * arm.sweep.abs()
  }
}

pub fn Track.point_at(self, travel: F64) -> Point {
  match self {
    :slot(slot) => if travel == @full_travel() {
      slot.to
    } else {
      slot.from + slot.heading() * travel
    }
    :arm(arm) => arm.pivot + arm.spoke_at(travel) * arm.length
  }
}

pub fn heading_at(track: Track, travel: F64) -> Direction {
  match track {
    :slot(slot) => slot.heading()
    :arm(arm) => arm.spoke_at(travel).perpendicular() * arm.sweep.sign()
  }
}

// Returns the travels where a track crosses a line, and where it stops nearing or leaving it. Some
// may be beyond the track's ends.
pub fn line_marks(track: Track, through: Point, along: Direction) -> List<F64> {
  normal = along.perpendicular()
  match track {
    :slot(slot) => {
      approach = normal.dot(slot.heading())
      if approach == 0.0 { [] } else { [normal.dot(through - slot.from) / approach] }
    }
    :arm(arm) => {
      cosine = normal.dot(through - arm.pivot) / arm.length
      arm.marks_about(normal, if cosine.abs() < 1.0 { cosine.acos() } else { none })
    }
  }
}

// Returns the same for a circle.
pub fn circle_marks(track: Track, circle: Circle) -> List<F64> {
  match track {
    :slot(slot) => {
      offset = circle.center - slot.from
      (foot, miss) = (slot.heading().dot(offset), slot.heading().cross(offset))
      square = (circle.radius - miss) * (circle.radius + miss)
      if square > 0.0 { [foot - square.sqrt(), foot, foot + square.sqrt()] } else { [foot] }
    }
    :arm(arm) => {
      between = distance(arm.pivot, circle.center)
      if between == 0.0 { return [] }

      // This is the squared sine of half the angle. A cosine would lose a small circle to rounding.
      miss = between - arm.length
      square = (circle.radius - miss) * (circle.radius + miss) / (4.0 * between * arm.length)
      spread = if 0.0 < square < 1.0 { 2.0 * square.sqrt().asin() } else { none }
      arm.marks_about(direction(arm.pivot, circle.center), spread)
    }
  }
}

// Returns two travels and the marks that are between them, in order and once each.
pub fn marks_between(from: F64, to: F64, marks: [F64]) -> List<F64> {
  var travels = marks.filter(mark => from < mark < to) + [from, to]
  travels.sort_by(travel => travel)
  travels.dedup()
  travels
}

fn Slot.heading(self) -> Direction { direction(@from, @to) }

// The two angles aren't added, since a large start would round the travel away.
fn Arm.spoke_at(self, travel: F64) -> Direction {
  swung = travel / @length * @sweep.sign()
  @first_spoke().rotate(Direction { x: swung.cos(), y: swung.sin() })
}

fn Arm.first_spoke(self) -> Direction {
  Direction { x: @start.cos_full_range(), y: @start.sin_full_range() }
}

// Returns the travels where the arm points along an axis, against it, and to either side of it.
fn Arm.marks_about(self, axis: Direction, spread: F64?) -> List<F64> {
  first = @first_spoke()
  swung = first.cross(axis).atan2(first.dot(axis)) * @sweep.sign()
  offsets: List<F64> = if spread is some(angle) { [0.0, pi, -angle, angle] } else { [0.0, pi] }
  offsets.map(offset => (swung + offset).floor_mod(tau) * @length)
}
