// What the tests of placing a pulley share.

import tangents {
  Answer, Placement, Point, Pulley, TakeUpRange, Track, arm, fit_belt, slot, take_up_range,
}
import ./helpers { Motion, clockwise, counterclockwise, moved }

pub const a = clockwise(0, 0, 10)
pub const z = clockwise(100, 0, 10)
pub const motor_drive: List<Pulley> = [clockwise(0, 0, 30), clockwise(100, 0, 15)]
pub const crossed_drive: List<Pulley> = [clockwise(0, 0, 30), counterclockwise(100, 0, 15)]
pub const idler_drive: List<Pulley> = [a, counterclockwise(50, 10, 5), z]
pub const twice_listed: List<Pulley> = [a, clockwise(50, 0, 30), z, clockwise(50, 0, 30)]

// The pulley at position 1 moves.
pub data Setup { pulleys: List<Pulley>, track: Track, allow_collisions: Bool = false }

pub fn on(pulleys: [Pulley], track: Track) -> Setup { Setup { pulleys, track } }

pub fn Setup.colliding(self) -> Setup { Setup { ..self, allow_collisions: true } }

pub fn Setup.needing(self, at: Size, least_wrap: F64) -> Setup {
  var setup = copy self
  setup.pulleys[at].least_wrap = least_wrap
  setup
}

// Returns the setup with no least wraps.
pub fn Setup.plain(self) -> Setup {
  Setup { ..self, pulleys: @pulleys.map(each => Pulley { ..each, least_wrap: 0 }) }
}

pub fn Setup.moved(self, motion: Motion) -> Setup {
  track = match @track {
    :slot(given) => {
      (from, to) = (motion.point(given.from), motion.point(given.to))
      slot(from.x, from.y, to.x, to.y)
    }
    :arm(given) => {
      (pivot, turn) = (motion.point(given.pivot), F64(motion.degrees).to_radians())
      arm(pivot.x, pivot.y, given.length, given.start + turn, given.sweep)
    }
  }

  Setup { ..self, pulleys: moved(@pulleys, motion), track }
}

pub fn Setup.fit(self, length: F64, hint: Point? = none) -> Answer<Placement> {
  fit_belt(@pulleys, 1, @track, length, hint, allow_collisions: @allow_collisions)
}

pub fn Setup.range(self) -> TakeUpRange? {
  take_up_range(@pulleys, 1, @track, allow_collisions: @allow_collisions)
}

// Returns the shortest and longest placements.
pub fn Setup.ends(self) -> List<Placement> {
  range = @range() else panic("expected a range")
  [range.shortest, range.longest]
}

pub fn centers(placements: [Placement]) -> List<(F64, F64)> {
  placements.map(each => (each.center.x.round_to(3), each.center.y.round_to(3)))
}

pub fn travels(placements: [Placement]) -> List<F64> {
  placements.map(each => each.travel.round_to(3))
}

pub fn lengths(placements: [Placement]) -> List<F64> {
  placements.map(each => each.belt.length().round_to(3))
}
