// A drive with one pulley that moves along a track, and the places that it can take.

part of tangents

// The travel is the distance along the track from its start.
pub data Placement { center: Point, travel: F64, belt: Belt }

// A track or a length that's too large fails with `InputError.tolerance_too_fine` instead.
pub type PlacementError =
  | no_such_pulley(Int)
  | invalid_length
  | track_not_finite
  | track_too_short
  | invalid_sweep

pub PlacementError is Shown {
  fn text(self) -> Text {
    match self {
      :no_such_pulley(at) => "there's no pulley at position {at}"
      :invalid_length => "the length has to be finite and positive"
      :track_not_finite => "the track has a number that isn't finite"
      :track_too_short => "a slot or an arm has to be longer than the tolerance"
      :invalid_sweep => "an arm's sweep can't be 0, or more than a full turn"
    }
  }
}

// `moving` is the circle of the pulley that moves, as it was given.
type Drive {
  pulleys: [Pulley],
  moving: Circle,
  track: Track,
  tolerance: F64,
  allows_collisions: Bool,
}

fn Drive.new(
  pulleys: [Pulley],
  position: Int,
  track: Track,
  tolerance: F64,
  allows_collisions: Bool,
) -> Drive fails InputError | BeltError | PlacementError {
  claim (succeeds or fails :cannot_join(_, _))
    == is_valid_drive(pulleys, position, track, tolerance)
  claim if succeeds {
    identical(result, Drive {
      pulleys,
      moving: pulleys[position].circle,
      track,
      tolerance,
      allows_collisions,
    })
  }

  check_tolerance(tolerance)
  for at, pulley in pulleys { check_pulley(pulley, at, tolerance) }
  if pulleys.is_empty() { fail BeltError.no_pulleys }
  if not (0 <= position < pulleys.size) { fail PlacementError.no_such_pulley(position) }
  check_track(track, tolerance)

  drive = Drive { pulleys, moving: pulleys[position].circle, track, tolerance, allows_collisions }
  together = drive.pulleys_at(drive.moving.center)
  for at in 0..pulleys.size {
    next = following(at, pulleys.size)
    if drive.moves(pulleys[at]) == drive.moves(pulleys[next])
        and run_between(together[at], together[next], tolerance) is none {
      fail BeltError.cannot_join(at, next)
    }
  }

  drive
}

fn check_track(track: Track, tolerance: F64) fails InputError | PlacementError {
  claim if is_valid_tolerance(tolerance) { succeeds == is_valid_track(track, tolerance) }

  extent = match track {
    :slot(Slot { from, to }) => {
      if not (from.is_finite() and to.is_finite()) { fail PlacementError.track_not_finite }
      if distance(from, to) <= tolerance { fail PlacementError.track_too_short }
      max(from.max_abs_component(), to.max_abs_component())
    }
    :arm(Arm { pivot, length, start, sweep }) => {
      if not (pivot.is_finite() and [length, start, sweep].all(number => number.is_finite())) {
        fail PlacementError.track_not_finite
      }

      if length <= tolerance { fail PlacementError.track_too_short }
      if sweep == 0.0 or sweep.abs() > tau { fail PlacementError.invalid_sweep }
      pivot.max_abs_component() + length
    }
  }

  if not can_measure(extent, tolerance) { fail InputError.tolerance_too_fine }
}

// Whether a pulley is a listing of the one that moves.
fn Drive.moves(self, pulley: Pulley) -> Bool {
  distance(@moving.center, pulley.circle.center) <= @tolerance
    and (@moving.radius - pulley.circle.radius).abs() <= @tolerance
}

// Whether just one end of a run moves.
fn Drive.swings(self, run: Size) -> Bool {
  require run < @pulleys.size

  @moves(@pulleys[run]) != @moves(@pulleys[following(run, @pulleys.size)])
}

fn Drive.pulleys_at(self, center: Point) -> List<Pulley> {
  @pulleys.map(pulley => {
    if not @moves(pulley) { return pulley }
    Pulley { ..pulley, circle: Circle { ..pulley.circle, center } }
  })
}

fn Drive.belt_at(self, travel: F64) -> Belt? {
  thread_belt(@pulleys_at(@track.point_at(travel)), @tolerance) catch _ { none }
}

// Returns none for a place that's passed over.
fn Drive.placement_at(self, travel: F64) -> Placement? {
  claim if result is some(placement) {
    placement.is_on(@track)
      and placement.has_moved(@moving, @pulleys, @tolerance)
      and (@allows_collisions or placement.belt.collisions().is_empty())
      and placement.belt.grips_every_pulley()
  }

  if not (0.0 <= travel <= @track.full_travel()) { panic("a placement is off its track") }
  belt = try @belt_at(travel)
  if not (@allows_collisions or belt.collisions().is_empty()) { return none }
  if not belt.slips().is_empty() { return none }
  Placement { center: @track.point_at(travel), travel, belt }
}
