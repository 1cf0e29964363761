// The shortest and longest belts that a track can take.

part of tangents

pub data TakeUpRange { shortest: Placement, longest: Placement }

// Returns where the belt is shortest and longest, as the pulley at a position follows a track, or
// none if no place on it is allowed. A length between the two may still not fit.
pub fn take_up_range(
  pulleys: [Pulley],
  position: Int,
  track: Track,
  tolerance: F64 = default_tolerance,
  allow_collisions: Bool = false,
) -> TakeUpRange? fails InputError | BeltError | PlacementError {
  claim if is_valid_drive(pulleys, position, track, tolerance) {
    succeeds or fails :cannot_join(_, _) or fails :tolerance_too_fine
  } else {
    fails
  }

  claim if succeeds and result is some(range) {
    every placement in [range.shortest, range.longest] {
      placement.is_on(track)
        and placement.has_moved(pulleys[position].circle, pulleys, tolerance)
        and (allow_collisions or placement.belt.collisions().is_empty())
        and placement.belt.grips_every_pulley()
    }
  }

  drive = Drive(pulleys, position, track, tolerance, allow_collisions)
  stops = drive.spans().flat_map(span => span.sampled)
  (least, most) = (try stops.min_by(stop => stop.length), try stops.max_by(stop => stop.length))

  // Both ends have to be lengths that can be fitted.
  if not can_measure(most.length, tolerance) { fail InputError.tolerance_too_fine }
  TakeUpRange { shortest: drive.place(least), longest: drive.place(most) }
}

fn Drive.place(self, stop: Stop) -> Placement {
  @placement_at(stop.travel) else panic("a placement isn't allowed")
}
