import math { pi, tau }
import tangents { PlacementError, arm, slot, take_up_range }
import ./drives {
  a, centers, crossed_drive, idler_drive, lengths, motor_drive, on, travels, twice_listed, z,
}
import ./helpers { Motion, clockwise, counterclockwise }

test "a motor's range is from one end of its slot to the other" {
  ends = on(motor_drive, slot(50, 0, 150, 0)).ends()
  expect lengths(ends) == [245.906, 442.873]
  expect ends.map(end => (end.center.x, end.travel)) == [(50.0, 0.0), (150.0, 100.0)]
}

test "a crossed belt has no range unless collisions are allowed" {
  setup = on(crossed_drive, slot(50, 0, 150, 0))
  expect setup.range() is none
  expect travels(setup.colliding().ends()) == [0.0, 100.0]
}

test "a track where the belt can't be threaded has no range" {
  expect on(motor_drive, slot(-5, 0, 5, 0)).colliding().range() is none
}

test "the shortest belt is where the pulleys touch" {
  [shortest, _] = on(motor_drive, slot(-150, 0, 150, 0)).ends() else panic("there are two ends")
  expect lengths([shortest]) == [236.42] and shortest.center.x.abs().is_near(45, 1e-6)
}

test "an idler's range is from the run that it grazes to the one that it would cut" (
  motion: Motion,
) {
  setup = on(idler_drive, slot(50, 30, 50, -10))
  expect centers(setup.ends()) == [(50.0, 15.0), (50.0, -5.0)]
  expect lengths(setup.moved(motion).ends()).map(length => length.round_to(2)) == [262.83, 270.83]
  expect lengths(setup.moved(motion).colliding().ends()) == [262.832, 298.535]
}

test "an arm's longest belt can be in the middle of its sweep" {
  longest = on(idler_drive, arm(50, 25, 20, pi, pi)).ends()[1]
  expect lengths([longest]) == [264.852] and centers([longest]) == [(50.0, 5.0)]
}

test "all of a pulley's listings move together" {
  var pulleys = copy twice_listed
  pulleys[3].circle.center.y = each(0.0, 0.9e-6)
  range = take_up_range(pulleys, each(1, 3), slot(50, -10, 50, 40)) else panic("there's a range")
  ends = [range.shortest, range.longest]
  expect lengths(ends) == [279.056, 293.272] and centers(ends) == [(50.0, 0.0), (50.0, 20.0)]
  expect ends.all(end => [1, 3].all(at => end.belt.pulleys[at].circle.center == end.center))
}

test "the only allowed stretch is found, however short" (motion: Motion) {
  // The pulley slides between two others, and may reach into each by the tolerance.
  for room in [1e-3, 1e-6, 0.0, -1.99e-6] {
    ends = on([a, z, clockwise(40.0 + room, 0, 10)], slot(5, 0, 38, 0)).moved(motion).ends()
    expect ends.all(end => -1.001e-6 <= end.travel - 15.0 <= room + 1.001e-6)
  }

  expect on([a, z, clockwise(40.0 - 2.01e-6, 0, 10)], slot(5, 0, 38, 0)).range() is none
}

test "neighbors that no place can join are named" {
  track = slot(50, 30, 50, -10)
  expect take_up_range(idler_drive + [clockwise(102, 0, 3)], 1, track) fails :cannot_join(2, 3)
  expect take_up_range([a, idler_drive[1], idler_drive[1], z], 1, track) fails :cannot_join(1, 2)
  expect take_up_range([a], 0, track) fails :cannot_join(0, 0)

  // It doesn't matter where the pulley that moves was drawn.
  inside = counterclockwise(1, 0, 5)
  expect take_up_range([a, inside, z, clockwise(102, 0, 3)], 1, track) fails :cannot_join(2, 3)
  expect take_up_range([a, inside, z], 1, track) == take_up_range(idler_drive, 1, track)
}

test "bad pulleys, positions and tolerances are refused" {
  track = slot(50, 30, 50, -10)
  expect take_up_range(idler_drive, 3, track) fails :no_such_pulley(3)
  expect take_up_range(idler_drive, -1, track) fails :no_such_pulley(-1)
  expect take_up_range([], 0, track) fails :no_pulleys
  expect take_up_range([a, clockwise(F64.nan(), 0, 1)], 1, track) fails :not_finite(1)
  expect take_up_range([a, clockwise(50, 0, -1)], 1, track) fails :negative_radius(1)
  expect take_up_range(idler_drive, 1, track, 0) fails :invalid_tolerance
  expect "{PlacementError.no_such_pulley(3)}" == "there's no pulley at position 3"
}

test "bad tracks are refused" {
  bad = each(F64.nan(), F64.infinity())
  for track in [
    slot(bad, 0, 1, 1),
    slot(0, 0, 1, bad),
    arm(bad, 0, 1, 0, 1),
    arm(0, 0, bad, 0, 1),
    arm(0, 0, 1, bad, 1),
    arm(0, 0, 1, 0, bad),
  ] {
    expect on(idler_drive, track).range() fails :track_not_finite
  }

  for track in [
    slot(50, 10, 50, 10),
    slot(0, 0, 1e-6, 0),
    arm(0, 0, 0, 0, 1),
    arm(0, 0, -5, 0, 1),
  ] {
    expect on(idler_drive, track).range() fails :track_too_short
  }

  for sweep in [0.0, 7.0, -tau - 1e-9] {
    expect on(idler_drive, arm(50, 25, 20, 0, sweep)).range() fails :invalid_sweep
  }

  // The last of these is in range, but its longest belt isn't.
  for track in [slot(50, 0, 2e8, 0), arm(9e7, 0, 2e7, 0, 1), slot(50, 0, 9e7, 0)] {
    expect on(motor_drive, track).range() fails :tolerance_too_fine
  }
}

test "a stretch that only lasts while the pulley brushes a neighbor is found" (motion: Motion) {
  // The belt goes around the third pulley, except just before the two pins meet beneath it.
  pulleys = [clockwise(3, 0, 0), clockwise(0, -1, 0), clockwise(1, 1, 1), clockwise(1, 0, 0)]
  expect lengths(on(pulleys, arm(1, -2, 2, 0, pi)).moved(motion).ends())[0] == 4.0
}
