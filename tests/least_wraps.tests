import math { pi, tau }
import tangents { InputError, arm, point, slot, thread_belt }
import ./drives {
  a, centers, crossed_drive, idler_drive, motor_drive, on, travels, twice_listed, z,
}
import ./helpers { Motion, clockwise, count, counterclockwise, found }

const level_slot = slot(50, 0, 150, 0)

test "a belt with too little wrap is threaded as usual, and has no collisions" {
  plain = thread_belt(motor_drive)
  belt = thread_belt(on(motor_drive, level_slot).needing(1, 6).pulleys)
  expect belt.runs == plain.runs and belt.wraps == plain.wraps and belt.length() == plain.length()
  expect belt.collisions() == []
  expect belt.pulleys.map(pulley => pulley.least_wrap) == [0.0, 6.0]
}

test "a least wrap has to be from 0 to a full turn" {
  at = each(0, 1)
  for bad in [-0.1, 7.0, tau + 1e-15, F64.infinity(), F64.nan()] {
    setup = on(motor_drive, level_slot).needing(at, bad)
    expect thread_belt(setup.pulleys) fails :invalid_least_wrap(at)
    expect setup.fit(350) fails :invalid_least_wrap(at)
    expect setup.range() fails :invalid_least_wrap(at)
  }

  expect thread_belt(on(motor_drive, level_slot).needing(at, tau).pulleys).runs.size == 2
  expect "{InputError.invalid_least_wrap(1)}"
    == "pulley 1 has a least wrap that isn't from 0 to 2 pi radians"
}

test "a motor only fits where it has its least wrap" (motion: Motion) {
  setup = on(motor_drive, level_slot)
  placements = found(setup.needing(1, 2.8).fit(350))
  expect centers(placements) == [(103.222, 0.0)]
  expect placements[0].belt.wraps[1].angle.round_to(3) == 2.85
  for least in [2.9, tau] {
    expect setup.needing(1, least).moved(motion).fit(350) is :no_solution
  }
}

test "pulleys that stay put need their least wraps too" {
  (setup, hint) = (on(idler_drive, arm(50, 25, 20, pi, pi)), point(70, 10))
  expect centers(found(setup.needing(0, 3.2).fit(264, hint))) == [(59.769, 7.548), (40.231, 7.548)]

  placements = found(setup.needing(0, 3.3).fit(264, hint))
  expect centers(placements) == [(40.231, 7.548)]
  expect placements[0].belt.wraps[0].angle.round_to(3) == 3.331
  expect setup.needing(0, 3.3).needing(2, 3.3).fit(264, hint) is :no_solution
}

test "a wrap may fall short by the tolerance, along the rim" (motion: Motion) {
  setup = on([a, z], level_slot)
  for least in [pi, pi + 0.00000005, pi + 0.99e-7] {
    expect centers(found(setup.needing(1, least).fit(300))) == [(118.584, 0.0)]
    expect travels(found(setup.needing(1, least).moved(motion).fit(300))) == [68.584]
  }

  for least in [pi + 1.01e-7, pi + 0.0000005] {
    expect setup.needing(1, least).moved(motion).fit(300) is :no_solution
  }
}

test "a pin always has enough wrap" {
  setup = on([a, clockwise(100, 0, 0)], level_slot)
  expect centers(found(setup.needing(1, tau).fit(300))) == centers(found(setup.fit(300)))
}

test "allowing collisions doesn't allow a belt to slip" {
  setup = on(crossed_drive, level_slot).colliding()
  expect centers(found(setup.needing(1, 4.1).fit(350))) == [(93.226, 0.0)]
  expect setup.needing(1, 4.2).fit(350) is :no_solution
}

test "each listing of a pulley has its own least wrap" {
  (at, y, needs) = each((1, 5.079, [0.0, 0.8, 0.0, 0.0]), (3, -5.079, [0.0, 0.0, 0.0, 0.8]))
  placements = found(on(twice_listed, slot(50, -10, 50, 40)).needing(at, 0.8).fit(280))
  expect centers(placements) == [(50.0, y)]

  pulleys = placements[0].belt.pulleys
  expect [1, 3].all(listing => pulleys[listing].circle.center == placements[0].center)
  expect pulleys.map(pulley => pulley.least_wrap) == needs
}

test "a take-up range ends where the belt would slip, so both its ends fit" (motion: Motion) {
  // The motor's wrap is 2 acos(15 / x).
  setup = on(motor_drive, level_slot).needing(1, 2.8).moved(motion)
  expect travels(setup.ends()) == [(15.0 / F64.cos(1.4) - 50.0).round_to(3), 100.0]
  for at, end in setup.ends() {
    expect count(setup.fit(end.belt.length())) == 1
    expect count(setup.fit(end.belt.length() + [-1.001e-6, 1.001e-6][at])) == 0
  }

  expect setup.needing(1, 3).range() is none
}

test "a belt that keeps its length only has infinitely many placements where it grips" (
  motion: Motion,
) {
  sliding = on(idler_drive, slot(20, 15, 80, 15)).moved(motion)
  expect sliding.needing(0, pi).fit(200.0 + 20.0 * pi) is :infinitely_many
  expect sliding.needing(1, 0.1).fit(200.0 + 20.0 * pi) is :no_solution

  orbiting = on(motor_drive, arm(0, 0, 100, 0, 1)).moved(motion)
  expect orbiting.needing(1, 2.8).fit(thread_belt(motor_drive).length()) is :infinitely_many
  expect orbiting.needing(1, 2.9).fit(thread_belt(motor_drive).length()) is :no_solution

  // The belt winds off one side of the hub and onto the other, by the arm's angle.
  pulleys = motor_drive + [motor_drive[0], clockwise(-100, 0, 15)]
  (winding, belt) = (on(pulleys, arm(0, 0, 100, 0, 0.2)).moved(motion), thread_belt(pulleys))
  expect winding.needing(2, belt.wraps[2].angle + 0.19).fit(belt.length()) is :infinitely_many
  expect winding.needing(2, belt.wraps[2].angle + 0.21).fit(belt.length()) is :no_solution
}

test "a dip that slips at its turning point still fits beside it" (motion: Motion) {
  least = thread_belt([a, counterclockwise(49.99, 10, 5), z]).wraps[0].angle
  setup = on(idler_drive, slot(20, 10, 80, 10)).needing(0, least).moved(motion)
  expect travels(found(setup.fit(thread_belt(idler_drive).length()))) == [29.99]
}

test "a dip that only slips around its turning point fits on both sides" (motion: Motion) {
  least = thread_belt([a, counterclockwise(49.94, 10, 5), z]).wraps[1].angle
  setup = on(idler_drive, slot(20, 10, 80, 10)).needing(1, least).moved(motion)
  expect count(setup.fit(thread_belt(idler_drive).length())) == 2
}

test "two least wraps can leave just one place" (motion: Motion) {
  belt = thread_belt(idler_drive)
  setup = on(idler_drive, slot(23, 9.9, 77, 10.1)).needing(0, belt.wraps[0].angle).moved(motion)
  expect travels(setup.needing(2, belt.wraps[2].angle).ends()) == [27.0, 27.0]
  expect travels(found(setup.needing(2, belt.wraps[2].angle).fit(belt.length()))) == [27.0]
  expect setup.needing(2, belt.wraps[2].angle + 1e-6).range() is none
}

test "a loop that only just gives enough wrap is found" (motion: Motion) {
  // The idler's wrap falls to 0, jumps to a full turn as it leaves the belt, and falls again.
  setup = on(idler_drive, slot(50, 0, 50, 30)).colliding().needing(1, 6.28).moved(motion)
  expect travels(setup.ends()) == [15.0, 15.08]
}

test "a wrap that's only enough at its peak is found, on a pulley that stays put" (motion: Motion) {
  // The first run is level where the idler is lowest, and there it touches the arm's circle.
  pulleys = [a, counterclockwise(50, 15, 5), clockwise(100, 40, 10)]
  belt = thread_belt(pulleys)
  setup = on(pulleys, arm(50, 22, 7, 3, 3)).colliding().moved(motion)
  for more in [0.0, 0.999e-7] {
    expect travels(found(setup.needing(0, belt.wraps[0].angle + more).fit(belt.length())))
      == [11.987]
  }

  expect setup.needing(0, belt.wraps[0].angle + 1.001e-7).range() is none
}

test "a wrap that's only enough at its peak is found, on the pulley that moves" (motion: Motion) {
  // With equal pulleys, the wrap is the same along the circle through their centers. Each track
  // touches that circle from outside.
  pulleys = [a, clockwise(-80, -120, 10), z]
  (track, belt) =
    (each(slot(-80, -50, -80, -300), arm(-110, -120, 30, -1, 3)), thread_belt(pulleys))
  setup = on(pulleys, track).colliding().moved(motion)
  for more in [0.0, 0.999e-7] {
    expect travels(found(setup.needing(1, belt.wraps[1].angle + more).fit(belt.length())))
      == [if track is :slot(_) { 70.0 } else { 30.0 }]
  }

  expect setup.needing(1, belt.wraps[1].angle + 1.001e-7).range() is none
}

test "a wrap that's only enough while the pulley brushes a neighbor is found" (motion: Motion) {
  // They count as touching for 0.002 on each side of x = 1, and then the wrap drops by a jump.
  pulleys = [counterclockwise(1, 1, 1), clockwise(1.00195, -1, 1), clockwise(-1, 1, 1)]
  belt = thread_belt(pulleys)
  setup = on(pulleys, slot(0, -1, 4, -1)).needing(1, belt.wraps[1].angle).moved(motion)
  expect travels(found(setup.fit(belt.length()))) == [1.002]
}
