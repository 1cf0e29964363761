import math { pi, tau }
import tangents { arm, slot, thread_belt }
import ./drives { a, idler_drive, motor_drive, on, travels, z }
import ./helpers { Motion, clockwise, count, counterclockwise, found }

const plain_length = 200.0 + 20.0 * pi

test "an idler that slides along a run has infinitely many placements" (motion: Motion) {
  for (start, end) in [(0.0, 0.0), (0.9e-6, 0.9e-6), (-0.9e-6, 0.9e-6)] {
    for x in [80.0, 20.01, 20.00001] {
      setup = on(idler_drive, slot(20, 15.0 + start, x, 15.0 + end)).moved(motion)
      expect setup.fit(plain_length) is :infinitely_many
      expect setup.fit(plain_length + 0.9e-6) is :infinitely_many
      expect setup.fit(plain_length + 1.1e-6) is :no_solution
      expect setup.fit(263) is :no_solution
    }
  }
}

test "an arm that pivots on the only other pulley has infinitely many" (motion: Motion) {
  own = thread_belt(motor_drive).length()
  for (x, sweep) in [(0.0, pi / 2.0), (0.0, 1e-6), (0.9e-6, pi / 2.0), (0.9e-6, -tau)] {
    setup = on(motor_drive, arm(x, 0, 100.0 - x, 0, sweep)).moved(motion)
    expect setup.fit(own) is :infinitely_many
    expect setup.fit(own + 1.1e-6) is :no_solution
    expect setup.fit(350) is :no_solution
  }

  expect count(on(motor_drive, arm(3e-6, 0, 100, 0, tau)).moved(motion).fit(own)) == 2
}

test "a belt that winds from one pulley onto a smaller one doesn't keep its length" {
  pulleys = motor_drive + [clockwise(0, 0, 20), clockwise(-100, 0, 5)]
  setup = on(pulleys, arm(0, 0, 100, -0.5, 1)).colliding()
  expect travels(found(setup.fit(thread_belt(pulleys).length()))) == [50.0]
}

test "the length only has to be kept along part of a stretch" (motion: Motion) {
  // The pin bears the belt until it's above the first pulley, and then grazes it.
  setup = on([a, clockwise(0, 0, 0), z], slot(-60, 10, 3, 10)).moved(motion)
  expect setup.fit(plain_length) is :infinitely_many
  expect count(setup.fit(plain_length + 1.0)) == 1
}

test "a pulley that slides between two runs keeps the length" (motion: Motion) {
  middle = clockwise(50, 0, 10)
  setup = on([a, middle, z, middle], slot(50, 0, 51, 0)).moved(motion)
  expect setup.fit(plain_length) is :infinitely_many
}

test "a long stretch that stays within the tolerance has infinitely many" (motion: Motion) {
  expect count(on(idler_drive, slot(20, 14.999, 80, 14.999)).moved(motion).fit(plain_length))
    is none
  expect count(on(idler_drive, slot(20, 15, 80, 14.9)).moved(motion).fit(plain_length)) == 1
}

test "a track that barely brings an idler to the belt has one placement" (motion: Motion) {
  for depth in [-0.9e-6, 0.0, 1e-5, 1e-3] {
    for track in [slot(50, 35.0 - depth, 50, 15.0 - depth), arm(50, 35.0 - depth, 20, pi, pi)] {
      expect count(on(idler_drive, track).moved(motion).fit(plain_length)) == 1
    }
  }
}

test "an idler that's hemmed in on its run has one placement" (motion: Motion) {
  for (room, expected) in [(0.0, some(1)), (1e-5, none)] {
    setup = on([a, z, clockwise(40.0 + room, 0, 10)], slot(5, 0, 38, 0)).moved(motion)
    expect count(setup.fit(80.0 + 2.0 * room + 20.0 * pi)) == expected
  }
}

test "a stretch isn't long just because it's beside a neighbor" (motion: Motion) {
  // The pin moves from 2 to 10 tolerances past another, where its arm touches the run.
  pins = [clockwise(-100, 0, 0), clockwise(0, 0, 0), clockwise(0, -100, 0)]
  setup = on([pins[1], clockwise(5, 5, 0), pins[2], pins[0]], arm(-1, 0, 1, -2e-6, -8e-6))
  expect count(setup.moved(motion).fit(thread_belt(pins).length())) == 1
}

test "a slot that keeps just the tolerance from two runs still gets an answer" (motion: Motion) {
  // Rounding decides, at each place, whether the pulley has a loop on one run, both or neither.
  middle = clockwise(50, 0, 10.0 - 1e-6)
  setup = on([a, middle, z, middle], slot(20, 0, 80, 0)).colliding().moved(motion)
  for end in setup.ends() { expect count(setup.fit(end.belt.length())) != 0 }
}
