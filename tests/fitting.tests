import math { pi, tau }
import tangents { arm, fit_belt, point, slot, thread_belt }
import ./drives {
  a, centers, crossed_drive, idler_drive, motor_drive, on, travels, twice_listed, z,
}
import ./helpers { Motion, clockwise, count, counterclockwise, found }

test "a motor fits a length once on its slot" (motion: Motion) {
  setup = on(motor_drive, slot(50, 0, 150, 0))
  expect centers(found(setup.fit(350))) == [(103.222, 0.0)]
  expect travels(found(setup.moved(motion).fit(350))) == [53.222]
  expect setup.moved(motion).fit(500) is :no_solution
}

test "a placement has the belt that threading gives there" {
  placement = found(on(motor_drive, slot(50, 0, 150, 0)).fit(350))[0]
  expect placement.belt == thread_belt([motor_drive[0], clockwise(placement.center.x, 0, 15)])
}

test "a crossed belt only fits if collisions are allowed" {
  setup = on(crossed_drive, slot(50, 0, 150, 0))
  expect setup.fit(350) is :no_solution
  expect centers(found(setup.colliding().fit(350))) == [(93.226, 0.0)]
}

test "a slot through the other pulley has placements on both sides" {
  setup = on(motor_drive, slot(-150, 0, 150, 0))
  expect centers(found(setup.fit(350))) == [(-103.222, 0.0), (103.222, 0.0)]
  expect centers(found(setup.fit(350, point(100, 10)))) == [(103.222, 0.0), (-103.222, 0.0)]
  expect setup.fit(225) is :no_solution
  expect centers(found(setup.colliding().fit(225))) == [(-38.883, 0.0), (38.883, 0.0)]
}

test "in a tie for the hint, the least travel is first" (motion: Motion) {
  setup = on(motor_drive, slot(-150, 0, 150, 0)).moved(motion)
  expect travels(found(setup.fit(350, motion.point(point(0, 40))))) == [46.778, 253.222]
  expect travels(found(setup.fit(350, motion.point(point(1e-6, 0))))) == [253.222, 46.778]
}

test "a length that the belt jumps past has no placement" (motion: Motion) {
  setup = on(idler_drive, slot(50, 30, 50, -10))
  expect centers(found(setup.fit(265))) == [(50.0, 4.641)]
  expect travels(found(setup.moved(motion).fit(265))) == [25.359]
  for length in [273.0, 280.0, 295.0] { expect setup.moved(motion).fit(length) is :no_solution }

  expect centers(found(setup.colliding().fit(273))) == [(50.0, -7.613)]
  expect centers(found(setup.colliding().fit(295))) == [(50.0, 21.181)]
  expect setup.moved(motion).colliding().fit(280) is :no_solution
}

test "an arm has placements on both sides of a peak, and one at the peak" (motion: Motion) {
  setup = on(idler_drive, arm(50, 25, 20, pi, pi))
  expect centers(found(setup.fit(264))) == [(40.231, 7.548), (59.769, 7.548)]
  expect travels(found(setup.moved(motion).fit(264))) == [21.21, 41.622]
  expect centers(found(on(idler_drive, arm(50, 25, 20, 0, -pi)).fit(264)))
    == [(59.769, 7.548), (40.231, 7.548)]

  longest = setup.ends()[1].belt.length()
  expect centers(found(setup.fit(longest))) == [(50.0, 5.0)]
  expect travels(found(setup.moved(motion).fit(longest))) == [31.416]
}

test "a dip to within the tolerance is one placement, at its turning point" (motion: Motion) {
  setup = on(idler_drive, slot(20, 10, 80, 10))
  own = thread_belt(idler_drive).length()
  for length in [own, own + 0.5e-6, own - 0.5e-6] {
    expect centers(found(setup.fit(length))) == [(50.0, 10.0)]
    expect travels(found(setup.moved(motion).fit(length))) == [30.0]
    expect travels(found(on(idler_drive, slot(50, 10, 80, 10)).moved(motion).fit(length))) == [0.0]
  }

  expect count(setup.moved(motion).fit(own + 1.1e-6)) == 2
  expect count(setup.moved(motion).fit(own - 1.1e-6)) == 0
  expect centers(found(setup.fit(263.34))) == [(45.473, 10.0), (54.527, 10.0)]
  expect setup.fit(263.33) is :no_solution
}

test "coming within the tolerance at a track's end is one placement" (motion: Motion) {
  setup = on(motor_drive, slot(50, 0, 100, 0)).moved(motion)
  own = thread_belt(motor_drive).length()
  for miss in [-0.9e-6, 0.0, 0.9e-6] { expect travels(found(setup.fit(own + miss))) == [50.0] }
  expect setup.fit(own + 1.1e-6) is :no_solution
}

test "a loop on a pin isn't a jump, so a dip there is one placement" (motion: Motion) {
  setup = on([a, counterclockwise(50, 0, 0), z], slot(20, 9, 80, 11)).colliding().moved(motion)
  expect travels(found(setup.fit(200.0 + 20.0 * pi + 0.5e-6))) == [30.017]
}

test "a full turn has one placement at its start, and none at its end" (motion: Motion) {
  setup = on(motor_drive, arm(100, 20, 20, -pi / 2.0, tau))
  own = thread_belt(motor_drive).length()
  expect centers(found(setup.fit(own))) == [(100.0, 0.0), (92.308, 38.462)]
  for miss in [-1.5e-6, -0.9e-6, 0.0, 0.9e-6] {
    expected = if miss < -1e-6 { [70.728, 125.664] } else { [0.0, 70.728] }
    expect travels(found(setup.moved(motion).fit(own + miss))) == expected
  }
}

test "a peak that spans the start of a full turn is one placement" (motion: Motion) {
  peak = thread_belt([a, counterclockwise(50, 5, 5), z]).length()
  for (lead, travel) in [(1e-4, 0.002), (0.0, 0.0), (-1e-4, 125.662)] {
    setup = on(idler_drive, arm(50, 25, 20, -pi / 2.0 - lead, tau)).moved(motion)
    expect travels(found(setup.fit(peak - 0.5e-6))) == [travel]
  }
}

test "a very flat dip at the start of a full turn has a travel of 0" (motion: Motion) {
  setup = on(idler_drive, arm(50, 35, 20, -pi / 2.0, tau)).moved(motion)
  expect found(setup.fit(200.0 + 20.0 * pi)).map(placement => placement.travel) == [0.0]
}

test "a pulley that's listed twice is fitted by either position" {
  (position, track) = (each(1, 3), slot(50, -10, 50, 40))
  placements = found(fit_belt(twice_listed, position, track, 280))
  expect centers(placements) == [(50.0, -5.079), (50.0, 5.079)]
  expect placements.all(one => [1, 3].all(at => one.belt.pulleys[at].circle.center == one.center))
  expect centers(found(fit_belt(twice_listed, position, track, 290))) == [(50.0, 17.486)]
}

test "a pulley that's left on an equal one is a second listing of it" {
  (top, track) = (clockwise(0, 100, 10), slot(80, 100, 150, 100))
  placements = found(fit_belt([a, top, clockwise(1, 0, 10), z], 2, track, 480))
  expect centers(placements) == [(115.91, 100.0)]
  expect fit_belt([a, top, clockwise(0, 0, 10), z], 2, track, 480) is :no_solution
}

test "the tolerance says how near a length has to be" {
  track = slot(50, 0, 150, 0)
  expect travels(found(fit_belt(motor_drive, 1, track, 442.9, tolerance: 0.1))) == [100.0]
  expect fit_belt(motor_drive, 1, track, 442.9, tolerance: 0.01) is :no_solution
}

test "bad input is refused" {
  track = slot(50, 30, 50, -10)
  setup = on(idler_drive, track)
  expect on(idler_drive + [clockwise(102, 0, 3)], track).fit(265) fails :cannot_join(2, 3)
  expect fit_belt(idler_drive, 3, track, 265) fails :no_such_pulley(3)
  for length in [0.0, -1.0, F64.nan(), F64.infinity()] {
    expect setup.fit(length) fails :invalid_length
  }

  expect setup.fit(2e8) fails :tolerance_too_fine
  expect on(idler_drive, slot(50, 10, 50, 10)).fit(265) fails :track_too_short
  expect on(idler_drive, arm(50, 25, 0, pi, pi)).fit(265) fails :track_too_short
  expect on(idler_drive, arm(50, 25, 20, pi, 7)).fit(265) fails :invalid_sweep
  expect setup.fit(265, point(F64.nan(), 0)) fails :invalid_hint
  expect setup.fit(265, point(2e8, 0)) fails :tolerance_too_fine
  expect fit_belt(idler_drive, 1, track, 265, tolerance: -1) fails :invalid_tolerance
}
