import tangents { Collision, Pulley, thread_belt }
import ./helpers { Motion, clockwise, counterclockwise, moved }

const a = clockwise(0, 0, 10)
const z = clockwise(100, 0, 10)

fn Motion.collisions(self, pulleys: [Pulley]) -> List<Collision> {
  thread_belt(moved(pulleys, self)).collisions()
}

expect "{Collision.pulleys_overlap(0, 1)}" == "pulleys 0 and 1 overlap"
expect "{Collision.run_cuts_pulley(2, 1)}" == "run 2 cuts pulley 1"
expect "{Collision.runs_cross(0, 2)}" == "runs 0 and 2 cross"

test "pulleys overlap if they reach into each other by more than the tolerance" (motion: Motion) {
  for x in [15.0, 20.0 - 1.1e-6] {
    expect motion.collisions([a, clockwise(x, 0, 10)]) == [:pulleys_overlap(0, 1)]
  }

  for x in [20.0 - 0.9e-6, 20.0] { expect motion.collisions([a, clockwise(x, 0, 10)]) == [] }
  expect motion.collisions([a, clockwise(100, 0, 0)]) == []
}

test "pulleys that aren't neighbors can overlap" (motion: Motion) {
  diamond = [clockwise(-50, 0, 1), clockwise(0, 9, 10), clockwise(50, 0, 1), clockwise(0, -9, 10)]
  expect motion.collisions(diamond) == [:pulleys_overlap(1, 3)]
}

test "a run cuts a pulley that's in its way, unless the belt goes around that again" (
  motion: Motion,
) {
  middle = clockwise(50, 0, 30)
  expect motion.collisions([a, middle, z]) == [:run_cuts_pulley(2, 1)]
  expect motion.collisions([a, middle, z, middle]) == []
  expect motion.collisions([a, middle, z, clockwise(50, 0.9e-6, 30)]) == []
  expect motion.collisions([a, middle, z, clockwise(50, 0, 30.0 + 0.9e-6)]) == []
  expect motion.collisions([a, middle, z, clockwise(50, 1.1e-6, 30)]).has(:pulleys_overlap(1, 3))
  expect thread_belt([a, middle, z, middle]).length().round_to(2) == 279.06
}

test "a run cuts a pulley only by more than the tolerance" (motion: Motion) {
  for y in [14.0, 15.0, -5.0, -5.0 - 0.9e-6] {
    expect motion.collisions([a, counterclockwise(50, y, 5), z]) == []
  }

  expect motion.collisions([a, counterclockwise(50, -5.0 - 1.1e-6, 5), z])
    == [:run_cuts_pulley(2, 1)]
}

test "collisions are judged at the tolerance that the belt was threaded with" {
  pulleys: List<Pulley> =
    each([a, clockwise(19.999, 0, 10)], [a, counterclockwise(50, -5.001, 5), z])
  expect thread_belt(pulleys, 0.01).collisions() == []
  expect thread_belt(pulleys, 0.0001).collisions().size == 1
}

test "a roller that presses on a wrap has a run that cuts the pulley" (motion: Motion) {
  expect motion.collisions([a, counterclockwise(-9, 12, 5), z]) == [:run_cuts_pulley(1, 0)]
  expect thread_belt([a, counterclockwise(-9, 12, 5), z]).length().round_to(2) == 293.64
  expect motion.collisions([a, counterclockwise(9, 12, 5), z]) == []
  expect motion.collisions([a, counterclockwise(-0.003, 15, 5), z]) == []
}

test "a pulley that's listed twice overlaps itself where its wraps share an arc" (motion: Motion) {
  // One wrap goes over the top and ends at (10, 0). The other goes under, in either direction, and
  // reaches past that point by a fifth of the shift.
  over = [clockwise(-10, -50, 0), a, clockwise(10, -50, 0)]
  for shift in [-1.0, 0.0, 4.5e-6, 5.5e-6, 1.0] {
    (right, left) = (clockwise(10.0 - shift, 50, 0), clockwise(-50, -10, 0))
    for under in [[right, a, left], [left, counterclockwise(0, 0, 10), right]] {
      for pulleys in [over[..] + under[..], under[..] + over[..]] {
        expect motion.collisions(pulleys).has(:pulleys_overlap(1, 4)) == (shift > 5e-6)
      }
    }
  }
}

test "an idler that the belt doesn't reach has a crossing, however slight the miss" (
  motion: Motion,
) {
  for y in [15.0000011, 15.000002, 15.001, 40.0] {
    expect motion.collisions([a, counterclockwise(50, y, 5), z]) == [:runs_cross(0, 1)]
    expect motion.collisions([a, counterclockwise(50, y - 5.0, 0), z]) == [:runs_cross(0, 1)]
  }

  for y in [15.000002, 15.001] {
    expect thread_belt([a, counterclockwise(50, y, 5), z]).length().round_to(2) == 294.25
  }
}

test "an idler that's pushed through the return run has a cut and two crossings" (motion: Motion) {
  expect motion.collisions([a, counterclockwise(50, -6, 5), z])
    == [:run_cuts_pulley(2, 1), :runs_cross(0, 2), :runs_cross(1, 2)]
}

test "pulleys that are listed the wrong way around have every run cross" (motion: Motion) {
  top = clockwise(50, 80, 10)
  expect motion.collisions([a, top, z]) == []
  expect thread_belt([a, top, z]).length().round_to(2) == 351.51
  expect motion.collisions([a, z, top]) == [:runs_cross(0, 1), :runs_cross(0, 2), :runs_cross(1, 2)]
}

test "a crossed belt has one crossing, even if its pulleys touch" (motion: Motion) {
  for x in [100.0, 20.000002, 20.0, 20.0 - 0.9e-6] {
    expect motion.collisions([a, counterclockwise(x, 0, 10)]) == [:runs_cross(0, 1)]
  }
}

test "a crossing where one run ends and the next begins is named once" (motion: Motion) {
  (ball, pin) = (counterclockwise(53, 4, 5), clockwise(50, 0, 0))
  crossed = [clockwise(0, 0, 30), pin, counterclockwise(100, 0, 30)]
  expect motion.collisions(crossed) == [:runs_cross(0, 2)]
  expect motion.collisions(crossed[..] + [pin]) == [:runs_cross(0, 2)]

  // An idler that's grazed just there is in the other run's way.
  expect motion.collisions([crossed[0], ball, crossed[2]])
    == [:run_cuts_pulley(2, 1), :runs_cross(0, 2)]
}

test "a pin that reaches through a run by no more than the tolerance only touches it" (
  motion: Motion,
) {
  for y in [-10.0, -10.0 - 0.9e-6] {
    expect motion.collisions([a, counterclockwise(50, y, 0), z]) == []
  }

  expect motion.collisions([a, counterclockwise(50, -10.0 - 1.1e-6, 0), z])
    == [:runs_cross(0, 2), :runs_cross(1, 2)]
}

test "runs that lie along each other cross only if the belt leaves on the other side" (
  motion: Motion,
) {
  // Run 1 lies along run 3, which is the return run.
  pressing = [a, counterclockwise(30, -5, 5), counterclockwise(70, -5, 5), z]
  expect motion.collisions(pressing) == []

  // Here it comes in from above and leaves below, and the return run is run 4.
  through = [
    a,
    pressing[1],
    clockwise(70, -15, 5),
    counterclockwise(100, -40, 5),
    counterclockwise(130, -20, 10),
  ]
  expect motion.collisions(through) == [:runs_cross(1, 4)]
}

test "a belt that doubles back at a pin lies along itself" (motion: Motion) {
  for far in [clockwise(100, 0, 0), counterclockwise(100, 0, 0)] {
    expect motion.collisions([clockwise(0, 0, 0), far]) == []
  }
}

test "a pin with no runs has a crossing only if it has a loop" (motion: Motion) {
  for pin in [clockwise(10, 0, 0), counterclockwise(10, 0, 0)] {
    expect motion.collisions([a, pin, clockwise(20, 0, 10)]) == []
  }

  expect motion.collisions([a, clockwise(0, 10, 0), clockwise(10, 10, 10)])
    == [:pulleys_overlap(0, 2), :runs_cross(0, 1)]
}

test "a belt that makes the same lap twice collides" (motion: Motion) {
  expect motion.collisions([a, z, a, z]) == [:pulleys_overlap(0, 2), :pulleys_overlap(1, 3)]
  lap: List<Pulley> = [clockwise(0, 0, 0), clockwise(0, 3, 0), clockwise(4, 0, 0)]
  expect motion.collisions(lap + lap) == [:runs_cross(0, 2)]
}
