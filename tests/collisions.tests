import tangents { Collision, Pulley, thread_belt }
import ./helpers { Motion, clockwise, counterclockwise, moved }

const a = clockwise(0, 0, 10)
const z = clockwise(100, 0, 10)

fn Motion.collisions(self, pulleys: [Pulley]) -> List<Collision> {
  thread_belt(moved(pulleys, self)).collisions()
}

expect "{Collision.pulleys_overlap(0, 1)}" == "pulleys 0 and 1 overlap"
expect "{Collision.run_cuts_pulley(2, 1)}" == "run 2 cuts pulley 1"

test "pulleys overlap if they reach into each other by more than the tolerance" (motion: Motion) {
  for x in [15.0, 20.0 - 1.1e-6] {
    expect motion.collisions([a, clockwise(x, 0, 10)]) == [:pulleys_overlap(0, 1)]
  }

  for x in [20.0 - 0.9e-6, 20.0] { expect motion.collisions([a, clockwise(x, 0, 10)]) == [] }
  expect motion.collisions([a, clockwise(100, 0, 0)]) == []
}

test "pulleys that aren't neighbors can overlap" (motion: Motion) {
  diamond = [clockwise(-50, 0, 1), clockwise(0, 9, 10), clockwise(50, 0, 1), clockwise(0, -9, 10)]
  expect motion.collisions(diamond) == [:pulleys_overlap(1, 3)]
}

test "a run cuts a pulley that's in its way, unless the belt goes around that again" (
  motion: Motion,
) {
  middle = clockwise(50, 0, 30)
  expect motion.collisions([a, middle, z]) == [:run_cuts_pulley(2, 1)]
  expect motion.collisions([a, middle, z, middle]) == []
  expect motion.collisions([a, middle, z, clockwise(50, 0.9e-6, 30)]) == []
  expect motion.collisions([a, middle, z, clockwise(50, 0, 30.0 + 0.9e-6)]) == []
  expect motion.collisions([a, middle, z, clockwise(50, 1.1e-6, 30)]).has(:pulleys_overlap(1, 3))
  expect thread_belt([a, middle, z, middle]).length().round_to(2) == 279.06
}

test "a run cuts a pulley only by more than the tolerance" (motion: Motion) {
  for y in [14.0, 15.0, -5.0, -5.0 - 0.9e-6] {
    expect motion.collisions([a, counterclockwise(50, y, 5), z]) == []
  }

  expect motion.collisions([a, counterclockwise(50, -5.0 - 1.1e-6, 5), z])
    == [:run_cuts_pulley(2, 1)]
}

test "collisions are judged at the tolerance that the belt was threaded with" {
  pulleys: List<Pulley> =
    each([a, clockwise(19.999, 0, 10)], [a, counterclockwise(50, -5.001, 5), z])
  expect thread_belt(pulleys, 0.01).collisions() == []
  expect thread_belt(pulleys, 0.0001).collisions().size == 1
}

test "a roller that presses on a wrap has a run that cuts the pulley" (motion: Motion) {
  expect motion.collisions([a, counterclockwise(-9, 12, 5), z]) == [:run_cuts_pulley(1, 0)]
  expect thread_belt([a, counterclockwise(-9, 12, 5), z]).length().round_to(2) == 293.64
  expect motion.collisions([a, counterclockwise(9, 12, 5), z]) == []
  expect motion.collisions([a, counterclockwise(-0.003, 15, 5), z]) == []
}

test "a pulley that's listed twice overlaps itself where its wraps share an arc" (motion: Motion) {
  // One wrap goes over the top and ends at (10, 0). The other goes under, in either direction, and
  // reaches past that point by a fifth of the shift.
  over = [clockwise(-10, -50, 0), a, clockwise(10, -50, 0)]
  for shift in [-1.0, 0.0, 4.5e-6, 5.5e-6, 1.0] {
    (right, left) = (clockwise(10.0 - shift, 50, 0), clockwise(-50, -10, 0))
    for under in [[right, a, left], [left, counterclockwise(0, 0, 10), right]] {
      for pulleys in [over[..] + under[..], under[..] + over[..]] {
        expect motion.collisions(pulleys).has(:pulleys_overlap(1, 4)) == (shift > 5e-6)
      }
    }
  }
}
