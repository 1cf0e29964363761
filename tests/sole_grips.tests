// Belts that keep their length along a track, but whose least wraps may leave only one place.

import math { pi, tau }
import random
import tangents { Answer, Placement, Pulley, arm, fit_belt, slot, thread_belt }
import ./drives { Setup, a, centers, crossed_drive, on, travels, z }
import ./helpers { Motion, clockwise, counterclockwise, found }

fn fit_around_hub(least_wrap: F64) -> Answer<Placement> {
  hub = Pulley { ..clockwise(50, 0, 30), least_wrap }
  fit_belt([a, hub, clockwise(150, 0, 10), hub], 2, arm(50, 0, 100, -0.5, 1), 374.957537)
}

// Gives some pulleys the wraps that they're drawn with, less a length to spare along the rim.
fn as_drawn(take setup: Setup, positions: [Size], spare: F64 = 0.0) -> Setup {
  wraps = thread_belt(setup.pulleys).wraps
  for at in positions {
    setup.pulleys[at].least_wrap = wraps[at].angle - spare / setup.pulleys[at].circle.radius
  }

  setup
}

fn fit_own(setup: Setup, tolerance: F64 = 1e-6) -> Answer<Placement> {
  own = thread_belt(setup.pulleys, tolerance).length()
  fit_belt(setup.pulleys, 1, setup.track, own, none, tolerance, setup.allow_collisions)
}

fn is_only_at(answer: Answer<Placement>, travel: F64) -> Bool {
  answer is :found(list) and list.size == 1 and list[0].travel.is_near(travel, 1e-5)
}

test "a belt that slips if the arm swings either way has one placement" {
  placements = found(fit_around_hub(0.61287477))
  expect centers(placements) == [(150.0, 0.0)] and travels(placements) == [50.0]
  expect fit_around_hub(0.6) is :infinitely_many
  expect fit_around_hub(0.62) is :no_solution
}

test "a wrap that's a little short, but never changes, leaves infinitely many" (motion: Motion) {
  setup = on([a, z], arm(0, 0, 100, 0, 0.05)).needing(1, pi + 0.00000005)
  expect setup.fit(262.831853) is :infinitely_many
  expect setup.moved(motion).fit(262.831853) is :infinitely_many
}

test "a hub that only grips as it's drawn has one placement there, however long the arm" (
  seed: u64,
  motion: Motion,
) {
  var rng = random.new(seed)
  (radius, tolerance) = (1.0 + 29.0 * rng.float(), [1e-6, 1e-4, 0.1][rng.below(3)])
  (hub, length) = (clockwise(0, 0, radius), 40.0 * F64.pow(1e4, rng.float()))
  pulleys = [hub, clockwise(length, 0, 0.5), hub, clockwise(-2.0 * radius, 0, 0.5)]
  around = on(pulleys, arm(0, 0, length, -0.3, 1)).moved(motion)
  expect is_only_at(fit_own(as_drawn(around, [0, 2]), tolerance), 0.3 * length)

  // The other two wraps never change, so it doesn't matter that they have nothing to spare.
  taut = as_drawn(around, [0, 1, 2, 3])
  expect is_only_at(fit_own(taut, tolerance), 0.3 * length)
  expect fit_own(as_drawn(taut, [0, 2], 0.6 * tolerance), tolerance) is :infinitely_many
  for share in [-0.9, 0.4] {
    expect is_only_at(fit_own(as_drawn(taut, [0, 2], share * tolerance), tolerance), 0.3 * length)
  }

  // Swinging counterclockwise unwinds the first listing, and winds the second.
  onward = on(pulleys, arm(0, 0, length, 0, each(0.1, 3.0 * tolerance / length))).moved(motion)
  expect is_only_at(fit_own(as_drawn(onward, [0]), tolerance), 0.0)
  expect fit_own(as_drawn(onward, [2]), tolerance) is :infinitely_many

  full_turn = on(pulleys, arm(0, 0, length, 0, tau)).moved(motion)
  expect is_only_at(fit_own(as_drawn(full_turn, [0, 2]), tolerance), 0.0)
}

test "a hub that slips one way, and gains a loop the other way, has one placement" (
  motion: Motion,
) {
  (hub, length) = (clockwise(0, 0, 10), each(40.0, 4e4))
  pulleys = [hub, clockwise(length, 5, 5), hub, clockwise(-20, 5, 5)]
  reach = pulleys[1].circle.center.length()
  setup = on(pulleys, arm(0, 0, reach, F64.atan2(5, length) - 0.3, 1)).moved(motion)
  expect is_only_at(fit_own(as_drawn(setup, [2])), 0.3 * reach)
}

test "an idler that hardly presses on its run has one placement, if both its neighbors hold it" (
  motion: Motion,
) {
  y = 15.0 - each(1e-5, 1e-4, 1e-3)
  setup = on([a, counterclockwise(45, y, 5), z], slot(20, y, 80, y)).moved(motion)
  expect travels(found(fit_own(as_drawn(setup, [0, 2])))) == [25.0]
  for at in 0..3 { expect fit_own(as_drawn(setup, [at])) is :infinitely_many }
}

test "a wrap doesn't count as changing just because the pivot is a little off" (motion: Motion) {
  pulleys = [crossed_drive[0], counterclockwise(50, 0, 15)]
  off = each(-0.4e-6, 0.4e-6)
  setup = on(pulleys, arm(off, 0, 50.0 - off, 0, tau)).colliding().moved(motion)
  expect fit_own(as_drawn(setup, [0, 1])) is :infinitely_many
}

test "an arm that just brings an idler to its run is placed at its turning point" (motion: Motion) {
  pulleys = [a, clockwise(35, 5, 5), clockwise(75, 5.0000001, 5), z]
  setup = on(pulleys, arm(35, 25, 20, -pi / 2.0 - 0.2, 1)).moved(motion)

  // The second idler was rounded, so the length turns three times within 0.002 of travel 4.
  plain = travels(found(fit_own(setup)))
  expect plain.size == 1 and plain[0].is_near(4, 0.002)
  expect travels(found(fit_own(setup.needing(0, pi + each(0.0, 1e-8))))) == plain
}

test "a wrap that's exactly met along a stretch isn't lost to the last bit" (motion: Motion) {
  // The arm is so long that the idler grazes its run along much of it.
  pulleys = [a, clockwise(35, 5, 5), clockwise(75, 5, 5), z]
  setup = on(pulleys, arm(35, 5.0 + 2e4, 2e4, -pi / 2.0, 2e-3)).moved(motion)
  expect fit_own(setup.needing(0, pi + each(-1e-15, 1e-15)), 0.01) is :infinitely_many
}
