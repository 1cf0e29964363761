// Belts that keep their length along a track, but whose least wraps may leave only one place.

import math { pi }
import tangents { Answer, Placement, Pulley, arm, fit_belt }
import ./drives { a, centers, on, travels, z }
import ./helpers { Motion, clockwise, found }

fn fit_around_hub(least_wrap: F64) -> Answer<Placement> {
  hub = Pulley { ..clockwise(50, 0, 30), least_wrap }
  fit_belt([a, hub, clockwise(150, 0, 10), hub], 2, arm(50, 0, 100, -0.5, 1), 374.957537)
}

test "a belt that slips if the arm swings either way has one placement" {
  placements = found(fit_around_hub(0.61287477))
  expect centers(placements) == [(150.0, 0.0)] and travels(placements) == [50.0]
  expect fit_around_hub(0.6) is :infinitely_many
  expect fit_around_hub(0.62) is :no_solution
}

test "a wrap that's a little short, but never changes, leaves infinitely many" (motion: Motion) {
  setup = on([a, z], arm(0, 0, 100, 0, 0.05)).needing(1, pi + 0.00000005)
  expect setup.fit(262.831853) is :infinitely_many
  expect setup.moved(motion).fit(262.831853) is :infinitely_many
}
