import math { pi, tau }
import random
import ./geometry { Point }
import ./tracks { Arm, Slot }

fn toward(angle: F64) -> Direction { Direction { x: angle.cos(), y: angle.sin() } }

fn drawn_point(edit rng: random.Rng) -> Point { toward(tau * rng.float()) * (5.0 * rng.float()) }

fn drawn_tether(center: Point, heading: Direction, edit rng: random.Rng) -> Tether {
  (radius, length) = (4.0 * rng.float() - 2.0, 0.1 + 5.0 * rng.float())
  Tether { center: center - heading * length - heading.perpendicular() * radius, radius }
}

test "a quartic's zeros are found, and its turns even where it has no zero" {
  found = zeros_and_turns(x => (x * x - 1.0) * (x * x - 0.28))
  expect found.map(x => x.round_to(3)) == [-1.0, -0.529, 0.529, 1.0, -0.8, 0.0, 0.8]
  expect zeros_and_turns(x => (x - 0.5).powi(2) * (x + 3.0) + 1.0).map(x => x.round_to(9)) == [0.5]
  expect zeros_and_turns(_ => 0.0) == []
}

test "two tethers that are planted on a track are marked there" (seed: u64) {
  var rng = random.new(seed)
  track = each(
    Track.slot(Slot { from: drawn_point(edit rng), to: drawn_point(edit rng) }),
    Track.arm(Arm { pivot: drawn_point(edit rng), length: 3, start: 1, sweep: -tau }),
  )

  travel = track.full_travel() * rng.float()
  heading = toward(each(tau * rng.float(), 0.0, pi / 2.0))
  spread = toward(each(tau * rng.float(), 0.0, 1e-7, pi - 1e-3))
  first = drawn_tether(track.point_at(travel), heading, edit rng)
  second = drawn_tether(track.point_at(travel), heading.rotate(spread), edit rng)
  expect spread_marks(first, second, spread, track).any(mark => mark.is_near(travel, 1e-6))
}
