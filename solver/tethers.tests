import math { pi, tau }
import random
import ./tracks { Slot }

fn at(x: F64, y: F64) -> Point { Point { x, y } }

const pins = [Tether { center: at(-3, 0), radius: 0 }, Tether { center: at(3, 0), radius: 0 }]

fn turning_centers(tethers: [Tether], track: Track) -> List<Point> {
  turning_points(tethers, track, 1e-6).map(travel => track.point_at(travel).map(n => n.round_to(3)))
}

test "a slot turns once, even at its very end, and not where it can't be joined" {
  for (from, to) in [(-9.0, 5.0), (0.0, 5.0), (0.5e-6, 5.0), (5.0, 0.0)] {
    expect turning_centers(pins, :slot(Slot { from: at(from, 4), to: at(to, 4) })) == [at(0, 4)]
  }

  expect turning_centers(pins, :slot(Slot { from: at(1, 4), to: at(5, 4) })) == []
  expect turning_centers(pins[1..], :slot(Slot { from: at(3, -4), to: at(3, 4) })) == []
}

// The length is 10 on an ellipse whose radius of curvature is 6.25 at (0, 4). An arm that's a
// little shorter peaks there, and dips just to each side.
test "turning points that are close together are all found" {
  arm = Arm { pivot: at(0, -2.245), length: 6.245, start: 1, sweep: pi / 2.0 }
  [right, middle, left] = turning_centers(pins, :arm(arm)) else panic("expected three")
  expect middle == at(0, 4) and left == at(-right.x, right.y) and 0.0 < right.x < 0.5
}

// None of these crosses the circle of radius 1 about the origin.
fn drawn_tethers(edit rng: random.Rng) -> List<Tether> {
  List.filled_by(rng.between(2, 6), _ => {
    center = at(4.0 * rng.float() - 2.0, 4.0 * rng.float() - 2.0)
    Tether { center, radius: (center.length() - 1.0) * (2.0 * rng.float() - 1.0) }
  })
}

test "an arm has a turning point wherever a fine scan sees the slope change sign" (seed: u64) {
  var rng = random.new(seed)
  tethers = drawn_tethers(edit rng)
  track = Track.arm(Arm { pivot: at(0, 0), length: 1, start: 0, sweep: each(tau, -tau) })
  turns = turning_points(tethers, track, 1e-9)
  for step in 0..1000 {
    (from, to) = (tau * F64(step) / 1000.0, tau * F64(step + 1) / 1000.0)
    changes = probe(from, tethers, track).slope * probe(to, tethers, track).slope < 0.0
    expect changes == (turns.count(turn => from <= turn <= to) % 2 == 1)
  }
}

test "the slope strays no further than its bound" (seed: u64) {
  var rng = random.new(seed)
  tethers = drawn_tethers(edit rng)
  track = Track.arm(Arm { pivot: at(0, 0), length: 1, start: 0, sweep: tau })
  for _ in 0..1000 {
    (from, width) = (tau * rng.float(), F64.pow(0.01, rng.float()))
    (start, end) = (probe(from, tethers, track), probe(from + width, tethers, track))
    stray = greatest_stray(start, width, tethers, track)
    between = probe(from + width * rng.float(), tethers, track).slope
    expect min(start.slope, end.slope) - stray <= between <= max(start.slope, end.slope) + stray
  }
}
