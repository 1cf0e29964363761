// With 12 pulleys, placing one has to take under 20 ms. This is a script so that the clock is real.

import math { tau }
import tangents { Pulley, arm, circle, fit_belt, slot, take_up_range, thread_belt }

fn ring(count: Size) -> List<Pulley> {
  List.filled_by(count, at => {
    angle = tau * F64(at) / F64(count)
    Pulley { circle: circle(100.0 * angle.cos(), 100.0 * angle.sin(), 5), turn: :counterclockwise }
  })
}

// Gives each pulley a least wrap that's some share of the wrap that it was drawn with.
fn needing(share: F64, pulleys: [Pulley]) -> List<Pulley> {
  wraps = thread_belt(pulleys).wraps
  List.filled_by(pulleys.size, at => Pulley { ..pulleys[at], least_wrap: share * wraps[at].angle })
}

// This takes the best of several tries, since the machine may be busy.
fn best_time<E>(call: fn() fails E) -> Duration {
  var best = 1h
  for _ in 0..10 {
    start = Clock.monotonic()
    call()
    best = min(best, Clock.monotonic() - start)
  }

  best
}

fn main() -> u8 {
  // The hub is listed six times, so every run moves. Near the middle, their pulls almost cancel.
  hub = Pulley { circle: circle(0, 0, 3), turn: :clockwise }
  star = ring(6).flat_map(tip => [tip, hub].list())

  var slowest = 0s
  for (name, drawn, track, allow_collisions) in [
    ("ring on a slot", ring(12), slot(600, 400, -200, -100), false),
    ("ring on an arm", ring(12), arm(200, 0, 330, 0, tau), false),
    ("star on a long arm", star, arm(10, 20, 150, 0, tau), false),
    ("star on a short arm", star, arm(0, 0, 5, 0, tau), true),
  ] {
    for share in [0.0, 0.1, 0.9] {
      pulleys = needing(share, drawn)
      range = best_time(() => {
        _ = take_up_range(pulleys, 1, track, allow_collisions: allow_collisions)
      })

      fit = best_time(() => {
        _ = fit_belt(pulleys, 1, track, 1000, allow_collisions: allow_collisions)
      })

      Console.print("{name}, needing {share} of each wrap: a range in {range}, and a fit in {fit}")
      slowest = max(slowest, max(range, fit))
    }
  }

  if slowest < 20ms { 0 } else { 1 }
}
