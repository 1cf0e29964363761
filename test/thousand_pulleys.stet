// Checking 1,000 pulleys has to take under a second. This is a script so that the clock is real.

import math { tau }
import tangents { Pulley, circle, thread_belt }

fn main() -> u8 {
  pulleys = List.filled_by(1000, at => {
    angle = tau * F64(at) / 1000.0
    Pulley { circle: circle(1e3 * angle.cos(), 1e3 * angle.sin(), 2), turn: :counterclockwise }
  })

  belt = thread_belt(pulleys)
  start = Clock.monotonic()
  collisions = belt.collisions()
  elapsed = Clock.monotonic() - start
  Console.print("{collisions.size} collisions in {elapsed}")
  if collisions.is_empty() and elapsed < 1s { 0 } else { 1 }
}
