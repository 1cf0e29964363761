// A point isn't a solution. Moving the objects a little turns one into a true circle, which should
// count only if they've moved by more than the tolerance.

import random { Rng }
import tangents { Circle, Line, Point, Target, point, tangent_circles }
import ../solver/triples
import ./helpers { Motion, listed }

fn either_sign(size: F64, edit rng: Rng) -> F64 {
  if rng.chance(0.5) { size } else { -size }
}

// Returns a line or a circle that passes through a point at an angle.
fn passing(at: Point, angle: F64, edit rng: Rng) -> Target {
  (along, radius) = (point(angle.cos(), angle.sin()), either_sign(1.0 + rng.float(), edit rng))
  if rng.chance(0.5) {
    return :line(Line { from: at + along, to: at + along * 2.0 })
  }

  :circle(Circle { center: at + along.perpendicular() * radius, radius: radius.abs() })
}

test "a speck counts only if the objects miss a common point by more than the tolerance" (
  seed: u64,
  motion: Motion,
) {
  var rng = random.new(seed)
  origin = point(0, 0)
  rising = passing(origin, 0.01 * F64.pow(40, rng.float()), edit rng)
  falling = passing(origin, -0.01 * F64.pow(40, rng.float()), edit rng)
  counts = [0.0, 1e-9, 0.1e-6, -0.9e-6, 0.9e-6, -1.2e-6, 1.2e-6].map(miss => {
    var same_draws = copy rng
    var targets = [rising, falling, passing(point(0, miss), 0, edit same_draws)]
    same_draws.shuffle(edit targets)
    listed(tangent_circles(triples.map(targets, target => motion.target(target)))).size
  })

  expect counts[1..5].all(within => within == counts[0])
  expect counts[5..].all(beyond => beyond > counts[0])
}
