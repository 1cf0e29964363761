// Drawings that miss a special case by about the tolerance, where rounding does the most harm.

import random { Rng }
import tangents { Contact, Circle, Target, circle, line, point, tangent_circles }
import ../solver/triples

// Returns a shape from a tiny grid, with about half of its numbers nudged.
fn nudged_target(shape_seed: u64, nudge: F64, edit rng: Rng) -> Target {
  var shape = random.new(shape_seed)
  (x, y) = (shape.between(-1, 1), shape.between(-1, 1))
  exact = [x, y, x + shape.between(1, 2), y + shape.between(-1, 1), shape.between(0, 3)]
  n = exact.map(each => F64(each) + (if rng.chance(0.5) { rng.normal() * nudge } else { 0.0 }))
  match shape.below(4) {
    0 => :point(point(n[0], n[1]))
    1 => :line(line(n[0], n[1], n[2], n[3]))
    else => :circle(circle(n[0], n[1], n[4].abs()))
  }
}

// Returns how far a solution is from touching an object on the side that its label states.
fn miss(solution: Circle, target: Target, contact: Contact) -> F64 {
  Circle { center, radius } = solution
  match (target, contact.side) {
    (:point(at), :through) => (center - at).length() - radius
    (:line(edge), :left | :right) => {
      leftward = (edge.to - edge.from).cross(center - edge.from) / (edge.to - edge.from).length()
      if contact.side == :left { leftward - radius } else { leftward + radius }
    }
    (:circle(ring), :outside) => (center - ring.center).length() - radius - ring.radius
    (:circle(ring), :inside) => (center - ring.center).length() + radius - ring.radius
    (:circle(ring), :around) => (center - ring.center).length() + ring.radius - radius
    else => panic("the label doesn't suit the object")
  }
}

test "there are at most eight solutions, and each touches as its label says" (seed: u64) {
  var rng = random.new(seed)
  for _ in 0..200 {
    tolerance = F64.pow(10, -13.0 + 11.0 * rng.float())
    nudge = tolerance * F64.pow(10, -2.0 + 3.0 * rng.float())
    var seeds = [rng.next(), rng.next(), rng.next()]
    for at in 1..3 {
      if rng.chance(0.3) { seeds[at] = seeds[at - 1] }
    }

    targets = triples.map(seeds, each => nudged_target(each, nudge, edit rng))
    answer = tangent_circles(targets, tolerance: tolerance) catch :tolerance_too_fine { continue }
    :found(solutions) = answer else continue
    expect solutions.size <= 8
    for solution in solutions {
      for at, target in targets {
        expect miss(solution.circle, target, solution.contacts[at]).abs() <= tolerance
      }
    }
  }
}
