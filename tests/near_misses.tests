// Drawings that miss a special case by about the tolerance, where rounding does the most harm.

import random { Rng }
import tangents {
  Answer, Contact, Circle, Side, TangentCircle, Target, circle, line, point, tangent_circles,
}
import ../solver/triples
import ./helpers { count, listed }

// Returns a shape from a tiny grid, with about half of its numbers nudged.
fn nudged_target(shape_seed: u64, nudge: F64, edit rng: Rng) -> Target {
  var shape = random.new(shape_seed)
  (x, y) = (shape.between(-1, 1), shape.between(-1, 1))
  exact = [x, y, x + shape.between(1, 2), y + shape.between(-1, 1), shape.between(0, 3)]
  n = exact.map(each => F64(each) + (if rng.chance(0.5) { rng.normal() * nudge } else { 0.0 }))
  match shape.below(4) {
    0 => :point(point(n[0], n[1]))
    1 => :line(line(n[0], n[1], n[2], n[3]))
    else => :circle(circle(n[0], n[1], n[4].abs()))
  }
}

// The same seed gives the same shape, so objects often coincide.
fn shape_seeds(edit rng: Rng) -> [u64; 3] {
  var seeds = [rng.next(), rng.next(), rng.next()]
  for at in 1..3 {
    if rng.chance(0.3) { seeds[at] = seeds[at - 1] }
  }

  seeds
}

fn drawing(seeds: [u64; 3], nudge: F64, edit rng: Rng) -> [Target; 3] {
  triples.map(seeds, each => nudged_target(each, nudge, edit rng))
}

// Returns how far a solution is from touching an object on the side that its label states.
fn miss(solution: Circle, target: Target, contact: Contact) -> F64 {
  Circle { center, radius } = solution
  match (target, contact.side) {
    (:point(at), :through) => (center - at).length() - radius
    (:line(edge), :left | :right) => {
      leftward = (edge.to - edge.from).cross(center - edge.from) / (edge.to - edge.from).length()
      if contact.side == :left { leftward - radius } else { leftward + radius }
    }
    (:circle(ring), :outside) => (center - ring.center).length() - radius - ring.radius
    (:circle(ring), :inside) => (center - ring.center).length() + radius - ring.radius
    (:circle(ring), :around) => (center - ring.center).length() + ring.radius - radius
    else => panic("the label doesn't suit the object")
  }
}

test "there are at most eight solutions, and each touches as its label says" (seed: u64) {
  var rng = random.new(seed), solved = 0
  for _ in 0..200 {
    tolerance = F64.pow(10, -13.0 + 11.0 * rng.float())
    nudge = tolerance * F64.pow(10, -2.0 + 3.0 * rng.float())
    targets = drawing(shape_seeds(edit rng), nudge, edit rng)
    answer = tangent_circles(targets, tolerance: tolerance) catch :tolerance_too_fine { continue }
    :found(solutions) = answer else continue
    solved += 1
    expect solutions.size <= 8
    for solution in solutions {
      for at, target in targets {
        expect miss(solution.circle, target, solution.contacts[at]).abs() <= tolerance
      }
    }
  }

  // About half of these drawings have a list of solutions.
  expect solved >= 40
}

// A large solution moves much more than the objects do, so the allowance grows with its size.
fn is_listed(exact: TangentCircle, answer: Answer<TangentCircle>) -> Bool {
  allowance = 0.02 * (1.0 + exact.circle.radius)
  listed(answer).any(each => {
    each.sides() == exact.sides()
      and (each.circle.center - exact.circle.center).length() <= allowance
      and each.circle.radius.is_near(exact.circle.radius, allowance)
  })
}

// A pin that's nudged becomes a tiny circle, which has different solutions outside and around it.
fn with_pins_kept(nudged: [Target; 3]) -> [Target; 3] {
  triples.map(nudged, target => {
    :circle(ring) = target else return target
    :circle(Circle { ..ring, radius: if ring.radius < 0.5 { 0.0 } else { ring.radius } })
  })
}

test "a drawing that's well within the tolerance of a special case has that case's answer" (
  seed: u64,
) {
  var rng = random.new(seed)
  for _ in 0..200 {
    (seeds, tolerance) = (shape_seeds(edit rng), F64.pow(10, -9.0 + 4.0 * rng.float()))
    exact = tangent_circles(drawing(seeds, 0, edit rng))
    nudged = with_pins_kept(drawing(seeds, tolerance / 100.0, edit rng))
    answer = tangent_circles(nudged, tolerance: tolerance)
    expect count(answer) == count(exact)
    expect listed(exact).all(solution => is_listed(solution, answer))
  }
}

// A solution that touches two objects at the same point may split or vanish when they're nudged.
// Any other only moves.
fn is_stable(solution: TangentCircle) -> Bool {
  [a, b, c] = triples.map(solution.contacts, contact => contact.point)
  [a - b, b - c, c - a].all(between => between.length() > 1e-3)
}

test "missing a special case by about the tolerance loses no other solution" (seed: u64) {
  var rng = random.new(seed)
  for _ in 0..200 {
    (seeds, tolerance) = (shape_seeds(edit rng), F64.pow(10, -9.0 + 3.0 * rng.float()))
    exact = tangent_circles(drawing(seeds, 0, edit rng))
    stable = listed(exact).filter(is_stable)
    nudged = drawing(seeds, tolerance * F64.pow(10, -1.0 + 2.0 * rng.float()), edit rng)
    answer = tangent_circles(
      with_pins_kept(nudged),
      tolerance: tolerance,
    ) catch :tolerance_too_fine {
      // An enormous solution only fails the call if there's no other.
      expect stable.is_empty()
      continue
    }

    expect answer is not :infinitely_many or exact is :infinitely_many
    expect stable.all(solution => is_listed(solution, answer))
  }
}

fn on_side(target: Target, side: Side) -> Target {
  match (target, side) {
    (:line(edge), :left) => :left_of(edge)
    (:line(edge), :right) => :right_of(edge)
    (:circle(ring), :outside) => :outside(ring)
    (:circle(ring), :inside) => :inside(ring)
    (:circle(ring), :around) => :around(ring)
    else => target
  }
}

test "asking for a solution's sides gives just the solutions with its label" (seed: u64) {
  var rng = random.new(seed)
  for _ in 0..200 {
    targets = with_pins_kept(drawing(shape_seeds(edit rng), 1e-6, edit rng))
    solutions = listed(tangent_circles(targets) catch :tolerance_too_fine { continue })
    for solution in solutions {
      sided = triples.map([0, 1, 2], at => on_side(targets[at], solution.sides()[at]))
      expect listed(tangent_circles(sided))
        == solutions.filter(each => each.sides() == solution.sides())
    }
  }
}
