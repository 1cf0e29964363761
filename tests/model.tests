// Compares the solver with a draftsman's method, on a grid where special cases are common. Once a
// radius and a side are chosen, each object confines the center to a line or a circle, its locus.
// The solutions of that radius are wherever three loci meet.

import math { pi }
import random { Rng }
import tangents { Circle, Line, Point, Target, circle, point, tangent_circles }
import ../solver/triples
import ./helpers { Motion, count, found }

// A straight locus is the points whose dot product with a unit vector is a number.
type Locus = round(Point, F64) | straight(Point, F64)

fn beside(given: Line, offset: F64) -> Locus {
  left = (given.to - given.from).normalize_or_zero().perpendicular()
  :straight(left, left.dot(given.from) + offset)
}

fn loci(target: Target, radius: F64) -> List<Locus> {
  all: List<Locus> = match target {
    :point(given) => [:round(given, radius)]
    :line(given) => [beside(given, radius), beside(given, -radius)]
    :left_of(given) => [beside(given, radius)]
    :right_of(given) => [beside(given, -radius)]
    :circle(given) => [
      :round(given.center, given.radius + radius),
      :round(given.center, (given.radius - radius).abs()),
    ]
    :outside(given) => [:round(given.center, given.radius + radius)]
    :inside(given) => [:round(given.center, given.radius - radius)]
    :around(given) => [:round(given.center, radius - given.radius)]
  }

  all.filter(locus => not (locus is :round(_, size) and size <= 0.0))
}

fn Locus.has(self, at: Point) -> Bool {
  match self {
    :round(center, radius) => (at - center).length().is_near(radius, 1e-10)
    :straight(normal, offset) => normal.dot(at).is_near(offset, 1e-10)
  }
}

// Returns a point that's further along the locus.
fn Locus.after(self, at: Point) -> Point {
  match self {
    :round(center, _) => center + (at - center).rotate(point(F64.cos(1), F64.sin(1)))
    :straight(normal, _) => at + normal.perpendicular()
  }
}

// Returns a list that includes every point where two different loci meet, or one of their points if
// they're the same. It may have other points too.
fn crossings(a: Locus, b: Locus) -> List<Point> {
  match (a, b) {
    (:round(c, r), :round(d, s)) => {
      apart = (d - c).length()
      if apart == 0.0 { return [c + point(r, 0)] }
      normal = (d - c) / apart
      chord(c, r, normal, normal.dot(c) + (apart * apart + r * r - s * s) / (2.0 * apart))
    }
    (:round(c, r), :straight(n, k)) | (:straight(n, k), :round(c, r)) => chord(c, r, n, k)
    (:straight(n, k), :straight(m, l)) => {
      [n * k, (n.perpendicular() * l - m.perpendicular() * k) / n.cross(m)]
    }
  }
}

fn chord(center: Point, radius: F64, normal: Point, offset: F64) -> List<Point> {
  depth = offset - normal.dot(center)
  half = normal.perpendicular() * (radius * radius - depth * depth).abs().sqrt()
  [center + normal * depth + half, center + normal * depth - half]
}

// Returns the centers of the solutions with one radius, or none if they fill a whole locus.
fn centers(targets: [Target; 3], radius: F64) -> List<Point>? {
  [firsts, seconds, thirds] = triples.map(targets, target => loci(target, radius))
  var all = List<Point>()
  for a in firsts {
    for b in seconds {
      for c in thirds {
        for at in crossings(a, b) + crossings(a, c) {
          if not (a.has(at) and b.has(at) and c.has(at)) { continue }
          if b.has(a.after(at)) and c.has(a.after(at)) { return none }
          all.push(at)
        }
      }
    }
  }

  all
}

// No isolated solution on the grid has a radius that involves pi, so one that does is in a family.
// The only other families have one radius, and lie between parallel or concentric objects.
fn has_family(targets: [Target; 3]) -> Bool {
  for step in 0..256 {
    if centers(targets, (F64(step) + 1.0 / pi) / 32.0)?.size != 0 { return true }
  }

  for step in 1..=8 {
    if centers(targets, F64(step) / 2.0) is none { return true }
    if centers(targets, F64(step) / F64.sqrt(8)) is none { return true }
  }

  false
}

// The same seed gives the same shape, so that two objects can coincide and ask for different sides.
fn grid_target(shape_seed: u64, side: Int) -> Target {
  var rng = random.new(shape_seed)
  at = point(F64(rng.between(-2, 2)), F64(rng.between(-1, 1)))
  ring = Circle { center: at, radius: F64(rng.between(1, 3)) }
  steps = [point(1, 0), point(-1, 0), point(0, 1), point(1, 1), point(-1, -1), point(1, -1)]
  edge = Line { from: at, to: at + steps[rng.below(6)] }
  match rng.below(5) {
    0 => :point(at)
    1 | 2 => match side {
      0 => :left_of(edge)
      1 => :right_of(edge)
      else => :line(edge)
    }
    else => match side {
      0 => :outside(ring)
      1 => :inside(ring)
      2 => :around(ring)
      else => :circle(ring)
    }
  }
}

fn grid_targets(edit rng: Rng) -> [Target; 3] {
  var seeds = [rng.next(), rng.next(), rng.next()]
  if rng.chance(0.3) { seeds[rng.below(3)] = seeds[rng.below(3)] }
  triples.map(seeds, seed => grid_target(seed, rng.below(5)))
}

test "there are infinitely many exactly when the model finds a family" {
  var rng = random.new(1), families = 0
  for _ in 0..2000 {
    targets = grid_targets(edit rng)
    is_family = has_family(targets)
    expect (tangent_circles(targets) is :infinitely_many) == is_family
    if is_family { families += 1 }
  }

  expect families > 200
}

test "the solutions whose radius is a multiple of 1/8 are the model's" {
  var rng = random.new(2), compared = 0
  for _ in 0..8000 {
    targets = grid_targets(edit rng)
    circles: List<Circle> = match tangent_circles(targets) {
      :found(solutions) => solutions.map(solution => solution.circle)
      :no_solution => []
      :infinitely_many => continue
    }

    for eighths in 1..=64 {
      radius = F64(eighths) / 8.0
      expected = centers(targets, radius) else panic("the solver missed a family")
      actual = circles.filter(each => each.radius.is_near(radius, 1e-10)).map(each => each.center)
      expect expected.all(a => actual.count(b => (a - b).length() < 1e-4) == 1)
      expect actual.all(a => expected.any(b => (a - b).length() < 1e-6))
      compared += actual.size
    }
  }

  expect compared > 1000
}

test "moving a drawing and reordering its objects changes no solution or label" (
  seed: u64,
  motion: Motion,
) {
  var rng = random.new(seed)
  for _ in 0..50 {
    [a, b, c] = grid_targets(edit rng)
    answer = tangent_circles([a, b, c])
    moved = tangent_circles([motion.target(c), motion.target(a), motion.target(b)])
    expect count(moved) == count(answer)

    :found(solutions) = answer else continue
    for solution in solutions {
      [first, second, third] = solution.sides()
      expected = motion.circle(solution.circle)
      expect found(moved).any(each => {
        each.sides() == [third, first, second]
          and (each.circle.center - expected.center).length() < 1e-6
          and each.circle.radius.is_near(expected.radius, 1e-6)
      })
    }
  }
}
