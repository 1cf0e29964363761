import math { pi, tau }
import tangents { BeltError, Pulley, Turn, circle, point, thread_belt }
import ./helpers { GridCircle, Motion, clockwise, counterclockwise, is_near, moved }

test "an open belt matches the handbook's formula" {
  belt = thread_belt([clockwise(0, 0, 30), clockwise(100, 0, 10)])
  slope = F64.asin((30.0 - 10.0) / 100.0)
  expect belt.length().is_near(200.0 * slope.cos() + 40.0 * pi + 40.0 * slope, 1e-9)
  expect belt.wraps[0].angle.is_near(pi + 2.0 * slope, 1e-12)
  expect belt.wraps[1].angle.is_near(pi - 2.0 * slope, 1e-12)
  expect belt.runs[0].from.y > 0.0
}

test "a crossed belt matches the handbook's formula" {
  belt = thread_belt([clockwise(0, 0, 30), counterclockwise(100, 0, 10)])
  slope = F64.asin((30.0 + 10.0) / 100.0)
  expect belt.length().is_near(200.0 * slope.cos() + 40.0 * (pi + 2.0 * slope), 1e-9)
  expect belt.wraps.all(wrap => wrap.angle.is_near(pi + 2.0 * slope, 1e-12))
}

test "a belt around pins is a polygon" {
  belt = thread_belt([clockwise(0, 0, 0), clockwise(0, 3, 0), clockwise(4, 0, 0)])
  expect belt.length() == 12.0
  expect belt.wraps[0].angle.is_near(pi / 2.0, 1e-12)
}

test "a pulley that the belt only grazes adds nothing" (motion: Motion, is_inside: Bool) {
  idler = if is_inside { clockwise(30, 5, 5) } else { counterclockwise(30, 15, 5) }
  belt = thread_belt(moved([clockwise(0, 0, 10), idler, clockwise(100, 0, 10)], motion))
  expect belt.wraps[1].angle.is_near(0, 1e-12)
  expect belt.length().is_near(200.0 + 10.0 * tau, 1e-9)
}

test "an idler gets a loop only if the belt misses it by more than the tolerance" (motion: Motion) {
  for x in [0.1, 1.0, 10.0, 500.0, 999.0] {
    for radius in [0.0, 0.5, 5.0] {
      for miss in [-2e-6, -0.9e-6, 1e-9, 0.1e-6, 0.9e-6, 1.1e-6, 1e-3] {
        inside = clockwise(x, 10.0 - radius - miss, radius)
        outside = counterclockwise(x, 10.0 + radius + miss, radius)
        for idler in [inside, outside] {
          // This one would lie within a large pulley.
          if idler == inside and x == 0.1 and miss == 1e-3 { continue }

          belt = thread_belt(moved([clockwise(0, 0, 10), idler, clockwise(1000, 0, 10)], motion))
          expected = if miss < 1e-6 { 0.0 } else { tau }
          expect belt.wraps[1].angle.is_near(expected, 0.02)
          if miss < 0.0 { expect belt.wraps[1].angle > 0.0 }
          expect belt.length().is_near(2000.0 + 10.0 * tau + expected * radius, 1e-4)
        }
      }
    }
  }
}

// The idler tilts a short run, so that it just misses a pulley that has no run after it.
test "a pulley that's grazed where it touches the next gets no loop" {
  idler = counterclockwise(0.7, -0.9 - 5e-7, 0.1)
  belt = thread_belt([
    counterclockwise(1, 1, 2),
    counterclockwise(0, 0, 1),
    idler,
    counterclockwise(1, 0, 1),
  ])
  expect belt.wraps[3].angle == 0.0
}

test "a roller that nips the belt just before it leaves a pulley gets no loop" {
  roller = counterclockwise(each(-1e-4, -1e-5, 0.0), 15, 5)
  expect thread_belt([clockwise(0, 0, 10), roller, clockwise(100, 0, 10)]).wraps[1].angle == 0.0
}

test "a roller that nips the belt adds nothing to its length" {
  belt = thread_belt([clockwise(0, 0, 10), counterclockwise(-3e-3, 15, 5), clockwise(100, 0, 10)])
  expect belt.length().is_near(200.0 + 10.0 * tau, 1e-6)
}

test "idlers that a run touches get no loop, even beside each other or at the run's end" {
  idlers: List<Pulley> = each(
    [counterclockwise(480, 15.0 + 6e-7, 5), clockwise(500, 5.0 - 6e-7, 5)],
    [clockwise(0.0025, 5, 5)],
    [counterclockwise(0.01, 11.0 + 9e-7, 1)],
  )

  ends: List<Pulley> = [clockwise(3000, -990, 1000), clockwise(0, 0, 10)]
  expect thread_belt(ends + idlers).length().is_near(thread_belt(ends).length(), 1e-6)
}

test "a crossed belt goes all the way around two pulleys that touch" (motion: Motion) {
  belt = thread_belt(moved([clockwise(0, 0, 1), counterclockwise(3, 0, 2)], motion))
  expect belt.length().is_near(3.0 * tau, 1e-9)
}

test "a belt goes all the way around a pulley that another touches from inside" (motion: Motion) {
  belt = thread_belt(moved([clockwise(0, 0, 3), clockwise(2, 0, 1)], motion))
  expect belt.length().is_near(3.0 * tau, 1e-9)
}

// The third pulley lies just inside the second, so a run between it and the first is very short.
test "a crossed belt on pulleys that barely miss each other still goes around them" {
  gap = each(1.01e-6, 1.2e-6, 1.5e-6, 2e-6, 4e-6)
  pulleys = [
    clockwise(-1.5 - gap, 0, 1.5),
    counterclockwise(1.5, 0, 1.5),
    counterclockwise(0.5 - gap / 2.0, 0, 0.5),
  ]
  expect thread_belt(pulleys).length().is_near(3.0 * tau, 1e-6)
}

// Fuzzing found this one, whose length was about 1e-6.
test "a belt on nested pulleys that touch at nearly one point goes around something" {
  belt = thread_belt([
    counterclockwise(-8e-8, 2, 2),
    counterclockwise(2.6e-7, 1.5, 1.5),
    counterclockwise(3e-7, 0.5, 0.5),
    counterclockwise(-1e-7, 1, 1),
  ])

  expect belt.wraps.sum(wrap => wrap.angle) >= tau - 1e-5
}

test "a belt on nested pulleys that touch at nearly one point goes around the largest" {
  nested = [(-1e-7, 8.0), (1e-7, 8.5), (1e-7, 5.0), (-2e-7, 6.0)]
  belt = thread_belt(nested.map(((x, radius)) => counterclockwise(x, radius, radius)))
  expect belt.length().is_near(8.5 * tau, 1e-6)
}

test "a pin where two pulleys cross turns the belt by the angle between them" (motion: Motion) {
  corner = 2.0 * F64.asin(3.0 / 5.0)
  for (pin, expected) in [(counterclockwise(0, 4, 0), corner), (clockwise(0, 4, 0), tau - corner)] {
    belt = thread_belt(moved([clockwise(-3, 0, 5), pin, clockwise(3, 0, 5)], motion))
    expect belt.wraps[1].angle.is_near(expected, 1e-9)
  }
}

test "the first pair that can't be joined is named" {
  (big, within, far) = (clockwise(0, 0, 10), clockwise(1, 0, 2), clockwise(50, 0, 5))
  expect thread_belt([far, big, within, big]) fails :cannot_join(1, 2)
  expect thread_belt([big, far, within]) fails :cannot_join(2, 0)
  expect thread_belt([big, counterclockwise(14, 0, 5)]) fails :cannot_join(0, 1)
  expect thread_belt([far, big, big]) fails :cannot_join(1, 2)
  expect thread_belt([big]) fails :cannot_join(0, 0)
}

expect "{BeltError.cannot_join(2, 0)}" == "no straight run can join pulley 2 to pulley 0"

test "bad input is refused" {
  expect thread_belt([]) fails :no_pulleys
  expect thread_belt([clockwise(0, 0, 1), clockwise(9, 0, -1)]) fails :negative_radius(1)
  expect thread_belt([clockwise(0, 0, 1), clockwise(F64.nan(), 0, 1)]) fails :not_finite(1)
  expect thread_belt([clockwise(0, 0, 1), clockwise(9, 0, 1)], 0) fails :invalid_tolerance
}

data GridPulley { circle: GridCircle, turn: Turn }

fn can_join(a: GridPulley, b: GridPulley) -> Bool {
  (first, second) = (a.circle, b.circle)
  needed = if a.turn == b.turn {
    first.radius - second.radius
  } else {
    first.radius + second.radius
  }

  a != b and 4 * ((first.x - second.x).pow(2) + (first.y - second.y).pow(2)) >= needed.pow(2)
}

// The radius is halved, so that most neighbors can be joined.
fn GridPulley.pulley(self) -> Pulley {
  Pulley { circle: circle(F64(@circle.x), F64(@circle.y), F64(@circle.radius) / 2.0), turn: @turn }
}

test "walking a belt's wraps and runs leads back to the start" (
  grid: List<GridPulley>,
  motion: Motion,
) {
  if grid.is_empty() { return }
  pulleys = moved(grid.map(each => each.pulley()), motion)
  for at in 0..grid.size {
    next = (at + 1) % grid.size
    if not can_join(grid[at], grid[next]) {
      expect thread_belt(pulleys) fails :cannot_join(at, next)
      return
    }
  }

  belt = thread_belt(pulleys)
  var position = belt.wraps[0].from, walked = 0.0
  for at, pulley in pulleys {
    (center, wrap, run) = (pulley.circle.center, belt.wraps[at], belt.runs[at])
    expect 0.0 <= wrap.angle <= tau
    angle = if pulley.turn == :clockwise { -wrap.angle } else { wrap.angle }
    position = center + (position - center).rotate(point(angle.cos(), angle.sin()))
    expect is_near(position, run.from)
    position += run.direction * run.length()
    walked += wrap.angle * pulley.circle.radius + run.length()
  }

  expect is_near(position, belt.wraps[0].from)
  expect belt.length().is_near(walked, 1e-9)
}

test "a belt around a ring of 100,000 pulleys turns once" {
  size = 100_000
  pulleys = List.filled_by(size, at => {
    angle = tau * F64(at) / F64(size)
    counterclockwise(1e5 * angle.cos(), 1e5 * angle.sin(), 2)
  })

  polygon = F64(size) * 2e5 * (pi / F64(size)).sin()
  expect thread_belt(pulleys).length().is_near(polygon + 2.0 * tau, 1e-8)
}
