// The claims rest on the checks that every answer passes, so these try the checks on wrong answers.

test "the check on a contact accepts only the true side" {
  solution = circle(0, 2, 2)
  (shape, truth) = each(
    (Shape.point(point(0, 0)), Side.through),
    (Shape.line(line(0, 0, 1, 0)), Side.left),
    (Shape.line(line(1, 0, 0, 0)), Side.right),
    (Shape.circle(circle(0, -1, 1)), Side.outside),
    (Shape.circle(circle(0, 3, 3)), Side.inside),
    (Shape.circle(circle(0, 1, 1)), Side.around),
  )

  for side in Side.all {
    expect touches(solution, shape, Contact { point: point(0, 0), side }, 1e-6) == (side == truth)
  }

  expect not touches(solution, shape, Contact { point: point(0, 4), side: truth }, 1e-6)
  if shape is :line(_) {
    expect not touches(solution, shape, Contact { point: point(0.01, 0), side: truth }, 1e-6)
  }

  expect not touches(
    circle(0, 2, 2.000002),
    shape,
    Contact { point: point(0, 0), side: truth },
    1e-6,
  )
}

test "the check on a circle refuses one that crosses a target, or is on a side that's ruled out" {
  (floor, a, b) = (line(0, 0, 1, 0), Target.point(point(-3, 1)), Target.point(point(3, 1)))
  :found(solutions) = tangent_circles([a, b, :line(floor)]) else panic("there's one solution")
  expect solutions[0].solves([a, b, :left_of(floor)], 1e-6)
  expect not solutions[0].solves([a, b, :right_of(floor)], 1e-6)
  expect not solutions[0].solves([a, b, :line(line(0, 0, 1, 1))], 1e-6)
}

test "a target allows just the sides that it names" {
  (edge, ring) = (line(0, 0, 1, 0), circle(0, 0, 1))
  allowed: List<(Target, List<Side>)> = [
    (:point(point(0, 0)), [:through]),
    (:line(edge), [:left, :right]),
    (:left_of(edge), [:left]),
    (:right_of(edge), [:right]),
    (:circle(ring), [:outside, :inside, :around]),
    (:outside(ring), [:outside]),
    (:inside(ring), [:inside]),
    (:around(ring), [:around]),
  ]

  for (target, sides) in allowed { expect Side.all.filter(side => target.allows(side)) == sides }
}

test "the check on a line refuses a wrong side, direction or contact" {
  (a, b) = (circle(0, 0, 1), circle(5, 0, 1))
  top = TangentLine {
    from: point(0, 1),
    to: point(5, 1),
    direction: point(1, 0),
    sides: [:left, :left],
  }

  expect top.touches(a, b, 1e-6)

  wrong = each(
    TangentLine { ..top, sides: [:right, :left] },
    TangentLine { ..top, to: point(5, -1), sides: [:left, :right] },
    TangentLine { ..top, direction: point(-1, 0), sides: [:right, :right] },
    TangentLine { ..top, to: point(5.00001, 1) },
    TangentLine { ..top, from: point(1.1e-6, 1) },
    TangentLine { ..top, to: point(5.0 + 1.1e-6, 1) },
  )

  expect not wrong.touches(a, b, 1e-6)
}

// Being a duplicate isn't transitive, so 3 has to stay although it's a duplicate of 2.
test "arranging keeps what's only a duplicate of something that was left out" {
  expect arrange([3, 2, 1], (a, b) => (a - b).abs() <= 1, n => u64(n)) == :found([1, 3])
}

// A drawing's width reaches to the far sides of its circles.
expect width_of([:circle(circle(0, 0, 1)), :circle(circle(3, 4, 2)), :point(point(1, 1))]) == 8.0
