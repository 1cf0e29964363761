import ./geometry { Line, distance }

fn signed(x: F64, y: F64, radius: F64) -> Oriented {
  :circle(SignedCircle { center: Point { x, y }, radius })
}

fn left_of(x1: F64, y1: F64, x2: F64, y2: F64) -> Oriented {
  :line(Line { from: Point { x: x1, y: y1 }, to: Point { x: x2, y: y2 } })
}

// Returns each root as (x, y, radius), smallest first.
fn roots(shapes: [Oriented; 3]) -> List<(F64, F64, F64)> {
  solve(shapes).sorted_by(root => root.radius).map(root => {
    (root.center.x.round_to(12), root.center.y.round_to(12), root.radius.round_to(12))
  })
}

test "three points give their circumcircle, once with each sign" {
  corners = [signed(0, 0, 0), signed(6, 0, 0), signed(0, 8, 0)]
  expect roots(corners) == [(3.0, 4.0, -5.0), (3.0, 4.0, 5.0)]
}

test "three lines give their incircle" {
  expect roots([left_of(0, 0, 4, 0), left_of(4, 0, 0, 3), left_of(0, 3, 0, 0)]) == [(1.0, 1.0, 1.0)]
}

test "three circles give one circle between them and one around them" {
  circles = [signed(0, 0, 1), signed(6, 0, 1), signed(0, 8, 1)]
  expect roots(circles) == [(3.0, 4.0, -6.0), (3.0, 4.0, 4.0)]
}

test "two lines and a point give two circles" {
  corner = [left_of(0, 0, 1, 0), left_of(0, 1, 0, 0), signed(1, 2, 0)]
  expect roots(corner) == [(1.0, 1.0, 1.0), (5.0, 5.0, 5.0)]
}

test "a root that's a straight line is left out" {
  expect roots([left_of(0, 0, 1, 0), signed(-3, 1, 0), signed(3, 1, 0)]) == [(0.0, 5.0, 5.0)]
  expect roots([signed(0, 0, 0), signed(1, 0, 0), signed(3, 0, 0)]).is_empty()
}

test "points on opposite sides of a line give nothing" {
  expect roots([left_of(0, 0, 1, 0), signed(0, 1, 0), signed(3, -2, 0)]).is_empty()
}

test "a tiny circle beside a huge one keeps its digits" {
  pins = [Point { x: -1e-4, y: 2e-4 }, Point { x: 3e-4, y: 1e-4 }]
  circles = solve([signed(0, -1e6, 1e6), signed(-1e-4, 2e-4, 0), signed(3e-4, 1e-4, 0)])
  expect circles.size == 2
  expect circles.all(circle => pins.all(pin => circle.signed_distance(pin).abs() < 1e-16))
}
