fn at(x: F64, y: F64) -> Point { Point { x, y } }

const level = Track.slot(Slot { from: at(-10, 3), to: at(10, 3) })

// This goes clockwise from (-5, 0), over the top, to (0, -5).
const swing = Track.arm(Arm { pivot: at(0, 0), length: 5, start: pi, sweep: -1.5 * pi })

// Returns the marked points, less the track's ends.
fn marked(track: Track, marks: [F64]) -> List<Point> {
  travels = marks_between(1e-9, track.full_travel() - 1e-9, marks)
  travels[1..travels.size - 1].map(travel => track.point_at(travel).map(n => n.round_to(9)))
}

expect level.full_travel() == 20.0 and swing.full_travel() == 7.5 * pi
expect distance(heading_at(swing, 2.5 * pi), at(1, 0)) < 1e-12
expect marks_between(0, 3, [2, 7, 1, 2, 0, -1]) == [0.0, 1.0, 2.0, 3.0]

test "a track is marked where it crosses a line, and where it turns back" {
  expect marked(level, line_marks(level, at(2, 0), at(0, 1))) == [at(2, 3)]
  expect line_marks(level, at(0, 3), at(1, 0)) == []
  expect marked(swing, line_marks(swing, at(0, 3), at(1, 0))) == [at(-4, 3), at(0, 5), at(4, 3)]
  expect marked(swing, line_marks(swing, at(0, 6), at(-1, 0))) == [at(0, 5)]
}

test "a track is marked where it crosses a circle, and where it's nearest" {
  (middle, right) = (Circle { center: at(0, 0), radius: 5 }, Circle { center: at(8, 0), radius: 5 })
  expect marked(level, circle_marks(level, middle)) == [at(-4, 3), at(0, 3), at(4, 3)]
  expect marked(level, circle_marks(level, Circle { ..right, radius: 1 })) == [at(8, 3)]
  expect marked(swing, circle_marks(swing, right)) == [at(4, 3), at(5, 0), at(4, -3)]
  expect circle_marks(swing, middle) == []
}

test "a long arm is marked at a tiny circle, whatever its starting angle" {
  track = Track.arm(Arm { pivot: at(0, 0), length: 5e6, start: each(0.0, 1e300), sweep: tau })
  tiny = Circle { center: at(3e6, 4e6), radius: 1e-3 }
  marks = circle_marks(track, tiny)
  expect marks.count(mark => tiny.signed_distance(track.point_at(mark)).abs() < 1e-7) == 2
}
