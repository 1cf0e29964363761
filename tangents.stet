// Constructs circles that touch three points, lines or circles, lines that touch two circles, and
// taut belts around pulleys. Each solution is labeled by the side that it takes of each object.
// It also places a pulley along a track, to fit a belt of a given length.
//
// Left, right and clockwise suppose that y points up. Where it points down, they're mirrored.

pub module

part input, answer, targets, circles, lines, belts, grazes, wraps, collisions, crossings, terms
part drives, slips, marks, spans, take_up, fitting, level, sole_grips

import bitset { BitSet }
import math { pi, tau }
import ./solver/apollonius
import ./solver/geometry { Radii, Shape, direction, distance, distance_to_segment, width_of }
import ./solver/oriented { Oriented, SignedCircle, spacing }
import ./solver/specks
import ./solver/spreads { spread_marks }
import ./solver/tethers {
  Tether, bisect, halfway, orbits_evenly, run_marks, slides_evenly, turning_points,
}
import ./solver/tracks { circle_marks, line_marks, marks_between }
import ./solver/triples

pub type Point = geometry.Point
pub type Direction = geometry.Direction
pub type Line = geometry.Line
pub type Circle = geometry.Circle
pub type Track = tracks.Track
pub type Slot = tracks.Slot
pub type Arm = tracks.Arm

pub fn point(x: F64, y: F64) -> Point { Point { x, y } }

// Returns the endless line that goes from (x1, y1) through (x2, y2).
pub fn line(x1: F64, y1: F64, x2: F64, y2: F64) -> Line {
  Line { from: point(x1, y1), to: point(x2, y2) }
}

pub fn circle(x: F64, y: F64, radius: F64) -> Circle { Circle { center: point(x, y), radius } }

pub fn slot(x1: F64, y1: F64, x2: F64, y2: F64) -> Track {
  :slot(Slot { from: point(x1, y1), to: point(x2, y2) })
}

// Returns an arm that pivots on (x, y). Its angles are in radians, counterclockwise from the x
// axis.
pub fn arm(x: F64, y: F64, length: F64, start: F64, sweep: F64) -> Track {
  :arm(Arm { pivot: point(x, y), length, start, sweep })
}
