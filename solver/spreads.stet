// Where on a track two tethers meet at a given angle, which is their spread.
//
// Given the first tether's heading, the spread fixes the second's, and so the point where they
// meet. How far that misses a line or a circle is a quartic in the tangent of half the heading.

import ./geometry { Direction }
import ./tethers { Tether, bisect, run_marks }
import ./tracks { Track }

// Returns the travels where the second tether's heading is the first's turned by `spread`, and
// where it comes closest to that. Others may be among them.
pub fn spread_marks(first: Tether, second: Tether, spread: Direction, track: Track) -> List<F64> {
  var marks = List<F64>()
  for half in [1.0, -1.0] {
    tangents = zeros_and_turns(tangent => {
      heading = heading_of(tangent) * half
      miss(first, heading, second, heading.rotate(spread), track)
        * (1.0 + tangent * tangent).powi(2)
    })

    for tangent in tangents { marks += run_marks(first, heading_of(tangent) * half, track) }
  }

  marks
}

// Tangents from -1 to 1 give half of the headings. The halves overlap, so nothing is on an edge.
const widest_tangent = 1.01

fn heading_of(tangent: F64) -> Direction {
  Direction { x: 1.0 - tangent * tangent, y: 2.0 * tangent } / (1.0 + tangent * tangent)
}

// Returns a number whose sign says on which side of a track two tethers meet. It's scaled by the
// sine of their spread, so that they may be parallel, as they are for a wrap of half a turn.
fn miss(a: Tether, along_a: Direction, b: Tether, along_b: Direction, track: Track) -> F64 {
  origin = match track {
    :slot(slot) => slot.from
    :arm(arm) => arm.pivot
  }

  meeting = along_b * (a.radius + along_a.cross(a.center - origin))
    - along_a * (b.radius + along_b.cross(b.center - origin))
  match track {
    :slot(slot) => (slot.to - origin).cross(meeting)
    :arm(arm) => meeting.dot(meeting) - (arm.length * along_a.cross(along_b)).powi(2)
  }
}

// Returns the tangents where a quartic changes sign, and where it stops rising or falling.
fn zeros_and_turns(quartic: pure fn(F64) -> F64) -> List<F64> {
  // Five values fix a quartic, so these central differences are exact.
  (odd_1, odd_2) = (quartic(1) - quartic(-1), quartic(2) - quartic(-2))
  even_1 = quartic(1) + quartic(-1) - 2.0 * quartic(0)
  even_2 = quartic(2) + quartic(-2) - 2.0 * quartic(0)
  turns = zeros([
    (8.0 * odd_1 - odd_2) / 12.0,
    (16.0 * even_1 - even_2) / 12.0,
    odd_2 / 2.0 - odd_1,
    even_2 - 4.0 * even_1,
  ])

  sign_changes(turns, quartic) + turns
}

// Returns the tangents where a polynomial changes sign, given its value and derivatives at 0.
fn zeros(derivatives: [F64]) -> List<F64> {
  if derivatives.size <= 1 { return [] }

  // allow(may-not-terminate): each call has one derivative fewer, and the first has four.
  sign_changes(zeros(derivatives[1..]), tangent => {
    var value = 0.0
    for order, derivative in reverse derivatives {
      value = derivative + value * tangent / F64(order + 1)
    }

    value
  })
}

// The curve has to only rise or only fall between the turns, which are in order.
fn sign_changes(turns: [F64], curve: pure fn(F64) -> F64) -> List<F64> {
  var changes = List<F64>(), from = -widest_tangent
  for to in turns + [widest_tangent] {
    ends_below = curve(to) < 0.0
    if ends_below != (curve(from) < 0.0) {
      // Halving goes on to 1e-5 of this tolerance, which is as fine as a heading can be.
      changes.push(bisect(from, to, 1e-11, tangent => (curve(tangent) < 0.0) == ends_below)[1])
    }

    from = to
  }

  changes
}
