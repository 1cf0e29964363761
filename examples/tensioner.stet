// Fits a stock belt by swinging a tensioner into it.

import math { pi }
import tangents { Pulley, arm, circle, fit_belt, point, take_up_range }

fn main() {
  pulleys = [
    Pulley { circle: circle(0, 0, 10), turn: :clockwise },
    Pulley { circle: circle(50, 10, 5), turn: :counterclockwise },
    Pulley { circle: circle(100, 0, 10), turn: :clockwise },
  ]

  // The idler at position 1 hangs from (50, 25), and swings from left to right.
  track = arm(50, 25, length: 20, start: pi, sweep: pi)
  if take_up_range(pulleys, 1, track) is some(range) {
    (shortest, longest) = (range.shortest.belt.length(), range.longest.belt.length())
    Console.print("it takes {shortest.to_fixed(2)} to {longest.to_fixed(2)}")
  }

  match fit_belt(pulleys, 1, track, 264, hint: point(70, 10)) {
    :no_solution => Console.print("that belt doesn't fit")
    :infinitely_many => Console.print("moving this pulley doesn't tighten the belt")
    :found(placements) => for placement in placements {
      (x, y) = (placement.center.x.to_fixed(2), placement.center.y.to_fixed(2))
      Console.print("264 fits at ({x}, {y}), after {placement.travel.to_fixed(2)}")
    }
  }
}
