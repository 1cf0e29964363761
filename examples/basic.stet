// Makes one construction of each kind, and prints the results.

import tangents { Pulley, Target, circle, line, point, tangent_circles, tangent_lines, thread_belt }

fn main() {
  // A ball that rests on the floor, and leans on a wall and a pipe. Each line's two points span
  // the drawing.
  (floor, wall, pipe) = (line(0, 0, 60, 0), line(0, 0, 0, 60), circle(6, 5, 3))
  targets: [Target; 3] = [:left_of(floor), :line(wall), :outside(pipe)]
  match tangent_circles(targets, hint: point(1, 1)) {
    :no_solution => Console.print("no ball fits")
    :infinitely_many => Console.print("these objects don't fix the ball")
    :found(balls) => for ball in balls {
      Console.print("radius {ball.circle.radius.to_fixed(2)}, {ball.sides()}")
    }
  }

  // A plank across the top of two pipes.
  if tangent_lines(circle(0, 0, 1), pipe, :left, :left) is :found(planks) {
    Console.print("plank {planks[0].length().to_fixed(2)}")
  }

  // A drive with an idler that presses on the back of its belt.
  belt = thread_belt([
    Pulley { circle: circle(0, 0, 30), turn: :clockwise },
    Pulley { circle: circle(60, 20, 8), turn: :counterclockwise },
    Pulley { circle: circle(100, 0, 15), turn: :clockwise },
  ])

  // A belt that can't be built is still threaded, so check it before trusting its length.
  collisions = belt.collisions()
  for collision in collisions { Console.print("warning: {collision}") }
  if collisions.is_empty() { Console.print("the belt lies flat") }

  degrees = belt.wraps.map(wrap => wrap.angle.to_degrees().round())
  Console.print("belt {belt.length().to_fixed(2)}, wraps {degrees}")
}
