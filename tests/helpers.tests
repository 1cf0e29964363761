import random { Rng }
import tangents { Answer, Circle, Line, Point, Pulley, TangentCircle, Target, Turn, circle, point }

pub fn found<Solution: Owned>(take answer: Answer<Solution>) -> List<Solution> {
  match take answer {
    :found(solutions) => solutions
    :no_solution => panic("expected solutions, but there are none")
    :infinitely_many => panic("expected a list, but there are infinitely many")
  }
}

pub fn listed(answer: Answer<TangentCircle>) -> List<TangentCircle> {
  if answer is :found(solutions) { solutions } else { [] }
}

// Returns the number of solutions, or none if there are infinitely many.
pub fn count<Solution: Owned>(answer: Answer<Solution>) -> Int? {
  match answer {
    :found(solutions) => solutions.size
    :no_solution => 0
    :infinitely_many => none
  }
}

pub fn is_near(a: Point, b: Point) -> Bool { (a - b).length() <= 1e-9 }

// Shapes on so small a grid are often tangent, concentric, parallel or the same.
pub type Coordinate = Int where -3 <= it <= 3
pub type Radius = Int where 1 <= it <= 4
pub data GridCircle { x: Coordinate, y: Coordinate, radius: Radius }

pub fn GridCircle.circle(self) -> Circle { circle(F64(@x), F64(@y), F64(@radius)) }

// A turn and a shift, after which a grid's coincidences hold only to within rounding.
pub data Motion { degrees: u8, x: i8, y: i8 }

pub fn Motion.point(self, original: Point) -> Point {
  turned(original, @degrees) + point(F64(@x), F64(@y)) * 1.1
}

pub fn Motion.circle(self, original: Circle) -> Circle {
  Circle { ..original, center: @point(original.center) }
}

fn Motion.line(self, original: Line) -> Line {
  Line { from: @point(original.from), to: @point(original.to) }
}

pub fn Motion.target(self, original: Target) -> Target {
  match original {
    :point(given) => :point(@point(given))
    :line(given) => :line(@line(given))
    :left_of(given) => :left_of(@line(given))
    :right_of(given) => :right_of(@line(given))
    :circle(given) => :circle(@circle(given))
    :outside(given) => :outside(@circle(given))
    :inside(given) => :inside(@circle(given))
    :around(given) => :around(@circle(given))
  }
}

// Turns a point about the origin.
pub fn turned(original: Point, degrees: Int) -> Point {
  angle = F64(degrees).to_radians()
  original.rotate(point(angle.cos(), angle.sin()))
}

pub fn with_centers(pulleys: [Pulley], change: fn(Point) -> Point) -> List<Pulley> {
  var changed = copy pulleys
  for edit pulley in changed { pulley.circle.center = change(pulley.circle.center) }
  changed
}

pub fn clockwise(x: F64, y: F64, radius: F64) -> Pulley {
  Pulley { circle: circle(x, y, radius), turn: :clockwise }
}

pub fn counterclockwise(x: F64, y: F64, radius: F64) -> Pulley {
  Pulley { circle: circle(x, y, radius), turn: :counterclockwise }
}

pub fn opposite(turn: Turn) -> Turn {
  if turn == :clockwise { :counterclockwise } else { :clockwise }
}

pub fn moved(pulleys: [Pulley], motion: Motion) -> List<Pulley> {
  pulleys.map(pulley => Pulley { ..pulley, circle: motion.circle(pulley.circle) })
}

// On so small a grid, pulleys often touch or graze the belt. Some are pins.
pub fn grid_pulleys(count: Size, edit rng: Rng) -> List<Pulley> {
  List.filled_by(count, _ => {
    (x, y, radius) = (F64(rng.between(-2, 2)), F64(rng.between(-1, 1)), F64(rng.below(5)) / 2.0)
    if rng.chance(0.5) { clockwise(x, y, radius) } else { counterclockwise(x, y, radius) }
  })
}
