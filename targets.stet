// The objects that a circle is asked to touch, and what it means to touch one on a side.

part of tangents

// Where a solution lies. It goes `through` a point, and is to the `left` or `right` of a line. It's
// `outside` a circle if neither holds the other, and otherwise `inside` it or `around` it.
pub type Side = through | left | right | outside | inside | around

// An object to touch. `line` and `circle` allow any side, and the cases after each choose one.
pub type Target =
  | point(Point)
  | line(Line)
  | left_of(Line)
  | right_of(Line)
  | circle(Circle)
  | outside(Circle)
  | inside(Circle)
  | around(Circle)

// Where a solution touches an object, and on which side.
pub data Contact { point: Point, side: Side }

fn Target.shape(self) -> Shape {
  match self {
    :point(given) => :point(given)
    :line(given) | :left_of(given) | :right_of(given) => :line(given)
    :circle(given) | :outside(given) | :inside(given) | :around(given) => :circle(given)
  }
}

fn Target.allows(self, side: Side) -> Bool {
  match self {
    :point(_) => side == :through
    :line(_) => side is :left | :right
    :left_of(_) => side == :left
    :right_of(_) => side == :right
    :circle(_) => side is :outside | :inside | :around
    :outside(_) => side == :outside
    :inside(_) => side == :inside
    :around(_) => side == :around
  }
}

// Returns the target that asks for a side, unless this one has already chosen its own.
fn Target.narrowed(self, side: Side) -> Target {
  match (self, side) {
    (:line(given), :left) => :left_of(given)
    (:line(given), :right) => :right_of(given)
    (:circle(given), :outside) => :outside(given)
    (:circle(given), :inside) => :inside(given)
    (:circle(given), :around) => :around(given)
    else => self
  }
}

// Orients the object each way that it allows, with its normal toward the solution's center. Inside
// and around are the same orientation, and only the solution's radius tells them apart.
fn Target.orientations(self) -> List<Oriented> {
  match self {
    :point(center) => [outward(Circle { center, radius: 0.0 })]
    :line(given) => [:line(given), :line(given.reversed())]
    :left_of(given) => [:line(given)]
    :right_of(given) => [:line(given.reversed())]
    :circle(given) => [outward(given), inward(given)]
    :outside(given) => [outward(given)]
    :inside(given) | :around(given) => [inward(given)]
  }
}

fn outward(given: Circle) -> Oriented {
  :circle(SignedCircle { center: given.center, radius: given.radius })
}

fn inward(given: Circle) -> Oriented {
  :circle(SignedCircle { center: given.center, radius: -given.radius })
}

// Returns the contact of a solution that was found with the object in the given orientation.
fn Target.contact(self, solution: Circle, orientation: Oriented) -> Contact {
  match @shape() {
    :point(given) => Contact { point: given, side: :through }
    :line(given) => {
      height = given.signed_distance(solution.center)
      side: Side = if height > 0.0 { :left } else { :right }
      Contact { point: solution.center - given.normal() * height, side }
    }
    :circle(given) => {
      // A circle of radius 0 is the same in both orientations, so it takes the side that's asked
      // for.
      side: Side = if orientation == outward(given) and @allows(:outside) {
        :outside
      } else if solution.radius < given.radius {
        :inside
      } else {
        :around
      }

      spoke = direction(given.center, solution.center) * given.radius
      Contact {
        point: if side == :around { given.center - spoke } else { given.center + spoke },
        side,
      }
    }
  }
}

// Whether a circle touches a shape at the contact's point and on its side. This is the check on
// the solver, so it works from the definitions alone.
fn touches(solution: Circle, shape: Shape, contact: Contact, tolerance: F64) -> Bool {
  solution.signed_distance(contact.point).abs() <= tolerance
    and shape.distance_to(contact.point) <= tolerance
    and gap(solution, shape, contact.side) is some(size)
    and size.abs() <= tolerance
}

// Returns the gap or overlap that keeps a circle from touching a side of a shape, or none if the
// circle can't be on that side.
fn gap(solution: Circle, shape: Shape, side: Side) -> F64? {
  (center, radius) = (solution.center, solution.radius)
  match (shape, side) {
    (:point(given), :through) => distance(center, given) - radius
    (:line(given), :left) => given.signed_distance(center) - radius
    (:line(given), :right) => -given.signed_distance(center) - radius
    (:circle(given), :outside) => distance(center, given.center) - (given.radius + radius)
    (:circle(given), :inside) if radius < given.radius =>
      given.radius - radius - distance(center, given.center)
    (:circle(given), :around) if radius > given.radius =>
      radius - given.radius - distance(center, given.center)
    else => none
  }
}
