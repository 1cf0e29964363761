// Prints an SVG picture of six constructions. The given objects are gray, and the solutions are in
// color, with a dot at each contact.

import markup
import tangents { Circle, Point, Pulley, Target, circle, line, point }

const colors: [Str; 8] = [
  "#d1495b", "#00798c", "#e09f1f", "#5b5fc7", "#3a9d5d", "#b455a8", "#e0702f", "#3487d6",
]

fn outline(shape: Circle, color: Str, fill: Str = "none") -> Html {
  "<circle cx='{shape.center.x}' cy='{shape.center.y}' r='{shape.radius}' stroke='{color}' fill='{fill}'/>"
}

fn disc(shape: Circle) -> Html { outline(shape, "#555", "#0001") }

fn dot(center: Point, color: Str) -> Html { outline(Circle { center, radius: 1.5 }, color, color) }

fn segment(from: Point, to: Point, color: Str) -> Html {
  "<line x1='{from.x}' y1='{from.y}' x2='{to.x}' y2='{to.y}' stroke='{color}'/>"
}

fn endless(through: Point, along: Point, color: Str) -> Html {
  reach = along * (500.0 / along.length())
  segment(through - reach, through + reach, color)
}

fn draw_circles(targets: [Target; 3]) -> List<Html> {
  var marks = targets.map(target => match target {
    :point(given) => outline(Circle { center: given, radius: 4 }, "#555", "#555")
    :line(given) | :left_of(given) | :right_of(given) =>
      endless(given.from, given.to - given.from, "#555")
    :circle(given) | :outside(given) | :inside(given) | :around(given) => disc(given)
  })

  :found(solutions) = tangents.tangent_circles(targets) else return marks
  for at, solution in solutions {
    marks.push(outline(solution.circle, colors[at]))
    for contact in solution.contacts { marks.push(dot(contact.point, colors[at])) }
  }

  marks
}

fn draw_lines(first: Circle, second: Circle) -> List<Html> {
  var marks: List<Html> = [disc(first), disc(second)]
  :found(lines) = tangents.tangent_lines(first, second) else return marks
  for at, tangent in lines {
    marks.push(endless(tangent.from, tangent.direction, colors[at]))
    marks.extend([dot(tangent.from, colors[at]), dot(tangent.to, colors[at])])
  }

  marks
}

fn draw_belt(pulleys: [Pulley]) -> List<Html> {
  belt = tangents.thread_belt(pulleys)
  var marks = pulleys.map(pulley => disc(pulley.circle))
  var path = "M {belt.wraps[0].from.x} {belt.wraps[0].from.y}"
  for at, pulley in pulleys {
    (wrap, run, radius) = (belt.wraps[at], belt.runs[at], pulley.circle.radius)
    large = if wrap.angle.to_degrees() > 180.0 { 1 } else { 0 }
    sweep = if pulley.turn == :counterclockwise { 1 } else { 0 }
    path += " A {radius} {radius} 0 {large} {sweep} {wrap.to.x} {wrap.to.y} L {run.to.x} {run.to.y}"
  }

  marks.push("<path d='{path}' stroke='{colors[0]}' stroke-width='3' fill='none'/>")
  marks
}

// Each panel is 300 units square, with its origin in the middle and y pointing up.
fn panel(at: Int, marks: List<Html>) -> Html {
  """
    <svg x="{at % 3 * 310}" y="{at / 3 * 310}" width="300" height="300" viewBox="-150 -150 300 300">
      <rect x="-150" y="-150" width="300" height="300" fill="#faf8f3"/>
      <g transform="scale(1 -1)" stroke-width="1.3">{marks}</g>
    </svg>
    """
}

fn main() {
  drawings = [
    draw_circles([
      :circle(circle(-50, -30, 28)),
      :circle(circle(55, -35, 18)),
      :circle(circle(5, 55, 22)),
    ]),
    draw_circles([
      :line(line(-30, -15, 35, -15)),
      :line(line(35, -15, -5, 35)),
      :line(line(-5, 35, -30, -15)),
    ]),
    draw_circles([:line(line(0, -90, 1, -90)), :circle(circle(5, 45, 25)), :point(point(-5, -55))]),
    draw_circles([
      :inside(circle(0, 0, 130)),
      :circle(circle(-55, 10, 40)),
      :circle(circle(60, -15, 25)),
    ]),
    draw_lines(circle(-65, -20, 50), circle(80, 30, 28)),
    draw_belt([
      Pulley { circle: circle(-75, -65, 50), turn: :clockwise },
      Pulley { circle: circle(-80, 90, 28), turn: :clockwise },
      Pulley { circle: circle(5, 35, 24), turn: :counterclockwise },
      Pulley { circle: circle(90, 80, 35), turn: :clockwise },
      Pulley { circle: circle(70, -25, 16), turn: :counterclockwise },
      Pulley { circle: circle(95, -95, 24), turn: :clockwise },
    ]),
  ]

  panels = List.filled_by(drawings.size, at => panel(at, drawings[at]))
  picture: Html = "<svg xmlns='http://www.w3.org/2000/svg' viewBox='0 0 920 610'>{panels}</svg>"
  Console.print(picture.text())
}
