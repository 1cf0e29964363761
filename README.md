# tangents

A Stet package for drafting tools. It constructs the circles that touch any three points, lines or circles, the lines that touch two circles, and taut belts around pulleys. Each solution comes with its contact points, and is labeled by the side that it takes of each object. It also places a motor or a tensioner to fit a stock belt, where it won't slip.

Add it with `stet add PATH/TO/THIS/FOLDER drafting/tangents`. It needs no permissions.

```stet
import drafting/tangents { Pulley, Target, circle, line, point, tangent_circles, tangent_lines, thread_belt }

fn main() {
  // A ball that rests on the floor, and leans on a wall and a pipe. Each line's two points span
  // the drawing.
  (floor, wall, pipe) = (line(0, 0, 60, 0), line(0, 0, 0, 60), circle(6, 5, 3))
  targets: [Target; 3] = [:left_of(floor), :line(wall), :outside(pipe)]
  match tangent_circles(targets, hint: point(1, 1)) {
    :no_solution => Console.print("no ball fits")
    :infinitely_many => Console.print("these objects don't fix the ball")
    :found(balls) => for ball in balls {
      Console.print("radius {ball.circle.radius.to_fixed(2)}, {ball.sides()}")
    }
  }

  // A plank across the top of two pipes.
  if tangent_lines(circle(0, 0, 1), pipe, :left, :left) is :found(planks) {
    Console.print("plank {planks[0].length().to_fixed(2)}")
  }

  // A drive with an idler that presses on the back of its belt.
  belt = thread_belt([
    Pulley { circle: circle(0, 0, 30), turn: :clockwise },
    Pulley { circle: circle(60, 20, 8), turn: :counterclockwise },
    Pulley { circle: circle(100, 0, 15), turn: :clockwise },
  ])

  // A belt that can't be built is still threaded, so check it before trusting its length.
  collisions = belt.collisions()
  for collision in collisions { Console.print("warning: {collision}") }
  if collisions.is_empty() { Console.print("the belt lies flat") }

  degrees = belt.wraps.map(wrap => wrap.angle.to_degrees().round())
  Console.print("belt {belt.length().to_fixed(2)}, wraps {degrees}")
}
```
```text
radius 2.00, [left, right, outside]
radius 26.00, [left, right, outside]
plank 7.55
the belt lies flat
belt 345.44, wraps [207, 23, 176]
```
That's examples/basic.stet. For a picture of six constructions, run `stet build examples/gallery.stet -o tmp/gallery && tmp/gallery > tmp/gallery.svg`.

## Calls
| Call | What it returns |
|-|-|
| `tangent_circles(targets, hint, tolerance)` | An `Answer` of up to eight solutions, each with its `circle` and three `contacts`, which have a `point` and a `side`. |
| `tangent_lines(first, second, first_side, second_side, hint, tolerance)` | An `Answer` of up to four lines, each with its contact points `from` and `to`, its `direction` and its `sides`. |
| `thread_belt(pulleys, tolerance)` | A `Belt` with its `runs`, `wraps` and `length()`, and the `pulleys` and `tolerance` that you gave. It fails with `cannot_join(i, j)` if no run can join two neighbors. It doesn't refuse a belt that collides. Where a roller nips the belt at the end of a wrap, two runs may overlap by its `wrap.overlap()`, which the length counts once. |
| `belt.collisions()` | A list of each `Collision` that keeps the belt from being laid flat, at the tolerance that it was threaded with. |
| `fit_belt(pulleys, position, track, length, hint, tolerance, allow_collisions)` | An `Answer` of each `Placement` where the belt has that length, and each pulley has its least wrap. |
| `take_up_range(pulleys, position, track, tolerance, allow_collisions)` | The `shortest` and `longest` placements on the track, or none if it has no allowed place. |

The sides, hint and tolerance are optional. An `Answer` is `no_solution`, `infinitely_many` or `found(list)`. The circle or line whose outline is nearest to the hint is first, and without a hint the smallest is. A radius may be 0, for a pin or the tangents from a point. Bad input fails with an `InputError`.

## Sides
A side always says where the solution lies. The y axis points up, so on a screen where it points down, left, right and clockwise are mirrored.

| Object | For any side | For one side | Labels |
|-|-|-|-|
| Point | `:point(p)` | | `through` |
| Line, seen from its first point | `:line(l)` | `:left_of(l)`, `:right_of(l)` | `left`, `right` |
| Circle | `:circle(c)` | `:outside(c)`, `:inside(c)`, `:around(c)` | `outside`, `inside`, `around` |

A tangent line passes each circle on the `:left` or the `:right`, as seen going from the first to the second.

## Collisions
Positions count from 0, and run i leaves pulley i. Each collision prints as a text to show a person.

| Collision | Its text | What it means |
|-|-|-|
| `:pulleys_overlap(i, j)` | pulleys 0 and 1 overlap | They reach into each other by more than the tolerance. A pulley that's listed twice only overlaps itself if its wraps share more than the tolerance of arc. |
| `:run_cuts_pulley(run, pulley)` | run 2 cuts pulley 1 | Some point of the run is inside the pulley by more than the tolerance. |
| `:runs_cross(i, j)` | runs 0 and 2 cross | The belt passes from one side of itself to the other, as a crossed belt does. Runs that only touch or lie along each other, within the tolerance, don't cross. |

Each is listed once, in that order of kinds and then by position. Two pulleys or two runs have the lower position first.

A pulley that's only grazed or nipped adds no crossing. An idler that the belt doesn't reach, or a roller that presses on a wrap, gets a loop of nearly a full turn and at least one collision, however slight the miss. **Leave such a roller out of the list,** since it doesn't change the belt's path.

Checking 1,000 pulleys takes about 25 ms, or up to half a second if they nearly all collide. Time and memory grow with the square of their number.

## Placing a pulley
```stet
import math { pi }
import drafting/tangents { Pulley, arm, circle, fit_belt, point, take_up_range }

fn main() {
  pulleys = [
    Pulley { circle: circle(0, 0, 10), turn: :clockwise },
    Pulley { circle: circle(50, 10, 5), turn: :counterclockwise },
    Pulley { circle: circle(100, 0, 10), turn: :clockwise },
  ]

  // The idler at position 1 hangs from (50, 25), and swings from left to right.
  track = arm(50, 25, length: 20, start: pi, sweep: pi)
  if take_up_range(pulleys, 1, track) is some(range) {
    (shortest, longest) = (range.shortest.belt.length(), range.longest.belt.length())
    Console.print("it takes {shortest.to_fixed(2)} to {longest.to_fixed(2)}")
  }

  match fit_belt(pulleys, 1, track, 264, hint: point(70, 10)) {
    :no_solution => Console.print("that belt doesn't fit")
    :infinitely_many => Console.print("moving this pulley doesn't tighten the belt")
    :found(placements) => for placement in placements {
      (x, y) = (placement.center.x.to_fixed(2), placement.center.y.to_fixed(2))
      Console.print("264 fits at ({x}, {y}), after {placement.travel.to_fixed(2)}")
    }
  }
}
```
```text
it takes 262.83 to 264.85
264 fits at (59.77, 7.55), after 41.62
264 fits at (40.23, 7.55), after 21.21
```
That's examples/tensioner.stet. The pulley at `position` moves, with all of its listings, and its center follows one of these tracks, ends included.
- `slot(x1, y1, x2, y2)` runs straight from one point to another.
- `arm(x, y, length, start, sweep)` pivots on (x, y). Angles are in radians, counterclockwise from the x axis, and a negative sweep goes clockwise.

It needn't have been drawn on the track, but **don't leave it on top of an equal pulley.** One with the same center and radius, within the tolerance, is a second listing of it and moves too, which may leave `no_solution`.

A `Placement` has the pulley's `center`, its `travel` along the track, and the `belt` there. Places where the belt can't be threaded, or would slip, are passed over. So are those where it collides, unless you pass `allow_collisions: true`, as a crossed belt needs.

- The center that's nearest to the hint is first. Without a hint, or in a tie, the least travel is.
- There's one placement each time that the length passes yours. There's also one where it only comes within the tolerance, at a dip, a peak or the end of an allowed stretch.
- There are `infinitely_many` if the belt keeps your length along a stretch, as when an idler slides along a run or an arm pivots on the only other pulley.
- **A length between the ends of the take-up range may still not fit.** The belt may collide or slip where it would have that length, or jump past it, as it does where an idler leaves it.

A bad position, length or track fails with a `PlacementError`, and one that's too large with `tolerance_too_fine`. Two neighbors that both stay put or both move, and can't be joined, fail with `cannot_join`.

With 12 pulleys, either call takes 1 to 10 ms, even if each has a least wrap. Time grows with the cube of their number, so 100 take about a second.

## Least wraps
A belt slips on a pulley that it wraps too little. If a catalog asks for 120 degrees on a motor, give it that `least_wrap`, in radians. It's 0 unless you give one.
```stet
motor = Pulley { circle: circle(100, 0, 15), turn: :clockwise, least_wrap: F64.to_radians(120) }
```
- `fit_belt` gives no placement where any pulley has less, whether it moves or stays put, and even if you allow collisions. The others keep their order. In the tensioner above, if the first pulley needs 3.3, only (40.23, 7.55) is left. If the last needs 3.3 too, there's `no_solution`.
- If the belt keeps your length along a stretch, but your least wraps are only met at one place on it, there's one placement there. If they're met along a stretch, there are still `infinitely_many`. NOTES.md has the rule for drawings in between.
- `take_up_range` passes over the same places, so both of its ends can be fitted.
- A wrap is enough if it falls short by no more than the tolerance, measured along the rim. So a pin always has enough.
- Each listing of a pulley has its own least wrap, is judged by its own wrap, and keeps its least wrap in a placement's belt.
- **`thread_belt` still threads a belt that would slip,** and that's no collision.
- A least wrap that isn't a number from 0 to a full turn fails with `InputError.invalid_least_wrap(position)`, in all three calls.

## Tolerance
The tolerance is a distance in your own units, and is 1e-6 unless you give one. Objects that touch, coincide or lie in line within it are treated as doing so exactly, so one construction's results can be another's targets.

- A point, a straight line and a circle that you gave don't count as tangent circles. So three points in a row have no solution, and nor do three lines through one point.
- A point that lies within the tolerance of all three objects gets no circle, also where two of them touch or nearly touch there. This can cost a real but tiny circle. The circles (0, 0, r10) and (1, 0, r9) stay that close for 0.019 on each side of their joint, so a line at y = 0.01 loses its circle of radius 0.01. A circle within a factor of 20 of a given one's size is never taken for a point.
- Floats can only keep to the tolerance for numbers up to 1e14 times its size. A larger number, in the objects, the hint or a solution, fails with `tolerance_too_fine`.
- There's one exception to that. Nearly parallel objects can have an enormous solution beside the ordinary ones. If it's beyond that limit, and its center is about 1,000 times the drawing's width away or more, it's left out and the others are returned, even if it's the nearest to the hint. A coarser tolerance raises the limit.
- Where pulleys are only a few tolerances wide or apart, or several nearly share a contact, moving one by about the tolerance may add or remove a loop.
- That can also make a collision or a loop vanish for a sliver of a track, as when a pin passes a few tolerances from its neighbor. No exact drawing has such a sliver, and placing a pulley may overlook it.

## Rounded drawings
**A line is exactly the one through its two points, however far it's extended.** Your numbers can't say whether they were rounded. So a rounded drawing only counts as a special case while its objects, or its belt's length, are still within the tolerance of that case. Beyond that, an arc may be lost or become two, a crossing may get tiny circles, and `infinitely_many` may become `no_solution` or a list. Lines that were parallel may fail with `tolerance_too_fine`.

- **Give each line by two points that span the drawing.** Rounding tilts a short line, and the error grows as it's extended.
- **Use a tolerance of ten times your rounding step,** such as 1e-5 for six decimals. Shorter lines need proportionally more, so one that spans a tenth of that drawing needs 1e-4.

This arc of radius 10 leaves a floor at `start`. It was turned by 3 degrees and saved to seven decimals.
```stet
(start, end) = (point(29.958886, 1.5700787), point(39.4218218, 12.0797336))
(long, short) = (line(0, 0, 99.8629535, 5.2335956), line(0, 0, 0.9986295, 0.052336))

one = tangent_circles([:left_of(long), :point(start), :point(end)])
lost = tangent_circles([:left_of(short), :point(start), :point(end)])  // no_solution
regained = tangent_circles([:left_of(short), :point(start), :point(end)], tolerance: 1e-4)
```

## What's proved, checked and tested
The proofs cover calls that return, and measure in floats. terms.stet defines their terms apart from the code, except for "grazed", the side that each `Turn` passes, the points of a track, and the checks below.

**Proved:**
- **Input.** Every call refuses bad input. `tangent_lines` refuses nothing else, and `tangent_circles` only refuses good input if its solver finds a circle that's too large or far for the tolerance. An `InputError` that names an object names a bad one, though for `fit_belt` and `take_up_range` that's only tested.
- **Order.** A `found` list of circles or lines is never empty, and has no two solutions that are the same within the tolerance. It's in order of distance from the hint, or else of size. A solution is only merged into a duplicate that's at least as near.
- **Lines.** Each pair of sides that you allow, and that the circles leave room for, has its line or a duplicate in the list. The answer is `infinitely_many` exactly when the circles are the same for such a pair of sides, and `no_solution` exactly when none has room.
- **Circles.** Every circle that the solver finds is in the list or has a duplicate there, and none is nearer to the hint than the first. That leaves out those that are too large or far for the tolerance. `no_solution` and `infinitely_many` are the solver's own verdicts. The proof stops there, and the solver is only tested.
- **Belts.** Good pulleys are threaded exactly when their centers and radii leave room for one run between each pair of neighbors. Otherwise `cannot_join` names the first pair that has none. A belt has one run and one wrap per pulley, each of which ends where the next begins.
- **Lengths.** A belt's length is the sum of its runs and wraps, less their overlaps, and a wrap's is its angle times its radius. That angle is how far the belt turns there, in the pulley's direction. Only where the belt hardly bends may it be rounded to 0 or a full turn. Choosing rightly between those two, so that a grazed pulley gets no loop, is only tested.
- **Collisions.** A belt keeps the pulleys and the tolerance that you gave. Its collisions are in order, and none is listed twice. Two different pulleys are listed exactly when they overlap by more than the tolerance. Every run is tried against every pulley, and each cut that's found is listed. Measuring a cut or a shared arc, and finding crossings, are only tested.
- **Placements.** A placement's belt has your pulleys, their least wraps and your tolerance, with each listing of the one that moves at its center. A list of them is never empty, and has no two centers within the tolerance. None is nearer to the hint than an earlier one by more than the tolerance, and without a hint they're in order of travel. `fit_belt` only refuses good input with `cannot_join`.
- **Least wraps.** A listing is judged to slip exactly when it's short of its least wrap by more than the tolerance, along its rim. A pin never is, and nor is a pulley with no least wrap.

The proofs about placing a pulley cover the placements that you get. They don't say that a place that fits is found, with or without least wraps.

**Checked on every call,** and it's proved that no answer skips the check. A wrong answer would be a panic.
- Each circle, line and run touches each of its objects within the tolerance, at its contact point and on the side that its label states. That's also the side that you asked for.
- Each wrap's angle is from 0 to a full turn.
- Each placement's travel is within its track. Its belt leaves no pulley short of its least wrap, and has no collisions unless you allowed them. A fitted one has your length, within the tolerance. This check trusts the belt's `wraps` and `collisions()`, which are only proved as far as is said above.

**Only tested:**
- That the circle solver misses nothing, is right about `no_solution` and `infinitely_many`, and only leaves out a circle that's enormous and remote. The tests plant circles with every label, and compare with a separate model on grids full of special cases, which they also turn, move and nudge by about the tolerance. They also draw objects that nearly cross or touch at one point, or nearly touch one line.
- Judging whether a pulley is grazed, and so that no belt gains or loses a full turn. The tests compare with handbook formulas and with a rubber band, put rows of idlers against runs, thread belts backward and nudge them.
- That a belt has no collisions exactly when it can be laid flat. The tests compare with a plain model, search for a way to part the strands of belts on a grid, turn, move and nudge those, and put idlers and rollers at every slight miss.
- That no placement is missing or found twice over, that `no_solution` and `infinitely_many` are right for a fit, and that a take-up range has the true extremes, which can be fitted when nothing beyond them can. The tests scan random tracks and grids full of special cases, and turn and move those. They do so with least wraps too, including ones that are only met at a wrap's peak, and check that the other placements stay, in order. Working out a center from its travel, breaking a tie for the hint, and that these two calls are right to say `cannot_join` are also only tested.
- That a belt that lies flat and grips as drawn fits its own length, and that a least wrap that's met all along a placement's stretch doesn't split it. The tests put rows of idlers against one run, turn and round them, and move each pulley through its drawn center.
- That least wraps that are met at only one place give one placement there. The tests wind a belt on a hub by arms of up to 400,000, and move an idler that hardly presses on its run.
- That the checks on circles and lines refuse wrong answers, and that no input makes any check panic. Lines and belts are tried on near misses at scales from 1e-90 to 1e90, and out to the largest numbers that the tolerance allows.
- Which kind of `InputError` or `PlacementError` a call fails with.
- That there are at most eight circles, and that a line's `direction` has length 1.
