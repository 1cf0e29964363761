// Drawings that were turned and saved to a few decimals, at the tolerances that README.md advises.

import math { pi }
import tangents { Line, Point, Slot, Target, Track, fit_belt, line, point, tangent_circles }
import ./drives { idler_drive }
import ./helpers { found, turned, with_centers }

fn saved(original: Point, degrees: Int) -> Point {
  turned(original, degrees).map(each => each.round_to(6))
}

fn saved_lines(lines: [Line; 3], degrees: Int) -> [Target; 3] {
  [a, b, c] = lines
  [saved_line(a, degrees), saved_line(b, degrees), saved_line(c, degrees)]
}

fn saved_line(original: Line, degrees: Int) -> Target {
  :line(Line { from: saved(original.from, degrees), to: saved(original.to, degrees) })
}

test "a short line is extended exactly, so a rounded arc needs a longer one or more tolerance" {
  (start, end) = (point(29.958886, 1.5700787), point(39.4218218, 12.0797336))
  (long, short) = (line(0, 0, 99.8629535, 5.2335956), line(0, 0, 0.9986295, 0.052336))
  expect tangent_circles([:left_of(short), :point(start), :point(end)]) is :no_solution

  (floor, tolerance) = each((long, 1e-6), (short, 1e-4))
  arcs = found(tangent_circles([:left_of(floor), :point(start), :point(end)], none, tolerance))
  expect arcs.map(arc => arc.circle.radius.round_to(3)) == [10.0]
  expect arcs[0].circle.center.map(each => each.round_to(3)) == point(29.436, 11.556)
}

test "rounded spokes still meet at a point" {
  spokes = [line(50, 0, 60, 0), line(0, 50, 0, 60), line(30, 40, 36, 48)]
  expect tangent_circles(saved_lines(spokes, each(0..360)), tolerance: 1e-4) is :no_solution
}

test "a circle still slides between rounded walls" {
  walls = [line(0, 0, 10, 0), line(90, 0, 100, 0), line(0, 10, 10, 10)]
  expect tangent_circles(saved_lines(walls, each(0..360)), tolerance: 1e-4) is :infinitely_many
}

test "rounded lines that span the drawing are still parallel" {
  rails = [line(0, 0, 100, 0), line(0, 10, 100, 10), line(0, 20, 100, 20)]
  expect tangent_circles(saved_lines(rails, each(0..360)), tolerance: 1e-5) is :no_solution
}

test "a rounded idler still slides along its run" {
  degrees = each(0..360)
  pulleys = with_centers(idler_drive, center => saved(center, degrees))
  track =
    Track.slot(Slot { from: saved(point(20, 15), degrees), to: saved(point(80, 15), degrees) })
  expect fit_belt(pulleys, 1, track, 200.0 + 20.0 * pi, tolerance: 1e-5) is :infinitely_many
}
