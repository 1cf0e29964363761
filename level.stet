// Says whether a belt keeps its length along a stretch, and so has infinitely many placements.
//
// Any stretch that's short enough stays within the tolerance of one length. So a stretch also has
// to be long, or else the drawing has to be within the tolerance of one that keeps it exactly.

part of tangents

// A stretch is long if it's this much of the distance to the pulley's farthest neighbor.
const long_share = 0.1

// A pulley that's hemmed in can still move by about this many tolerances.
const hemmed_in_tolerances = 4.0

fn Drive.keeps_length(self, span: Span, length: F64) -> Bool {
  (from, to) = span.ends()
  is_within_range = span.sampled.any(stop => stop.length - length <= @tolerance)
    and span.sampled.any(stop => length - stop.length <= @tolerance)
  if not (is_within_range and @has_room(from, to)) { return false }

  // No wrap changes as a pulley slides along its runs, so if it grips anywhere, it does all along.
  if @track is :slot(_) and @slides_at_length(from, to, length) { return true }
  @is_level(span, length) and not span.sampled.any(stop => stop.kind == :sole_grip)
}

// Whether a span is an orbit, or is long and fits a length throughout.
fn Drive.is_level(self, span: Span, length: F64) -> Bool {
  (from, to) = span.ends()
  center = @track.point_at((from + to) / 2.0)
  is_long = @tethers().all(tether => to - from > long_share * distance(tether.center, center))
  @orbits() or (is_long and span.fits_throughout(length, @tolerance))
}

fn Span.fits_throughout(self, length: F64, tolerance: F64) -> Bool {
  @stops.all(stop => stop.length.is_near(length, tolerance))
}

fn Drive.orbits(self) -> Bool {
  @track is :arm(given) and orbits_evenly(@tethers(), given, @tolerance)
}

// A run ends beside a neighbor, but the stretch may go on past that.
fn Drive.slides_at_length(self, from: F64, to: F64, length: F64) -> Bool {
  tethers = @tethers()
  beside =
    tethers.flat_map(tether => circle_marks(@track, Circle { center: tether.center, radius: 0 }))
  edges = marks_between(from, to, beside)
  for at in 1..edges.size {
    middle = (edges[at - 1] + edges[at]) / 2.0
    if @has_room(edges[at - 1], edges[at])
        and slides_evenly(tethers, @track, middle, @tolerance)
        and @belt_at(middle) is some(belt)
        and belt.length().is_near(length, @tolerance) {
      return true
    }
  }

  false
}

fn Drive.has_room(self, from: F64, to: F64) -> Bool {
  is_whole_track = from == 0.0 and to == @track.full_travel()
  to - from > @tolerance * (if is_whole_track { 1.0 } else { hemmed_in_tolerances })
}
