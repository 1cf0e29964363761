// Finds the allowed stretches of a track. The belt is threaded at each mark, and wherever two
// neighboring belts differ, the travel between them is halved until the change is found.

part of tangents

// An allowed stretch, along which the belt's length doesn't jump. Its stops are its two ends and
// its turning points, in order, so an exact drawing's length only rises or only falls from one to
// the next. Threading can stray from that by about the tolerance, where it pulls the belt past a
// graze. So a span also has every allowed place on it that was sampled.
type Span { stops: List<Stop>, sampled: List<Stop> } where stops.size >= 2

// A span goes on across a slip that threading may have caused, so a turning point may slip.
type Stop { travel: F64, length: F64, kind: StopKind, slips: Bool = false }

// Fitting adds a stop where the belt is `passing` its length, or has its `sole_grip`. It prefers
// the kinds in this order.
type StopKind = sole_grip | turning_point | passing | end | sampled

type Sample {
  travel: F64,
  belt: Belt?,
  obstacles: List<Collision>,
  slips: List<Size>,
  surely_slips: Bool = false,
}

// This is enough to find several changes between two marks. There's a limit because a track can
// keep just the tolerance from two things at once, and then rounding makes changes without end.
const halvings_per_mark = 256

fn Drive.spans(self) -> List<Span> {
  turns = turning_points(@tethers(), @track, @tolerance)
  marks = marks_between(0.0, @track.full_travel(), @marks() + @slip_marks(@tolerance) + turns)

  var stretches = List<List<Stop>>(), last = @sample(0.0)
  record(last, edit stretches, is_new: true)
  for mark in marks[1..] {
    // Things only touch at a mark, so a collision may only show between two of them.
    var ahead: List<Sample> = [@sample(mark), @sample((last.travel + mark) / 2.0)], halvings = 0
    while ahead.pop() is some(next) {
      if halvings < halvings_per_mark
          and not last.is_like(next)
          and halfway(last.travel, next.travel, @tolerance) is some(middle) {
        ahead.push(next)
        ahead.push(@sample(middle))
        halvings += 1
      } else {
        record(next, edit stretches, is_new: not last.leads_to(next, @tolerance))
        last = next
      }
    }
  }

  stretches.filter_map(stretch => span_over(stretch, turns))
}

// Returns the span from the first place that grips to the last.
fn span_over(stretch: [Stop], turns: [F64]) -> Span? {
  sampled = stretch.filter(stop => not stop.slips)
  (first, last) = (try sampled.first(), try sampled.last())
  var stops: List<Stop> = [Stop { ..first, kind: :end }]
  for stop in stretch {
    if turns.has(stop.travel) and first.travel <= stop.travel <= last.travel {
      stops.push(Stop { ..stop, kind: :turning_point })
    }
  }

  stops.push(Stop { ..last, kind: :end })
  Span { stops, sampled }
}

fn Span.ends(self) -> (F64, F64) { (@stops[0].travel, @stops[@stops.size - 1].travel) }

fn Drive.sample(self, travel: F64) -> Sample {
  belt = @belt_at(travel) else return Sample { travel, belt: none, obstacles: [], slips: [] }
  slips = belt.slips()
  surely_slips = slips.any(at => @surely_slips(belt, at))
  Sample { travel, obstacles: @obstacles(belt), slips, surely_slips, belt }
}

// Returns some of the collisions that rule a belt out, if any do.
fn Drive.obstacles(self, belt: Belt) -> List<Collision> {
  if @allows_collisions { return [] }
  intrusions = belt.intrusions()
  if intrusions.is_empty() { belt.collisions() } else { intrusions }
}

// If a sample belongs in a stretch, this adds it to the last one, or to a new one.
fn record(sample: Sample, edit stretches: List<List<Stop>>, is_new: Bool) {
  length = sample.length_in_stretch() else return
  if is_new { stretches.push([]) }
  stop = Stop { travel: sample.travel, length, kind: :sampled, slips: not sample.slips.is_empty() }
  stretches[stretches.size - 1].push(stop)
}

fn Sample.has_fault(self) -> Bool { not (@obstacles.is_empty() and @slips.is_empty()) }

// Returns none for a sample that breaks a stretch.
fn Sample.length_in_stretch(self) -> F64? {
  if @surely_slips or not @obstacles.is_empty() { none } else { @belt?.length() }
}

// Whether there's nothing to find between two samples that have no mark between them. Either the
// same collision rules both out, or they have the same loops, and are both allowed or both slip on
// the same pulley.
fn Sample.is_like(self, other: Sample) -> Bool {
  a = @belt else return other.belt is none
  b = other.belt else return false
  if not (@obstacles.is_empty() or other.obstacles.is_empty())
      and (share_any(@obstacles, other.obstacles) or share_any(a.collisions(), b.collisions())) {
    return true
  }

  if (@has_fault() or other.has_fault()) and not share_any(@slips, other.slips) { return false }

  // A loop adds a full turn to a wrap. Runs that swing a long way could hide that.
  for at in 0..a.runs.size {
    if (a.wraps[at].angle - b.wraps[at].angle).abs() >= pi { return false }
    if a.runs[at].direction.dot(b.runs[at].direction) <= 0.0 { return false }

    // A wrap also jumps a little where two pulleys stop counting as touching, and gain a run.
    if @has_fault() and (a.runs[at].length() == 0.0) != (b.runs[at].length() == 0.0) {
      return false
    }
  }

  true
}

fn share_any<Fault: Equal>(a: [Fault], b: [Fault]) -> Bool { a.any(fault => b.has(fault)) }

// Whether a sample is in the same span as the next. A loop on a pin adds no length, so it's no
// jump, although it can come just where threading stops straying by the tolerance.
fn Sample.leads_to(self, next: Sample, tolerance: F64) -> Bool {
  before = @length_in_stretch() else return false
  after = next.length_in_stretch() else return false
  (after - before).abs() <= 2.0 * tolerance or @is_like(next)
}
