// Compares both calls with a slow model, which threads the belt at many places along the track.

import math { pi, tau }
import random { Rng }
import tangents {
  Arm, Belt, Placement, Point, Pulley, Slot, Track, arm, fit_belt, point, slot, take_up_range,
  thread_belt,
}
import ./drives { Setup, idler_drive, on }
import ./helpers { Motion, clockwise, count, counterclockwise, found, opposite }

fn end_of(track: Track) -> F64 {
  match track {
    :slot(given) => (given.to - given.from).length()
    :arm(given) => given.sweep.abs() * given.length
  }
}

fn center_at(track: Track, travel: F64) -> Point {
  share = travel / end_of(track)
  match track {
    :slot(given) => given.from.mix(given.to, share)
    :arm(given) => {
      angle = given.start + given.sweep * share
      given.pivot + point(angle.cos(), angle.sin()) * given.length
    }
  }
}

// Returns the belt, if the center is allowed.
fn belt_with(setup: Setup, center: Point) -> Belt? {
  var pulleys = copy setup.pulleys
  for edit pulley in pulleys {
    if pulley.circle == setup.pulleys[1].circle { pulley.circle.center = center }
  }

  belt = thread_belt(pulleys) catch _ { return none }
  for at, pulley in pulleys {
    if pulley.circle.radius * (pulley.least_wrap - belt.wraps[at].angle) > 1e-6 { return none }
  }

  if setup.allow_collisions or belt.collisions().is_empty() { belt } else { none }
}

fn belt_at(setup: Setup, travel: F64) -> Belt? { belt_with(setup, center_at(setup.track, travel)) }

fn length_at(setup: Setup, travel: F64) -> F64? { belt_at(setup, travel)?.length() }

fn fits_throughout(setup: Setup, from: F64, to: F64, length: F64) -> Bool {
  List
    .filled_by(65, step => length_at(setup, from + (to - from) * F64(step) / 64.0))
    .all(each => each is some(near) and near.is_near(length, 1e-6))
}

// On the grid, tracks often touch pulleys, lie along runs and pivot on centers.
fn drawn_setup(is_on_grid: Bool, edit rng: Rng) -> Setup {
  allow_collisions = rng.chance(0.3)
  size = rng.between(2, 5)
  loop {
    var pulleys = List.filled_by(size, _ => drawn_pulley(is_on_grid, edit rng))
    if size > 2 and rng.chance(0.3) {
      again = pulleys[rng.below(size)]
      turn = if rng.chance(0.8) { again.turn } else { opposite(again.turn) }
      pulleys.insert(rng.below(size + 1), Pulley { ..again, turn })
    }

    setup = Setup { pulleys, track: drawn_track(is_on_grid, edit rng), allow_collisions }
    end = end_of(setup.track)
    if end > 0.0 and length_at(setup, end * F64(rng.below(9)) / 8.0) is not none { return setup }
  }
}

fn drawn(low: F64, high: F64, is_on_grid: Bool, edit rng: Rng) -> F64 {
  number = low + (high - low) * rng.float()
  if is_on_grid { number.round() } else { number }
}

fn drawn_pulley(is_on_grid: Bool, edit rng: Rng) -> Pulley {
  (x, y) = (drawn(-4, 4, is_on_grid, edit rng), drawn(-2, 2, is_on_grid, edit rng))
  radius = max(drawn(-0.3, 2, is_on_grid, edit rng), 0.0)
  if rng.chance(0.5) { clockwise(x, y, radius) } else { counterclockwise(x, y, radius) }
}

fn drawn_track(is_on_grid: Bool, edit rng: Rng) -> Track {
  (x, y) = (drawn(-4, 4, is_on_grid, edit rng), drawn(-2, 2, is_on_grid, edit rng))
  (u, v) = (drawn(-4, 4, is_on_grid, edit rng), drawn(-2, 2, is_on_grid, edit rng))
  if rng.chance(0.5) { return slot(2.0 * x, y, 2.0 * u, v) }
  sweep = if rng.chance(0.3) { tau } else { v * pi }
  arm(x, y, drawn(1, 5, is_on_grid, edit rng), u * pi / 2.0, sweep)
}

// Gives some pulleys a least wrap: a multiple of a right angle, or what they have at some place.
fn with_least_wraps(take setup: Setup, edit rng: Rng) -> Setup {
  belts = List
    .filled_by(9, at => F64(at) / 8.0)
    .filter_map(share => belt_at(setup, share * end_of(setup.track)))
  for at, wrap in belts[rng.below(belts.size)].wraps {
    choices = [
      0.0,
      wrap.angle,
      wrap.angle * rng.float(),
      (wrap.angle / pi * 2.0).floor() * pi / 2.0,
    ]
    setup.pulleys[at].least_wrap = choices[rng.below(4)]
  }

  setup
}

// Returns about where a wrap is greatest, by scanning ever more finely.
fn peak_of(setup: Setup, at: Size) -> F64 {
  end = end_of(setup.track)
  var peak = end / 2.0, step = end / 16.0
  for _ in 0..4 {
    near = List.filled_by(17, i => peak + F64(i - 8) * step).filter(travel => 0.0 <= travel <= end)
    peak = near.max_by(travel => belt_at(setup, travel).map(belt => belt.wraps[at].angle) else -1.0)
      else panic("the last peak is on the track")
    step /= 8.0
  }

  peak
}

fn is_sound(setup: Setup, placement: Placement) -> Bool {
  0.0 <= placement.travel <= end_of(setup.track)
    and (center_at(setup.track, placement.travel) - placement.center).length() < 1e-12
    and belt_with(setup, placement.center)?.length() == placement.belt.length()
}

// Whether a place is allowed, and its least wraps are met with no help from the tolerance.
fn is_met_in_full(setup: Setup, travel: F64) -> Bool {
  belt = belt_at(setup, travel) else return false
  for at, pulley in belt.pulleys {
    if belt.wraps[at].angle < pulley.least_wrap - 1e-12 { return false }
  }

  true
}

// Whether least wraps leave a little room, at some travel, on a drive that keeps its length.
fn is_cut_short(setup: Setup, travel: F64, length: F64) -> Bool {
  plain = setup.plain()
  plain != setup and plain.fit(length) is :infinitely_many and [-2e-6, 2e-6].any(room => {
    fits_throughout(setup, travel, travel + room, length) and is_met_in_full(setup, travel + room)
  })
}

// Returns what's wrong with the answers for the length that the belt has at some travel.
fn fault_at(setup: Setup, travel: F64) -> Text? {
  length = try length_at(setup, travel)
  range = setup.range() else return "no range, though {travel} is allowed"
  if not (range.shortest.belt.length() - 1e-6 <= length <= range.longest.belt.length() + 1e-6) {
    return "the length at {travel} is out of range"
  }

  placements = match setup.fit(length) {
    :no_solution => return "nothing fits the length at {travel}"
    :infinitely_many => {
      step = end_of(setup.track) / 200.0
      starts = List.filled_by(200, at => F64(at) * step)
      if starts.any(from => fits_throughout(setup, from, from + step, length)) { return none }
      if is_cut_short(setup, travel, length) { return none }
      return "the length at {travel} isn't kept"
    }
    :found(list) => list
  }

  for at, each in placements {
    if not (is_sound(setup, each) and each.belt.length().is_near(length, 1e-6)) {
      return "the placement at {each.travel} is wrong"
    }

    if at > 0 and fits_throughout(setup, placements[at - 1].travel, each.travel, length) {
      return "the placement at {each.travel} is listed twice"
    }
  }

  // On a full turn, the nearest way to a placement may be across the start.
  laps: List<F64> = if setup.track is :arm(given) and given.sweep.abs() == tau {
    [0, 1, -1]
  } else {
    [0]
  }

  is_listed = placements.any(each => {
    laps.any(lap => fits_throughout(setup, travel, each.travel + lap * end_of(setup.track), length))
  })

  if is_listed { none } else { "the placement at {travel} is missing" }
}

// Returns how the answers for a length differ, between a drawing and a copy that's been moved.
fn difference(setup: Setup, other: Setup, length: F64) -> Text? {
  (before, after) = (setup.fit(length), other.fit(length))
  if count(before) != count(after) { return "the count for {length} differs" }
  if before is :found(first) and after is :found(second) {
    for at, each in first {
      if not each.travel.is_near(second[at].travel, 0.01) { return "a travel for {length} differs" }
    }
  }

  none
}

test "every allowed place is in the range, and is found once by its length" (
  seed: u64,
  is_on_grid: Bool,
) {
  var rng = random.new(seed)
  setup = drawn_setup(is_on_grid, edit rng)
  for step in 0..=48 {
    expect fault_at(setup, end_of(setup.track) * (F64(step) / 48.0)) == none
  }
}

test "both ends of a range fit, and nothing beyond them does" (seed: u64, is_on_grid: Bool) {
  var rng = random.new(seed)
  setup = drawn_setup(is_on_grid, edit rng)
  for at, end in setup.ends() {
    expect is_sound(setup, end)
    expect count(setup.fit(end.belt.length())) != 0
    expect count(setup.fit(end.belt.length() + [-1.001e-6, 1.001e-6][at])) == 0
  }
}

test "turning and moving a drawing changes no answer" (
  seed: u64,
  is_on_grid: Bool,
  motion: Motion,
) {
  var rng = random.new(seed)
  setup = drawn_setup(is_on_grid, edit rng)
  lengths = setup.ends().map(end => end.belt.length())
    + List
      .filled_by(9, at => F64(at) / 8.0)
      .filter_map(share => length_at(setup, share * end_of(setup.track)))
  for length in lengths {
    expect difference(setup, setup.moved(motion), length) == none
  }
}

test "a range's ends and middle fit at any scale, and at the finest tolerance" (motion: Motion) {
  (scale, fineness) = (each(1e-80, 1.0, 1e90), each(1e-2, 1e-6, 1e-11))
  for track in [slot(50, 30, 50, -10), arm(50, 25, 20, pi, pi)] {
    var setup = on(idler_drive, track).moved(motion)
    for edit pulley in setup.pulleys {
      pulley.circle.center *= scale
      pulley.circle.radius *= scale
    }

    scaled: Track = match setup.track {
      :slot(given) => :slot(Slot { from: given.from * scale, to: given.to * scale })
      :arm(given) => :arm(Arm { ..given, pivot: given.pivot * scale, length: given.length * scale })
    }

    tolerance = scale * fineness
    range = take_up_range(setup.pulleys, 1, scaled, tolerance) else panic("expected a range")
    (least, most) = (range.shortest.belt.length(), range.longest.belt.length())
    counts = [least, (least + most) / 2.0, most].map(
      length => found(fit_belt(setup.pulleys, 1, scaled, length, none, tolerance)).size
    )

    // The arm takes the idler onto the belt and off again.
    expect counts == if track is :arm(_) { [2, 2, 1] } else { [1, 1, 1] }
  }
}

test "with least wraps, every allowed place is in the range, and is found once" (
  seed: u64,
  is_on_grid: Bool,
) {
  var rng = random.new(seed)
  setup = with_least_wraps(drawn_setup(is_on_grid, edit rng), edit rng)
  for step in 0..=24 {
    expect fault_at(setup, end_of(setup.track) * (F64(step) / 24.0)) == none
  }

  for at, end in setup.ends() {
    expect is_sound(setup, end)
    expect count(setup.fit(end.belt.length())) != 0
    expect count(setup.fit(end.belt.length() + [-1.001e-6, 1.001e-6][at])) == 0
  }
}

test "a pulley that needs the most wrap that it ever has is fitted there" (
  seed: u64,
  is_on_grid: Bool,
) {
  var rng = random.new(seed)
  setup = drawn_setup(is_on_grid, edit rng)
  for at in 0..setup.pulleys.size {
    peak = peak_of(setup, at)
    belt = belt_at(setup, peak) else panic("a drawn setup has an allowed place")
    expect fault_at(setup.needing(at, belt.wraps[at].angle), peak) == none
  }
}

test "least wraps leave the other placements as they were, however the drawing is moved" (
  seed: u64,
  is_on_grid: Bool,
  motion: Motion,
) {
  var rng = random.new(seed)
  plain = drawn_setup(is_on_grid, edit rng)
  setup = with_least_wraps(plain, edit rng)
  hint = drawn_pulley(is_on_grid, edit rng).circle.center
  for step in 0..=8 {
    length = length_at(plain, end_of(plain.track) * (F64(step) / 8.0)) else continue
    expect difference(setup, setup.moved(motion), length) == none

    :found(before) = plain.fit(length, hint) else continue
    kept = before.filter(each => belt_with(setup, each.center) is not none)
    if kept.is_empty() { continue }
    after = found(setup.fit(length, hint))

    // Where the length is flat, any of the nearby travels can stand for a placement.
    places = kept.filter_map(old_one => {
      after.find_where(each => each.travel.is_near(old_one.travel, 1e-4))
    })

    expect places.size == kept.size and places.is_sorted()
  }
}
