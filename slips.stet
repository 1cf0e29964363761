// Where a belt slips, because it wraps a pulley too little.

part of tangents

// Returns the positions of the pulleys that are short of their least wraps.
fn Belt.slips(self) -> List<Size> {
  var positions = List<Size>()
  for at, pulley in @pulleys {
    shortfall = (pulley.least_wrap - @wraps[at].angle) * pulley.circle.radius
    if shortfall > @tolerance { positions.push(at) }
  }

  positions
}
