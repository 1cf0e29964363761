// Numbers with about 32 digits, each held as the sum of two floats ("double-double"), and vectors
// of them. The solver subtracts nearly equal squares, which would use up a single float's digits.

// `low` is what was lost in rounding the number to `high`.
pub type Wide { high: F64, low: F64 }

pub fn Wide.new(value: F64) -> Wide { Wide { high: value, low: 0.0 } }

pub fn Wide.rounded(self) -> F64 { @high }

// Knuth's two-sum. The order of the operations is what recovers the rounding error.
fn exact_sum(a: F64, b: F64) -> Wide {
  high = a + b
  b_part = high - a
  Wide { high, low: (a - (high - b_part)) + (b - b_part) }
}

pub fn exact_difference(a: F64, b: F64) -> Wide { exact_sum(a, -b) }

pub fn Wide.negated(self) -> Wide { Wide { high: -@high, low: -@low } }

pub fn Wide.plus(self, other: Wide) -> Wide {
  highs = exact_sum(@high, other.high)
  lows = exact_sum(@low, other.low)
  most = exact_sum(highs.high, highs.low + lows.high)
  exact_sum(most.high, most.low + lows.low)
}

pub fn Wide.minus(self, other: Wide) -> Wide { @plus(other.negated()) }

pub fn Wide.times(self, other: Wide) -> Wide {
  product = @high * other.high
  lost = @high.mul_add(other.high, -product)
  exact_sum(product, lost + (@high * other.low + @low * other.high))
}

pub fn Wide.over(self, divisor: Wide) -> Wide {
  estimate = @high / divisor.high
  remainder = @minus(divisor.times(Wide(estimate)))
  exact_sum(estimate, remainder.high / divisor.high)
}

pub fn Wide.sqrt(self) -> Wide {
  if @high == 0.0 { return self }
  estimate = @high.sqrt()
  remainder = @minus(Wide(estimate).times(Wide(estimate)))
  exact_sum(estimate, remainder.high / (2.0 * estimate))
}

pub data Vector { x: Wide, y: Wide, z: Wide }

pub fn Vector.plus(self, other: Vector) -> Vector {
  Vector { x: @x.plus(other.x), y: @y.plus(other.y), z: @z.plus(other.z) }
}

pub fn Vector.scaled(self, factor: Wide) -> Vector {
  Vector { x: @x.times(factor), y: @y.times(factor), z: @z.times(factor) }
}

pub fn Vector.dot(self, other: Vector) -> Wide {
  @x.times(other.x).plus(@y.times(other.y)).plus(@z.times(other.z))
}

pub fn Vector.cross(self, other: Vector) -> Vector {
  Vector {
    x: @y.times(other.z).minus(@z.times(other.y)),
    y: @z.times(other.x).minus(@x.times(other.z)),
    z: @x.times(other.y).minus(@y.times(other.x)),
  }
}
