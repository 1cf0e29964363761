fn Wide.to_i128(self) -> i128? { i128(try @high.to_int()) + i128(try @low.to_int()) }

test "sums of products are exact beyond a float's 53 bits" (a: i32, b: i32, c: i16, d: i32) {
  total = Wide(F64(a)).times(Wide(F64(b))).minus(Wide(F64(c)).times(Wide(F64(d))))
  expect total.to_i128() == i128(a) * i128(b) - i128(c) * i128(d)
}

test "a small term survives beside a large one" {
  expect exact_difference(1e20, 1e-10).minus(Wide(1e20)).rounded() == -1e-10
}

test "multiplying undoes a division to 30 digits" (a: i32, b: i32) {
  (dividend, divisor) = (Wide(F64(a)), exact_difference(F64(b), 0.1))
  error = dividend.over(divisor).times(divisor).minus(dividend)
  expect error.rounded().abs() <= 1e-30 * F64(a).abs()
}

test "squaring undoes a square root to 30 digits" (a: u32) {
  root = Wide(F64(a)).sqrt()
  expect root.times(root).minus(Wide(F64(a))).rounded().abs() <= 1e-30 * F64(a)
}

fn vector(parts: [i8; 3]) -> Vector {
  Vector { x: Wide(F64(parts[0])), y: Wide(F64(parts[1])), z: Wide(F64(parts[2])) }
}

expect vector([1, 2, 3]).cross(vector([4, 5, 7])) == vector([-1, 5, -3])
expect vector([1, 2, 3]).dot(vector([4, 5, 7])) == Wide(35)
expect vector([1, 2, 3]).scaled(Wide(2)).plus(vector([4, 5, 7])) == vector([6, 9, 13])
