// Arrays that have one item for each of a construction's three objects.

// Unlike a slice's own `map`, this keeps the size in the type.
pub fn map<T: Plain, U: Owned>(items: [T; 3], f: fn(T) -> U) -> [U; 3] {
  [f(items[0]), f(items[1]), f(items[2])]
}

expect map([1, 2, 3], n => n * 2) == [2, 4, 6]
