// The answer that a construction gives, and how its solutions are merged and ordered.

part of tangents

// The list in `found` is never empty.
pub type Answer<Solution: Owned> = no_solution | infinitely_many | found(List<Solution>)

// Keeps the first of each group of duplicates, and puts the lowest rank first.
fn arrange<Solution: Owned + Copy>(
  candidates: [Solution],
  is_duplicate: pure fn(Solution, Solution) -> Bool,
  rank: pure fn(Solution) -> F64,
) -> Answer<Solution> {
  var solutions = List<Solution>()
  for candidate in candidates {
    if not solutions.any(kept => is_duplicate(kept, candidate)) { solutions.push(candidate) }
  }

  solutions.sort_with((a, b) => rank(a) < rank(b))
  if solutions.is_empty() { :no_solution } else { :found(solutions) }
}
