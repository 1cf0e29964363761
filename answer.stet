// The answer that a construction gives, and how its solutions are merged and ordered.

part of tangents

// The list in `found` is never empty.
pub type Answer<Solution: Owned> = no_solution | infinitely_many | found(List<Solution>)

// Puts the lowest rank first, and keeps only the first of each group of duplicates. A rank is a
// length's `ordered_bits`, since those are totally ordered and floats aren't.
fn arrange<Solution: Owned + Copy>(
  candidates: [Solution],
  is_duplicate: pure fn(Solution, Solution) -> Bool,
  rank: pure fn(Solution) -> u64,
) -> Answer<Solution> {
  claim result is not :infinitely_many
  claim (result is :no_solution) == candidates.is_empty()
  claim if result is :found(list) {
    not list.is_empty() and every kept in list {
      any each in candidates { identical(each, kept) }
    }
  }

  claim if result is :found(list) {
    every at, later in list {
      every earlier in list[..at] {
        not is_duplicate(earlier, later) and rank(earlier) <= rank(later)
      }
    }
  }

  // A candidate is only left out for a duplicate that ranks no worse.
  claim if result is :found(list) {
    every each in candidates {
      any kept in list {
        (identical(kept, each) or is_duplicate(kept, each)) and rank(kept) <= rank(each)
      }
    }
  }

  claim if result is :found(list) {
    every each in candidates { rank(list[0]) <= rank(each) }
  }

  var ranked = copy candidates, solutions = List<Solution>()
  ranked.sort_with((a, b) => rank(a) < rank(b))
  for at, candidate in ranked {
    invariant every kept in solutions {
      every rest in ranked[at..] { rank(kept) <= rank(rest) }
    }

    if not solutions.any(kept => is_duplicate(kept, candidate)) { solutions.push(candidate) }
  }

  if solutions.is_empty() { :no_solution } else { :found(solutions) }
}
