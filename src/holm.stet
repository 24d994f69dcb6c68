// Holm's method, which allows for the number of tests that are made at once.

// The chance that's accepted of failing any test whose subject is sound.
pub type Alpha = Decimal(9) where 0 < it < 1, "must be above 0 and below 1"

// Whether the method gets past this rank of the sorted p-values, which is counted from 0.
pub spec fn fails_at(rank: Int, ranked: [F64], alpha: Alpha) -> Bool {
  every at, p_value in ranked {
    if at <= rank { p_value <= F64(alpha) / F64(ranked.size - at) }
  }
}

// The bounds widen from each rank to the next, even though they're rounded.
proof fn bounds_widen(alpha: Alpha, count: Int) {
  require 0 <= count <= Size.max_items()

  claim every more in 1..=count {
    every fewer in 1..=more { F64(alpha) / F64(more) <= F64(alpha) / F64(fewer) }
  }

  claim every left in 1..=count { F64(alpha) / F64(left) <= F64(alpha) }
}

// Returns the bound at which the method stops. A test fails if its p-value is at or below that.
pub fn cutoff(p_values: [F64], alpha: Alpha) -> F64 {
  spec ranked = p_values.sorted()
  claim every rank, p_value in ranked { (p_value <= result) == fails_at(rank, ranked, alpha) }

  // A test that would pass alone never fails, and one that's below the strictest bound always does.
  claim result <= F64(alpha)
  claim if p_values.size > 0 { result >= F64(alpha) / F64(p_values.size) }

  proof bounds_widen(alpha, p_values.size)
  for rank, p_value in p_values.sorted() {
    invariant fails_at(rank - 1, ranked, alpha)

    bound = F64(alpha) / F64(p_values.size - rank)
    if not (p_value <= bound) {
      prove every at, earlier in ranked {
        if at < rank { earlier <= bound }
      }

      prove every at, later in ranked {
        if at >= rank { not (later <= bound) }
      }

      return bound
    }
  }

  F64(alpha)
}
