// Holm's method, which allows for the number of tests that are made at once.

// The chance that's accepted of failing any test whose subject is sound.
pub type Alpha = Decimal(9) where 0 < it < 1, "must be above 0 and below 1"

// Whether the method gets past this rank of the sorted p-values, which is counted from 0.
pub spec fn fails_at(rank: Int, ranked: [F64], alpha: Alpha) -> Bool {
  every at, p_value in ranked {
    if at <= rank { p_value <= F64(alpha) / F64(ranked.size - at) }
  }
}

// Returns the bound at which the method stops. A test fails if its p-value is at or below that.
pub fn cutoff(p_values: [F64], alpha: Alpha) -> F64 {
  spec ranked = p_values.sorted()
  claim every rank, p_value in ranked { (p_value <= result) == fails_at(rank, ranked, alpha) }

  // A test that would pass alone never fails, and one that's below the strictest bound always does.
  claim result <= F64(alpha)
  claim if p_values.size > 0 { result >= F64(alpha) / F64(p_values.size) }

  for rank, p_value in p_values.sorted() {
    bound = F64(alpha) / F64(p_values.size - rank)
    if not (p_value <= bound) { return bound }
  }

  F64(alpha)
}
