// Pearson's chi-square test against a die whose faces are equally likely.
import printf

// By the usual rule of thumb, the p-value is unreliable if a face expects fewer rolls than this.
const min_expected_count = 5

// Near the bottom of a float's range a p-value loses its digits, and then becomes 0.
const smallest_printed_p_value = 1e-300

pub data ChiSquareTest { statistic: F64, degrees_of_freedom: Int, p_value: F64 }

pub fn rolls_needed(face_count: Size) -> Int { min_expected_count * face_count }

// Whether there are enough called rolls to trust the p-value.
pub fn has_enough_rolls(counts: [Int]) -> Bool { counts.sum() >= rolls_needed(counts.size) }

// Returns the chance that a chi-square variable is at least `statistic`.
//
// That's the regularized upper incomplete gamma function Q(a, x), where a is half the degrees of
// freedom and x is half the statistic. It's a finite sum, since Q(a + 1, x) is Q(a, x) plus
// x^a e^-x / gamma(a + 1), starting from Q(1/2, x) = erfc(sqrt(x)) or Q(1, x) = e^-x. No term is
// negative, so a tiny p-value keeps its digits.
fn upper_tail(statistic: F64, degrees_of_freedom: Int) -> F64 {
  require degrees_of_freedom >= 1

  x = statistic / 2.0
  (first, start) = if degrees_of_freedom % 2 == 1 { (1, x.sqrt().erfc()) } else { (2, (-x).exp()) }
  var tail = start
  for twice_a in first..degrees_of_freedom by 2 {
    a = F64(twice_a) / 2.0
    tail += (a * x.ln() - x - (a + 1.0).ln_gamma()).exp()
  }

  tail
}

// Takes a count for each face, including those that never came up. Returns none if all are 0.
pub fn chi_square_test(counts: [Int]) -> ChiSquareTest? {
  require counts.size >= 2

  claim (result is none) == (counts.sum() == 0)
  claim if result is some(outcome) {
    fair_share = F64(counts.sum()) / F64(counts.size)
    squares = counts.sum(count => (F64(count) - fair_share).powi(2))
    identical(outcome.statistic, squares / fair_share)
  }

  claim if result is some(outcome) {
    outcome.degrees_of_freedom == counts.size - 1
      and identical(outcome.p_value, upper_tail(outcome.statistic, counts.size - 1))
  }

  total = counts.sum()
  if total == 0 { return none }

  expected = F64(total) / F64(counts.size)
  statistic = counts.sum(count => (F64(count) - expected).powi(2)) / expected
  degrees_of_freedom = counts.size - 1
  ChiSquareTest {
    statistic,
    degrees_of_freedom,
    p_value: upper_tail(statistic, degrees_of_freedom),
  }
}

pub fn p_value_text(p_value: F64) -> Text {
  if p_value < smallest_printed_p_value { return "below {smallest_printed_p_value}" }
  printf.format_double(p_value, 'g', 4)
}
