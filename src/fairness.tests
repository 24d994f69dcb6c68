// These were worked out to 40 digits by mpmath's gammainc, and rounded.
const reference_tails: List<(F64, Int, F64)> = [
  (0.001, 3, 0.99999159208094),
  (7.815, 3, 0.049993902974884),
  (1300.0, 3, 1.471743710698e-281),
  (2.5, 4, 0.64463579293543),
  (11.07, 5, 0.050009618622405),
  (100.0, 5, 5.2851483609432e-20),
  (6.0, 6, 0.42319008112684),
  (14.067, 7, 0.050002444680798),
  (21.666, 9, 0.0099999798834983),
  (3.0, 11, 0.99072588636574),
  (19.675, 11, 0.050002061800913),
  (40.0, 18, 0.002087259049135),
  (0.5, 19, 0.99999999999866),
  (19.0, 19, 0.45683612559196),
  (30.144, 19, 0.049994167996681),
  (1400.0, 19, 1.2760895851617e-285),
]

test "p-values agree with a reference" {
  for (statistic, degrees_of_freedom, p_value) in reference_tails {
    expect upper_tail(statistic, degrees_of_freedom).is_near(p_value, p_value * 1e-11)
  }
}

test "a p-value is a probability, and falls as the statistic grows" (hundredths: u32) {
  degrees_of_freedom = each(3..20)
  statistic = F64(hundredths) / 100.0
  p_value = upper_tail(statistic, degrees_of_freedom)
  expect 0.0 <= upper_tail(statistic + 1.0, degrees_of_freedom) <= p_value + 1e-14
  expect p_value <= 1.0 + 1e-14
}

// The other tail, by its power series, which the code doesn't use.
fn lower_tail(statistic: F64, degrees_of_freedom: Int) -> F64 {
  (a, x) = (F64(degrees_of_freedom) / 2.0, statistic / 2.0)
  var term = x.pow(a) * (-x).exp() / (a + 1.0).ln_gamma().exp(), total = 0.0
  for n in 1..200 {
    total += term
    term *= x / (a + F64(n))
  }

  total
}

test "the two tails add up to 1, for a die of any size" {
  degrees_of_freedom = each(3..20)
  for quarters in 0..=240 {
    statistic = F64(quarters) / 4.0
    total = upper_tail(statistic, degrees_of_freedom) + lower_tail(statistic, degrees_of_freedom)
    expect total.is_near(1.0, 1e-12)
  }
}

// Adding the same to every count gives a large, even batch, where cancellation would show.
test "the statistic agrees with exact arithmetic" (drawn: [u16; 20], base: u32) {
  face_count = each(4..21)
  counts = drawn[..face_count].map(count => Int(count) + base)
  total = counts.sum()
  outcome = chi_square_test(counts) else {
    expect counts.all(count => count == 0)
    return
  }

  // Pearson's sum is this whole number over the total.
  var numerator = 0
  for index, count in counts {
    for earlier in counts[..index] { numerator += (count - earlier).pow(2) }
  }

  exact = F64(numerator) / F64(total)
  expect outcome.statistic.is_near(exact, 1e-12 + exact * 1e-12)
}

test "sixty rolls of a d6" {
  // Each face expects 10, so the statistic is (25 + 4 + 1 + 4 + 0 + 100) / 10.
  expect chi_square_test([5, 8, 9, 8, 10, 20]) is some(outcome)
    and outcome.statistic.is_near(13.4, 1e-12)
    and outcome.degrees_of_freedom == 5
    and outcome.p_value.is_near(0.019905220334774, 1e-12)
}

test "equal counts fit perfectly" {
  face_count = each(4..21)
  expect chi_square_test(List.filled(face_count, 7))
    == ChiSquareTest { statistic: 0.0, degrees_of_freedom: face_count - 1, p_value: 1.0 }
}

test "faces that never came up count against the die" {
  expect chi_square_test([4_000_000_000, 0, 0, 0])
    == ChiSquareTest { statistic: 1.2e10, degrees_of_freedom: 3, p_value: 0.0 }
}

expect chi_square_test([0, 0, 0, 0]) is none

test p_value_text {
  1.0         => "1"
  0.049996    => "0.05"
  0.00012346  => "0.0001235"
  1.23456e-20 => "1.235e-20"
  0.0         => "below 1e-300"
}
