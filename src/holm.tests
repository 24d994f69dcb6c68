fn failures(p_values: [F64], alpha: Alpha) -> List<Bool> {
  p_values.map(p_value => p_value <= cutoff(p_values, alpha))
}

test "each failure widens the next bound" {
  expect failures([0.049, 0.016, 0.024], 0.05) == [true, true, true]
  expect failures([0.051, 0.016, 0.024], 0.05) == [false, true, true]
}

test "the first p-value that's above its bound stops the method" {
  expect failures([0.03, 0.016, 0.026], 0.05) == [false, true, false]
  expect failures([0.018, 0.017, 0.019], 0.05) == [false, false, false]
}

test "equal p-values fail or pass together" {
  expect failures([0.02, 0.02], 0.03) == [false, false]
  expect failures([0.02, 0.9, 0.02], 0.1) == [true, false, true]
}

test "a p-value at its bound fails" { expect failures([0.5, 0.25], 0.5) == [true, true] }

test "the least and greatest values work" {
  expect failures([1.0, 0.0], each(0.000000001, 0.999999999)) == [false, true]
  expect failures([], 0.05).is_empty()
}

type Thousandths = Int where 0 <= it <= 60

// This alpha is 50.5 thousandths, so no p-value is exactly at a bound.
test "the cutoff agrees with taking the tests one at a time" (drawn: List<Thousandths>) {
  var has_failed = List.filled(drawn.size, false)
  var left = List.filled_by(drawn.size, index => index)
  while left.find_min_by(index => drawn[index]) is some(at) {
    if drawn[left[at]] * left.size * 10 > 505 { break }
    has_failed[left.remove(at)] = true
  }

  expect failures(drawn.map(p_value => F64(p_value) / 1000.0), 0.0505) == has_failed
}
