import ./samples { d4_audit }

test "an audit with no rolls gets no test" {
  expect fairness_text(d4_audit([])) == "No rolls were called, so there's nothing to test.\n"
}

test "the warning starts just above a tenth of the rolls" {
  (flat, tilted, is_warned) =
    each((0, 0, false), (9, 1, false), (8, 1, true), (90, 10, false), (89, 10, true), (0, 1, true))
  var audit = d4_audit([flat])
  for _ in 0..tilted {
    audit.record(:roll(samples.showing(audit.die, 1, 0.0, 10.0), none))
  }

  expect summary(audit).contains("\nWarning: ") == is_warned
}
