import ./samples { Shape, d4_audit }

test "a batch with no dice still has its heading" {
  expect batch_text(d4_audit([]), 0.000000001) == """
    Die  Rolls  Called  1  2  3  4  Chi-square  p-value  Verdict

    Failed dice (alpha 0.000000001): 0 of 0 tested

    """
}

// A d4 is tested from 20 called rolls, so dice are drawn on both sides of that.
type FewRolls = Int where 0 <= it <= 12

test "a batch's summary accounts for every die in its table" (batch_counts: List<[FewRolls; 4]>) {
  die = Shape.d4.die()
  var audit = Audit(die, 5)
  for index, counts in batch_counts {
    audit.record(:roll(samples.showing(die, 0, 0.0, 10.0), "D{index}"))
    samples.add_flat_rolls(edit audit, counts.map(count => Int(count)), "D{index}")
  }

  text = batch_text(audit, 0.05)
  (rows, some(ending)) = text.cut_text("\nFailed dice (alpha 0.05): ") else panic("it has both")
  (passed, failed) = (rows.count(" pass\n"), rows.count(" fail\n"))
  untested = batch_counts.size - passed - failed
  stated = ending.lines()[0].words().filter_map(word => word.to_int())
  expect stated[..2] == [failed, passed + failed]
  expect stated[2..] == [untested].filter(count => count > 0)
}
