import system { FakeStdout }
import ./dice
import ./samples { d4_audit }

with Stdout = FakeStdout.new()

fn report_of(audit: Audit, naming: Naming, alpha: Alpha = 0.05) -> Text {
  print(audit, naming, alpha)
  Stdout.out.utf8_lossy()
}

test "a report has the counts, the test and both lists" {
  var audit = d4_audit([10, 0, 5, 5])
  audit.record(:roll(samples.showing(audit.die, 1, 0.0, 31.41592), none))
  audit.record(:malformed(:not_a_number(2)))
  audit.record(:malformed(:not_unit_length))
  expect report_of(audit, :unnamed) == """
    Rolls: 21
    Called: 20

    Face  Count
       1     10
       2      0
       3      5
       4      5

    Chi-square: 10.000
    Degrees of freedom: 3
    p-value: 0.01857

    Too tilted to call (above 2.5 degrees): 1
      line 21: 31.416 degrees from face 2
    Malformed lines: 2
      line 22: field 2 isn't a finite number
      line 23: the quaternion's length isn't within 0.02 of 1

    """
}

test "a report of a few rolls warns that the p-value is rough" {
  expect report_of(d4_audit([5, 5, 5, 4]), :unnamed).contains("With fewer than 20 called rolls")
}

test "a batch's report has a column for each face, in order and under its number" {
  die = dice.parse("read up\nface 10 0 0 1\nface -1 0 0 -1\nface 10 0 1 0\nface 0 0 -1 0")
  var audit = Audit(die, 5)
  audit.record(:roll(samples.showing(die, 3, 0.0, 12.5), "Z"))
  samples.add_flat_rolls(edit audit, [0, 1000, 0, 0], "stuck")
  samples.add_flat_rolls(edit audit, [5, 5, 5, 5], "M2")
  samples.add_flat_rolls(edit audit, [9, 9, 9, 0], "M10")
  expect report_of(audit, :named, 0.10) == summary(audit) + """
      Die  Rolls  Called  10    -1  10  0  Chi-square       p-value   Verdict
        Z      1       0   0     0   0  0           -             -  untested
    stuck   1000    1000   0  1000   0  0    3000.000  below 1e-300      fail
       M2     20      20   5     5   5  5       0.000             1      pass
      M10     27      27   9     9   9  0       9.000       0.02929      fail

    Failed dice (alpha 0.1): 2 of 3 tested, 1 untested
      stuck: face -1 has 1000 of 1000 called rolls
      M10: face 0 has 0 of 27 called rolls
    Too tilted to call (above 5 degrees): 1
      line 1: 12.5 degrees from face 0 of die Z
    Malformed lines: 0

    """
}

test printed_tilt {
  10.0005, 10      => 10.001
  10.0004, 10      => 10.0004
  10.000000001, 10 => 10.000000001
  10.0004, 9       => 10
}

test degrees_text {
  0    => "0"
  100  => "100"
  2.50 => "2.5"
}
