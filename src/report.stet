// The text of an audit's report.
import printf
import unicode
import ./audit { Audit }
import ./fairness
import ./geometry { Angle, Degrees }

// Near the bottom of a float's range a p-value loses its digits, and then becomes 0.
const smallest_printed_p_value = 1e-300

fn p_value_text(p_value: F64) -> Text {
  if p_value < smallest_printed_p_value { return "below {smallest_printed_p_value}" }
  printf.format_double(p_value, 'g', 4)
}

fn degrees_text(degrees: Degrees) -> Text { degrees.text().without_trailing_zeros() }

// Rounds to three decimals, unless the roll would then seem to be within the limit.
fn printed_tilt(tilt: Angle, limit: Angle) -> Degrees {
  claim if tilt > limit { result > limit }

  rounded = tilt.round(3, :half_up) else panic("an angle is far from the largest decimal")
  if rounded > limit { rounded } else { tilt }
}

fn counts_table(audit: Audit) -> Text {
  var rows: List<List<Text>> = [["Face", "Count"]]
  for _, tally in audit.tallies { rows.push(["{tally.number}", "{tally.count}"]) }
  unicode.format_table(rows, [:right, :right])
}

fn fairness_text(audit: Audit) -> Text {
  counts = audit.tallies.values().map(tally => tally.count)
  outcome = fairness.chi_square_test(counts)
    else return "No rolls were called, so there's nothing to test.\n"

  var text = "Chi-square: {outcome.statistic.to_fixed(3)}\n"
  text.add("Degrees of freedom: {outcome.degrees_of_freedom}\n")
  text.add("p-value: {p_value_text(outcome.p_value)}\n")

  needed = fairness.min_expected_count * counts.size
  if audit.called_count() < needed {
    text.add("With fewer than {needed} called rolls, this p-value is only rough.\n")
  }

  text
}

// Passes the report to `add` in pieces, since its lists can be as long as the log.
pub fn write<E>(audit: Audit, add: fn([u8]) fails E) {
  add("Rolls: {audit.roll_count}\nCalled: {audit.called_count()}\n\n")
  add("{counts_table(audit)}\n{fairness_text(audit)}\n")

  add("Too tilted to call (above {degrees_text(audit.tilt_limit)} degrees): {audit.tilted.size}\n")
  for roll in audit.tilted {
    tilt = degrees_text(printed_tilt(roll.tilt, audit.tilt_limit))
    add("  line {roll.line_number}: {tilt} degrees from face {roll.number}\n")
  }

  add("Malformed lines: {audit.malformed.size}\n")
  for line in audit.malformed { add("  line {line.line_number}: {line.problem}\n") }
}
