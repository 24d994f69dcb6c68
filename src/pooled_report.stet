// The start of the report, which has the counts and the test of all the rolls together.
import unicode
import ./audit { Audit }
import ./fairness { p_value_text }

// The count of each face, in the order that the faces are defined.
spec fn counts_of(audit: Audit) -> [Int] {
  range_list(0, audit.die.faces.size).map(index => audit.tallies[index].count)
}

fn counts_table(audit: Audit) -> Text {
  spec faces = audit.die.faces
  spec face_rows =
    range_list(0, faces.size).map(index => ["{faces[index].number}", "{counts_of(audit)[index]}"])
  claim result == unicode.format_table([["Face", "Count"]] + face_rows, [:right, :right])

  var rows: List<List<Text>> = [["Face", "Count"]]
  for _, tally in audit.tallies { rows.push(["{tally.number}", "{tally.count}"]) }
  unicode.format_table(rows, [:right, :right])
}

fn fairness_text(audit: Audit) -> Text {
  // The test is of the counts that are in the table.
  spec enough = 5 * audit.die.faces.size
  claim if fairness.chi_square_test(counts_of(audit)) is some(outcome) {
    figures = "Chi-square: {outcome.statistic.to_fixed(3)}\n"
      + "Degrees of freedom: {outcome.degrees_of_freedom}\n"
      + "p-value: {p_value_text(outcome.p_value)}\n"
    warning = "With fewer than {enough} called rolls, this p-value is only rough.\n"
    result == if counts_of(audit).sum() < enough { figures + warning } else { figures }
  } else {
    result == "No rolls were called, so there's nothing to test.\n"
  }

  counts = audit.tallies.values().map(tally => tally.count)
  outcome = fairness.chi_square_test(counts)
    else return "No rolls were called, so there's nothing to test.\n"

  var text = "Chi-square: {outcome.statistic.to_fixed(3)}\n"
  text.add("Degrees of freedom: {outcome.degrees_of_freedom}\n")
  text.add("p-value: {p_value_text(outcome.p_value)}\n")

  if not fairness.has_enough_rolls(counts) {
    needed = fairness.rolls_needed(counts.size)
    text.add("With fewer than {needed} called rolls, this p-value is only rough.\n")
  }

  text
}

// A wrong setup tilts rolls, and those that are left can make a loaded die look fair.
fn tilt_warning(audit: Audit) -> Text {
  if audit.tilted.size * 10 <= audit.roll_count { return "" }
  "Warning: {audit.tilted.size} of {audit.roll_count} rolls were too tilted. "
    + "Check the definition, the format and that +z is up.\n"
}

pub fn summary(audit: Audit) -> Text {
  // The rolls that are said to be called are those in the table. The test comes with a warning
  // exactly when that's fewer than nine in ten.
  spec called = counts_of(audit).sum()
  spec warning = "Warning: {audit.tilted.size} of {audit.roll_count} rolls were too tilted. "
    + "Check the definition, the format and that +z is up.\n"
  claim result
    == "Rolls: {audit.roll_count}\nCalled: {called}\n\n"
      + "{counts_table(audit)}\n{fairness_text(audit)}"
      + (if 10 * called < 9 * audit.roll_count { warning } else { "" })
      + "\n"

  totals = "Rolls: {audit.roll_count}\nCalled: {audit.called_count()}\n"
  "{totals}\n{counts_table(audit)}\n{fairness_text(audit)}{tilt_warning(audit)}\n"
}
