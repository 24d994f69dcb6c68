// Prints an audit's report.
import io
import printf
import unicode
import ./audit { Audit, MalformedLine, TiltedRoll, Titles }
import ./batch { JudgedDie }
import ./column_titles
import ./dice { Face }
import ./fairness
import ./geometry { Angle, Degrees }
import ./holm { Alpha }
import ./rig_log { Naming }

// Near the bottom of a float's range a p-value loses its digits, and then becomes 0.
const smallest_printed_p_value = 1e-300

fn p_value_text(p_value: F64) -> Text {
  if p_value < smallest_printed_p_value { return "below {smallest_printed_p_value}" }
  printf.format_double(p_value, 'g', 4)
}

fn degrees_text(degrees: Degrees) -> Text { degrees.text().without_trailing_zeros() }

// Rounds to three decimals, unless the roll would then seem to be within the limit.
fn printed_tilt(tilt: Angle, limit: Angle) -> Degrees {
  claim if tilt > limit { result > limit }
  claim tilt - 0.0005 <= result <= tilt + 0.0005

  rounded = tilt.round(3, :half_up) else panic("an angle is far from the largest decimal")
  if rounded > limit { rounded } else { tilt }
}

// The count of each face, in the order that the faces are defined.
spec fn counts_of(audit: Audit) -> [Int] {
  range_list(0, audit.die.faces.size).map(index => audit.tallies[index].count)
}

fn counts_table(audit: Audit) -> Text {
  spec faces = audit.die.faces
  spec face_rows =
    range_list(0, faces.size).map(index => ["{faces[index].number}", "{counts_of(audit)[index]}"])
  claim result == unicode.format_table([["Face", "Count"]] + face_rows, [:right, :right])

  var rows: List<List<Text>> = [["Face", "Count"]]
  for _, tally in audit.tallies { rows.push(["{tally.number}", "{tally.count}"]) }
  unicode.format_table(rows, [:right, :right])
}

fn fairness_text(audit: Audit) -> Text {
  // The test is of the counts that are in the table.
  spec enough = 5 * audit.die.faces.size
  claim if fairness.chi_square_test(counts_of(audit)) is some(outcome) {
    figures = "Chi-square: {outcome.statistic.to_fixed(3)}\n"
      + "Degrees of freedom: {outcome.degrees_of_freedom}\n"
      + "p-value: {p_value_text(outcome.p_value)}\n"
    warning = "With fewer than {enough} called rolls, this p-value is only rough.\n"
    result == if counts_of(audit).sum() < enough { figures + warning } else { figures }
  } else {
    result == "No rolls were called, so there's nothing to test.\n"
  }

  counts = audit.tallies.values().map(tally => tally.count)
  outcome = fairness.chi_square_test(counts)
    else return "No rolls were called, so there's nothing to test.\n"

  var text = "Chi-square: {outcome.statistic.to_fixed(3)}\n"
  text.add("Degrees of freedom: {outcome.degrees_of_freedom}\n")
  text.add("p-value: {p_value_text(outcome.p_value)}\n")

  needed = fairness.min_expected_count * counts.size
  if audit.called_count() < needed {
    text.add("With fewer than {needed} called rolls, this p-value is only rough.\n")
  }

  text
}

// A wrong setup tilts rolls, and those that are left can make a loaded die look fair.
fn tilt_warning(audit: Audit) -> Text {
  if audit.tilted.size * 10 <= audit.roll_count { return "" }
  "Warning: {audit.tilted.size} of {audit.roll_count} rolls were too tilted. "
    + "Check the definition, the format and that +z is up.\n"
}

fn summary(audit: Audit) -> Text {
  // The rolls that are said to be called are those in the table. The test comes with a warning
  // exactly when that's fewer than nine in ten.
  spec called = counts_of(audit).sum()
  spec warning = "Warning: {audit.tilted.size} of {audit.roll_count} rolls were too tilted. "
    + "Check the definition, the format and that +z is up.\n"
  claim result
    == "Rolls: {audit.roll_count}\nCalled: {called}\n\n"
      + "{counts_table(audit)}\n{fairness_text(audit)}"
      + (if 10 * called < 9 * audit.roll_count { warning } else { "" })
      + "\n"

  totals = "Rolls: {audit.roll_count}\nCalled: {audit.called_count()}\n"
  "{totals}\n{counts_table(audit)}\n{fairness_text(audit)}{tilt_warning(audit)}\n"
}

fn verdict_cells(verdict: batch.Verdict) -> List<Text> {
  match verdict {
    :untested => ["-", "-", "untested"]
    :passed(outcome) => [outcome.statistic.to_fixed(3), p_value_text(outcome.p_value), "pass"]
    :failed(outcome) => [outcome.statistic.to_fixed(3), p_value_text(outcome.p_value), "fail"]
  }
}

fn die_cells(die: JudgedDie) -> List<Text> {
  totals: List<Text> = [die.name, "{die.tally.roll_count}", "{die.tally.counts.sum()}"]
  totals + die.tally.counts.map(count => "{count}") + verdict_cells(die.verdict)
}

fn dice_heading(faces: [Face]) -> List<Text> {
  totals: List<Text> = ["Die", "Rolls", "Called"]
  totals + faces.map(face => "{face.number}") + ["Chi-square", "p-value", "Verdict"]
}

fn dice_table(judged: [JudgedDie], faces: [Face]) -> Text {
  heading = dice_heading(faces)
  unicode.format_table(
    [heading] + judged.map(die => die_cells(die)),
    List.filled(heading.size, :right),
  )
}

fn failed_row(die: JudgedDie, faces: [Face]) -> Text {
  counts = die.tally.counts
  index = batch.furthest_face(counts)
  "  {die.name}: face {faces[index].number} has {counts[index]} of {counts.sum()} called rolls\n"
}

fn failures_text(judged: [JudgedDie], faces: [Face], alpha: Alpha) -> Text {
  failed = judged.filter(die => die.verdict is :failed(_))
  tested_count = judged.count(die => die.verdict is not :untested)
  untested_count = judged.size - tested_count
  untested = if untested_count > 0 { ", {untested_count} untested" } else { "" }
  stated_alpha = alpha.text().without_trailing_zeros()
  "Failed dice (alpha {stated_alpha}): {failed.size} of {tested_count} tested{untested}\n"
    + failed.map(die => failed_row(die, faces)).join("")
}

fn batch_text(audit: Audit, alpha: Alpha) -> Text {
  judged = batch.judge(audit.by_die, alpha)
  "{dice_table(judged, audit.die.faces)}\n{failures_text(judged, audit.die.faces, alpha)}"
}

fn tilted_row(roll: TiltedRoll, limit: Angle) -> Text {
  claim result.starts_with("  line {roll.line_number}: ")
  spec landing = ": {degrees_text(printed_tilt(roll.tilt, limit))} degrees from face {roll.number}"
  claim if roll.die_name is some(name) {
    result.ends_with(landing + " of die {name}\n")
  } else {
    result.ends_with(landing + "\n")
  }

  tilt = degrees_text(printed_tilt(roll.tilt, limit))
  ending = if roll.die_name is some(name) { " of die {name}" } else { "" }
  "  line {roll.line_number}: {tilt} degrees from face {roll.number}{ending}\n"
}

fn malformed_row(line: MalformedLine) -> Text {
  claim result.starts_with("  line {line.line_number}: ")

  "  line {line.line_number}: {line.problem}\n"
}

fn titles_text(taken: Titles?) -> Text {
  claim if taken is some(titles) {
    result.starts_with("Column titles (line {titles.line_number}): ")
  } else {
    result == ""
  }

  titles = taken else return ""
  "Column titles (line {titles.line_number}): {column_titles.excerpt(titles.row)}\n"
}

fn print_tilted(rolls: [TiltedRoll], limit: Angle) {
  claim if succeeds {
    io.printed() == rolls.flat_map(roll => tilted_row(roll, limit).bytes)
  }

  io.with_stdout(add => for roll in rolls { add(tilted_row(roll, limit)) })
}

fn print_malformed(lines: [MalformedLine]) {
  claim if succeeds {
    io.printed() == lines.flat_map(line => malformed_row(line).bytes)
  }

  io.with_stdout(add => for line in lines { add(malformed_row(line)) })
}

fn print_text(text: Str) {
  claim if succeeds { io.printed() == text }

  io.with_stdout(add => add(text))
}

// Prints the report in pieces, since its lists can be as long as the log. If the log has names,
// each die is judged at `alpha`.
pub fn print(audit: Audit, naming: Naming, alpha: Alpha) {
  // Each listed roll and malformed line is printed once and in order, then any titles, and nothing
  // else is.
  spec stated_limit = degrees_text(audit.tilt_limit)
  spec body = summary(audit)
    + (if naming == :named { batch_text(audit, alpha) } else { "" })
    + "Too tilted to call (above {stated_limit} degrees): {audit.tilted.size}\n"
    + audit.tilted.flat_map(roll => tilted_row(roll, audit.tilt_limit).bytes)
    + "Malformed lines: {audit.malformed.size}\n"
    + audit.malformed.flat_map(line => malformed_row(line).bytes)
  claim if succeeds { io.printed() == body + titles_text(audit.titles) }

  print_text(summary(audit))
  if naming == :named { print_text(batch_text(audit, alpha)) }
  limit = degrees_text(audit.tilt_limit)
  print_text("Too tilted to call (above {limit} degrees): {audit.tilted.size}\n")
  print_tilted(audit.tilted, audit.tilt_limit)
  print_text("Malformed lines: {audit.malformed.size}\n")
  print_malformed(audit.malformed)
  prove io.printed() == body  // Without this step, the claim takes a long search.
  print_text(titles_text(audit.titles))
}
