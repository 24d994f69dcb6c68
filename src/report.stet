// Prints an audit's report, and words its lists of tilted rolls and malformed lines.
import io
import ./audit { Audit, MalformedLine, TiltedRoll, Titles }
import ./batch_report { batch_text }
import ./column_titles
import ./geometry { Angle, Degrees }
import ./holm { Alpha }
import ./pooled_report { summary }
import ./rig_log { Naming }

fn degrees_text(degrees: Degrees) -> Text { degrees.text().without_trailing_zeros() }

// Rounds to three decimals, unless the roll would then seem to be within the limit.
fn printed_tilt(tilt: Angle, limit: Angle) -> Degrees {
  claim if tilt > limit { result > limit }
  claim tilt - 0.0005 <= result <= tilt + 0.0005

  rounded = tilt.round(3, :half_up) else panic("an angle is far from the largest decimal")
  if rounded > limit { rounded } else { tilt }
}

fn tilted_row(roll: TiltedRoll, limit: Angle) -> Text {
  claim result.starts_with("  line {roll.line_number}: ")
  spec landing = ": {degrees_text(printed_tilt(roll.tilt, limit))} degrees from face {roll.number}"
  claim if roll.die_name is some(name) {
    result.ends_with(landing + " of die {name}\n")
  } else {
    result.ends_with(landing + "\n")
  }

  tilt = degrees_text(printed_tilt(roll.tilt, limit))
  ending = if roll.die_name is some(name) { " of die {name}" } else { "" }
  "  line {roll.line_number}: {tilt} degrees from face {roll.number}{ending}\n"
}

fn print_tilted(rolls: [TiltedRoll], limit: Angle) {
  claim if succeeds {
    io.printed() == rolls.flat_map(roll => tilted_row(roll, limit).bytes)
  }

  io.with_stdout(add => for roll in rolls { add(tilted_row(roll, limit)) })
}

fn malformed_row(line: MalformedLine) -> Text {
  claim result.starts_with("  line {line.line_number}: ")

  "  line {line.line_number}: {line.problem}\n"
}

fn print_malformed(lines: [MalformedLine]) {
  claim if succeeds {
    io.printed() == lines.flat_map(line => malformed_row(line).bytes)
  }

  io.with_stdout(add => for line in lines { add(malformed_row(line)) })
}

fn titles_text(taken: Titles?) -> Text {
  claim if taken is some(titles) {
    result.starts_with("Column titles (line {titles.line_number}): ")
  } else {
    result == ""
  }

  titles = taken else return ""
  "Column titles (line {titles.line_number}): {column_titles.excerpt(titles.row)}\n"
}

fn print_text(text: Str) {
  claim if succeeds { io.printed() == text }

  io.with_stdout(add => add(text))
}

// Prints the report in pieces, since its lists can be as long as the log. If the log has names,
// each die is judged at `alpha`.
pub fn print(audit: Audit, naming: Naming, alpha: Alpha) {
  // Each listed roll and malformed line is printed once and in order, then any titles, and nothing
  // else is.
  spec stated_limit = degrees_text(audit.tilt_limit)
  spec body = summary(audit)
    + (if naming == :named { batch_text(audit, alpha) } else { "" })
    + "Too tilted to call (above {stated_limit} degrees): {audit.tilted.size}\n"
    + audit.tilted.flat_map(roll => tilted_row(roll, audit.tilt_limit).bytes)
    + "Malformed lines: {audit.malformed.size}\n"
    + audit.malformed.flat_map(line => malformed_row(line).bytes)
  claim if succeeds { io.printed() == body + titles_text(audit.titles) }

  print_text(summary(audit))
  if naming == :named { print_text(batch_text(audit, alpha)) }
  limit = degrees_text(audit.tilt_limit)
  print_text("Too tilted to call (above {limit} degrees): {audit.tilted.size}\n")
  print_tilted(audit.tilted, audit.tilt_limit)
  print_text("Malformed lines: {audit.malformed.size}\n")
  print_malformed(audit.malformed)
  prove io.printed() == body  // Without this step, the claim takes a long search.
  print_text(titles_text(audit.titles))
}
