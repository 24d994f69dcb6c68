// The report's table of dice, and its list of those that failed.
import unicode
import ./audit { Audit }
import ./batch { JudgedDie }
import ./dice { Face }
import ./fairness { p_value_text }
import ./holm { Alpha }

fn verdict_cells(verdict: batch.Verdict) -> List<Text> {
  match verdict {
    :untested => ["-", "-", "untested"]
    :passed(outcome) => [outcome.statistic.to_fixed(3), p_value_text(outcome.p_value), "pass"]
    :failed(outcome) => [outcome.statistic.to_fixed(3), p_value_text(outcome.p_value), "fail"]
  }
}

fn die_cells(die: JudgedDie) -> List<Text> {
  totals: List<Text> = [die.name, "{die.tally.roll_count}", "{die.tally.counts.sum()}"]
  totals + die.tally.counts.map(count => "{count}") + verdict_cells(die.verdict)
}

fn dice_heading(faces: [Face]) -> List<Text> {
  totals: List<Text> = ["Die", "Rolls", "Called"]
  totals + faces.map(face => "{face.number}") + ["Chi-square", "p-value", "Verdict"]
}

fn dice_table(judged: [JudgedDie], faces: [Face]) -> Text {
  heading = dice_heading(faces)
  unicode.format_table(
    [heading] + judged.map(die => die_cells(die)),
    List.filled(heading.size, :right),
  )
}

fn failed_row(die: JudgedDie, faces: [Face]) -> Text {
  counts = die.tally.counts
  index = batch.furthest_face(counts)
  "  {die.name}: face {faces[index].number} has {counts[index]} of {counts.sum()} called rolls\n"
}

fn failures_text(judged: [JudgedDie], faces: [Face], alpha: Alpha) -> Text {
  failed = judged.filter(die => die.verdict is :failed(_))
  tested_count = judged.count(die => die.verdict is not :untested)
  untested_count = judged.size - tested_count
  untested = if untested_count > 0 { ", {untested_count} untested" } else { "" }
  stated_alpha = alpha.text().without_trailing_zeros()
  "Failed dice (alpha {stated_alpha}): {failed.size} of {tested_count} tested{untested}\n"
    + failed.map(die => failed_row(die, faces)).join("")
}

pub fn batch_text(audit: Audit, alpha: Alpha) -> Text {
  judged = batch.judge(audit.by_die, alpha)
  "{dice_table(judged, audit.die.faces)}\n{failures_text(judged, audit.die.faces, alpha)}"
}
