// What the tests of the whole command share. They run the real main on a simulated machine.
import server/scenarios { CommandResult }
import ../main
import ../samples { Shape }

pub const example_log: [u8] = embed "../../examples/d6.log"

// The usual command lines. Each reads its log from standard input.
pub const pooled = "d6.die - --tilt-limit 5 --euler zyx"
pub const by_die = "d6.die - --tilt-limit 5 --euler zyx --by-die"
pub const quaternions = "d6.die - --tilt-limit 5 --quaternion wxyz"

// Each format, with a roll in it.
pub const rolls_by_format: List<(Text, Text)> = [
  ("--quaternion wxyz", "1,0,0,0"),
  ("--quaternion xyzw --by-die", "A 1 0 0 0"),
  ("--euler zyx", "0 0 20"),
  ("--euler xyz --fixed-axes --radians --by-die", "7\t0\t0\t0"),
]

pub fn with_tool(scene: fn()) {
  scenarios.run(main.main, autostart: false, () => {
    scenarios.write_file("d6.die", Shape.d6.definition())
    scene()
  })
}

pub fn refusal(message: Str) -> CommandResult {
  CommandResult { exit_code: 2, stderr: "die-audit: {message}\n" }
}

pub fn tilt_warning(share: Str) -> Text {
  "Warning: {share} rolls were too tilted. Check the definition, the format and that +z is up.\n"
}

// An expected report. A test gives just the parts that it has, and `outcome` spells out the rest,
// so that the whole output is still compared.
pub data Report {
  faces: List<Int> = [1, 2, 3, 4, 5, 6],
  counts: List<Int>,
  chi_square: Text = "",
  p_value: Text = "",
  warning: Text? = none,  // The share of tilted rolls, such as "1 of 4".
  batch: Text? = none,    // The table of dice, and the list of failed ones.
  limit: Text = "5",
  tilted: List<Text> = [],
  malformed: List<Text> = [],
  titles: (Int, Text)? = none,  // Their line number, and how they're shown.
}

// The reports of a few flat rolls of the d6.
pub const no_rolls = Report { counts: [0, 0, 0, 0, 0, 0] }
pub const just_one = Report { counts: [1, 0, 0, 0, 0, 0], chi_square: "5.000", p_value: "0.4159" }

pub const one_and_three = Report {
  counts: [1, 0, 1, 0, 0, 0],
  chi_square: "4.000",
  p_value: "0.5494",
}

pub const one_and_six = Report {
  counts: [1, 0, 0, 0, 0, 1],
  chi_square: "4.000",
  p_value: "0.5494",
}

pub const one_three_and_six = Report {
  counts: [1, 0, 1, 0, 0, 1],
  chi_square: "3.000",
  p_value: "0.7",
}

fn Report.fairness_text(self) -> Text {
  if @counts.sum() == 0 { return "No rolls were called, so there's nothing to test.\n" }
  enough = 5 * @faces.size
  rough = "With fewer than {enough} called rolls, this p-value is only rough.\n"
  "Chi-square: {@chi_square}\nDegrees of freedom: {@faces.size - 1}\np-value: {@p_value}\n"
    + if @counts.sum() < enough { rough } else { "" }
}

fn listing(heading: Str, rows: [Text]) -> Text {
  "{heading}: {rows.size}\n" + rows.map(row => "  {row}\n").join("")
}

fn Report.stdout(self) -> Text {
  var text = "Rolls: {@counts.sum() + @tilted.size}\nCalled: {@counts.sum()}\n\nFace  Count\n"
  for index, face in @faces {
    text.add("{face}".pad_start(4) + "{@counts[index]}".pad_start(7) + "\n")
  }

  text.add("\n{@fairness_text()}")
  if @warning is some(share) { text.add(tilt_warning(share)) }
  text.add("\n")
  if @batch is some(batch) { text.add("{batch}\n") }
  text.add(listing("Too tilted to call (above {@limit} degrees)", @tilted))
  text.add(listing("Malformed lines", @malformed))
  if @titles is some((line_number, shown)) {
    text.add("Column titles (line {line_number}): {shown}\n")
  }

  text
}

// How the command ends when it prints this report.
pub fn Report.outcome(self) -> CommandResult {
  first = @malformed.first() else return CommandResult { stdout: @stdout() }
  CommandResult {
    exit_code: 1,
    stdout: @stdout(),
    stderr: "die-audit: the report lists malformed lines, starting at {first.cut(':').0}\n",
  }
}
