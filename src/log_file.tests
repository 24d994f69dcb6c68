import system { FakeStdin }
import ./samples { Shape }

// What an audit found, with each listed line given by its number.
data Findings { counts: List<Int>, tilted: List<Int> = [], malformed: List<Int> = [] }

fn audit_stdin(has_header: Bool = false) -> Findings {
  layout = Layout { format: :euler(:zyx, :moving, :degrees), naming: :unnamed, has_header }
  audit = audit_log(io.stdin(), layout, Shape.d6.die(), 5).audit
  Findings {
    counts: audit.tallies.values().map(tally => tally.count),
    tilted: audit.tilted.map(roll => roll.line_number),
    malformed: audit.malformed.map(line => line.line_number),
  }
}

const mixed_log = "\u{feff}0 0 0\r\n\r\n# batch 7\n0 0 30\n\u{feff}0 0 0\n0 0 0\r0 0 0\n\n0 0 180"
const mixed_findings = Findings { counts: [1, 0, 0, 0, 0, 1], tilted: [4], malformed: [5, 6] }

test "a log is read the same wherever a pipe cuts it" with Stdin = FakeStdin.new([]) {
  cut = each(1..mixed_log.size)
  Stdin.after(1s, mixed_log.bytes[..cut])
  Stdin.after(2s, mixed_log.bytes[cut..])
  expect audit_stdin() == mixed_findings
}

test "titles are passed over wherever a pipe cuts the log" with Stdin = FakeStdin.new([]) {
  log = "\u{feff}# rig 2\r\n\r\nφ θ ψ\r\n0 0 30\nφ θ ψ\n0 0 180".bytes
  cut = each(1..log.size)
  Stdin.after(1s, log[..cut])
  Stdin.after(2s, log[cut..])
  expect audit_stdin(has_header: true)
    == Findings { counts: [0, 0, 0, 0, 0, 1], tilted: [4], malformed: [5] }
}

test "a log may arrive a byte at a time" with Stdin = FakeStdin.new([]) {
  for at, byte in mixed_log.bytes { Stdin.after(Duration.from_ms(at + 1), [byte]) }
  expect audit_stdin() == mixed_findings
}

test "a line may be longer than any one read" with Stdin = FakeStdin.new([]) {
  Stdin.after(1s, "0 0{" ".repeat(150_000)}180\r\n0 0 30\r\n")
  expect audit_stdin() == Findings { counts: [0, 0, 0, 0, 0, 1], tilted: [2] }
}

test "a log may have no lines" with Stdin = FakeStdin.new(each("", "\u{feff}", "\n")) {
  expect audit_stdin() == Findings { counts: [0, 0, 0, 0, 0, 0] }
}

test "a read that fails isn't the end of the log" with Stdin = FakeStdin.new("0 0 0\n") {
  Stdin.read_into.answer_next(:failed(:denied))
  expect audit_stdin() fails io.Error { reason: :denied, .. }
}

test "zeros over any stretch of a log are listed" with Stdin = FakeStdin.new([]) {
  has_header = each(false, true)
  titles = if has_header { "y,p,r" } else { "" }
  var log = copy "\u{feff}# a\n\n{titles}\r\n0 0 0\n# b\n0 0 9\n".bytes
  start = each(0..log.size)
  end = each(start + 1..=log.size)
  for at in start..end { log[at] = 0 }

  Stdin.after(1s, log)
  expect audit_stdin(has_header).malformed.has(log[..start].count(byte => byte == '\n') + 1)
}
