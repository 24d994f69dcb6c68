// Decides how each of a log's lines goes into its audit.
import ./audit { Audit, Titles, adds_up }
import ./column_titles
import ./comments
import ./dice { Die }
import ./geometry { Angle }
import ./rig_log { Entry, Layout, Naming }

// A log's lines so far, and the audit of them.
pub type AuditedLog {
  pub readonly layout: Layout,
  pub readonly audit: Audit,
  pub readonly lines: ProofOnly<List<List<u8>>> = proof_only([]),
  awaits_titles: Bool,
}
  // A proof's lists have no size limit, and the parser only takes those that a program can hold.
  claim every line in @lines { line.size <= Size.max_items() }

  claim @awaits_titles == (@layout.has_header and every line in @lines { not is_row(line) })

  // Every line is recorded, once and in order. The titles are passed over, as a comment is.
  claim @audit.entries.size == @lines.size
  claim every index, line in @lines {
    if @layout.has_header and has_titles_at(@lines, index, @layout.naming) {
      @audit.entries[index] is :passed_over
    } else {
      identical(@audit.entries[index], rig_log.parse_line(line, @layout))
    }
  }

  // No audit leaves out a roll, even one that's where the titles should be.
  claim every index, line in @lines {
    if rig_log.parse_line(line, @layout) returns entry {
      if entry is :roll(_, _) { identical(@audit.entries[index], entry) }
    }
  }

  // The row where the titles should be never counts as a roll. Unless it's listed as malformed,
  // it's kept under its line number.
  claim every index, entry in @audit.entries {
    if @layout.has_header and is_first_row(@lines, index) {
      entry is not :roll(_, _)
        and (entry is :malformed(_) or @audit.titles?.line_number == index + 1)
    }
  }

  // What's kept is the row that was taken for titles.
  claim if @audit.titles is some(titles) {
    @layout.has_header and is_titles_of(@lines, titles, @layout.naming)
  }

  // Zeroed bytes may have been rolls, so a line that has one is listed, whatever it looks like.
  claim every index, line in @lines {
    if line.has(0) { @audit.entries[index] is :malformed(_) }
  }

  // In a named log, each roll has a name, and the dice's rolls and counts add up to the pool's.
  claim if @layout.naming == :named {
    (every entry in @audit.entries { entry is not :roll(_, none) })
      and adds_up(@audit.by_die, @audit.roll_count, @audit.tallies)
  }

// Blank lines and comments aren't rows, unless they have a zero byte. This is the claims' own
// account, so keep it apart from `rig_log.kind_of`.
spec fn is_row(line: [u8]) -> Bool {
  line.size <= Size.max_items() and (line.has(0) or not comments.is_blank_or_comment(line))
}

pub spec fn is_first_row(lines: [List<u8>], index: Int) -> Bool {
  require 0 <= index < lines.size

  (every earlier in 0..index { not is_row(lines[earlier]) }) and is_row(lines[index])
}

// Whether this line is the log's first row, and is column titles.
spec fn has_titles_at(lines: [List<u8>], index: Int, naming: Naming) -> Bool {
  require 0 <= index < lines.size

  is_first_row(lines, index)
    and not lines[index].has(0)
    and column_titles.is_titles(lines[index], naming)
}

spec fn is_titles_of(lines: [List<u8>], titles: Titles, naming: Naming) -> Bool {
  1 <= titles.line_number <= lines.size
    and has_titles_at(lines, titles.line_number - 1, naming)
    and titles.row == lines[titles.line_number - 1]
}

// A first row that reads as a roll could just as well be numbered titles, such as `0,1,2`.
pub data AmbiguousFirstRow { line_number: Int }

pub AmbiguousFirstRow is Shown {
  fn text(self) -> LogLine {
    advice: LogLine = "leave out --header, after making the row a comment if it is titles"
    "line {@line_number}: the log's first row reads as a roll, so {advice}"
  }
}

pub spec fn AuditedLog.has_setup(self, layout: Layout, die: Die, tilt_limit: Angle) -> Bool {
  @layout == layout and identical(@audit.die, die) and @audit.tilt_limit == tilt_limit
}

pub fn AuditedLog.new(layout: Layout, die: Die, tilt_limit: Angle) -> AuditedLog {
  claim result.has_setup(layout, die, tilt_limit) and result.lines.is_empty()

  AuditedLog { layout, audit: Audit(die, tilt_limit), awaits_titles: layout.has_header }
}

// Takes the log's next line, without its ending.
pub fn AuditedLog.add_line(edit self, line: [u8]) {
  claim @has_setup(old @layout, old @audit.die, old @audit.tilt_limit)
  claim if succeeds { @lines == old @lines + [line] }

  entry = rig_log.parse_line(line, @layout)
  if @awaits_titles and rig_log.kind_of(line).is_row {
    record_first_row(edit @audit, line, entry, @layout.naming)
    @awaits_titles = false
  } else {
    @audit.record(entry)
  }

  @lines = proof_only(@lines + [line])
}

// Records the row that's where the titles should be. Unless it's titles, it's malformed or refused.
fn record_first_row(edit audit: Audit, row: [u8], entry: Entry, naming: Naming) {
  if entry is :roll(_, _) { fail AmbiguousFirstRow { line_number: audit.line_count + 1 } }
  if rig_log.kind_of(row) == :filled and column_titles.is_titles(row, naming) {
    audit.record_titles(row)
  } else {
    audit.record(entry)
  }
}
