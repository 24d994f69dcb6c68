// Reads a whole log into an audit.
//
// This splits the lines itself, since a proof can't tie those of `Reader.each_line` to the file.
import io
import system
import ./audit { Audit, Titles, adds_up }
import ./column_titles
import ./comments
import ./dice { Die }
import ./geometry { Angle }
import ./rig_log { Layout, Naming }

const byte_order_mark = "\u{feff}"

// A first row that reads as a roll could just as well be numbered titles, such as `0,1,2`.
pub data AmbiguousFirstRow { line_number: Int }

pub AmbiguousFirstRow is Shown {
  fn text(self) -> LogLine {
    advice: LogLine = "leave out --header, after making the row a comment if it is titles"
    "line {@line_number}: the log's first row reads as a roll, so {advice}"
  }
}

// A log's lines, without their LF or CR LF, or a byte order mark at the start.
spec fn lines_of(contents: [u8]) -> List<List<u8>> {
  contents[if contents.starts_with("\u{feff}") { 3 } else { 0 }..].line_list()
}

// Blank lines and comments aren't rows, unless they have a zero byte.
spec fn is_row(line: [u8]) -> Bool { line.has(0) or not comments.is_blank_or_comment(line) }

spec fn is_first_row(lines: [List<u8>], index: Int) -> Bool {
  require 0 <= index < lines.size

  (every earlier in 0..index { not is_row(lines[earlier]) }) and is_row(lines[index])
}

// Whether this line is the log's first row, and is column titles.
spec fn has_titles_at(lines: [List<u8>], index: Int, naming: Naming) -> Bool {
  require 0 <= index < lines.size

  is_first_row(lines, index)
    and not lines[index].has(0)
    and column_titles.is_titles(lines[index], naming)
}

spec fn is_titles_of(lines: [List<u8>], titles: Titles, naming: Naming) -> Bool {
  1 <= titles.line_number <= lines.size
    and has_titles_at(lines, titles.line_number - 1, naming)
    and titles.row == lines[titles.line_number - 1]
}

// Buffers the next line, and returns its size with its ending. That's 0 at the end of the input.
fn buffer_line(edit input: io.Reader) -> Size {
  proved require input.end == system.no_limit

  claim input.name == old input.name and input.end == old input.end
  claim input.position() == (old input).position()
  claim if succeeds { result <= input.buffered().size }
  claim every contents: List<u8> {
    if succeeds and io.holds(input.name, contents) and input.position() <= contents.size {
      rest = contents[input.position()..]
      input.buffered()[..result] == rest[..min(rest.find_or_end('\n') + 1, rest.size)]
    }
  }

  var searched = 0
  while input.fill(searched + 1) > searched {
    invariant searched <= input.buffered().size
      and every at in 0..searched { input.buffered()[at] != '\n' }

    if input.buffered()[searched..].find('\n') is some(offset) { return searched + offset + 1 }
    searched = input.buffered().size
  }

  searched
}

fn without_ending(line: [u8]) -> [u8] {
  ended = line.strip_suffix("\n") else return line
  ended.strip_suffix("\r") else ended
}

pub fn audit_log(take input: io.Reader, layout: Layout, die: Die, tilt_limit: Angle) -> Audit {
  proved require input.position() == 0 and input.end == system.no_limit

  claim never uses files except [files.read]
  claim if succeeds {
    identical(result.die, die) and result.tilt_limit == tilt_limit
  }

  // Every line of the log is recorded, once and in order. The titles are recorded as a comment is.
  claim every contents: List<u8> {
    if succeeds and io.holds((old input).name, contents) {
      result.entries.size == lines_of(contents).size and every index, line in lines_of(contents) {
        if layout.has_header and has_titles_at(lines_of(contents), index, layout.naming) {
          result.entries[index] is :passed_over
        } else {
          identical(result.entries[index], rig_log.parse_line(line, layout))
        }
      }
    }
  }

  // No audit leaves out a roll, even one that's where the titles should be.
  claim every contents: List<u8> {
    if succeeds and io.holds((old input).name, contents) {
      every index, line in lines_of(contents) {
        if rig_log.parse_line(line, layout) returns entry {
          if entry is :roll(_, _) { identical(result.entries[index], entry) }
        }
      }
    }
  }

  // The row where the titles should be never counts as a roll. Unless it's listed as malformed,
  // it's kept under its line number.
  claim every contents: List<u8> {
    if succeeds and layout.has_header and io.holds((old input).name, contents) {
      every index, entry in result.entries {
        if is_first_row(lines_of(contents), index) {
          entry is not :roll(_, _)
            and (entry is :malformed(_) or result.titles?.line_number == index + 1)
        }
      }
    }
  }

  // What's kept is the row that was taken for titles.
  claim every contents: List<u8> {
    if succeeds and io.holds((old input).name, contents) and result.titles is some(titles) {
      layout.has_header and is_titles_of(lines_of(contents), titles, layout.naming)
    }
  }

  // A log is only refused for a first row that's a roll, and the refusal has that row's number.
  claim every contents: List<u8> {
    if fails AmbiguousFirstRow { line_number } and io.holds((old input).name, contents) {
      layout.has_header
        and 1 <= line_number <= lines_of(contents).size
        and is_first_row(lines_of(contents), line_number - 1)
        and rig_log.parse_line(lines_of(contents)[line_number - 1], layout) is :roll(_, _)
    }
  }

  // Zeroed bytes may have been rolls, so a line that has one is listed, whatever it looks like.
  claim every contents: List<u8> {
    if succeeds and io.holds((old input).name, contents) {
      every index, line in lines_of(contents) {
        if line.has(0) { result.entries[index] is :malformed(_) }
      }
    }
  }

  // In a named log, the dice's rolls and counts add up to the pooled ones.
  claim if succeeds and layout.naming == :named {
    adds_up(result.by_die, result.roll_count, result.tallies)
  }

  _ = input.fill(byte_order_mark.size)
  if input.buffered().starts_with(byte_order_mark) { input.skip(byte_order_mark.size) }

  var audit = Audit(die, tilt_limit), awaits_titles = layout.has_header
  spec var done: List<List<u8>> = []
  loop {
    invariant input.name == (old input).name and input.end == system.no_limit
    invariant identical(audit.die, die) and audit.tilt_limit == tilt_limit
    invariant audit.entries.size == done.size
    invariant if layout.naming == :named {
      every entry in audit.entries { entry is not :roll(_, none) }
    }

    invariant every index, line in done {
      line.size <= Size.max_items()
        and if layout.has_header and has_titles_at(done, index, layout.naming) {
          audit.entries[index] is :passed_over
        } else {
          identical(audit.entries[index], rig_log.parse_line(line, layout))
        }
    }

    invariant every index, line in done {
      if line.has(0) { audit.entries[index] is :malformed(_) }
    }

    invariant every index, entry in audit.entries {
      if layout.has_header and is_first_row(done, index) {
        entry is not :roll(_, _)
          and (entry is :malformed(_) or audit.titles?.line_number == index + 1)
      }
    }

    invariant if audit.titles is some(titles) {
      layout.has_header and is_titles_of(done, titles, layout.naming)
    }

    invariant awaits_titles == (layout.has_header and every line in done { not is_row(line) })

    invariant every contents: List<u8> {
      if io.holds(input.name, contents) {
        input.position() <= contents.size
          and lines_of(contents) == done + contents[input.position()..].line_list()
      }
    }

    size = buffer_line(edit input)
    if size == 0 { return audit }
    line = without_ending(input.buffered()[..size])
    entry = rig_log.parse_line(line, layout)
    if awaits_titles and rig_log.kind_of(line).is_row {
      awaits_titles = false
      if entry is :roll(_, _) { fail AmbiguousFirstRow { line_number: audit.line_count + 1 } }
      if rig_log.kind_of(line) == :filled and column_titles.is_titles(line, layout.naming) {
        audit.record_titles(line)
      } else {
        audit.record(entry)
      }
    } else {
      audit.record(entry)
    }

    spec done = done + [line]
    input.skip(size)
  }
}
