// Reads a whole log into an audit.
//
// This splits the lines itself, since a proof can't tie those of `Reader.each_line` to the file.
import io
import system
import ./audited_log { AmbiguousFirstRow, AuditedLog, is_first_row }
import ./dice { Die }
import ./geometry { Angle }
import ./rig_log { Layout }

const byte_order_mark = "\u{feff}"

// A log's lines, without their LF or CR LF, or a byte order mark at the start.
spec fn lines_of(contents: [u8]) -> List<List<u8>> {
  contents[if contents.starts_with("\u{feff}") { 3 } else { 0 }..].line_list()
}

// Buffers the next line, and returns its size with its ending. That's 0 at the end of the input.
fn buffer_line(edit input: io.Reader) -> Size {
  proved require input.end == system.no_limit

  claim input.name == old input.name and input.end == old input.end
  claim input.position() == (old input).position()
  claim if succeeds { result <= input.buffered().size }
  claim every contents: List<u8> {
    if succeeds and io.holds(input.name, contents) and input.position() <= contents.size {
      rest = contents[input.position()..]
      input.buffered()[..result] == rest[..min(rest.find_or_end('\n') + 1, rest.size)]
    }
  }

  var searched = 0
  while input.fill(searched + 1) > searched {
    invariant searched <= input.buffered().size
      and every at in 0..searched { input.buffered()[at] != '\n' }

    if input.buffered()[searched..].find('\n') is some(offset) { return searched + offset + 1 }
    searched = input.buffered().size
  }

  searched
}

fn without_ending(line: [u8]) -> [u8] {
  ended = line.strip_suffix("\n") else return line
  ended.strip_suffix("\r") else ended
}

pub fn audit_log(take input: io.Reader, layout: Layout, die: Die, tilt_limit: Angle) -> AuditedLog {
  proved require input.position() == 0 and input.end == system.no_limit

  claim never uses files except [files.read]
  claim if succeeds { result.has_setup(layout, die, tilt_limit) }

  // The lines that were audited are all of the log's. AuditedLog's claims say what became of each.
  claim every contents: List<u8> {
    if succeeds and io.holds((old input).name, contents) { result.lines == lines_of(contents) }
  }

  // A log is only refused for a first row that's a roll, and the refusal has that row's number.
  claim every contents: List<u8> {
    if fails AmbiguousFirstRow { line_number } and io.holds((old input).name, contents) {
      layout.has_header
        and 1 <= line_number <= lines_of(contents).size
        and is_first_row(lines_of(contents), line_number - 1)
        and rig_log.parse_line(lines_of(contents)[line_number - 1], layout) is :roll(_, _)
    }
  }

  _ = input.fill(byte_order_mark.size)
  if input.buffered().starts_with(byte_order_mark) { input.skip(byte_order_mark.size) }

  var log = AuditedLog(layout, die, tilt_limit)
  loop {
    invariant input.name == (old input).name and input.end == system.no_limit
    invariant log.has_setup(layout, die, tilt_limit)
    invariant every contents: List<u8> {
      if io.holds(input.name, contents) {
        input.position() <= contents.size
          and lines_of(contents) == log.lines + contents[input.position()..].line_list()
      }
    }

    size = buffer_line(edit input)
    if size == 0 { return log }
    log.add_line(without_ending(input.buffered()[..size]))
    input.skip(size)
  }
}
