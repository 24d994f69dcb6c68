// The guess at whether a log's first row is column titles, and how that row is shown.
import unicode
import ./rig_log { Naming, fields_of, has_numbers }

const max_roll_fields = 5  // A name and a quaternion.
const max_shown_chars = 60

// Whether the field is a number, or what a rig or a spreadsheet writes in place of one.
fn is_reading(field: [u8]) -> Bool {
  unsigned = field.strip_prefix("-") else field.strip_prefix("+") else field
  field.to_float() is not none
    or unsigned.equals_no_case_ascii("nan")
    or unsigned.equals_no_case_ascii("inf")
    or unsigned.equals_no_case_ascii("#N/A")
}

// Whether a filled row is column titles, and not a roll or what's left of one. Titles may be worded
// in any way, except that a number has to follow a word, as in `Angle 1`.
pub fn is_titles(row: [u8], naming: Naming) -> Bool {
  // A row that has a roll's numbers is never taken for titles.
  claim if has_numbers(row, naming, 3) or has_numbers(row, naming, 4) { not result }

  // A single row of nothing but words always is.
  claim if not row.trim().has('\r') and not fields_of(row).is_empty() {
    result or any field in fields_of(row) { field.is_empty() or is_reading(field) }
  }

  // A log with only carriage returns for line endings arrives as one row.
  if row.trim().has('\r') { return false }

  // A die's name may be a word too, so it's left out of a row that could be a name and readings.
  fields = rig_log.split_fields(row)
  start = if 1 < fields.size <= max_roll_fields { naming.name_fields } else { 0 }
  var has_word = false, follows_word = false
  for at in start..fields.size {
    if is_reading(fields[at]) {
      if not follows_word { return false }
      follows_word = false
    } else if not fields[at].is_empty() {
      has_word = true
      follows_word = true
    }
  }

  has_word
}

// Turns each control character into a space, and each byte that isn't UTF-8 into a question mark.
fn printable(row: [u8]) -> Text {
  var text = "", at = 0
  while at < row.size {
    (char, size) = row.decode_char(at) else ('?', 1)
    text.push_char(if unicode.category(char) == :control { ' ' } else { char })
    at += size
  }

  text
}

// The start of the row, as one line that's safe to print.
pub fn excerpt(row: [u8]) -> Text {
  whole = printable(row)
  trimmed = unicode.trim_where(whole, char => char is ' ' | '\u{feff}')
  start = trimmed.first_chars(max_shown_chars)
  if start.size < trimmed.size { "{start}..." } else { start }
}
