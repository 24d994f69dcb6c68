// The lines of a rig's log.
import vectors
import extra/space
import ./comments
import ./geometry { Orientation }

// A quaternion that's cut to two decimals has a length within this much of 1. One that's further
// off is damaged, and normalizing it would hide that.
const length_tolerance = 0.02

// Keeps the error in working out a length from pushing one that's right at the tolerance over it.
const rounding_allowance = 1e-12

const max_name_size = 32

pub type QuaternionOrder = wxyz | xyzw

// Euler angles turn about the die's axes, which move with it, or about the rig's, which don't.
pub type Axes = moving | fixed
pub type AngleUnit = degrees | radians

pub type Format =
  | quaternion(QuaternionOrder)
  | euler(order: space.EulerOrder, axes: Axes, unit: AngleUnit)

// In a named log, a roll's first field is the name of its die. `name_fields` is how many fields
// come before the numbers.
pub table Naming | name_fields: Size {
  unnamed        | 0
  named          | 1
}

// How a log is written. If it has a header, its first row is meant to be column titles.
pub data Layout { format: Format, naming: Naming, has_header: Bool }

// Why a line is malformed. Fields are counted from 1.
pub type Problem =
  | zero_byte
  | wrong_field_count(expected: Int, found: Int)
  | not_a_name
  | not_a_number(field: Int)
  | not_unit_length

Problem is Shown {
  fn text(self) -> Text {
    match self {
      :zero_byte => "has a zero byte"
      :wrong_field_count(expected, found) => "expected {expected} fields, but found {found}"
      :not_a_name => "field 1 isn't a die's name"
      :not_a_number(field) => "field {field} isn't a finite number"
      :not_unit_length => "the quaternion's length isn't within {length_tolerance} of 1"
    }
  }
}

// What a line means to the audit. Column titles are passed over, as a comment is.
pub type Entry = roll(orientation: Orientation, die_name: Text?) | malformed(Problem) | passed_over

// What a line looks like, before its fields are read. With --header, the first row is where the
// titles should be.
pub table LineKind | is_row: Bool {
  unused           | false  // A comment, or a blank line with no tab.
  empty_cells      | false  // A blank line with a tab.
  zeroed           | true   // Any line with a zero byte.
  filled           | true
}

// This is inline, since it runs for every line and is most of the work on a comment.
pub inline fn kind_of(line: [u8]) -> LineKind {
  // A crash that zeroes line endings joins rolls onto the line before them, even if it's a comment.
  if line.has(0) { return :zeroed }
  if not comments.is_blank_or_comment(line) { return :filled }

  // In a tab-separated log, a reading that the rig missed leaves only whitespace.
  if line.has('\t') and line.words().first() is none { :empty_cells } else { :unused }
}

// Splits a line at its commas, or at whitespace if it has none. An empty field is kept, so that a
// missing value can't shift the ones after it.
pub fn split_fields(line: [u8]) -> List<[u8]> {
  claim result == fields_of(line)

  if line.has(',') { line.split(',').map(field => field.trim()) } else { line.words().list() }
}

fn parse_name(field: [u8]) -> Text {
  claim succeeds == is_name(field)
  claim if succeeds { result == field }

  name = field.utf8() else fail Problem.not_a_name
  is_plain = field.all(byte => byte.is_letter() or byte.is_digit() or byte is '-' | '_')
  if not (is_plain and 1 <= name.size <= max_name_size) { fail Problem.not_a_name }
  name
}

// Returns a line's name, if the log has them, and its numbers.
fn parse_fields(line: [u8], naming: Naming, count: Size) -> (Text?, List<F64>) {
  claim never fails Problem.zero_byte
  claim succeeds == (has_numbers(line, naming, count) and has_name(line, naming))
  claim if succeeds {
    result.1.size == count
      and every index, number in result.1 { identical(number, number_at(line, naming, index)) }
  }

  fields = split_fields(line)
  expected = naming.name_fields + count
  if fields.size != expected { fail Problem.wrong_field_count(expected, fields.size) }
  die_name: Text? = if naming == :named { parse_name(fields[0]) } else { none }

  var numbers = List<F64>()
  for index in naming.name_fields..fields.size {
    numbers.push(fields[index].to_float() else fail Problem.not_a_number(index + 1))
  }

  (die_name, numbers)
}

fn parse_quaternion(line: [u8], naming: Naming, order: QuaternionOrder) -> Entry {
  (die_name, numbers) = parse_fields(line, naming, 4)
  logged = match order {
    :wxyz => vectors.vec4(numbers[1], numbers[2], numbers[3], numbers[0])
    :xyzw => vectors.vec4(numbers[0], numbers[1], numbers[2], numbers[3])
  }

  length = logged.length()
  margin = length_tolerance + rounding_allowance
  if not (1.0 - margin <= length <= 1.0 + margin) { fail Problem.not_unit_length }

  unit = logged / length
  :roll(Orientation { parts: [unit.x, unit.y, unit.z, unit.w] }, die_name)
}

// Takes off whole turns too, since extra/space gives NaN for a huge angle.
fn to_radians(angle: F64, unit: AngleUnit) -> F64 {
  match unit {
    :degrees => angle.floor_mod(360.0).to_radians()
    :radians => angle.sin_full_range().atan2(angle.cos_full_range())
  }
}

fn parse_euler(
  line: [u8],
  naming: Naming,
  order: space.EulerOrder,
  axes: Axes,
  unit: AngleUnit,
) -> Entry {
  (die_name, numbers) = parse_fields(line, naming, 3)
  angles = numbers.map(angle => to_radians(angle, unit))
  orientation = match axes {
    :moving => space.Quat.from_euler(order, angles[0], angles[1], angles[2])

    // Turns about fixed axes are the same turns about moving axes, in the opposite order.
    :fixed => space.Quat.from_euler(reversed(order), angles[2], angles[1], angles[0])
  }

  :roll(orientation, die_name)
}

table reversed(order: space.EulerOrder) -> space.EulerOrder {
  :xyz                                         => :zyx
  :xzy                                         => :yzx
  :yxz                                         => :zxy
  :yzx                                         => :xzy
  :zxy                                         => :yxz
  :zyx                                         => :xyz
  :xyx or :xzx or :yxy or :yzy or :zxz or :zyz => order
}

fn parse_roll(line: [u8], layout: Layout) -> Entry {
  match layout.format {
    :quaternion(order) => parse_quaternion(line, layout.naming, order)
    :euler(order, axes, unit) => parse_euler(line, layout.naming, order, axes, unit)
  }
}

// These are the claims' own account of a line, so keep them apart from the parser's helpers.
pub spec fn fields_of(line: [u8]) -> List<List<u8>> {
  if line.has(',') { line.parts(',').map(part => part.trim()) } else { line.word_list() }
}

spec fn number_count_of(format: Format) -> Int {
  if format is :quaternion(_) { 4 } else { 3 }
}

spec fn first_number_of(naming: Naming) -> Int {
  if naming == :named { 1 } else { 0 }
}

spec fn is_name(field: [u8]) -> Bool {
  1 <= field.size <= 32
    and every byte in field { byte is 'a'..='z' | 'A'..='Z' | '0'..='9' | '-' | '_' }
}

// Whether the line starts with a name, if it has to.
spec fn has_name(line: [u8], naming: Naming) -> Bool {
  naming == :unnamed or (fields_of(line).size > 0 and is_name(fields_of(line)[0]))
}

// A proof's lists have no size limit, and `to_float` only takes those that a program can hold.
spec fn number_in(field: [u8]) -> F64? {
  if field.size <= Size.max_items() { field.to_float() } else { none }
}

// Whether the line is exactly this many finite numbers, after any name.
pub spec fn has_numbers(line: [u8], naming: Naming, count: Int) -> Bool {
  fields_of(line).size == first_number_of(naming) + count and every at, field in fields_of(line) {
    at < first_number_of(naming) or number_in(field) is not none
  }
}

spec fn number_at(line: [u8], naming: Naming, index: Int) -> F64 {
  require 0 <= index < fields_of(line).size - first_number_of(naming)

  number_in(fields_of(line)[first_number_of(naming) + index]) else 0.0
}

spec fn length_of(line: [u8], naming: Naming) -> F64 {
  require has_numbers(line, naming, 4)

  (a, b) = (number_at(line, naming, 0), number_at(line, naming, 1))
  (c, d) = (number_at(line, naming, 2), number_at(line, naming, 3))
  (a * a + b * b + c * c + d * d).sqrt()
}

pub fn parse_line(line: [u8], layout: Layout) -> Entry {
  spec format = layout.format
  spec naming = layout.naming

  // A zero byte is reported, whatever else the line is.
  claim (result is :malformed(:zero_byte)) == line.has(0)

  // Other comments are passed over, and so are blank lines with no tab. Nothing else is.
  spec is_blank = line.word_list().is_empty()
  spec looks_unused = if is_blank { not line.has('\t') } else { comments.is_blank_or_comment(line) }
  claim (result is :passed_over) == (looks_unused and not line.has(0))

  // A malformed line never becomes a roll.
  claim if result is :roll(_, _) {
    has_name(line, naming) and has_numbers(line, naming, number_count_of(format))
  }

  claim if result is :roll(_, _) and format is :quaternion(_) {
    0.97999999999 <= length_of(line, naming) <= 1.02000000001
  }

  // A roll has a name exactly when the log does, and it's the line's first field.
  claim if result is :roll(_, die_name) {
    if die_name is some(name) {
      naming == :named and name == fields_of(line)[0]
    } else {
      naming == :unnamed
    }
  }

  // A line is only malformed for a fault that it really has, so a sound one is always a roll. The
  // count is checked first, then the name, then the numbers.
  spec field_count = first_number_of(naming) + number_count_of(format)
  claim if result is :malformed(:wrong_field_count(expected, found)) {
    expected == field_count and found == fields_of(line).size and found != expected
  }

  claim if result is :malformed(:not_a_name) {
    fields_of(line).size == field_count and not has_name(line, naming)
  }

  claim if result is :malformed(:not_a_number(field)) {
    fields_of(line).size == field_count
      and has_name(line, naming)
      and first_number_of(naming) < field <= field_count
      and number_in(fields_of(line)[field - 1]) is none
  }

  claim if result is :malformed(:not_unit_length) {
    format is :quaternion(_)
      and has_name(line, naming)
      and has_numbers(line, naming, 4)
      and not (0.98 <= length_of(line, naming) <= 1.02)
  }

  match kind_of(line) {
    :unused => :passed_over
    :zeroed => :malformed(:zero_byte)
    :filled | :empty_cells => parse_roll(line, layout) catch problem { :malformed(problem) }
  }
}
