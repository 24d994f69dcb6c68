// The lines of a rig's log.
import vectors
import extra/space
import ./comments
import ./geometry { Orientation }

// A quaternion that's cut to two decimals has a length within this much of 1. One that's further
// off is damaged, and normalizing it would hide that.
const length_tolerance = 0.02

// Keeps the error in working out a length from pushing one that's right at the tolerance over it.
const rounding_allowance = 1e-12

pub type QuaternionOrder = wxyz | xyzw

// Euler angles turn about the die's axes, which move with it, or about the rig's, which don't.
pub type Axes = moving | fixed
pub type AngleUnit = degrees | radians

pub type Format =
  | quaternion(QuaternionOrder)
  | euler(order: space.EulerOrder, axes: Axes, unit: AngleUnit)

// Why a line is malformed. Fields are counted from 1.
pub type Problem =
  | wrong_field_count(expected: Int, found: Int)
  | not_a_number(field: Int)
  | not_unit_length

Problem is Shown {
  fn text(self) -> Text {
    match self {
      :wrong_field_count(expected, found) => "expected {expected} fields, but found {found}"
      :not_a_number(field) => "field {field} isn't a finite number"
      :not_unit_length => "the quaternion's length isn't within {length_tolerance} of 1"
    }
  }
}

// A blank line that has a tab is malformed.
pub type Entry = roll(Orientation) | malformed(Problem) | blank_or_comment

// Splits a line at its commas, or at whitespace if it has none. An empty field is kept, so that a
// missing value can't shift the ones after it.
fn split_fields(line: [u8]) -> List<[u8]> {
  claim result == fields_of(line)

  if line.has(',') { line.split(',').map(field => field.trim()) } else { line.words().list() }
}

// In a tab-separated log, a reading that the rig missed leaves only whitespace.
fn is_empty_row(line: [u8]) -> Bool { line.has('\t') and line.words().first() is none }

fn parse_numbers(line: [u8], count: Size) -> List<F64> {
  claim succeeds == has_numbers(line, count)
  claim if succeeds {
    result.size == count
      and every index, number in result { identical(number, number_at(line, index)) }
  }

  fields = split_fields(line)
  if fields.size != count { fail Problem.wrong_field_count(count, fields.size) }

  var numbers = List<F64>()
  for index, field in fields {
    numbers.push(field.to_float() else fail Problem.not_a_number(index + 1))
  }

  numbers
}

fn parse_quaternion(line: [u8], order: QuaternionOrder) -> Orientation {
  numbers = parse_numbers(line, 4)
  logged = match order {
    :wxyz => vectors.vec4(numbers[1], numbers[2], numbers[3], numbers[0])
    :xyzw => vectors.vec4(numbers[0], numbers[1], numbers[2], numbers[3])
  }

  length = logged.length()
  margin = length_tolerance + rounding_allowance
  if not (1.0 - margin <= length <= 1.0 + margin) { fail Problem.not_unit_length }

  unit = logged / length
  Orientation { parts: [unit.x, unit.y, unit.z, unit.w] }
}

// Takes off whole turns too, since extra/space gives NaN for a huge angle.
fn to_radians(angle: F64, unit: AngleUnit) -> F64 {
  match unit {
    :degrees => angle.floor_mod(360.0).to_radians()
    :radians => angle.sin_full_range().atan2(angle.cos_full_range())
  }
}

fn parse_euler(line: [u8], order: space.EulerOrder, axes: Axes, unit: AngleUnit) -> Orientation {
  angles = parse_numbers(line, 3).map(angle => to_radians(angle, unit))
  match axes {
    :moving => space.Quat.from_euler(order, angles[0], angles[1], angles[2])

    // Turns about fixed axes are the same turns about moving axes, in the opposite order.
    :fixed => space.Quat.from_euler(reversed(order), angles[2], angles[1], angles[0])
  }
}

table reversed(order: space.EulerOrder) -> space.EulerOrder {
  :xyz                                         => :zyx
  :xzy                                         => :yzx
  :yxz                                         => :zxy
  :yzx                                         => :xzy
  :zxy                                         => :yxz
  :zyx                                         => :xyz
  :xyx or :xzx or :yxy or :yzy or :zxz or :zyz => order
}

// These are the claims' own account of a line, so keep them apart from the parser's helpers.
spec fn fields_of(line: [u8]) -> List<List<u8>> {
  if line.has(',') { line.parts(',').map(part => part.trim()) } else { line.word_list() }
}

spec fn field_count_of(format: Format) -> Int {
  if format is :quaternion(_) { 4 } else { 3 }
}

// A proof's lists have no size limit, and `to_float` only takes those that a program can hold.
spec fn number_in(field: [u8]) -> F64? {
  if field.size <= Size.max_items() { field.to_float() } else { none }
}

// Whether the line is exactly this many finite numbers.
spec fn has_numbers(line: [u8], count: Int) -> Bool {
  fields_of(line).size == count and every field in fields_of(line) { number_in(field) is not none }
}

spec fn number_at(line: [u8], index: Int) -> F64 {
  require 0 <= index < fields_of(line).size

  number_in(fields_of(line)[index]) else 0.0
}

spec fn length_of(line: [u8]) -> F64 {
  require has_numbers(line, 4)

  (a, b, c, d) = (number_at(line, 0), number_at(line, 1), number_at(line, 2), number_at(line, 3))
  (a * a + b * b + c * c + d * d).sqrt()
}

pub fn parse_line(line: [u8], format: Format) -> Entry {
  // Comments are passed over, and so are blank lines with no tab. Nothing else is.
  spec is_blank = line.word_list().is_empty()
  claim (result is :blank_or_comment)
    == if is_blank { not line.has('\t') } else { comments.is_blank_or_comment(line) }

  // A malformed line never becomes a roll.
  claim if result is :roll(_) { has_numbers(line, field_count_of(format)) }
  claim if result is :roll(_) and format is :quaternion(_) {
    0.97999999999 <= length_of(line) <= 1.02000000001
  }

  // A line is only malformed for a fault that it really has, so a sound one is always a roll.
  claim if result is :malformed(:wrong_field_count(expected, found)) {
    expected == field_count_of(format) and found == fields_of(line).size and found != expected
  }

  claim if result is :malformed(:not_a_number(field)) {
    1 <= field <= fields_of(line).size and number_in(fields_of(line)[field - 1]) is none
  }

  claim if result is :malformed(:not_unit_length) {
    format is :quaternion(_) and has_numbers(line, 4) and not (0.98 <= length_of(line) <= 1.02)
  }

  if comments.is_blank_or_comment(line) and not is_empty_row(line) { return :blank_or_comment }
  orientation = match format {
    :quaternion(order) => parse_quaternion(line, order)
    :euler(order, axes, unit) => parse_euler(line, order, axes, unit)
  } catch problem {
    return :malformed(problem)
  }

  :roll(orientation)
}
