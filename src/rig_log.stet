// The lines of a rig's log.
import vectors
import extra/space
import ./comments
import ./geometry { Orientation }

// A quaternion that's cut to two decimals has a length within this much of 1. One that's further
// off is damaged, and normalizing it would hide that.
const length_tolerance = 0.02

// Keeps the error in working out a length from pushing one that's right at the tolerance over it.
const rounding_allowance = 1e-12

pub type QuaternionOrder = wxyz | xyzw

// Euler angles turn about the die's axes, which move with it, or about the rig's, which don't.
pub type Axes = moving | fixed
pub type AngleUnit = degrees | radians

pub type Format =
  | quaternion(QuaternionOrder)
  | euler(order: space.EulerOrder, axes: Axes, unit: AngleUnit)

// Why a line is malformed. Fields are counted from 1.
pub type Problem =
  | wrong_field_count(expected: Int, found: Int)
  | not_a_number(field: Int)
  | not_unit_length

Problem is Shown {
  fn text(self) -> Text {
    match self {
      :wrong_field_count(expected, found) => "expected {expected} fields, but found {found}"
      :not_a_number(field) => "field {field} isn't a finite number"
      :not_unit_length => "the quaternion's length isn't within {length_tolerance} of 1"
    }
  }
}

pub type Entry = roll(Orientation) | malformed(Problem) | blank_or_comment

// Splits a line at its commas, or at whitespace if it has none. An empty field is kept, so that a
// missing value can't shift the ones after it.
fn split_fields(line: [u8]) -> List<[u8]> {
  if line.has(',') { line.split(',').map(field => field.trim()) } else { line.words().list() }
}

fn parse_numbers(line: [u8], count: Size) -> List<F64> {
  fields = split_fields(line)
  if fields.size != count { fail Problem.wrong_field_count(count, fields.size) }

  var numbers = List<F64>()
  for index, field in fields {
    numbers.push(field.to_float() else fail Problem.not_a_number(index + 1))
  }

  numbers
}

fn parse_quaternion(line: [u8], order: QuaternionOrder) -> Orientation {
  numbers = parse_numbers(line, 4)
  logged = match order {
    :wxyz => vectors.vec4(numbers[1], numbers[2], numbers[3], numbers[0])
    :xyzw => vectors.vec4(numbers[0], numbers[1], numbers[2], numbers[3])
  }

  length = logged.length()
  margin = length_tolerance + rounding_allowance
  if not (1.0 - margin <= length <= 1.0 + margin) { fail Problem.not_unit_length }

  unit = logged / length
  Orientation { parts: [unit.x, unit.y, unit.z, unit.w] }
}

// Takes off whole turns too, since extra/space gives NaN for a huge angle.
fn to_radians(angle: F64, unit: AngleUnit) -> F64 {
  match unit {
    :degrees => angle.floor_mod(360.0).to_radians()
    :radians => angle.sin_full_range().atan2(angle.cos_full_range())
  }
}

fn parse_euler(line: [u8], order: space.EulerOrder, axes: Axes, unit: AngleUnit) -> Orientation {
  angles = parse_numbers(line, 3).map(angle => to_radians(angle, unit))
  match axes {
    :moving => space.Quat.from_euler(order, angles[0], angles[1], angles[2])

    // Turns about fixed axes are the same turns about moving axes, in the opposite order.
    :fixed => space.Quat.from_euler(reversed(order), angles[2], angles[1], angles[0])
  }
}

table reversed(order: space.EulerOrder) -> space.EulerOrder {
  :xyz                                         => :zyx
  :xzy                                         => :yzx
  :yxz                                         => :zxy
  :yzx                                         => :xzy
  :zxy                                         => :yxz
  :zyx                                         => :xyz
  :xyx or :xzx or :yxy or :yzy or :zxz or :zyz => order
}

pub fn parse_line(line: [u8], format: Format) -> Entry {
  // Nothing else is passed over.
  claim (result is :blank_or_comment) == comments.is_blank_or_comment(line)

  if comments.is_blank_or_comment(line) { return :blank_or_comment }
  orientation = match format {
    :quaternion(order) => parse_quaternion(line, order)
    :euler(order, axes, unit) => parse_euler(line, order, axes, unit)
  } catch problem {
    return :malformed(problem)
  }

  :roll(orientation)
}
