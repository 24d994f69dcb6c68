import ./geometry { Vector }

const wxyz = Format.quaternion(:wxyz)
const zyx = Format.euler(:zyx, :moving, :degrees)
const probe: Vector = vectors.vec3(1.0, 2.0, 3.0)

fn unnamed(format: Format) -> Layout { Layout { format, naming: :unnamed, has_header: false } }
fn named(format: Format) -> Layout { Layout { format, naming: :named, has_header: false } }

// Whether the line is a roll that takes the probe to `expected`.
fn moves_probe_to(line: Str, format: Format, expected: Vector) -> Bool {
  :roll(orientation, none) = parse_line(line, unnamed(format)) else return false
  (orientation.rotate(probe) - expected).length() < 1e-12
}

// A counterclockwise turn about one of the rig's axes, as a textbook gives it.
fn turn(v: Vector, axis: u8, degrees: F64) -> Vector {
  cos = degrees.to_radians().cos()
  sin = degrees.to_radians().sin()
  match axis {
    'x' => vectors.vec3(v.x, cos * v.y - sin * v.z, sin * v.y + cos * v.z)
    'y' => vectors.vec3(cos * v.x + sin * v.z, v.y, cos * v.z - sin * v.x)
    else => vectors.vec3(cos * v.x - sin * v.y, sin * v.x + cos * v.y, v.z)
  }
}

test "a quaternion is read in the named order, and normalized" {
  line = each("0.71 0.71 0 0", "-.7,-.7, 0 ,0", "\t7.071e-1  +0.7071 0 -0 ")
  expect moves_probe_to(line, wxyz, vectors.vec3(1.0, -3.0, 2.0))
  expect moves_probe_to(line, :quaternion(:xyzw), vectors.vec3(2.0, 1.0, -3.0))
}

test "Euler angles are three turns in the named order" (first: i16, second: i16, third: i16) {
  order = each(space.EulerOrder.all)
  (a, b, c) = (F64(first) / 64.0, F64(second) / 64.0, F64(third) / 64.0)
  unit = each(AngleUnit.all)
  line = match unit {
    :degrees => "{a} {b} {c}"
    :radians => "{a.to_radians()} {b.to_radians()} {c.to_radians()}"
  }

  axes = order.name
  about_fixed = turn(turn(turn(probe, axes[0], a), axes[1], b), axes[2], c)
  about_moving = turn(turn(turn(probe, axes[2], c), axes[1], b), axes[0], a)
  expect moves_probe_to(line, :euler(order, :fixed, unit), about_fixed)
  expect moves_probe_to(line, :euler(order, :moving, unit), about_moving)
}

test "whole turns make no difference" {
  expect moves_probe_to("360000000000090 0 -720", zyx, vectors.vec3(-2.0, 1.0, 3.0))
}

test "any finite angles give a rotation" {
  angle = each("1.7e308", "-1e300", "1e17", "5e-324")
  format = Format.euler(:zyx, :moving, each(AngleUnit.all))
  expect parse_line("{angle} {angle} {angle}", unnamed(format)) is :roll(orientation, none)
    and orientation.rotate(probe).length().is_near(probe.length(), 1e-12)
}

test "a quaternion's length has to be near 1" {
  expect parse_line(each("0.98 0 0 0", "0 0 0 1.02"), unnamed(wxyz)) is :roll(_, none)
  expect parse_line(each("0.979 0 0 0", "0 0 0 1.021", "0 0 0 0", "1e300 0 0 0"), unnamed(wxyz))
    == :malformed(:not_unit_length)
  expect parse_line(each("0.9799999999 0 0 0", "0 0 0 1.0200000001"), unnamed(wxyz))
    == :malformed(:not_unit_length)
}

test "a length of exactly 0.98 or 1.02 is accepted, however it's made up" {
  format = Format.quaternion(each(QuaternionOrder.all))
  length = each(98, 102)  // This and the parts are in hundredths.
  for w in 0..=length {
    for x in 0..=w {
      for y in 0..=x {
        z_squared = length * length - w * w - x * x - y * y
        if z_squared < 0 or z_squared.isqrt().pow(2) != z_squared { continue }
        line = "{w}e-2 {x}e-2 {y}e-2 {z_squared.isqrt()}e-2"
        expect parse_line(line, unnamed(format)) is :roll(_, none)
      }
    }
  }
}

// The claims take `to_float` at its word, so this tries what it counts as a number.
test "a stray byte anywhere in a roll makes it malformed" {
  (line, format) = each(("0.5, -.5, 5e-1, +0.50", wxyz), ("10 -2.5 3e1", zyx))
  expect parse_line(line, unnamed(format)) is :roll(_, none)
  for code in 0..256 {
    stray = u8(code)
    if "0123456789+-.eE,".bytes.has(stray) or stray.is_space() { continue }
    for at in 0..=line.size {
      damaged = concat([line.bytes[..at], [stray], line.bytes[at..]])
      expect parse_line(damaged, unnamed(format)) is :malformed(_)
    }
  }
}

test "a field of a number's characters isn't always a number" {
  field = each("-", ".", "e5", "1e", "1e+", "--1", "1-", "1.2.3", "1e2e3", "1e2.5", "1 2")
  expect parse_line("0, {field}, 0", unnamed(zyx)) == :malformed(:not_a_number(2))
}

test "a line of whitespace is malformed exactly when it has a tab" {
  (format, field_count) = each((zyx, 3), (wxyz, 4))
  var line = ""
  for _ in 0..3 { line.add(each("", " ", "\t", "\r", "\u{c}")) }
  if line.has('\t') {
    expect parse_line(line, unnamed(format)) == :malformed(:wrong_field_count(field_count, 0))
  } else {
    expect parse_line(line, unnamed(format)) == :passed_over
  }

  expect parse_line("{line}# paused{line}", unnamed(format)) == :passed_over
}

test "a name doesn't change what the numbers mean" {
  (numbers, format) = each(
    ("0.1 0.3 0.9 -0.3", Format.quaternion(each(QuaternionOrder.all))),
    ("10 -2.5 3e1", Format.euler(:xzy, each(Axes.all), each(AngleUnit.all))),
  )
  name = each("M2", "07", "-1", "nan", "mould-3_b")
  :roll(alone, none) = parse_line(numbers, unnamed(format)) else panic("it's a roll")
  line = "{name} {numbers}".replace(" ", each(" ", "\t", " , "))
  expect parse_line(line, named(format)) == :roll(alone, name)
}

test "a name has up to 32 characters" {
  expect parse_line("{"x".repeat(32)} 0 0 0", named(zyx)) is :roll(_, _)
  expect parse_line("{"x".repeat(33)} 0 0 0", named(zyx)) == :malformed(:not_a_name)
}

test "a name has only ASCII letters, digits, dashes and underscores" {
  allowed = "abcdefghijklmnopqrstuvwxyzABCDEFGHIJKLMNOPQRSTUVWXYZ0123456789-_"
  for code in 0..256 {
    entry = parse_line(concat(["a", [u8(code)], "b,0,0,0"]), named(zyx))
    expect (entry is :roll(_, _)) == allowed.bytes.has(u8(code))
  }
}

test kind_of {
  ""             => :unused
  " \r"          => :unused
  "\t# batch 7"  => :unused
  " \t "         => :empty_cells
  "\t\0"         => :zeroed
  "# batch\0"    => :zeroed
  "yaw,pi\0"     => :zeroed
  "0 0 0"        => :filled
  ",,"           => :filled
  "# rig\r0 0 0" => :filled
}

test parse_line {
  "", unnamed(wxyz)                        => :passed_over
  "# batch 7", unnamed(zyx)                => :passed_over
  "# batch\0", unnamed(zyx)                => :malformed(:zero_byte)
  "\t\0", unnamed(zyx)                     => :malformed(:zero_byte)
  "A\0 0 0 0", named(zyx)                  => :malformed(:zero_byte)
  "1 0 0", unnamed(wxyz)                   => :malformed(:wrong_field_count(4, 3))
  "1 0 0 0", unnamed(zyx)                  => :malformed(:wrong_field_count(3, 4))
  "1,0,0,0,", unnamed(wxyz)                => :malformed(:wrong_field_count(4, 5))
  "1,,0,0", unnamed(wxyz)                  => :malformed(:not_a_number(2))
  "w,x,y,z", unnamed(wxyz)                 => :malformed(:not_a_number(1))
  "#N/A,#N/A,#N/A", unnamed(zyx)           => :malformed(:not_a_number(1))
  "0,5 0,5", unnamed(zyx)                  => :malformed(:not_a_number(2))
  "0 0 nan", unnamed(zyx)                  => :malformed(:not_a_number(3))
  "0 0 0\r0 0 0\r", unnamed(zyx)           => :malformed(:wrong_field_count(3, 6))
  "0 inf 0", unnamed(zyx)                  => :malformed(:not_a_number(2))
  "1e999 0 0", unnamed(zyx)                => :malformed(:not_a_number(1))
  [0xff, ' ', '0', ' ', '0'], unnamed(zyx) => :malformed(:not_a_number(1))
  "# 12 0 0 0", named(zyx)                 => :passed_over
  "\t\t\t", named(zyx)                     => :malformed(:wrong_field_count(4, 0))
  "0 0 0", named(zyx)                      => :malformed(:wrong_field_count(4, 3))
  "1 0 0 0", named(wxyz)                   => :malformed(:wrong_field_count(5, 4))
  "A.1 0 nan", named(zyx)                  => :malformed(:wrong_field_count(4, 3))
  "A.1 0 0 nan", named(zyx)                => :malformed(:not_a_name)
  "A.1 2 0 0 0", named(wxyz)               => :malformed(:not_a_name)
  "#12 0 0 0", named(zyx)                  => :malformed(:not_a_name)
  ",0,0,0", named(zyx)                     => :malformed(:not_a_name)
  "left one,0,0,0", named(zyx)             => :malformed(:not_a_name)
  "é 0 0 0", named(zyx)                    => :malformed(:not_a_name)
  "die,yaw,pitch,roll", named(zyx)         => :malformed(:not_a_number(2))
  "B 0 0 nan", named(zyx)                  => :malformed(:not_a_number(4))
  "A 2 0 0 0", named(wxyz)                 => :malformed(:not_unit_length)
}
