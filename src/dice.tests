import extra/space
import ./samples { Shape }

const three_faces = "read down\nface 1 1 1 1\nface 2 1 -1 -1\nface 3 -1 1 -1\n"

fn definition_of(directions: [Vector]) -> Text {
  "read up\n" + directions.map(v => "face 1 {v.x} {v.y} {v.z}\n").join("")
}

fn ring_of_faces(count: Size) -> Text {
  angles = List.filled_by(count, index => (360.0 * F64(index) / F64(count)).to_radians())
  definition_of(angles.map(angle => vectors.vec3(angle.cos(), 0.0, angle.sin())))
}

test "a definition gives the reading, and each face's number and unit direction" {
  die = parse(
    "# A long die\r\n\r\nface -1 0 0 2\r\nface 0 0 .5 0\r\n face 0 0 0 -1e9\r\nface 70 0 -1 0\r\nread up"
  )
  expect die.reading == :up
  expect die.faces == [
    Face { number: -1, direction: vectors.vec3(0.0, 0.0, 1.0) },
    Face { number: 0, direction: vectors.vec3(0.0, 1.0, 0.0) },
    Face { number: 0, direction: vectors.vec3(0.0, 0.0, -1.0) },
    Face { number: 70, direction: vectors.vec3(0.0, -1.0, 0.0) },
  ]
  expect parse(three_faces + "face 4 -1 -1 1").reading == :down
}

test "a die has from 4 to 20 faces" {
  count = each(4..21)
  expect parse(ring_of_faces(count)).faces.size == count
  expect parse(ring_of_faces(3)) fails :too_few_faces
  expect parse(ring_of_faces(21)) fails :too_many_faces(22)
}

test "a mistake is refused with its line number" {
  expect parse(three_faces + each("side 4 0 0 1", "read", "#4")) fails :unknown_line(5)
  expect parse("read sideways") fails :unknown_line(1)
  expect parse(three_faces + "read down") fails :repeated_reading(5)
  expect parse(three_faces + "face 4 0 0 0") fails :no_direction(5)
  expect parse(three_faces + "\nface 4 0.3 0.3 0.3") fails :repeated_direction(6)
  expect parse("face 1 0 0 1") fails :no_reading
  expect parse(three_faces.replace("read down", "") + "face 4 0 0 1") fails :no_reading
}

test "a face needs a whole number and three finite ones" {
  line = each("face", "face 4 0 0", "face 4 0 0 1 1", "face 4.5 0 0 1", "face 4 0 nan 1")
  expect parse(three_faces + line) fails :bad_face(5)
}

fn message(mistake: DefinitionError) -> Text { "{mistake}" }

test message {
  :unknown_line(3)       => "line 3: expected 'read up', 'read down' or 'face NUMBER X Y Z'"
  :bad_face(4)           => "line 4: a face needs a whole number, and three numbers for its direction"
  :no_direction(5)       => "line 5: a face's direction can't be 0 0 0"
  :repeated_direction(6) => "line 6: an earlier face points the same way"
  :repeated_reading(7)   => "line 7: there's already a 'read' line"
  :too_many_faces(22)    => "line 22: a die has at most 20 faces"
  :too_few_faces         => "a die has at least 4 faces"
  :no_reading            => "expected a line that says 'read up' or 'read down'"
}

test "a face points the way that it's written, at any length" (x: i8, y: i8, z: i8) {
  power = each(-300, 0, 300)
  definition = "face 9 {x}e{power} {y}e{power} {z}e{power}\n"
    + "face 10 {-Int(x)} {-Int(y)} {-Int(z)}\n"  // This balances it.
    + Shape.d8.definition()
  written = vectors.vec3(F64(x), F64(y), F64(z))
  if written.length() == 0.0 {
    expect parse(definition) fails :no_direction(1)
  } else if Int(x).abs() == Int(y).abs() == Int(z).abs() {
    expect parse(definition) fails :repeated_direction(_)  // It's one of the d8's.
  } else {
    expect (parse(definition).faces[0].direction - written / written.length()).length() < 1e-14
  }
}

test "the supplied dice have their shapes" {
  shape = each(Shape.all)
  faces = shape.die().faces
  expect Set.of(faces.map(face => face.number)).size == shape.face_count == faces.size
  lowest = if shape == :d10 { 0 } else { 1 }
  expect faces.all(face => lowest <= face.number < lowest + shape.face_count)
  for face in faces {
    angles = faces.map(other => space.angle_between(face.direction, other.direction)).sorted()
    expect angles[1].to_degrees().is_near(shape.neighbor_degrees, 1e-8)
  }
}

test "a supplied die is refused if any one face is left out or reversed" {
  shape = each(Shape.all)
  directions = shape.die().faces.map(face => face.direction)
  for index, direction in directions {
    others = directions[..index] + directions[index + 1..]

    // Any other mistake is named before the balance is. Only a d4 has no opposite faces.
    if shape == :d4 {
      expect parse(definition_of(others)) fails :too_few_faces
      expect parse(definition_of(others + [-direction])) fails :unbalanced
    } else {
      expect parse(definition_of(others)) fails :unbalanced
      expect parse(definition_of(others + [-direction])) fails :repeated_direction(_)
    }
  }
}

// Turning one face of a balanced die by an angle leaves a sum of 2 sin(angle / 2), which is 0.5 at
// 28.955024372 degrees.
test "a face may be off by up to 28.955 degrees, in any direction" (face: u8, heading: i16) {
  var directions = each(Shape.all).die().faces.map(each_face => each_face.direction)
  degrees = each(0.0, 28.955024, 28.955025, 100.0)
  index = Int(face) % directions.size
  outward = directions[index]
  across = outward.unit_perpendicular() else panic("it has a length of 1")
  sideways = across * F64(heading).cos() + outward.cross(across) * F64(heading).sin()
  turned = outward * degrees.to_radians().cos() + sideways * degrees.to_radians().sin()
  directions[index] = turned * each(0.001, 1.0, 1000.0)
  if degrees <= 28.955024 {
    expect parse(definition_of(directions)).faces.size == directions.size
  } else {
    expect parse(definition_of(directions)) fails :unbalanced
  }
}

test "mistakes that cancel out aren't noticed" {
  directions = Shape.d6.die().faces.map(face => face.direction)
  expect parse(definition_of(directions[1..5])).faces.size == 4
}

// One lists every roll that isn't flat, and the other calls them all.
const extreme_limits: List<Angle> = [0, 180]

// Past 20.9 degrees, another face of a d20 may be nearer.
type SmallTilt = Int where 0 <= it <= 20

test "a tipped die shows the same face, at exactly that tilt" (spin: i16, tilt: SmallTilt) {
  limit = each(extreme_limits)
  die = each(Shape.all).die()
  for face_index in 0..die.faces.size {
    landing = die.landing(samples.showing(die, face_index, F64(spin), F64(tilt)), limit)
    expect landing.face_index == face_index
    expect landing.tilt.units == tilt * 1_000_000_000
  }
}

fn turned_about_x(degrees: F64) -> Orientation {
  space.Quat.from_euler(:xyz, degrees.to_radians(), 0.0, 0.0)
}

test "an orientation turns the die, and not the rig" {
  limit = each(extreme_limits)

  // A quarter turn about x brings +y, which is the 3, to the top, and the 4 to the bottom.
  read_down = parse(Shape.d6.definition().replace("read up", "read down"))
  expect Shape.d6.die().landing(turned_about_x(80.0), limit) == Landing { face_index: 2, tilt: 10 }
  expect read_down.landing(turned_about_x(80.0), limit) == Landing { face_index: 3, tilt: 10 }
}

test "a die on its edge shows the face that's defined first" {
  limit = each(extreme_limits)
  die = Shape.d6.die()
  expect die.landing(turned_about_x(each(45.0, -45.0)), limit)
    == Landing { face_index: 0, tilt: 45 }
  expect die.landing(turned_about_x(135.0), limit) == Landing { face_index: 2, tilt: 45 }
}

test "a die that's just past its edge shows the later face" {
  limit = each(extreme_limits)
  expect Shape.d6.die().landing(turned_about_x(45.000000001), limit)
    == Landing { face_index: 2, tilt: 44.999999999 }
}

// Stands the die on the edge between two faces, leans it along that edge until both are tilted by
// this much, and spins it on the table.
fn on_edge(die: Die, a: Face, b: Face, spin_degrees: F64, tilt_degrees: F64) -> Orientation {
  middle = (a.direction + b.direction).normalize_or_zero()
  edge = a.direction.cross(b.direction).normalize_or_zero()

  // With no lean, float error can put this ratio just above 1.
  lean = min(tilt_degrees.to_radians().cos() / middle.dot(a.direction), 1.0).acos()
  vertical = vectors.vec3(0.0, 0.0, if die.reading == :up { 1.0 } else { -1.0 })
  leaning = space.Quat.rotation_between(middle * lean.cos() + edge * lean.sin(), vertical)
    else panic("both have a length of 1")
  space.Quat.from_euler(:zyx, spin_degrees.to_radians(), 0.0, 0.0).times(leaning)
}

// A tilt that's half a billionth past a whole one may be rounded either way.
test "two equally tilted faces tie, however their tilts are rounded" (spin: i16, billionths: u16) {
  limit = each(extreme_limits)
  shape = each(Shape.all)
  die = shape.die()
  tilt = (shape.neighbor_degrees / 2.0).ceil() + (F64(billionths) + each(0.0, 0.5)) * 1e-9
  for later_index, later in die.faces {
    for index, face in die.faces[..later_index] {
      apart = space.angle_between(face.direction, later.direction).to_degrees()
      if not apart.is_near(shape.neighbor_degrees, 1e-8) { continue }
      landing = die.landing(on_edge(die, face, later, F64(spin), tilt), limit)
      expect landing.face_index == index
      expect F64(landing.tilt.units).is_near(tilt * 1e9, 0.51)
    }
  }
}
