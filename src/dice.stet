// A die, the face that it shows, and the file that defines one.
import vectors
import ./comments
import ./geometry { Angle, Orientation, Vector }

const min_faces = 4
const max_faces = 20
const max_imbalance = 0.5

// Which face gives a roll's result: the one on top, or the one that the die rests on.
// `vertical_z` is which way that face points along the rig's z axis.
pub table Reading | vertical_z: F64 {
  up              | 1.0
  down            | -1.0
}

// `direction` points outward, in the die's own axes, and has a length of 1.
pub data Face { number: Int, direction: Vector }

// A face is known by its index in `faces`, since two may have the same number.
pub type Die { pub readonly reading: Reading, pub readonly faces: List<Face> }
  where min_faces <= faces.size <= max_faces
  claim imbalance(@faces) <= 0.5

// The length of the sum of the faces' directions. It's 0 for a fair die, and 1 with a face missing.
fn imbalance(faces: [Face]) -> F64 {
  vectors.vec3(
    faces.sum(face => face.direction.x),
    faces.sum(face => face.direction.y),
    faces.sum(face => face.direction.z),
  ).length()
}

// The face that's nearest vertical after a roll, and how far from vertical it is.
pub data Landing { face_index: Size, tilt: Angle }

// The angle between a face and straight up, or straight down for a die that's read that way.
pub fn Die.tilt_of(self, face: Face, orientation: Orientation) -> Angle {
  vertical = vectors.vec3(0.0, 0.0, @reading.vertical_z)
  geometry.angle_between(orientation.rotate(face.direction), vertical)
}

pub fn Die.landing(self, orientation: Orientation, tilt_limit: Angle) -> Landing {
  // The tilt is the least of any face's.
  claim any face in @faces { result.tilt == @tilt_of(face, orientation) }
  claim every face in @faces { result.tilt <= @tilt_of(face, orientation) }

  // Faces within a billionth of a degree of that are tied. The first of them that's within the
  // limit is chosen, or the first of them all if none is.
  claim result.face_index < @faces.size
  claim @tilt_of(@faces[result.face_index], orientation) <= result.tilt + 0.000000001
  claim if result.tilt <= tilt_limit {
    @tilt_of(@faces[result.face_index], orientation) <= tilt_limit
  }

  claim every face in @faces[..result.face_index] {
    @tilt_of(face, orientation) > result.tilt + 0.000000001
      or result.tilt <= tilt_limit < @tilt_of(face, orientation)
  }

  tilts = @faces.map(face => @tilt_of(face, orientation))
  least = tilts.min() else panic("a die has faces")
  widest_tie = least + geometry.rounding_step
  greatest_allowed = if least <= tilt_limit { min(widest_tie, tilt_limit) } else { widest_tie }
  face_index =
    tilts.find_where(tilt => tilt <= greatest_allowed) else panic("the least tilt is one of them")
  Landing { face_index, tilt: least }
}

pub type DefinitionError =
  | unknown_line(line_number: Int)
  | bad_face(line_number: Int)
  | no_direction(line_number: Int)
  | repeated_direction(line_number: Int)
  | repeated_reading(line_number: Int)
  | too_many_faces(line_number: Int)
  | too_few_faces
  | no_reading
  | unbalanced

DefinitionError is Shown {
  fn text(self) -> LogLine {
    match self {
      :unknown_line(n) => "line {n}: expected 'read up', 'read down' or 'face NUMBER X Y Z'"
      :bad_face(n) => "line {n}: a face needs a whole number, and three numbers for its direction"
      :no_direction(n) => "line {n}: a face's direction can't be 0 0 0"
      :repeated_direction(n) => "line {n}: an earlier face points the same way"
      :repeated_reading(n) => "line {n}: there's already a 'read' line"
      :too_many_faces(n) => "line {n}: a die has at most {max_faces} faces"
      :too_few_faces => "a die has at least {min_faces} faces"
      :no_reading => "expected a line that says 'read up' or 'read down'"
      :unbalanced =>
        "the faces' directions don't balance, so a face may be missing or point the wrong way"
    }
  }
}

fn parse_vector(x: Str, y: Str, z: Str) -> Vector? {
  vectors.vec3(try x.to_float(), try y.to_float(), try z.to_float())
}

fn parse_face(values: [Str], line_number: Int) -> Face {
  claim if succeeds { values.size == 4 and parsed_int(values[0]) == result.number }

  [digits, x, y, z] = values else fail DefinitionError.bad_face(line_number)
  number = digits.to_int() else fail DefinitionError.bad_face(line_number)
  vector = parse_vector(x, y, z) else fail DefinitionError.bad_face(line_number)
  direction = geometry.unit_vector(vector) else fail DefinitionError.no_direction(line_number)
  Face { number, direction }
}

spec fn is_face_line(line: [u8]) -> Bool { line.word_list().first() == "face" }

spec fn gives_number(line: [u8], number: Int) -> Bool {
  line.word_list().size == 5 and parsed_int(line.word_list()[1]) == number
}

pub fn parse(definition: Str) -> Die {
  // The faces are those of the definition's face lines, in order and with their numbers.
  spec face_lines = definition.lines().filter(line => is_face_line(line))
  claim if succeeds {
    result.faces.size == face_lines.size
      and every index, face in result.faces { gives_number(face_lines[index], face.number) }
  }

  // The die is read the way that the definition says.
  claim if succeeds {
    any line in definition.lines() { line.word_list() == ["read", result.reading.name] }
  }

  // No two faces point the same way.
  claim if succeeds {
    every index, face in result.faces {
      every earlier in result.faces[..index] {
        geometry.angle_between(earlier.direction, face.direction) != 0
      }
    }
  }

  var stated_reading: Reading? = none, faces = List<Face>()
  for index, line in definition.lines() {
    spec done = definition.lines()[..index].filter(each_line => is_face_line(each_line))

    invariant faces.size == done.size
    invariant every at, face in faces { gives_number(done[at], face.number) }
    invariant if stated_reading is some(stated) {
      any earlier in definition.lines()[..index] { earlier.word_list() == ["read", stated.name] }
    }

    line_number = index + 1
    if comments.is_blank_or_comment(line) { continue }
    words = line.words().list()
    match words {
      ["read", word] => {
        if stated_reading is not none { fail DefinitionError.repeated_reading(line_number) }
        stated_reading = Reading.from_name(word) else fail DefinitionError.unknown_line(line_number)
      }
      ["face", ..] => {
        face = parse_face(words[1..], line_number)

        // The later face could never come up, so a fair die would fail the test.
        if faces.any(earlier => geometry.angle_between(earlier.direction, face.direction) == 0) {
          fail DefinitionError.repeated_direction(line_number)
        }

        faces.push(face)
        if faces.size > max_faces { fail DefinitionError.too_many_faces(line_number) }
      }
      else => fail DefinitionError.unknown_line(line_number)
    }
  }

  reading = stated_reading else fail DefinitionError.no_reading
  if faces.size < min_faces { fail DefinitionError.too_few_faces }
  if not (imbalance(faces) <= max_imbalance) { fail DefinitionError.unbalanced }
  Die { reading, faces }
}
