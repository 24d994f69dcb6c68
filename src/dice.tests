const three_faces = "read down\nface 1 1 1 1\nface 2 1 -1 -1\nface 3 -1 1 -1\n"

fn fan_of_faces(count: Int) -> Text {
  var definition = "read up\n"
  for number in 1..=count { definition.add("face {number} {number} 0 1\n") }
  definition
}

test "a definition gives the reading, and each face's number and unit direction" {
  die = parse(
    "# A long die\r\n\r\nface -1 0 0 2\r\nface 0 0 .5 0\r\n face 0 0 0 -1e9\r\nface 70 0 -1 0\r\nread up"
  )
  expect die.reading == :up
  expect die.faces == [
    Face { number: -1, direction: vectors.vec3(0.0, 0.0, 1.0) },
    Face { number: 0, direction: vectors.vec3(0.0, 1.0, 0.0) },
    Face { number: 0, direction: vectors.vec3(0.0, 0.0, -1.0) },
    Face { number: 70, direction: vectors.vec3(0.0, -1.0, 0.0) },
  ]
  expect parse(three_faces + "face 4 -1 -1 1").reading == :down
}

test "a die has from 4 to 20 faces" {
  count = each(4..21)
  expect parse(fan_of_faces(count)).faces.size == count
  expect parse(fan_of_faces(3)) fails :too_few_faces
  expect parse(fan_of_faces(21)) fails :too_many_faces(22)
}

test "a mistake is refused with its line number" {
  expect parse(three_faces + each("side 4 0 0 1", "read", "#4")) fails :unknown_line(5)
  expect parse("read sideways") fails :unknown_line(1)
  expect parse(three_faces + "read down") fails :repeated_reading(5)
  expect parse(three_faces + "face 4 0 0 0") fails :no_direction(5)
  expect parse(three_faces + "\nface 4 0.3 0.3 0.3") fails :repeated_direction(6)
  expect parse("face 1 0 0 1") fails :no_reading
}

test "a face needs a whole number and three finite ones" {
  line = each("face", "face 4 0 0", "face 4 0 0 1 1", "face 4.5 0 0 1", "face 4 0 nan 1")
  expect parse(three_faces + line) fails :bad_face(5)
}
