import ./geometry
import ./samples { Shape }

fn roll(die: Die, face_index: Size, tilt: F64, die_name: Text? = none) -> Entry {
  :roll(samples.showing(die, face_index, 33.0, tilt), die_name)
}

fn counts(audit: Audit) -> List<Int> { audit.tallies.values().map(tally => tally.count) }

test "a roll at the limit is called, and one just above it is listed" {
  die = Shape.d6.die()
  var audit = Audit(die, 7.3)
  audit.record(roll(die, 4, 7.3))
  audit.record(roll(die, 4, 7.300000001))
  expect counts(audit) == [0, 0, 0, 0, 1, 0]
  expect audit.tilted
    == [TiltedRoll { line_number: 2, number: 5, tilt: 7.300000001, die_name: none }]
}

test "when tied faces are on either side of the limit, the one within it is tallied" {
  // The 1 is 45 degrees from vertical, and the 2 is a billionth of a degree nearer.
  die = dice.parse(
    "read up\nface 1 1 0 1\nface 2 -1 0 1.000000000035\nface 3 0 1 -1\nface 4 0 -1 -1"
  )
  var audit = Audit(die, 44.999999999)
  audit.record(:roll(geometry.Orientation { parts: [0.0, 0.0, 0.0, 1.0] }, none))
  expect counts(audit) == [0, 1, 0, 0] and audit.tilted.is_empty()
}

// A die with three faces that are tilted by these billionths of a degree, and their opposites.
fn die_tilted_by(tilts: [Int]) -> Die {
  var definition = "read up\n"
  for index, billionths in tilts {
    (tilt, heading) = ((F64(billionths) * 1e-9).to_radians(), (120.0 * F64(index)).to_radians())
    (x, y, z) = (tilt.sin() * heading.cos(), tilt.sin() * heading.sin(), tilt.cos())
    definition.add("face {index} {x} {y} {z}\nface -1 {-x} {-y} {-z}\n")
  }

  dice.parse(definition)
}

type AcuteTilt = Int where 1 <= it <= 89

test "a tie goes to the first face within the limit, or names the first if there's none" (
  degrees: AcuteTilt,
) {
  base = degrees * 1_000_000_000
  tilts = [base + each(0..3), base + each(0..3), base + each(0..3)]
  limit = base + each(-1..3)
  var audit = Audit(die_tilted_by(tilts), geometry.Degrees.units(limit))
  audit.record(:roll(geometry.Orientation { parts: [0.0, 0.0, 0.0, 1.0] }, none))

  least = tilts.min() else panic("there are three")
  tied = [0, 1, 2].filter(number => tilts[number] - least <= 1)
  called = audit.tallies.values().filter(tally => tally.count > 0)
  if tied.first_where(number => tilts[number] <= limit) is some(number) {
    expect called == [Tally { number, count: 1 }] and audit.tilted.is_empty()
  } else {
    tilt = geometry.Degrees.units(least)
    expect called.is_empty()
    expect audit.tilted == [TiltedRoll { line_number: 1, number: tied[0], tilt, die_name: none }]
  }
}

test "faces with the same number have their own tallies" {
  die = dice.parse("read up\nface 1 0 0 1\nface 2 0 1 0\nface 1 0 0 -1\nface 2 0 -1 0")
  var audit = Audit(die, 0)
  for face_index in [0, 2, 2] { audit.record(roll(die, face_index, 0.0)) }
  expect counts(audit) == [1, 0, 2, 0]
}

// Up to here, a tipped die of any shape still shows the same face.
type SmallTilt = Int where 0 <= it <= 20
type Line = tipped(face: u8, tilt: SmallTilt) | damaged | blank

test "an audit agrees with how its rolls were made" (
  shape: Shape,
  limit: SmallTilt,
  lines: List<Line>,
) {
  die = shape.die()
  var audit = Audit(die, geometry.Degrees.units(limit * 1_000_000_000))
  var expected_counts = List.filled(shape.face_count, 0)
  var tilted_lines = List<Int>(), malformed_lines = List<Int>()
  for index, line in lines {
    match line {
      :tipped(face, tilt) => {
        face_index = Int(face) % shape.face_count
        audit.record(roll(die, face_index, F64(tilt)))
        if tilt > limit { tilted_lines.push(index + 1) } else { expected_counts[face_index] += 1 }
      }
      :damaged => {
        audit.record(:malformed(:not_unit_length))
        malformed_lines.push(index + 1)
      }
      :blank => audit.record(:passed_over)
    }
  }

  expect counts(audit) == expected_counts
  expect audit.called_count() == expected_counts.sum()
  expect audit.tilted.map(tilted => tilted.line_number) == tilted_lines
  expect audit.malformed.map(malformed => malformed.line_number) == malformed_lines
}

test "dice are kept apart by their exact names, in the order of their first rolls" {
  die = Shape.d4.die()
  var audit = Audit(die, 5)
  audit.record(roll(die, 1, 10.0, "7"))
  for (name, face_index) in [("a", 0), ("A", 1), ("07", 2), ("a", 3), ("7", 3)] {
    audit.record(roll(die, face_index, 0.0, name))
  }

  expect audit.by_die.map((name, tally) => "{name} {tally.roll_count} {tally.counts}")
    == ["7 2 [0, 0, 0, 1]", "a 2 [1, 0, 0, 1]", "A 1 [0, 1, 0, 0]", "07 1 [0, 0, 1, 0]"]
  expect audit.tilted == [TiltedRoll { line_number: 1, number: 2, tilt: 10, die_name: "7" }]
}

type Mould = first | second | third

test "each die is tallied as it would be alone, and they add up to the batch" (
  shape: Shape,
  lines: List<(Mould, Line)>,
) {
  die = shape.die()
  var batch = Audit(die, 10), alone = Map<Text, Audit>()
  for (mould, line) in lines {
    match line {
      :tipped(face, tilt) => {
        face_index = Int(face) % shape.face_count
        batch.record(roll(die, face_index, F64(tilt), mould.name))
        alone.get_or_insert(mould.name, Audit(die, 10)).record(roll(die, face_index, F64(tilt)))
      }
      :damaged => batch.record(:malformed(:not_a_name))
      :blank => batch.record(:passed_over)
    }
  }

  expect batch.by_die.keys() == alone.keys()
  for name, audit in alone {
    expect batch.by_die[name] == DieTally { roll_count: audit.roll_count, counts: counts(audit) }
  }

  expect batch.by_die.values().sum(tally => tally.roll_count) == batch.roll_count
  for index, count in counts(batch) {
    expect batch.by_die.values().sum(tally => tally.counts[index]) == count
  }
}
