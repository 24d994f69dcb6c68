// Dice, orientations and audits that several modules' tests use.
import vectors
import extra/space
import ./audit { Audit }
import ./dice { Die }
import ./geometry { Orientation }

const d4_file: [u8] = embed "../dice/d4.die"
const d6_file: [u8] = embed "../dice/d6.die"
const d8_file: [u8] = embed "../dice/d8.die"
const d10_file: [u8] = embed "../dice/d10.die"
const d12_file: [u8] = embed "../dice/d12.die"
const d20_file: [u8] = embed "../dice/d20.die"

// `neighbor_degrees` is the angle between the directions of a face and its nearest neighbor.
pub table Shape | face_count: Int | neighbor_degrees: F64 {
  d4            | 4               | 109.471220634
  d6            | 6               | 90.0
  d8            | 8               | 70.528779366
  d10           | 10              | 51.827292373
  d12           | 12              | 63.434948823
  d20           | 20              | 41.810314896
}

pub fn Shape.definition(self) -> Text {
  match self {
    :d4 => d4_file.utf8_lossy()
    :d6 => d6_file.utf8_lossy()
    :d8 => d8_file.utf8_lossy()
    :d10 => d10_file.utf8_lossy()
    :d12 => d12_file.utf8_lossy()
    :d20 => d20_file.utf8_lossy()
  }
}

pub fn Shape.die(self) -> Die { dice.parse(@definition()) }

// Lays the die flat so that it shows a face, spins it on the table, and then tips it.
pub fn showing(die: Die, face_index: Size, spin_degrees: F64, tilt_degrees: F64) -> Orientation {
  vertical = vectors.vec3(0.0, 0.0, if die.reading == :up { 1.0 } else { -1.0 })
  flat = space.Quat.rotation_between(die.faces[face_index].direction, vertical)
    else panic("both have a length of 1")
  space.Quat.from_euler(:xzx, tilt_degrees.to_radians(), spin_degrees.to_radians(), 0.0).times(flat)
}

// Records this many flat rolls of each face.
pub fn add_flat_rolls(edit audit: Audit, counts: [Int], die_name: Text? = none) {
  for face_index, count in counts {
    flat = showing(audit.die, face_index, 0.0, 0.0)
    for _ in 0..count { audit.record(:roll(flat, die_name)) }
  }
}

// An audit of a d4, with this many flat rolls of each face.
pub fn d4_audit(counts: [Int]) -> Audit {
  var audit = Audit(Shape.d4.die(), 2.5)
  add_flat_rolls(edit audit, counts)
  audit
}
