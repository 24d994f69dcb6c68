// Accounts for each line of a log.
import maps
import ./dice { Die }
import ./geometry { Angle }
import ./rig_log { Entry, Problem }

pub data Tally { number: Int, count: Int }

// `number` is the one on the face that was nearest vertical.
pub data TiltedRoll { line_number: Int, number: Int, tilt: Angle }
pub data MalformedLine { line_number: Int, problem: Problem }

pub type Audit {
  pub readonly die: Die,
  pub readonly tilt_limit: Angle,
  pub readonly tallies: Map<Int, Tally>,  // The key is the face's index.
  pub readonly tilted: List<TiltedRoll> = [],
  pub readonly malformed: List<MalformedLine> = [],
  pub readonly roll_count: Int = 0,
  line_count: Int = 0,
}
  // The tallies add up to the rolls that weren't listed.
  claim maps.sum(@tallies, tally => tally.count) == @roll_count - @tilted.size

  // Each face has a tally, which bears its number, and there are no others.
  claim every index in 0..@die.faces.size { @tallies.has(index) }
  claim every index, tally in @tallies {
    0 <= index < @die.faces.size and tally.number == @die.faces[index].number and tally.count >= 0
  }

  claim every roll in @tilted { roll.tilt > @tilt_limit }
  claim every roll in @tilted {
    any face in @die.faces { face.number == roll.number }
  }

pub fn Audit.new(die: Die, tilt_limit: Angle) -> Audit {
  claim identical(result.die, die) and result.tilt_limit == tilt_limit
  claim result.line_count == 0 and result.roll_count == 0
  claim result.tilted.is_empty() and result.malformed.is_empty()

  var tallies = Map<Int, Tally>()
  for index, face in die.faces { tallies[index] = Tally { number: face.number, count: 0 } }
  Audit { die, tilt_limit, tallies }
}

// The number of rolls that were tallied.
pub fn Audit.called_count(self) -> Int {
  claim result == maps.sum(@tallies, tally => tally.count)

  @roll_count - @tilted.size
}

// Records the log's next line. Call it for blank lines too, since it counts the line numbers.
pub fn Audit.record(edit self, entry: Entry) {
  claim @line_count == old @line_count + 1
  claim identical(@die, old @die) and @tilt_limit == old @tilt_limit
  claim @roll_count == old @roll_count + if entry is :roll(_) { 1 } else { 0 }

  // A malformed line is listed under its number, and no other line is.
  claim @malformed
    == if entry is :malformed(problem) {
      old @malformed + [MalformedLine { line_number: @line_count, problem }]
    } else {
      old @malformed
    }

  // Only a roll is tallied or listed as tilted.
  claim entry is :roll(_) or (@tilted == old @tilted and @tallies == old @tallies)

  // A roll above the limit is listed. Any other adds one to its best face, and to no other.
  claim if entry is :roll(orientation) {
    landing = @die.landing(orientation)
    if landing.tilt > @tilt_limit {
      number = @die.faces[landing.face_index].number
      @tilted == old @tilted + [TiltedRoll { line_number: @line_count, number, tilt: landing.tilt }]
        and @tallies == old @tallies
    } else {
      @tilted == old @tilted and every index, tally in @tallies {
        tally.count == (old @tallies)[index].count + if index == landing.face_index { 1 } else { 0 }
      }
    }
  }

  // Whichever face is best, a roll is never listed while some face is within the limit, and never
  // counts toward a face that isn't.
  claim if entry is :roll(orientation) {
    every index, face in @die.faces {
      if @die.tilt_of(face, orientation) <= @tilt_limit {
        @tilted == old @tilted
      } else {
        @tallies[index].count == (old @tallies)[index].count
      }
    }
  }

  @line_count += 1
  match entry {
    :blank_or_comment => {}
    :malformed(problem) => @malformed.push(MalformedLine { line_number: @line_count, problem })
    :roll(orientation) => {
      landing = @die.landing(orientation)
      @roll_count += 1
      if landing.tilt > @tilt_limit {
        number = @die.faces[landing.face_index].number
        @tilted.push(TiltedRoll { line_number: @line_count, number, tilt: landing.tilt })
      } else {
        @tallies[landing.face_index].count += 1
      }
    }
  }
}
