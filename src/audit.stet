// Accounts for each line of a log.
import maps
import ./dice { Die }
import ./geometry { Angle, Orientation }
import ./rig_log { Entry, Problem }

// A face's pooled count. These are kept in a map, so that a claim can add them up by `maps.sum`.
pub data Tally { number: Int, count: Int }

// The rolls of one named die. `counts` has the called ones, by their face's index. It's a plain
// list, since a batch may have a million dice, and a map of Tally for each would be far larger.
pub data DieTally { roll_count: Int, counts: List<Int> }

// `number` is the one on the face that was nearest vertical.
pub data TiltedRoll { line_number: Int, number: Int, tilt: Angle, die_name: Text? }
pub data MalformedLine { line_number: Int, problem: Problem }
pub data Titles { line_number: Int, row: List<u8> }

pub type Audit {
  pub readonly die: Die,
  pub readonly tilt_limit: Angle,
  pub readonly tallies: Map<Int, Tally>,             // The key is the face's index.
  pub readonly by_die: Map<Text, DieTally> = Map(),  // The key is the die's name.
  pub readonly tilted: List<TiltedRoll> = [],
  pub readonly malformed: List<MalformedLine> = [],
  pub readonly titles: Titles? = none,
  pub readonly roll_count: Int = 0,
  pub readonly line_count: Int = 0,
  pub readonly entries: ProofOnly<List<Entry>> = proof_only([]),  // One for each line so far.
}
  // The counts and lists are those of the entries, with none lost, repeated or out of order.
  claim @line_count == @entries.size
  claim @roll_count == @entries.count(entry => entry is :roll(_, _))
  claim every index, tally in @tallies {
    tally.count == @entries.count(entry => is_called_as(index, @die, @tilt_limit, entry))
  }
  claim @tilted.map(roll => roll.line_number)
    == line_numbers_where(@entries, entry => is_too_tilted(@die, @tilt_limit, entry))
  claim @malformed.map(line => line.line_number)
    == line_numbers_where(@entries, entry => entry is :malformed(_))

  // What's listed under a line's number is true of that line.
  claim every roll in @tilted {
    1 <= roll.line_number <= @entries.size
      and landing_of(@die, @tilt_limit, @entries[roll.line_number - 1]) is some(landing)
      and roll.tilt == landing.tilt
      and roll.number == @die.faces[landing.face_index].number
      and roll.die_name == name_of(@entries[roll.line_number - 1])
  }
  claim every line in @malformed {
    1 <= line.line_number <= @entries.size
      and @entries[line.line_number - 1] is :malformed(problem)
      and problem == line.problem
  }

  // The tallies add up to the rolls that weren't listed.
  claim maps.sum(@tallies, tally => tally.count) == @roll_count - @tilted.size

  // Each face has a tally, which bears its number. They're in the die's order, with no others.
  claim every index in 0..@die.faces.size { @tallies.has(index) }
  claim @tallies.keys() == range_list(0, @die.faces.size)
  claim every index, tally in @tallies {
    0 <= index < @die.faces.size and tally.number == @die.faces[index].number and tally.count >= 0
  }

  claim every roll in @tilted { roll.tilt > @tilt_limit }
  claim every roll in @tilted {
    any face in @die.faces { face.number == roll.number }
  }

  // The dice are those that rolls name, in the order of their first rolls.
  claim @by_die.keys() == names_in(@entries)
  claim every entry in @entries {
    if name_of(entry) is some(name) { @by_die.has(name) }
  }

  // A die has the rolls that name it, and no others.
  claim every name, tally in @by_die {
    tally.roll_count == @entries.count(entry => name_of(entry) == name)
      and tally.counts.size == @die.faces.size
  }
  claim every name, tally in @by_die {
    every index, count in tally.counts {
      count == @entries.count(
        entry => name_of(entry) == name and is_called_as(index, @die, @tilt_limit, entry)
      )
    }
  }

  claim if every entry in @entries { entry is not :roll(_, none) } {
    adds_up(@by_die, @roll_count, @tallies)
  }

// Whether the dice's rolls and counts add up to the pooled ones.
pub spec fn adds_up(
  by_die: Map<Text, DieTally>,
  roll_count: Int,
  tallies: Map<Int, Tally>,
) -> Bool {
  by_die.values().sum(tally => tally.roll_count) == roll_count
    and every index, pooled in tallies { face_total(by_die, index) == pooled.count }
}

spec fn face_total(by_die: Map<Text, DieTally>, face_index: Int) -> Int {
  by_die.values().sum(tally => tally.counts.get(face_index) else 0)
}

spec fn name_of(entry: Entry) -> Text? {
  :roll(_, die_name) = entry else return none
  die_name
}

// Each name that's on a roll, where it first appears.
spec fn names_in(entries: [Entry]) -> [Text] {
  last = entries.last() else return []
  earlier = names_in(entries[..entries.size - 1])
  if name_of(last) is some(name) and not earlier.has(name) { earlier + [name] } else { earlier }
}

// Only claims call this. It isn't a spec function, since then `landing` would have to be proved
// never to panic.
fn landing_of(die: Die, tilt_limit: Angle, entry: Entry) -> dice.Landing? {
  :roll(orientation, _) = entry else return none
  die.landing(orientation, tilt_limit)
}

spec fn is_called_as(face_index: Int, die: Die, tilt_limit: Angle, entry: Entry) -> Bool {
  landing_of(die, tilt_limit, entry) is some(landing)
    and landing.face_index == face_index
    and landing.tilt <= tilt_limit
}

spec fn is_too_tilted(die: Die, tilt_limit: Angle, entry: Entry) -> Bool {
  landing_of(die, tilt_limit, entry) is some(landing) and landing.tilt > tilt_limit
}

// The line numbers of the entries that pass the test, in order.
spec fn line_numbers_where(entries: [Entry], passes: fn(Entry) -> Bool) -> [Int] {
  last = entries.last() else return []
  line_numbers_where(entries[..entries.size - 1], passes)
    + if passes(last) { [entries.size] } else { [] }
}

pub fn Audit.new(die: Die, tilt_limit: Angle) -> Audit {
  claim identical(result.die, die) and result.tilt_limit == tilt_limit
  claim result.entries.is_empty() and result.line_count == 0 and result.roll_count == 0
  claim result.tilted.is_empty() and result.malformed.is_empty() and result.titles is none

  var tallies = Map<Int, Tally>()
  for index, face in die.faces { tallies[index] = Tally { number: face.number, count: 0 } }
  Audit { die, tilt_limit, tallies }
}

// The number of rolls that were tallied.
pub fn Audit.called_count(self) -> Int {
  claim result == maps.sum(@tallies, tally => tally.count)

  @roll_count - @tilted.size
}

// Records the log's next line. Call it for blank lines too, since it counts the line numbers.
pub fn Audit.record(edit self, entry: Entry) {
  claim identical(@entries, old @entries + [entry])
  claim @line_count == old @line_count + 1
  claim identical(@die, old @die) and @tilt_limit == old @tilt_limit
  claim @roll_count == old @roll_count + if entry is :roll(_, _) { 1 } else { 0 }

  // A malformed line is listed under its number, and no other line is.
  claim @malformed
    == if entry is :malformed(problem) {
      old @malformed + [MalformedLine { line_number: @line_count, problem }]
    } else {
      old @malformed
    }

  // Only a roll is tallied or listed as tilted.
  claim entry is :roll(_, _) or (@tilted == old @tilted and @tallies == old @tallies)

  // A roll above the limit is listed. Any other adds one to its best face, and to no other.
  claim if entry is :roll(orientation, die_name) {
    landing = @die.landing(orientation, @tilt_limit)
    if landing.tilt > @tilt_limit {
      number = @die.faces[landing.face_index].number
      @tilted
          == old @tilted
            + [TiltedRoll { line_number: @line_count, number, tilt: landing.tilt, die_name }]
        and @tallies == old @tallies
    } else {
      @tilted == old @tilted and every index, tally in @tallies {
        tally.count == (old @tallies)[index].count + if index == landing.face_index { 1 } else { 0 }
      }
    }
  }

  // Whichever face is best, a roll is never listed while some face is within the limit, and never
  // tallied while none is.
  claim if entry is :roll(orientation, _) {
    if any face in @die.faces { @die.tilt_of(face, orientation) <= @tilt_limit } {
      @tilted == old @tilted
    } else {
      @tallies == old @tallies
    }
  }

  // It never counts toward a face that's above the limit, even one that ties with the best.
  claim if entry is :roll(orientation, _) {
    every index, face in @die.faces {
      if @die.tilt_of(face, orientation) > @tilt_limit {
        @tallies[index].count == (old @tallies)[index].count
      }
    }
  }

  if entry is :roll(orientation, die_name) {
    @record_roll(orientation, die_name)
    return
  }

  @entries = proof_only(@entries + [entry])
  @line_count += 1
  if entry is :malformed(problem) {
    @malformed.push(MalformedLine { line_number: @line_count, problem })
  }
}

fn Audit.record_roll(edit self, orientation: Orientation, die_name: Text?) {
  landing = @die.landing(orientation, @tilt_limit)
  called_face: Size? = if landing.tilt > @tilt_limit { none } else { landing.face_index }

  @entries = proof_only(@entries + [Entry.roll(orientation, die_name)])
  @line_count += 1
  @roll_count += 1
  if called_face is some(index) {
    @tallies[index].count += 1
  } else {
    number = @die.faces[landing.face_index].number
    @tilted.push(TiltedRoll { line_number: @line_count, number, tilt: landing.tilt, die_name })
  }

  name = die_name else return
  tally_by_die(edit @by_die, name, @die.faces.size, called_face)

  // A new die's tally starts from 0, which is right because no earlier roll named it.
  prove if not (old @by_die).has(name) {
    every earlier in old @entries { name_of(earlier) != name }
  }
}

// Records the log's next line as its column titles, which are passed over but kept for the report.
pub fn Audit.record_titles(edit self, row: [u8]) {
  @record(:passed_over)
  @titles = Titles { line_number: @line_count, row }
}

// Adds a roll to the named die. `called_face` is none if the roll was too tilted.
fn tally_by_die(edit by_die: Map<Text, DieTally>, name: Str, face_count: Size, called_face: Size?) {
  proved require every _, tally in by_die { tally.counts.size == face_count }

  spec before = old by_die
  claim by_die.keys() == if before.has(name) { before.keys() } else { before.keys() + [name] }
  claim every other: Text { other == name or by_die.get(other) == before.get(other) }
  claim by_die.has(name) and by_die[name].counts.size == face_count
  claim by_die[name].roll_count == (before.get(name)?.roll_count else 0) + 1
  claim every index, count in by_die[name].counts {
    count
      == (if before.has(name) { before[name].counts[index] } else { 0 })
        + if called_face == index { 1 } else { 0 }
  }

  claim by_die.values().sum(tally => tally.roll_count)
    == before.values().sum(tally => tally.roll_count) + 1
  claim every index in 0..face_count {
    face_total(by_die, index)
      == face_total(before, index) + if called_face == index { 1 } else { 0 }
  }

  edit tally = by_die.get_or_insert_by(name, () => DieTally {
    roll_count: 0,
    counts: List.filled(face_count, 0),
  })

  tally.roll_count += 1
  if called_face is some(index) { tally.counts[index] += 1 }
}

// A die's rolls and counts in a batch are those of an audit of its rolls alone.
pub proof fn same_as_alone(batch: Audit, alone: Audit, name: Text) {
  require identical(alone.die, batch.die), alone.tilt_limit == batch.tilt_limit
  require batch.by_die.has(name)
  require identical(alone.entries, batch.entries.filter(entry => name_of(entry) == name))

  claim batch.by_die[name].roll_count == alone.roll_count
  claim every index, tally in alone.tallies { batch.by_die[name].counts[index] == tally.count }
}
