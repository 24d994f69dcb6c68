fn verdicts(dice: [List<Int>], alpha: Alpha) -> List<Text> {
  var by_die = Map<Text, DieTally>()
  for index, counts in dice {
    by_die["{index}"] = DieTally { roll_count: counts.sum() + 1, counts }
  }

  judge(by_die, alpha).map(die => match die.verdict {
    :untested => "untested"
    :passed(_) => "pass"
    :failed(_) => "fail"
  })
}

const suspect: List<Int> = [5, 8, 9, 8, 10, 20]  // Its p-value is 0.01991.
const even: List<Int> = [5, 5, 5, 5, 5, 5]
const too_few: List<Int> = [29, 0, 0, 0, 0, 0]

test "a die is tested once it has five called rolls a face" {
  face_count = each(4..21)
  var counts = List.filled(face_count, 0)
  counts[0] = 5 * face_count - 1
  expect verdicts([counts], 0.05) == ["untested"]
  counts[0] += 1
  expect verdicts([counts], 0.05) == ["fail"]
}

test "a die that fails alone may pass in a batch" {
  expect verdicts([suspect, even], 0.05) == ["fail", "pass"]
  expect verdicts([even, suspect, even], 0.05) == ["pass", "pass", "pass"]
}

test "the p-value isn't rounded before it's compared" {
  expect verdicts([suspect], 0.019905221) == ["fail"]
  expect verdicts([suspect], 0.01990522) == ["pass"]
}

type FewRolls = Int where 0 <= it <= 15

test "an untested die changes no other's verdict" (drawn: List<[FewRolls; 6]>, place: u8) {
  var dice: List<List<Int>> = [suspect] + drawn.map(counts => counts.map(count => Int(count)))
  var expected = verdicts(dice, 0.05)
  at = Int(place) % (dice.size + 1)
  dice.insert(at, too_few)
  expected.insert(at, "untested")
  expect verdicts(dice, 0.05) == expected
}

test furthest_face {
  [3, 3, 3, 3, 3, 15]     => 5
  [18, 12, 12, 12, 12, 0] => 5
  [5, 0, 10, 5]           => 1
  [5, 10, 0, 5]           => 1
  [5, 5, 5, 5]            => 0
  [4, 6, 6, 7]            => 0
  [4, 5, 5, 7]            => 3
}
