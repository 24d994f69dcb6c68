// Says which dice of a batch fail.
import ./audit { DieTally }
import ./fairness { ChiSquareTest }
import ./holm { Alpha }

pub type Verdict = untested | passed(ChiSquareTest) | failed(ChiSquareTest)
pub data JudgedDie { name: Text, tally: DieTally, verdict: Verdict }

fn test_of(counts: [Int]) -> ChiSquareTest? {
  if not fairness.has_enough_rolls(counts) { return none }
  fairness.chi_square_test(counts)
}

spec fn outcome_of(verdict: Verdict) -> ChiSquareTest? {
  match verdict {
    :untested => none
    :passed(outcome) | :failed(outcome) => outcome
  }
}

// The p-values of the dice that were tested.
spec fn p_values_of(dice: [JudgedDie]) -> [F64] {
  dice.filter_map(die => outcome_of(die.verdict)?.p_value)
}

pub fn judge(by_die: Map<Text, DieTally>, alpha: Alpha) -> List<JudgedDie> {
  // Each die is judged once, in order.
  claim result.map(die => die.name) == by_die.keys()
    and result.map(die => die.tally) == by_die.values()

  // A die is tested exactly when it has five called rolls a face, and then on its own counts.
  claim every die in result {
    (die.verdict is :untested) == (die.tally.counts.sum() < 5 * die.tally.counts.size)
  }

  claim every die in result {
    if die.verdict is :passed(outcome) | :failed(outcome) {
      fairness.chi_square_test(die.tally.counts) is some(alone) and identical(outcome, alone)
    }
  }

  // A tested die fails exactly when Holm's method, on just the tested dice, gets past its p-value.
  spec ranked = p_values_of(result).sorted()
  claim every die in result {
    if die.verdict is :passed(outcome) | :failed(outcome) {
      any rank, p_value in ranked {
        identical(p_value, outcome.p_value)
          and (die.verdict is :failed(_)) == holm.fails_at(rank, ranked, alpha)
      }
    }
  }

  // No verdict is known until every die has been tested, since the cutoff depends on them all.
  outcomes = by_die.map((_, tally) => test_of(tally.counts))
  cutoff = holm.cutoff(outcomes.filter_map(outcome => outcome?.p_value), alpha)
  judged = List.filled_by(by_die.size, at => JudgedDie {
    name: by_die.key_at(at),
    tally: by_die.value_at(at),
    verdict: verdict_of(outcomes[at], cutoff),
  })

  // The claims rank the result's p-values, so they need to know that the cutoff came from those.
  proof same_p_values(judged, outcomes)
  judged
}

// Dice that carry these outcomes have their p-values, and each one is somewhere in the ranking.
proof fn same_p_values(dice: [JudgedDie], outcomes: [ChiSquareTest?]) {
  require dice.size == outcomes.size
  require every at, die in dice { identical(outcome_of(die.verdict), outcomes[at]) }

  claim identical(p_values_of(dice), outcomes.filter_map(outcome => outcome?.p_value))
  claim every die in dice {
    if outcome_of(die.verdict) is some(outcome) {
      any p_value in p_values_of(dice).sorted() { identical(p_value, outcome.p_value) }
    }
  }

  if dice.size > 0 {
    same_p_values(dice[..dice.size - 1], outcomes[..dice.size - 1])
  }
}

fn verdict_of(tested: ChiSquareTest?, cutoff: F64) -> Verdict {
  outcome = tested else return :untested
  if outcome.p_value <= cutoff { :failed(outcome) } else { :passed(outcome) }
}

// Returns the index of the first face whose count is furthest from its fair share.
pub fn furthest_face(counts: [Int]) -> Int {
  // These distances are multiplied by the number of faces, so that ties are exact.
  spec furthest = (counts[result] * counts.size - counts.sum()).abs()
  claim 0 <= result < counts.size
  claim every index, count in counts {
    distance = (count * counts.size - counts.sum()).abs()
    if index < result { distance < furthest } else { distance <= furthest }
  }

  called = counts.sum()
  counts.find_max_by(count => (count * counts.size - called).abs()) else panic("a die has faces")
}
