// Proves the laws of `Odds.given`. A set stands for any condition, and has the outcomes that pass.
part of proved

// Returns none if the condition is refused.
pub fn given_one_of(source: Odds<Int>, allowed: Set<Int>) -> Odds<Int>? {
  // It's refused just when nothing is unexplored, and no outcome that passes can happen.
  claim (result is none)
    == (source.is_exact() and every outcome in allowed { source.weight_of(outcome) == 0 })

  // No outcome that fails is listed, and none that passes is lost.
  claim if result is some(narrowed) {
    every outcome: Int {
      narrowed.outcomes().has(outcome) == (source.outcomes().has(outcome) and allowed.has(outcome))
    }
  }

  claim if result is some(narrowed) {
    narrowed.entries() == source.entries().filter(entry => allowed.has(entry.key))
      and narrowed.remainder == source.remainder
  }

  source.given(outcome => allowed.has(outcome)) catch ImpossibleCondition(_) { none }
}

pub fn draw_given<Source: Dice>(edit source: Source, from: Odds<Int>, allowed: Set<Int>) -> Int {
  // No outcome that fails is drawn.
  claim if succeeds { allowed.has(result) }

  source.draw(from.given(outcome => allowed.has(outcome)))
}

// Two conditions give the same odds as one that asks for both, or else both ways are refused.
pub fn in_turn_and_together(
  source: Odds<Int>,
  first: Set<Int>,
  second: Set<Int>,
) -> (Odds<Int>?, Odds<Int>?) {
  claim (result.0 is none) == (result.1 is none)
  claim if result.0 is some(in_turn) and result.1 is some(together) {
    in_turn.entries() == together.entries()
      and in_turn.whole.value() == together.whole.value()
      and in_turn.remainder == together.remainder
  }

  both = first.intersection(second)
  together = given_one_of(source, both)
  halfway = given_one_of(source, first) else return (none, together)
  proof filters_combine(source.entries(), first, second, both)
  in_turn = given_one_of(halfway, second)
  prove if in_turn is some(left) and together is some(right) { left.entries() == right.entries() }
  (in_turn, together)
}

proof fn filters_combine(
  entries: [MapEntry<Int, Nat>],
  first: Set<Int>,
  second: Set<Int>,
  both: Set<Int>,
) {
  require every outcome: Int {
    both.has(outcome) == (first.has(outcome) and second.has(outcome))
  }

  claim entries.filter(entry => first.has(entry.key)).filter(entry => second.has(entry.key))
    == entries.filter(entry => both.has(entry.key))

  if entries.size > 0 {
    filters_combine(entries[..entries.size - 1], first, second, both)
  }
}
