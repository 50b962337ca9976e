// Proves the laws of `Odds.given`. A set stands for any condition, and has the outcomes that pass.
part of proved

// Returns none if the condition is refused.
pub fn given_one_of(source: Odds<Int>, allowed: Set<Int>) -> Odds<Int>? {
  // It's refused just when nothing is unexplored, and no outcome that passes can happen.
  claim (result is none)
    == (source.is_exact() and every outcome in allowed { source.weight_of(outcome) == 0 })

  claim if result is none { source.weight_where(outcome => allowed.has(outcome)) == 0 }

  // No outcome that fails is listed, and none that passes is lost.
  claim if result is some(narrowed) {
    every outcome: Int {
      narrowed.outcomes().has(outcome) == (source.outcomes().has(outcome) and allowed.has(outcome))
    }
  }

  // What passes keeps its order and its weight, out of all the weight that may pass.
  claim if result is some(narrowed) {
    narrowed.entries() == source.entries().filter(entry => allowed.has(entry.key))
      and narrowed.remainder == source.remainder
      and narrowed.whole.value()
        == source.weight_where(outcome => allowed.has(outcome)) + source.remainder.value()
      and every outcome: Int {
        narrowed.weight_of(outcome)
          == if allowed.has(outcome) { source.weight_of(outcome) } else { 0 }
      }
  }

  source.given(outcome => allowed.has(outcome)) catch ImpossibleCondition(_) { none }
}

pub fn draw_given<Source: Dice>(edit source: Source, from: Odds<Int>, allowed: Set<Int>) -> Int {
  // No outcome that fails is drawn.
  claim if succeeds { allowed.has(result) }

  source.draw(from.given(outcome => allowed.has(outcome)))
}

// Two conditions give the same odds as one that asks for both, or else both ways are refused.
pub fn in_turn_and_together(
  source: Odds<Int>,
  first: Set<Int>,
  second: Set<Int>,
) -> (Odds<Int>?, Odds<Int>?) {
  claim (result.0 is none) == (result.1 is none)
  claim if result.1 is none {
    every outcome in first { not second.has(outcome) or source.weight_of(outcome) == 0 }
  }

  claim if result.0 is some(in_turn) and result.1 is some(together) {
    in_turn.entries() == together.entries()
      and in_turn.whole.value() == together.whole.value()
      and in_turn.remainder == together.remainder
  }

  both = first.intersection(second)
  together = given_one_of(source, both)
  halfway = given_one_of(source, first) else return (none, together)
  proof filters_combine(source.entries(), first, second, both)
  in_turn = given_one_of(halfway, second)
  prove if in_turn is some(left) and together is some(right) { left.entries() == right.entries() }
  (in_turn, together)
}

proof fn filters_combine(
  entries: [MapEntry<Int, Product>],
  first: Set<Int>,
  second: Set<Int>,
  both: Set<Int>,
) {
  require every outcome: Int {
    both.has(outcome) == (first.has(outcome) and second.has(outcome))
  }

  claim entries.filter(entry => first.has(entry.key)).filter(entry => second.has(entry.key))
    == entries.filter(entry => both.has(entry.key))

  if entries.size > 0 {
    filters_combine(entries[..entries.size - 1], first, second, both)
  }
}

// The rest of this file carries the bounds from a search through any number of conditions. `truth`
// has the true probabilities, and counts never returning as an outcome that no condition passes.

// A search's odds understate the truth, whatever happens where its function's plan is unknown.
pub proof fn search_understates(found: Exploration<Int>, plan: Plan, truth: Odds<Int>) {
  spec whole = truth.whole.value()

  require every run in found.runs { leads_to(plan, run.rolls, run.outcome) }
  require divides(plan, whole)
  require every outcome: Int { chance(plan, outcome, whole) <= truth.weight_of(outcome) }

  claim found.odds.understates(truth)

  searched = found.odds.whole.value()
  prove every outcome: Int {
    found.odds.weight_of(outcome) * whole <= truth.weight_of(outcome) * searched
  } by {
    runs_fit(plan, found.runs, outcome, whole, searched)
  }
}

// Returns both odds given the condition, or none if it's refused for either.
pub fn given_on_both(
  known: Odds<Int>,
  truth: Odds<Int>,
  allowed: Set<Int>,
) -> (Odds<Int>, Odds<Int>)? {
  proved require known.understates(truth)

  // Odds that understate the truth still do once the condition is known to hold.
  claim if result is some((narrowed, true_odds)) { narrowed.understates(true_odds) }

  // A condition that truly can hold is never refused.
  claim if (any outcome in allowed { truth.weight_of(outcome) > 0 }) { result is not none }

  proof groups_are_understated(known, truth, outcome => not allowed.has(outcome))
  proof weights_split(known, outcome => allowed.has(outcome))
  proof weights_split(truth, outcome => allowed.has(outcome))
  true_odds = try given_one_of(truth, allowed)
  spec (mine, theirs) = (known.whole.value(), truth.whole.value())
  spec kept = known.weight_where(outcome => allowed.has(outcome)) + known.remainder.value()
  spec (dropped, truly_dropped) = (
    known.weight_where(outcome => not allowed.has(outcome)),
    truth.weight_where(outcome => not allowed.has(outcome)),
  )

  // At least as much is truly dropped as was seen to be, so no more is truly kept than `kept`.
  proof rests_compare(dropped, kept, mine, truly_dropped, true_odds.whole.value(), theirs)
  prove kept > 0
  narrowed = try given_one_of(known, allowed)

  // Each outcome's weight is understated, and what it's divided by is overstated.
  prove every outcome: Int {
    narrowed.weight_of(outcome) * true_odds.whole.value() <= true_odds.weight_of(outcome) * kept
  } by {
    ratios_divide(
      narrowed.weight_of(outcome),
      kept,
      mine,
      true_odds.weight_of(outcome),
      true_odds.whole.value(),
      theirs,
    )
  }

  (narrowed, true_odds)
}

// Odds that understate the truth have each true probability within their bounds.
pub proof fn understated_is_within_bounds(
  known: Odds<Int>,
  truth: Odds<Int>,
  outcome: Int,
  probability: Fraction,
  bounds: Bounds,
) {
  require known.understates(truth), known.has_bounds(outcome, bounds)
  require probability.is_ratio(truth.weight_of(outcome), truth.whole.value())
  claim bounds.allows(probability)

  groups_are_understated(known, truth, other => other != outcome)
  others_have_the_rest(known, outcome)
  (least, exact) = (known.weight_of(outcome), truth.weight_of(outcome))
  (mine, theirs) = (known.whole.value(), truth.whole.value())
  most = least + known.remainder.value()

  // The outcome has at least its own weight, and at most all that the others' weights leave.
  others = truth.weight_where(other => other != outcome)
  rests_compare(mine - most, most, mine, others, theirs - others, theirs)
  prove least * theirs <= exact * mine <= most * theirs
}

// A draw from them gives each face no more than its true probability, as `leads_to` asks of the
// next stage.
pub proof fn understated_can_be_drawn(known: Odds<Int>, truth: Odds<Int>, die: Die, face: Int) {
  require known.understates(truth), die.is_draw_from(known), 0 <= face < die.sides()
  claim is_at_least(truth.weight_of(known.outcome_at(face)), truth.whole.value(), die, face)
}
