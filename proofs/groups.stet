// Lemmas about the weight of a group of outcomes.
part of distribution

// Each outcome either passes or doesn't.
internal proof fn weights_split(odds: Odds<Int>, passes: fn(Int) -> Bool) {
  claim odds.weight_where(passes) + odds.weight_where(outcome => not passes(outcome))
    == odds.whole.value() - odds.remainder.value()
}

internal proof fn others_have_the_rest(odds: Odds<Int>, outcome: Int) {
  claim odds.weight_of(outcome) + odds.weight_where(other => other != outcome)
    == odds.whole.value() - odds.remainder.value()

  // The outcome is a group of one, and the others are all that don't pass.
  weights_split(odds, other => other == outcome)
}

proof fn weight_of_one(odds: Odds<Int>, outcome: Int) {
  claim odds.weight_where(other => other == outcome) == odds.weight_of(outcome)
}

// If each outcome is understated, so is any group of them.
internal proof fn groups_are_understated(
  known: Odds<Int>,
  truth: Odds<Int>,
  passes: fn(Int) -> Bool,
) {
  require known.understates(truth)
  claim known.weight_where(passes) * truth.whole.value()
    <= truth.weight_where(passes) * known.whole.value()

  first_are_understated(known, truth, passes, known.weights.size)
  spec listed = truth.weight_where(
    outcome => passes(outcome) and known.is_among_first(known.weights.size, outcome)
  )
  prove listed <= truth.weight_where(passes)
}

proof fn first_are_understated(
  known: Odds<Int>,
  truth: Odds<Int>,
  passes: fn(Int) -> Bool,
  count: Int,
) {
  require known.understates(truth), 0 <= count <= known.weights.size
  decreases count
  claim known.entries()[..count]
        .sum(entry => if passes(entry.key) { entry.value.value() } else { 0 })
      * truth.whole.value()
    <= truth.weight_where(outcome => passes(outcome) and known.is_among_first(count, outcome))
      * known.whole.value()

  if count > 0 {
    last = known.entries()[count - 1].key
    first_are_understated(known, truth, passes, count - 1)

    // The group gains just that outcome's weight.
    weight_of_one(truth, last)
    prove known.weight_of(last) == known.entries()[count - 1].value.value()
    prove every outcome: Int {
      known.is_among_first(count, outcome)
        == (known.is_among_first(count - 1, outcome) or outcome == last)
    }

    prove not known.is_among_first(count - 1, last)
    prove truth.weight_where(outcome => passes(outcome) and known.is_among_first(count, outcome))
      == truth.weight_where(outcome => passes(outcome) and known.is_among_first(count - 1, outcome))
        + if passes(last) { truth.weight_of(last) } else { 0 }
  }
}

spec fn Odds.is_among_first(self, count: Int, outcome: T) -> Bool {
  @weights.position(outcome) is some(at) and at < count
}
