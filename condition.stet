// Works out the odds given that a condition holds.
part of distribution

// Every probability is known, and no outcome that can happen passes the condition.
pub data ImpossibleCondition {}

pub ImpossibleCondition is Shown {
  fn text(self) -> Text { "the condition can never hold" }
}

// Returns the odds of the outcomes that pass `condition`, in their order, given that it holds. If
// these odds are unfinished, so are the new ones. A failure of the condition's own is passed on.
pub fn Odds.given<T: Key + Copy + Owned, E>(self, condition: fn(T) -> Bool fails E) -> Odds<T>
    fails ImpossibleCondition | E {
  spec passing = @weight_where(outcome => condition(outcome) catch _ { false })

  claim if succeeds {
    result.outcomes() == @outcomes().filter(outcome => condition(outcome) catch _ { false })
  }

  claim if succeeds {
    result.entries() == @entries().filter(entry => condition(entry.key) catch _ { false })
  }

  // An outcome that passes keeps its weight, out of all the weight that may pass.
  claim if succeeds {
    every outcome: T {
      result.weight_of(outcome)
        == if (condition(outcome) catch _ { false }) { @weight_of(outcome) } else { 0 }
    }
  }

  claim if succeeds {
    result.remainder == @remainder and result.whole.value() == passing + @remainder.value()
  }

  claim if fails ImpossibleCondition { @is_exact() and passing == 0 }

  weights = @weights.filter((outcome, _) => condition(outcome))

  // Without this step, the claims aren't proved for outcomes that are lists.
  prove every outcome: T {
    weights.get(outcome)
      == if (condition(outcome) catch _ { false }) { @weights.get(outcome) } else { none }
  }

  // Any of the remainder may pass, so all of it is kept. An outcome is least probable if it all
  // goes to others that pass, and most probable if it all goes to that one.
  var whole = copy @remainder
  for _, weight in weights { whole = weight.plus(whole) }
  if whole.is_zero() { fail ImpossibleCondition {} }
  Odds.of_weights(weights, @remainder, whole)
}

// Each listed outcome and its weight, in order.
pub spec fn Odds.entries(self) -> [MapEntry<T, Product>] { @weights.entry_list() }

// The weight of all the outcomes that pass a test.
pub spec fn Odds.weight_where(self, passes: fn(T) -> Bool) -> Int {
  @entries().sum(entry => if passes(entry.key) { entry.value.value() } else { 0 })
}

// Whether no outcome's lower bound is above its probability in `truth`.
pub spec fn Odds.understates(self, truth: Odds<T>) -> Bool {
  every outcome: T {
    @weight_of(outcome) * truth.whole.value() <= truth.weight_of(outcome) * @whole.value()
  }
}
