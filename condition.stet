// Works out the odds given that a condition holds.
part of distribution

// Every probability is known, and no outcome that can happen passes the condition.
pub data ImpossibleCondition {}

pub ImpossibleCondition is Shown {
  fn text(self) -> Text { "the condition can never hold" }
}

// Returns the odds of the outcomes that pass `condition`, in their order, given that it holds. If
// these odds are unfinished, so are the new ones. A failure of the condition's own is passed on.
pub fn Odds.given<T: Key + Copy + Owned, E>(self, condition: fn(T) -> Bool fails E) -> Odds<T>
    fails ImpossibleCondition | E {
  weights = @weights.filter((outcome, _) => condition(outcome))

  // Any of the remainder may pass, so all of it is kept. An outcome is least probable if it all
  // goes to others that pass, and most probable if it all goes to that one.
  var whole = copy @remainder
  for _, weight in weights { whole = whole.add(weight) }
  if whole.is_zero() { fail ImpossibleCondition {} }
  Odds.of_weights(weights, @remainder, whole)
}
