// Compares a function's odds with a target, or with those of a second function.
part of distribution

pub type Verdict<T: Owned> =
  // Both sides are exact, and every outcome has the same probability on each.
  | matches
  // These outcomes can't have the target's probability. The widest gap is first.
  | biased(List<Difference<T>>)
  // Something is unexplored, and no bias was proven. No outcome is off by more than this.
  | undecided(Fraction)

// An outcome whose two bounds have nothing in common. It's off by `gap` or more.
pub data Difference<T: Owned> { outcome: T, found: Bounds, expected: Bounds, gap: Fraction }

pub Verdict<T: Owned + Shown> is Shown {
  fn text(self) -> Text {
    match self {
      :matches => "matches exactly"
      :biased(differences) => "biased:" + differences.map(listed => "\n  {listed}").join("")
      :undecided(most) => "undecided: no outcome is off by more than {decimal(most, 3, :up)}"
    }
  }
}

pub Difference<T: Owned + Shown> is Shown {
  fn text(self) -> Text {
    side = if @expected.high.is_less_than(@found.low) { "high" } else { "low" }
    least = decimal(@gap, 3, :down)
    "{@outcome}: {@found}, expected {@expected} (too {side} by at least {least})"
  }
}

// Compares every outcome on either side. `target` may itself be the odds from a search.
pub fn Odds.compare_to(self, target: Odds<T>) -> Verdict<T> {
  claim (result is :biased(_)) == any outcome: T { are_apart(self, target, outcome) }
  claim if result is :biased(differences) {
    every outcome: T {
      are_apart(self, target, outcome) == any listed in differences { listed.outcome == outcome }
    }
  }

  claim (result is :matches)
    == (@is_exact() and target.is_exact() and every outcome: T {
      @weight_of(outcome) * target.whole.value() == target.weight_of(outcome) * @whole.value()
    })

  claim if result is :biased(differences) {
    every listed in differences { listed.describes(self, target) }
  }

  claim if result is :undecided(most) { is_both_remainders(most, self, target) }

  apart = outcomes_above(self, target) + outcomes_above(target, self)

  // The verdict rests on this: both directions together list just the outcomes that are apart.
  prove every outcome: T { apart.has(outcome) == are_apart(self, target, outcome) }
  if not apart.is_empty() {
    prove are_apart(self, target, apart[0])
    return :biased(@differences(target, apart))
  }

  if @is_exact() and target.is_exact() { return :matches }
  :undecided(@unexplored().add(target.unexplored()))
}

// Returns the outcomes whose lower bound in `upper` is above their upper bound in `lower`.
fn outcomes_above<T: Key + Copy + Owned>(upper: Odds<T>, lower: Odds<T>) -> List<T> {
  claim every outcome: T { result.has(outcome) == is_above(upper, lower, outcome) }

  var above = List<T>()
  for outcome, _ in upper.weights {
    invariant every other: T {
      above.has(other) == (not _rest.has(other) and is_above(upper, lower, other))
    }

    if exceeds(upper, lower, outcome) { above.push(outcome) }
  }

  above
}

fn exceeds<T: Key + Copy + Owned>(upper: Odds<T>, lower: Odds<T>, outcome: T) -> Bool {
  claim result == is_above(upper, lower, outcome)

  least = upper.weights.get(outcome) else return false
  most = lower.remainder.add(lower.weights.get(outcome) else Nat.zero())
  least.mul(lower.whole).compare(most.mul(upper.whole)) > 0
}

fn Odds.differences(self, target: Odds<T>, apart: [T]) -> List<Difference<T>> {
  claim every outcome: T {
    apart.has(outcome) == any listed in result { listed.outcome == outcome }
  }

  claim every listed in result { listed.describes(self, target) }

  // With `map` here, the claims aren't proved for outcomes that are lists.
  var differences = List<Difference<T>>()
  for at, outcome in apart {
    invariant differences.size == at

    differences.push(@difference(target, outcome))
  }

  differences.sort_with((first, second) => second.gap.is_less_than(first.gap))
  differences
}

fn Odds.difference(self, target: Odds<T>, outcome: T) -> Difference<T> {
  claim result.outcome == outcome and result.describes(self, target)

  (found, expected) = (@bounds(outcome), target.bounds(outcome))
  gap = found.low.checked_sub(expected.high)
    else expected.low.checked_sub(found.high)
    else panic("these bounds are apart")
  Difference { outcome, found, expected, gap }
}

// Whether a difference has its outcome's bounds on each side, and the distance between them.
pub spec fn Difference.describes<T: Key + Copy + Owned>(
  self,
  odds: Odds<T>,
  target: Odds<T>,
) -> Bool {
  odds.has_bounds(@outcome, @found)
    and target.has_bounds(@outcome, @expected)
    and (@found.low.is_sum(@expected.high, @gap) or @expected.low.is_sum(@found.high, @gap))
}

// Whether a fraction is the sum of what's unexplored on each side.
pub spec fn is_both_remainders<T: Key + Copy + Owned>(
  most: Fraction,
  first: Odds<T>,
  second: Odds<T>,
) -> Bool {
  most.is_ratio(
    first.remainder.value() * second.whole.value() + second.remainder.value() * first.whole.value(),
    first.whole.value() * second.whole.value(),
  )
}

// Whether an outcome would be more probable in `upper`, even if it got none of that side's
// remainder and all of the other's.
pub spec fn is_above<T: Key + Copy + Owned>(upper: Odds<T>, lower: Odds<T>, outcome: T) -> Bool {
  opaque

  claim if result { upper.weights.has(outcome) }

  upper.weight_of(outcome) * lower.whole.value()
    > (lower.weight_of(outcome) + lower.remainder.value()) * upper.whole.value()
}

pub spec fn are_apart<T: Key + Copy + Owned>(first: Odds<T>, second: Odds<T>, outcome: T) -> Bool {
  is_above(first, second, outcome) or is_above(second, first, outcome)
}
