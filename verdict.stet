// Compares a function's odds with a target, or with those of a second function.
part of distribution

pub type Verdict<T: Owned> =
  // Both sides are exact, and every outcome has the same probability on each.
  | matches
  // These outcomes can't have the target's probability. The widest gap is first.
  | biased(List<Difference<T>>)
  // Something is unexplored, and no bias was proven. No outcome is off by more than this.
  | undecided(Fraction)

// An outcome whose two bounds have nothing in common. It's off by `gap` or more.
pub data Difference<T: Owned> { outcome: T, found: Bounds, expected: Bounds, gap: Fraction }

pub Verdict<T: Owned + Shown> is Shown {
  fn text(self) -> Text {
    match self {
      :matches => "matches exactly"
      :biased(differences) => "biased:" + differences.map(listed => "\n  {listed}").join("")
      :undecided(most) => "undecided: no outcome is off by more than {decimal(most, 3, :up)}"
    }
  }
}

pub Difference<T: Owned + Shown> is Shown {
  fn text(self) -> Text {
    side = if @expected.high.is_less_than(@found.low) { "high" } else { "low" }
    least = decimal(@gap, 3, :down)
    "{@outcome}: {@found}, expected {@expected} (too {side} by at least {least})"
  }
}

// Compares every outcome on either side. `target` may itself be the odds from a search.
pub fn Odds.compare_to(self, target: Odds<T>) -> Verdict<T> {
  claim (result is :biased(_)) == any outcome: T { are_apart(self, target, outcome) }
  claim if result is :biased(differences) {
    every outcome: T {
      are_apart(self, target, outcome) == any listed in differences { listed.outcome == outcome }
    }
  }

  claim (result is :matches)
    == (@is_exact() and target.is_exact() and every outcome: T {
      @weight_of(outcome) * target.whole.value() == target.weight_of(outcome) * @whole.value()
    })

  claim if result is :biased(differences) {
    every listed in differences { listed.describes(self, target) }
  }

  claim if result is :undecided(most) { is_furthest_apart(most, self, target) }

  (mine, theirs) = (leads_over(self, target), leads_over(target, self))
  apart = mine.above + theirs.above

  // The verdict rests on this: both directions together list just the outcomes that are apart.
  prove every outcome: T { apart.has(outcome) == are_apart(self, target, outcome) }
  if not apart.is_empty() {
    prove are_apart(self, target, apart[0])
    return :biased(@differences(target, apart))
  }

  if @is_exact() and target.is_exact() { return :matches }
  widest = if mine.widest.compare(theirs.widest) < 0 { theirs.widest } else { mine.widest }
  :undecided(Fraction.of(widest, @whole.mul(target.whole)))
}

// The outcomes whose lower bound on one side is above their upper bound on the other, and the
// widest `lead` that any outcome has there.
data Leads<T: Owned> { above: List<T>, widest: Nat }

// Finds both in one pass, since multiplying long weights is most of a comparison's time.
fn leads_over<T: Key + Copy + Owned>(upper: Odds<T>, lower: Odds<T>) -> Leads<T> {
  claim every outcome: T { result.above.has(outcome) == is_above(upper, lower, outcome) }
  claim covers_leads(result.widest.value(), upper, lower)
    and is_a_lead(result.widest.value(), upper, lower)

  // No outcome that `upper` hasn't seen can lead by more than one that neither side has.
  var above = List<T>(), widest = upper.remainder.mul(lower.whole)
  both_remainders = widest.add(lower.remainder.mul(upper.whole))
  for outcome, _ in upper.weights {
    invariant every other: T {
      above.has(other) == (not _rest.has(other) and is_above(upper, lower, other))
    }

    invariant every other: T {
      _rest.has(other) or lead(upper, lower, other) <= widest.value()
    }

    invariant widest.value() >= unseen_lead(upper, lower)
      and is_a_lead(widest.value(), upper, lower)

    // Bounds are apart just when the lead is more than both of their widths.
    prove is_above(upper, lower, outcome) == (lead(upper, lower, outcome) > both_remainders.value())
    ahead = lead_of(upper, lower, outcome) else continue
    if ahead.compare(both_remainders) > 0 { above.push(outcome) }
    if ahead.compare(widest) > 0 { widest = ahead }
  }

  Leads { above, widest }
}

// Returns none if the lead is negative.
fn lead_of<T: Key + Copy + Owned>(upper: Odds<T>, lower: Odds<T>, outcome: T) -> Nat? {
  claim (result is none) == (lead(upper, lower, outcome) < 0)
  claim if result is some(ahead) { ahead.value() == lead(upper, lower, outcome) }

  most = upper.weight(outcome).plus(upper.remainder)
  least = lower.weight(outcome).to_nat()
  most.mul(lower.whole).checked_sub(least.mul(upper.whole))
}

fn Odds.differences(self, target: Odds<T>, apart: [T]) -> List<Difference<T>> {
  claim every outcome: T {
    apart.has(outcome) == any listed in result { listed.outcome == outcome }
  }

  claim every listed in result { listed.describes(self, target) }

  // With `map` here, the claims aren't proved for outcomes that are lists.
  var differences = List<Difference<T>>()
  for at, outcome in apart {
    invariant differences.size == at

    differences.push(@difference(target, outcome))
  }

  differences.sort_with((first, second) => second.gap.is_less_than(first.gap))
  differences
}

fn Odds.difference(self, target: Odds<T>, outcome: T) -> Difference<T> {
  claim result.outcome == outcome and result.describes(self, target)

  (found, expected) = (@bounds(outcome), target.bounds(outcome))
  gap = found.low.checked_sub(expected.high)
    else expected.low.checked_sub(found.high)
    else panic("these bounds are apart")
  Difference { outcome, found, expected, gap }
}

// Whether a difference has its outcome's bounds on each side, and the distance between them.
pub spec fn Difference.describes<T: Key + Copy + Owned>(
  self,
  odds: Odds<T>,
  target: Odds<T>,
) -> Bool {
  odds.has_bounds(@outcome, @found)
    and target.has_bounds(@outcome, @expected)
    and (@found.low.is_sum(@expected.high, @gap) or @expected.low.is_sum(@found.high, @gap))
}

// Whether no outcome's probabilities can be more than `most` apart, and some outcome's can be
// exactly that. An outcome that neither side has seen counts too.
pub spec fn is_furthest_apart<T: Key + Copy + Owned>(
  most: Fraction,
  first: Odds<T>,
  second: Odds<T>,
) -> Bool {
  any widest: Nat {
    most.is_ratio(widest.value(), first.whole.value() * second.whole.value())
      and covers_leads(widest.value(), first, second)
      and covers_leads(widest.value(), second, first)
      and (is_a_lead(widest.value(), first, second) or is_a_lead(widest.value(), second, first))
  }
}

// Whether no outcome's lead is more than `weight`.
pub spec fn covers_leads<T: Key + Copy + Owned>(
  weight: Int,
  upper: Odds<T>,
  lower: Odds<T>,
) -> Bool {
  unseen_lead(upper, lower) <= weight and every outcome: T { lead(upper, lower, outcome) <= weight }
}

// Whether some outcome's lead is exactly `weight`.
pub spec fn is_a_lead<T: Key + Copy + Owned>(weight: Int, upper: Odds<T>, lower: Odds<T>) -> Bool {
  unseen_lead(upper, lower) == weight or any outcome: T { lead(upper, lower, outcome) == weight }
}

// An outcome's upper bound in `upper` minus its lower bound in `lower`. It's a weight out of the
// product of their wholes, so that no outcome needs a division.
pub spec fn lead<T: Key + Copy + Owned>(upper: Odds<T>, lower: Odds<T>, outcome: T) -> Int {
  (upper.weight_of(outcome) + upper.remainder.value()) * lower.whole.value()
    - lower.weight_of(outcome) * upper.whole.value()
}

// The lead of an outcome that neither side has seen.
pub spec fn unseen_lead<T: Key + Copy + Owned>(upper: Odds<T>, lower: Odds<T>) -> Int {
  upper.remainder.value() * lower.whole.value()
}

// Whether an outcome would be more probable in `upper`, even if it got none of that side's
// remainder and all of the other's.
pub spec fn is_above<T: Key + Copy + Owned>(upper: Odds<T>, lower: Odds<T>, outcome: T) -> Bool {
  opaque

  claim if result { upper.weights.has(outcome) }

  upper.weight_of(outcome) * lower.whole.value()
    > (lower.weight_of(outcome) + lower.remainder.value()) * upper.whole.value()
}

pub spec fn are_apart<T: Key + Copy + Owned>(first: Odds<T>, second: Odds<T>, outcome: T) -> Bool {
  is_above(first, second, outcome) or is_above(second, first, outcome)
}
