// This file is only here for its proofs, which are about what a caller sees through several calls.
import ./distribution { Bounds, Odds, are_apart }
import ./fraction { Fraction }
import ./odds { Budget }

// A generic function is proved for the types and closures that it's given, so this gives the search
// one, and follows its answer out to the caller.
pub fn explore_retry_loop(budget: Budget) -> Odds<Int> {
  found = odds.explore((edit dice) => {
    loop {
      face = dice.below(8)
      if face < 6 { return face }
    }
  }, budget)

  found.odds
}

// What a caller learns about one outcome: its bounds on each side, and if it's listed as biased.
pub data Finding { found: Bounds, expected: Bounds, is_listed: Bool }

pub fn examine(found: Odds<Int>, target: Odds<Int>, outcome: Int) -> Finding {
  // A fair function is never accused. An outcome isn't listed if any probability fits both sides.
  claim every truth: Fraction {
    if result.found.allows(truth) and result.expected.allows(truth) { not result.is_listed }
  }

  // No proven bias is kept quiet.
  claim if result.found.high.is_below(result.expected.low) { result.is_listed }
  claim if result.expected.high.is_below(result.found.low) { result.is_listed }

  (mine, theirs) = (found.bounds(outcome), target.bounds(outcome))
  spec (my_weight, my_whole) = (found.weight_of(outcome), found.whole.value())
  spec (their_weight, their_whole) = (target.weight_of(outcome), target.whole.value())
  spec my_most = my_weight + found.remainder.value()
  spec their_most = their_weight + target.remainder.value()
  proof ratios_compare(mine.high, my_most, my_whole, theirs.low, their_weight, their_whole)
  proof ratios_compare(theirs.high, their_most, their_whole, mine.low, my_weight, my_whole)

  is_listed = found.compare_to(target) is :biased(differences)
    and differences.any(listed => listed.outcome == outcome)

  // This step joins the verdict, which is stated in weights, to the fractions in the bounds.
  prove is_listed == are_apart(found, target, outcome)
  prove is_listed == (mine.high.is_below(theirs.low) or theirs.high.is_below(mine.low))
  prove every truth: Fraction {
    if mine.allows(truth) and theirs.allows(truth) { not is_listed }
  } by {
    at_most_is_transitive(mine.low, truth, theirs.high)
    at_most_is_transitive(theirs.low, truth, mine.high)
  }

  Finding { found: mine, expected: theirs, is_listed }
}

// Two fractions compare as any other ratios with the same values do.
proof fn ratios_compare(left: Fraction, a: Int, b: Int, right: Fraction, c: Int, d: Int) {
  require left.is_ratio(a, b), right.is_ratio(c, d), b > 0, d > 0
  claim left.is_below(right) == (a * d < c * b)
}

proof fn at_most_is_transitive(low: Fraction, middle: Fraction, high: Fraction) {
  claim if not middle.is_below(low) and not high.is_below(middle) { not high.is_below(low) }
}
