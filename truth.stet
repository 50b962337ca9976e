// Proves that an outcome's true probability lies within the bounds that a search gives.
part of proved

// All that a repeatable function would do, whether or not a search went there. A die has a branch
// for each face. A loop is unrolled to any depth, and is `unknown` from there on, so its true
// probabilities are the limits of those of its plans.
pub spec type Plan = give(Int) | roll(List<Plan>) | unknown

// The true probability of an outcome, in parts out of `whole`.
pub spec fn chance(plan: Plan, outcome: Int, whole: Int) -> Int {
  match plan {
    :give(given) => if given == outcome { whole } else { 0 }
    :roll(branches) =>
      branches.sum(branch => chance(branch, outcome, whole / max(branches.size, 1)))
    :unknown => 0
  }
}

// Whether each die shares out its part of `whole` with nothing left over, so that `chance` is
// exact.
pub spec fn divides(plan: Plan, whole: Int) -> Bool {
  :roll(branches) = plan else return true
  branches.size > 0
    and whole % branches.size == 0
    and every branch in branches { divides(branch, whole / branches.size) }
}

// Whether the function asks for just these dice, and returns this outcome when they fall this way.
pub spec fn leads_to(plan: Plan, rolls: [Roll], outcome: Int) -> Bool {
  first = rolls.first() else return plan is :give(given) and given == outcome
  plan is :roll(branches)
    and branches.size == first.die.sides()
    and leads_to(branches[first.face], rolls[1..], outcome)
}

// Any function that does what the search saw has its true probabilities within the bounds, whatever
// it does on the rolls that weren't tried.
pub proof fn truth_is_within_bounds(
  found: Exploration<Int>,
  plan: Plan,
  whole: Int,
  outcome: Int,
  truth: Fraction,
  bounds: Bounds,
) {
  require every run in found.runs { leads_to(plan, run.rolls, run.outcome) }
  require whole > 0, divides(plan, whole), truth.is_ratio(chance(plan, outcome, whole), whole)
  require found.odds.has_bounds(outcome, bounds)
  claim bounds.allows(truth)

  (runs, searched) = (found.runs, found.odds.whole.value())
  runs_fit(plan, runs, outcome, whole)
  returns_at_most_all(plan, outcome, whole)
  shares_scale(runs, whole, searched)
  shares_scale(runs, searched, whole)
  (least, exact) = (found.odds.weight_of(outcome), chance(plan, outcome, whole))
  most = least + found.odds.remainder.value()

  // The outcome has at least its own runs, and at most all that the others' runs leave.
  prove least * whole <= exact * searched <= most * whole
  ratios_compare(truth, exact, whole, bounds.low, least, searched)
  ratios_compare(bounds.high, most, searched, truth, exact, whole)
}

// The definitions give the answer that's found by hand, for a coin that's followed by a three-sided
// die if it lands on 1.
pub proof fn chance_of_an_example() {
  spec plan = Plan.roll([:give(7), :roll([:give(7), :give(8), :unknown])])
  claim divides(plan, 6) and chance(plan, 7, 6) == 4 and chance(plan, 8, 6) == 1
  claim leads_to(
    plan,
    [Roll { die: Die.plain(2), face: 1 }, Roll { die: Die.plain(3), face: 1 }],
    8,
  )
}
