// Proves that an outcome's true probability lies within the bounds that a search gives.
part of proved

// All that a repeatable function would do, whether or not a search went there. A loop is unrolled
// to any depth, and is `unknown` from there on, so its true probabilities are the limits of those
// of its plans.
//
// A roll has the die that the search sees, and a branch for each face, whose true probability is
// its weight out of the roll's total. A draw stands for calling the function that was searched, so
// its branches may be more probable than its faces, and it may have more of them.
pub spec type Plan = give(Int) | roll(Die, Int, List<Branch>) | unknown
pub spec data Branch { weight: Int, plan: Plan }

// The true probability of an outcome, in parts out of `whole`.
pub spec fn chance(plan: Plan, outcome: Int, whole: Int) -> Int {
  match plan {
    :give(given) => if given == outcome { whole } else { 0 }
    :roll(_, total, branches) =>
      branches.sum(branch => chance(branch.plan, outcome, portion(whole, total, branch.weight)))
    :unknown => 0
  }
}

pub spec fn portion(whole: Int, total: Int, weight: Int) -> Int { whole / max(total, 1) * weight }

// Whether each roll's probabilities add up to no more than one, and share out its part of `whole`
// with no rounding, so that `chance` is exact.
pub spec fn divides(plan: Plan, whole: Int) -> Bool {
  :roll(_, total, branches) = plan else return true
  total > 0
    and whole % total == 0
    and branches.sum(branch => branch.weight) <= total
    and every branch in branches {
      branch.weight >= 0 and divides(branch.plan, portion(whole, total, branch.weight))
    }
}

// Whether a face is truly at least as probable as its die says. For all but an unfinished draw, the
// die's probabilities add up to one, so they have to be the true ones.
pub spec fn is_at_least(weight: Int, total: Int, die: Die, face: Int) -> Bool {
  weight * die.whole_weight() >= die.weight_of(face) * total
}

// Whether the function asks for just these dice, and returns this outcome when they fall this way.
pub spec fn leads_to(plan: Plan, rolls: [Roll], outcome: Int) -> Bool {
  first = rolls.first() else return plan is :give(given) and given == outcome
  plan is :roll(die, total, branches)
    and die == first.die
    and first.face < branches.size
    and is_at_least(branches[first.face].weight, total, die, first.face)
    and leads_to(branches[first.face].plan, rolls[1..], outcome)
}

// Any function that does what the search saw has its true probabilities within the bounds, whatever
// it does on the rolls that weren't tried.
pub proof fn truth_is_within_bounds(
  found: Exploration<Int>,
  plan: Plan,
  whole: Int,
  outcome: Int,
  truth: Fraction,
  bounds: Bounds,
) {
  require every run in found.runs { leads_to(plan, run.rolls, run.outcome) }
  require whole > 0, divides(plan, whole), truth.is_ratio(chance(plan, outcome, whole), whole)
  require found.odds.has_bounds(outcome, bounds)
  claim bounds.allows(truth)

  searched = found.odds.whole.value()
  runs_fit(plan, found.runs, outcome, whole, searched)
  returns_at_most_all(plan, outcome, whole)
  (least, exact) = (found.odds.weight_of(outcome), chance(plan, outcome, whole))
  most = least + found.odds.remainder.value()

  // The outcome has at least its own runs, and at most all that the others' runs leave.
  prove least * whole <= exact * searched <= most * whole
}

// A draw from a search's odds gives each face no more than the true probability of calling the
// function. That's what `leads_to` asks of the next stage, so the bounds hold through any number.
pub proof fn stages_follow(found: Exploration<Int>, plan: Plan, whole: Int, die: Die, face: Int) {
  require every run in found.runs { leads_to(plan, run.rolls, run.outcome) }
  require whole > 0, divides(plan, whole)
  require die.is_draw_from(found.odds), 0 <= face < die.sides()
  claim is_at_least(chance(plan, found.odds.outcome_at(face), whole), whole, die, face)

  runs_fit(plan, found.runs, found.odds.outcome_at(face), whole, found.odds.whole.value())
}

// The definitions give the answer that's found by hand, for a coin that's followed by a three-sided
// die if it lands on 1.
pub proof fn chance_of_an_example() {
  spec (coin, die) = (Die.plain(2), Die.plain(3))
  spec after = Plan.roll(die, 3, [evenly(:give(7)), evenly(:give(8)), evenly(:unknown)])
  spec plan = Plan.roll(coin, 2, [evenly(:give(7)), evenly(after)])
  claim divides(plan, 6) and chance(plan, 7, 6) == 4 and chance(plan, 8, 6) == 1
  claim leads_to(plan, [Roll { die: coin, face: 1 }, Roll { die, face: 1 }], 8)
}

pub spec fn evenly(plan: Plan) -> Branch { Branch { weight: 1, plan } }
