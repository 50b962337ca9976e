// Cuts a search's runs out of a plan one at a time, to show that what's left is the remainder.
part of proved

// The probability that the function returns at all, in parts out of `whole`.
spec fn returning(plan: Plan, whole: Int) -> Int {
  match plan {
    :give(_) => whole
    :roll(_, total, branches) =>
      branches.sum(branch => returning(branch.plan, portion(whole, total, branch.weight)))
    :unknown => 0
  }
}

// The true probability of these rolls, in parts out of `whole`.
spec fn reaching(plan: Plan, rolls: [Roll], whole: Int) -> Int {
  first = rolls.first() else return whole
  :roll(_, total, branches) = plan else return 0
  branch = branches.get(first.face) else return 0
  reaching(branch.plan, rolls[1..], portion(whole, total, branch.weight))
}

// The plan, with whatever these rolls lead to made unknown.
spec fn pruned(plan: Plan, rolls: [Roll]) -> Plan {
  first = rolls.first() else return :unknown
  :roll(die, total, branches) = plan else return plan
  branch = branches.get(first.face) else return plan
  cut = Branch { weight: branch.weight, plan: pruned(branch.plan, rolls[1..]) }
  :roll(die, total, branches.with_item_at(first.face, cut))
}

proof fn returns_at_most_all(plan: Plan, outcome: Int, whole: Int) {
  require whole >= 0, divides(plan, whole)
  claim 0 <= chance(plan, outcome, whole) <= returning(plan, whole) <= whole

  if plan is :roll(_, total, branches) {
    prove every branch in branches {
      0
        <= chance(branch.plan, outcome, portion(whole, total, branch.weight))
        <= returning(branch.plan, portion(whole, total, branch.weight))
        <= portion(whole, total, branch.weight)
    } by {
      returns_at_most_all(branch.plan, outcome, portion(whole, total, branch.weight))
    }

    sum_scaled(
      branches,
      whole / total,
      branch => branch.weight,
      branch => portion(whole, total, branch.weight),
    )
  }
}

proof fn first_roll(rolls: [Roll]) {
  require rolls.size > 0
  claim combinations(rolls) == rolls[0].die.whole_weight() * combinations(rolls[1..])
  claim ways(rolls) == rolls[0].die.weight_of(rolls[0].face) * ways(rolls[1..])

  if rolls.size > 1 { first_roll(rolls[..rolls.size - 1]) }
}

// A run is truly at least as probable as its dice say.
proof fn reaches_enough(plan: Plan, rolls: [Roll], given: Int, whole: Int) {
  require whole >= 0, divides(plan, whole), leads_to(plan, rolls, given)
  claim reaching(plan, rolls, whole) * combinations(rolls) >= whole * ways(rolls)

  if rolls.size > 0 and plan is :roll(die, total, branches) {
    (face, rest) = (rolls[0].face, rolls[1..])
    part = portion(whole, total, branches[face].weight)
    reaches_enough(branches[face].plan, rest, given, part)
    first_roll(rolls)
    prove part * die.whole_weight() >= whole * die.weight_of(face) by {
      scaled_up(
        die.weight_of(face) * total,
        branches[face].weight * die.whole_weight(),
        whole / total,
      )
    }

    scaled_up(whole * die.weight_of(face), part * die.whole_weight(), ways(rest))
    scaled_up(
      part * ways(rest),
      reaching(plan, rolls, whole) * combinations(rest),
      die.whole_weight(),
    )
  }
}

proof fn scaled_up(less: Int, more: Int, factor: Int) {
  require less <= more, factor >= 0
  claim less * factor <= more * factor
}

// Cutting out a run takes just its true probability from its outcome.
proof fn pruning_takes(plan: Plan, rolls: [Roll], given: Int, outcome: Int, whole: Int) {
  require divides(plan, whole), leads_to(plan, rolls, given)
  claim divides(pruned(plan, rolls), whole)
  claim returning(pruned(plan, rolls), whole)
    == returning(plan, whole) - reaching(plan, rolls, whole)
  claim chance(pruned(plan, rolls), outcome, whole)
    == chance(plan, outcome, whole)
      - if given == outcome { reaching(plan, rolls, whole) } else { 0 }

  if rolls.size > 0 and plan is :roll(_, total, branches) {
    branch = branches[rolls[0].face]
    pruning_takes(branch.plan, rolls[1..], given, outcome, portion(whole, total, branch.weight))
  }
}

// Cutting out a run leaves every other run in.
proof fn pruning_keeps(plan: Plan, rolls: [Roll], given: Int, other: [Roll], outcome: Int) {
  require leads_to(plan, rolls, given), leads_to(plan, other, outcome), other != rolls
  claim leads_to(pruned(plan, rolls), other, outcome)

  if rolls.size > 0 and other.size > 0 and rolls[0] == other[0] and plan is :roll(_, _, branches) {
    pruning_keeps(branches[rolls[0].face].plan, rolls[1..], given, other[1..], outcome)
  }
}

// An outcome has at least the probability of its runs, and at most all that the other runs leave.
// The plan is in parts out of `whole`, and the runs in parts out of `searched`.
proof fn runs_fit(plan: Plan, runs: [Finished<Int>], outcome: Int, whole: Int, searched: Int) {
  require whole >= 0,
    divides(plan, whole),
    searched >= 0,
    are_whole(runs, searched),
    are_distinct(runs)
  require every run in runs { leads_to(plan, run.rolls, run.outcome) }
  decreases runs.size
  claim 0
    <= chance(plan, outcome, whole) * searched - share_of(runs, outcome, searched) * whole
    <= returning(plan, whole) * searched - share_of_all(runs, searched) * whole

  returns_at_most_all(plan, outcome, whole)
  if runs.last() is some(last) {
    earlier = runs[..runs.size - 1]
    pruning_takes(plan, last.rolls, last.outcome, outcome, whole)
    reaches_enough(plan, last.rolls, last.outcome, whole)

    // The search credited the run with no more than its true probability.
    prove reaching(plan, last.rolls, whole) * searched >= share(last.rolls, searched) * whole

    prove every run in earlier { leads_to(pruned(plan, last.rolls), run.rolls, run.outcome) } by {
      pruning_keeps(plan, last.rolls, last.outcome, run.rolls, run.outcome)
    }

    runs_fit(pruned(plan, last.rolls), earlier, outcome, whole, searched)
  }
}
