// Cuts a search's runs out of a plan one at a time, to show that what's left is the remainder.
part of proved

// The probability that the function returns at all, in parts out of `whole`.
spec fn returning(plan: Plan, whole: Int) -> Int {
  match plan {
    :give(_) => whole
    :roll(branches) => branches.sum(branch => returning(branch, whole / max(branches.size, 1)))
    :unknown => 0
  }
}

// The plan, with whatever these rolls lead to made unknown.
spec fn pruned(plan: Plan, rolls: [Roll]) -> Plan {
  first = rolls.first() else return :unknown
  :roll(branches) = plan else return plan
  branch = branches.get(first.face) else return plan
  :roll(branches.with_item_at(first.face, pruned(branch, rolls[1..])))
}

proof fn returns_at_most_all(plan: Plan, outcome: Int, whole: Int) {
  require whole >= 0
  claim 0 <= chance(plan, outcome, whole) <= returning(plan, whole) <= whole

  if plan is :roll(branches) {
    part = whole / max(branches.size, 1)
    prove every branch in branches {
      0 <= chance(branch, outcome, part) <= returning(branch, part) <= part
    } by {
      returns_at_most_all(branch, outcome, part)
    }

    prove branches.sum(branch => returning(branch, part)) <= branches.size * part
  }
}

proof fn first_roll(rolls: [Roll]) {
  require rolls.size > 0
  claim combinations(rolls) == rolls[0].die.sides() * combinations(rolls[1..])

  if rolls.size > 1 { first_roll(rolls[..rolls.size - 1]) }
}

// Cutting out a run takes just its probability from its outcome.
proof fn pruning_takes(plan: Plan, rolls: [Roll], given: Int, outcome: Int, whole: Int) {
  require divides(plan, whole), leads_to(plan, rolls, given)
  claim share(rolls, whole) * combinations(rolls) == whole
  claim divides(pruned(plan, rolls), whole)
  claim returning(pruned(plan, rolls), whole) == returning(plan, whole) - share(rolls, whole)
  claim chance(pruned(plan, rolls), outcome, whole)
    == chance(plan, outcome, whole) - if given == outcome { share(rolls, whole) } else { 0 }

  if rolls.size > 0 and plan is :roll(branches) {
    (face, part) = (rolls[0].face, whole / branches.size)
    pruning_takes(branches[face], rolls[1..], given, outcome, part)
    first_roll(rolls)
    share_is(rolls, whole, share(rolls[1..], part))
  }
}

// Cutting out a run leaves every other run in.
proof fn pruning_keeps(plan: Plan, rolls: [Roll], given: Int, other: [Roll], outcome: Int) {
  require leads_to(plan, rolls, given), leads_to(plan, other, outcome), other != rolls
  claim leads_to(pruned(plan, rolls), other, outcome)

  if rolls.size > 0 and other.size > 0 and rolls[0] == other[0] and plan is :roll(branches) {
    pruning_keeps(branches[rolls[0].face], rolls[1..], given, other[1..], outcome)
  }
}

// An outcome has at least the probability of its runs, and at most all that the other runs leave.
proof fn runs_fit(plan: Plan, runs: [Finished<Int>], outcome: Int, whole: Int) {
  require whole >= 0, divides(plan, whole), are_distinct(runs)
  require every run in runs { leads_to(plan, run.rolls, run.outcome) }
  decreases runs.size
  claim are_whole(runs, whole)
  claim 0
    <= chance(plan, outcome, whole) - share_of(runs, outcome, whole)
    <= returning(plan, whole) - share_of_all(runs, whole)

  returns_at_most_all(plan, outcome, whole)
  if runs.last() is some(last) {
    earlier = runs[..runs.size - 1]
    pruning_takes(plan, last.rolls, last.outcome, outcome, whole)
    prove every run in earlier { leads_to(pruned(plan, last.rolls), run.rolls, run.outcome) } by {
      pruning_keeps(plan, last.rolls, last.outcome, run.rolls, run.outcome)
    }

    runs_fit(pruned(plan, last.rolls), earlier, outcome, whole)
  }
}
