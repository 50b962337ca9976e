// Says what a search's odds are made of, in terms of the runs that it saw end. Only proofs use
// this.
import ../distribution { Odds }
import ../probe { Roll }

// The function was run on these rolls, and returned this outcome.
pub spec data Finished<T: Owned> { rolls: List<Roll>, outcome: T }

// How many ways these dice could have fallen, counting one for each unit of weight.
pub spec fn combinations(rolls: [Roll]) -> Int {
  claim result >= 1

  last = rolls.last() else return 1
  combinations(rolls[..rolls.size - 1]) * last.die.whole_weight()
}

// How many of those give these rolls. That's 1 if all of the dice are plain.
pub spec fn ways(rolls: [Roll]) -> Int {
  claim result >= 1

  last = rolls.last() else return 1
  ways(rolls[..rolls.size - 1]) * last.die.weight_of(last.face)
}

// Whether each outcome has exactly the probability of the runs that ended with it, the remainder is
// what those leave, and no sequence is counted twice.
pub spec fn accounts_for<T: Key + Copy + Owned>(runs: [Finished<T>], odds: Odds<T>) -> Bool {
  whole = odds.whole.value()
  are_distinct(runs)
    and are_whole(runs, whole)
    and (every outcome: T { odds.weight_of(outcome) == share_of(runs, outcome, whole) })
    and odds.remainder.value() == whole - share_of_all(runs, whole)
}

pub spec fn are_distinct<T: Owned>(runs: [Finished<T>]) -> Bool {
  every at, run in runs {
    every earlier in 0..at { runs[earlier].rolls != run.rolls }
  }
}

// Whether each run's probability is a whole number of parts out of `whole`.
pub spec fn are_whole<T: Owned>(runs: [Finished<T>], whole: Int) -> Bool {
  every run in runs {
    share(run.rolls, whole) * combinations(run.rolls) == whole * ways(run.rolls)
  }
}

pub spec fn share(rolls: [Roll], whole: Int) -> Int { whole * ways(rolls) / combinations(rolls) }

pub spec fn share_of<T: Key + Owned>(runs: [Finished<T>], outcome: T, whole: Int) -> Int {
  runs.sum(run => if run.outcome == outcome { share(run.rolls, whole) } else { 0 })
}

pub spec fn share_of_all<T: Owned>(runs: [Finished<T>], whole: Int) -> Int {
  runs.sum(run => share(run.rolls, whole))
}

pub proof fn shares_scale<T: Key + Owned>(runs: [Finished<T>], whole: Int, factor: Int) {
  require are_whole(runs, whole)
  claim are_whole(runs, whole * factor)
  claim share_of_all(runs, whole * factor) == share_of_all(runs, whole) * factor
  claim every outcome: T {
    share_of(runs, outcome, whole * factor) == share_of(runs, outcome, whole) * factor
  }

  // The sum of all the runs is proved without this step, but only by a long search.
  sum_scaled(runs, factor, run => share(run.rolls, whole), run => share(run.rolls, whole * factor))

  // So is each outcome's.
  prove every outcome: T {
    share_of(runs, outcome, whole * factor) == share_of(runs, outcome, whole) * factor
  } by {
    sum_scaled(
      runs,
      factor,
      run => if run.outcome == outcome { share(run.rolls, whole) } else { 0 },
      run => if run.outcome == outcome { share(run.rolls, whole * factor) } else { 0 },
    )
  }
}

pub proof fn share_is(rolls: [Roll], whole: Int, weight: Int) {
  require weight * combinations(rolls) == whole * ways(rolls)
  claim share(rolls, whole) == weight
}

// If `before` is the weight of some rolls, `after` is their weight with one more.
pub proof fn one_more_roll(rolls: [Roll], next: Roll, whole: Int, before: Int, after: Int) {
  require before * combinations(rolls) == whole * ways(rolls)
  require after * next.die.whole_weight() == before * next.die.weight_of(next.face)
  claim after * combinations(rolls + [next]) == whole * ways(rolls + [next])

  prove combinations(rolls + [next]) == combinations(rolls) * next.die.whole_weight()
  prove ways(rolls + [next]) == ways(rolls) * next.die.weight_of(next.face)
}
