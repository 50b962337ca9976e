// Searches functions that keep a count between calls, and so have no odds of their own.
import odds { Behavior, Budget, Dice, Effort, Fraction, Unrepeatable }
import random
import ./agreement { last_runs }

// Wins on a chance in 1,000, or else once it has missed `pity` times in a row.
fn pull(edit dice: any Dice, edit misses: Int, wins: Int, pity: Int) -> Bool {
  is_won = dice.chance_of(wins, 1_000) or misses >= pity
  misses = if is_won { 0 } else { misses + 1 }
  is_won
}

test "a pity counter that's kept between calls is unrepeatable" {
  (wins, pity) = each((6, 9), (6, 89), (6, 99), (600, 3))
  var misses = 0
  expect odds.explore((edit dice) => {
    pull(edit dice, edit misses, wins, pity)
  }) fails Unrepeatable { rolls: [0], first: :returned, second: :returned }
}

test "a pity counter that's kept inside the function has exact odds" {
  found = odds.explore(
    (edit dice) => {
      var misses = 0, tries = 1
      while not pull(edit dice, edit misses, 6, 9) { tries += 1 }
      tries
    },
    Budget { max_sequences: 21 },
  )

  expect found.odds.is_exact() and found.effort == Effort { sequences: 21 }
  expect found.odds.probability(1) == Fraction(3, 500)
  expect found.odds.probability(2) == Fraction(1_491, 250_000)
  expect "{found.odds.bounds(10)}" == "about 0.94727801832"
}

type Change = other_outcome | another_roll | break_down
type Broken {}

// Counts how often the same outcome has come up in a row, and changes when `outcome` gets to `due`.
type Streak { outcome: Int, due: Int, change: Change, length: Int = 0 }

fn Streak.after(edit self, outcome: Int, edit dice: any Dice) -> Int {
  @length = if outcome == @outcome { @length + 1 } else { 0 }
  if @length != @due { return outcome }
  match @change {
    :other_outcome => -1
    :another_roll => dice.below(5)
    :break_down => fail Broken {}
  }
}

fn pick_and_flip(edit dice: any Dice, weights: [Int]) -> Int { dice.pick(weights) + dice.below(2) }

// Shorter streaks can come up during the search itself, which unrepeatable.tests covers.
type Due = Int where 10 <= it <= 100

test "a function that changes within 100 runs of one of its first ten examples gets no odds" (
  seed: Int,
  early: Due,
  change: Change,
) {
  var rng = random.new(seed)
  weights = List.filled_by(1 + rng.below(20), _ => 1 + rng.below(9))
  budget = Budget { max_sequences: weights.size + 2 + rng.below(3 * weights.size) }
  honest = odds.explore((edit dice) => pick_and_flip(edit dice, weights), budget)
  first_ten = honest.odds.outcomes().first_items(10).list()
  outcome = first_ten[each(rng.below(first_ten.size), first_ten.size - 1)]

  var streak = Streak { outcome, due: each(early, 100), change }
  second: Behavior = match change {
    :other_outcome => :returned
    :another_roll => :rolled(5)
    :break_down => :failed
  }

  expect odds.explore((edit dice) => {
    streak.after(pick_and_flip(edit dice, weights), edit dice)
  }, budget) fails Unrepeatable(problem)
    and problem.rolls == honest.example(outcome)
    and (problem.first, problem.second) == (:returned, second)
}

test "only the first ten examples are run in a streak, at no cost to the budget" {
  sides = each(1, 9, 10, 11, 30)
  var runs = List<List<Int>>()
  found = odds.explore(
    (edit dice) => {
      face = dice.below(sides)
      runs.push([face])
      face
    },
    Budget { max_sequences: 1 + sides },
  )

  expect found.effort == Effort { sequences: 1 + sides }
  expect runs[2 * sides..] == last_runs(List.filled_by(sides, face => [face].list()))
}
