// Searches functions that use chances and picks.
import odds { Budget, Dice, Effort, Fraction, Unrepeatable, WrongRolls }
import random
import sim
import tasks
import ../test/samples { open_chests }

test "a chance costs two sequences, however small it is" {
  three = odds.explore((edit dice) => open_chests(edit dice, 3))
  expect three.odds.is_exact() and three.effort == Effort { sequences: 15 }
  expect three.odds.probability(1) == Fraction(2_223_081, 125_000_000)
  expect three.odds.probability(3) == Fraction(27, 125_000_000)
  expect three.example(1) == [0, 0, 1].list()

  ten = odds.explore((edit dice) => open_chests(edit dice, 10))
  expect ten.odds.is_exact() and ten.effort == Effort { sequences: 2_047 }
}

test "a chance that's certain is still a roll" {
  (wins, answer, face) = each((0, false, 0), (5, true, 1))
  found = odds.explore((edit dice) => dice.chance_of(wins, 5))
  expect found.odds.outcomes() == [answer] and found.odds.probability(answer) == Fraction(1)
  expect found.effort == Effort { sequences: 2 } and found.example(answer) == [face].list()

  limited = odds.explore((edit dice) => dice.chance_of(wins, 5), Budget { max_rolls: 0 })
  expect limited.effort == Effort { sequences: 1, hit_max_rolls: true }
}

fn pick_then_coin(edit dice: any Dice) -> Int {
  position = dice.pick([1, 0, 6, 3])
  if position == 2 { 20 + dice.below(2) } else { position }
}

test "the most probable sequence comes first, across all kinds of roll" {
  found = odds.explore((edit dice) => pick_then_coin(edit dice))
  expect found.effort == Effort { sequences: 6 } and found.odds.outcomes() == [3, 20, 21, 0]
  expect found.odds.outcomes().map(outcome => found.odds.probability(outcome))
    == [3, 3, 3, 1].map(tenths => some(Fraction(tenths, 10)))

  short = odds.explore((edit dice) => pick_then_coin(edit dice), Budget { max_sequences: 4 })
  expect short.odds.outcomes() == [3, 20] and short.odds.unexplored() == Fraction(2, 5)
}

test "a pick's example is replayed, and a face that it lacks is refused" {
  expect odds.replay([2, 1], (edit dice) => pick_then_coin(edit dice)) == 21
  expect odds.replay([each(1, 4)], (edit dice) => pick_then_coin(edit dice)) fails WrongRolls {
    used: 0,
    reason: :out_of_range,
  }
}

test "a pick's total may be too large for an Int" {
  found = odds.explore((edit dice) => dice.pick([Int.max_value(), Int.max_value() - 1, 1]))
  expect found.odds.probability(0) == Fraction(1, 2) and found.effort == Effort { sequences: 4 }
}

// Explores a function that rolls one way on its first run, and another way on later runs. A list of
// one negative number stands for a plain die.
fn change(first: [Int], later: [Int]) -> Text {
  var runs = 0
  found = odds.explore((edit dice) => {
    runs += 1
    weights = if runs == 1 { first } else { later }
    if weights[0] < 0 { dice.below(-weights[0]) } else { dice.pick(weights) }
  }) catch Unrepeatable(problem) {
    return "{problem}".trim_prefix("unrepeatable: after the rolls [], the function ")
  }

  "{found.odds.bounds(0)} and {found.odds.bounds(1)}"
}

test change {
  [1, 2], [1, 3]       => "rolled a 2-sided die on two runs, but the weights differed"
  [1, 2], [2, 4]       => "1/3 and 2/3"
  [1, 1], [-2]         => "1/2 and 1/2"
  [-2], [2, 2]         => "1/2 and 1/2"
  [-2], [1, 2]         => "rolled a 2-sided die on two runs, but the weights differed"
  [2, 1, 1], [4, 3, 1] => "rolled a 3-sided die on two runs, but the weights differed"
  [1, 0], [0, 1]       => "rolled a 2-sided die on two runs, but the weights differed"
  [1, 1, 0], [-2]      => "rolled a 3-sided die on one run, and rolled a 2-sided die on another"
}

fn roll_both(wins: Int, tries: Int, weights: [Int]) -> (Bool, Int) {
  var rng = random.new(1)
  (rng.chance_of(wins, tries), rng.pick(weights))
}

test "the smallest chances and picks are allowed" {
  expect roll_both(0, 1, [0, 1]) == (false, 1) and roll_both(1, 1, [1]) == (true, 0)
}

test "a chance or a pick that makes no sense is a caller's mistake" {
  (wins, tries, weights) = each<(Int, Int, List<Int>)>(
    (0, 0, [1]),
    (-1, 5, [1]),
    (6, 5, [1]),
    (1, 1, [5, -1]),
    (1, 1, [0, 0]),
    (1, 1, []),
  )

  sim.allow_panics(1)
  expect tasks.isolated(() => roll_both(wins, tries, weights)) fails tasks.StopReport { .. }
}
