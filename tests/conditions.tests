// Puts conditions on the odds of searches and targets.
import odds { Bounds, Budget, Dice, Effort, Fraction, ImpossibleCondition, Odds }
import random
import ../test/samples { naive_shuffle, open_chests, retry }
import ./unfinished { half_a_die }

fn listed<T: Key + Copy + Owned>(source: Odds<T>) -> List<(T, Text)> {
  source.outcomes().map(outcome => (outcome, "{source.bounds(outcome)}"))
}

test "a pair of dice with a six has 11 outcomes, and the search keeps its own" {
  var runs = 0
  found = odds.explore((edit dice) => {
    runs += 1
    (dice.between(1, 6), dice.between(1, 6))
  })

  runs = 0
  with_six = found.odds.given(((first, second)) => first == 6 or second == 6)
  pairs = with_six.outcomes()
  expect pairs.size == 11 and pairs[0] == (1, 6) and pairs[10] == (6, 6)
  expect pairs.all(pair => with_six.probability(pair) == Fraction(1, 11))
  expect with_six.probability((1, 1)) == Fraction(0)
  expect runs == 0 and found.odds.outcomes().size == 36
  expect found.odds.outcomes().all(pair => found.odds.probability(pair) == Fraction(1, 36))
}

test "a player who wins anything from three chests seldom wins twice" {
  chests = odds.explore((edit dice) => open_chests(edit dice, 3))
  expect listed(chests.odds.given(prizes => prizes >= 1))
    == [(1, "247009/248503"), (2, "1491/248503"), (3, "3/248503")]
}

test "two flips of a biased coin are fair, given that they differ" {
  flips = odds.explore((edit dice) => (dice.chance_of(7, 10), dice.chance_of(7, 10)))
  differing = flips.odds.given(((first, second)) => first != second)
  fair = Odds.uniform([(true, false), (false, true)])
  expect differing.compare_to(fair) == :matches and fair.compare_to(differing) == :matches
}

test "the naive shuffle is still biased, given that the first card has moved" {
  found = odds.explore((edit dice) => naive_shuffle(edit dice, [1, 2, 3]))
  fair = Odds.uniform(odds.orderings([1, 2, 3])).given(deck => deck[0] != 1)
  expect "{found.odds.given(deck => deck[0] != 1).compare_to(fair)}" == """
    biased:
      [2, 3, 1]: 5/18, expected 1/4 (too high by at least 0.0277)
      [2, 1, 3]: 5/18, expected 1/4 (too high by at least 0.0277)
      [3, 1, 2]: 2/9, expected 1/4 (too low by at least 0.0277)
      [3, 2, 1]: 2/9, expected 1/4 (too low by at least 0.0277)
    """
}

const tens = Odds.weighted([(10, 1), (20, 0), (30, 6), (40, 3)])
const without_30 = tens.given(outcome => outcome != 30)

test "an outcome of weight 0 stays listed, and a draw's face is the new position" {
  expect listed(without_30) == [(10, "1/4"), (20, "0"), (40, "3/4")]

  found = odds.explore((edit dice) => dice.draw(without_30))
  expect found.odds.is_exact() and found.effort == Effort { sequences: 3 }
  expect found.example(40) == [2].list()
  expect odds.replay([2], (edit dice) => dice.draw(without_30)) == 40

  var rng = random.new(1)
  expect Set.of(List.filled_by(1_000, _ => rng.draw(without_30))) == Set.of([10, 40])
}

test "a condition that can never hold is refused" {
  wanted = each(20, 50)
  expect tens.given(outcome => outcome == wanted) fails ImpossibleCondition {}
  expect "{ImpossibleCondition {}}" == "the condition can never hold"
}

test "a condition that always holds changes nothing" {
  expect tens.given(_ => true).compare_to(tens) == :matches
}

type Unreadable { outcome: Int }

test "a condition's own failure reaches the caller, even if nothing has passed" {
  answer = each(true, false)
  var asked = List<Int>()
  expect tens.given(outcome => {
    asked.push(outcome)
    if outcome == 30 { fail Unreadable { outcome } }
    answer
  }) fails Unreadable { outcome: 30 }

  expect asked == [10, 20, 30]
}

test "a condition is asked once about each outcome, in order" {
  var asked = List<Int>()
  _ = tens.given(outcome => {
    asked.push(outcome)
    true
  })

  expect asked == [10, 20, 30, 40]
}

test "a further condition narrows the odds again" {
  even = Odds.uniform(List.filled_by(12, at => at + 1)).given(number => number % 2 == 0)
  expect listed(even.given(number => number > 6)) == [(8, "1/3"), (10, "1/3"), (12, "1/3")]
}

test "unfinished odds stay so, since any of their remainder may pass" {
  even = half_a_die().given(face => face % 2 == 0)
  expect even.outcomes() == [0, 2] and even.probability(0) is none
  expect even.unexplored() == Fraction(2, 3)
  expect even.bounds(0) == Bounds { low: Fraction(1, 6), high: Fraction(5, 6) }
  expect even.bounds(6) == Bounds { low: Fraction(0), high: Fraction(2, 3) }
  expect even.compare_to(Odds.uniform([0, 2, 4, 6])) == :undecided(Fraction(2, 3))

  var rng = random.new(1)
  expect rng.draw(even) fails odds.UnfinishedOdds {}
}

test "a condition that only unexplored rolls could meet isn't called impossible" {
  high = half_a_die().given(face => face >= 6)
  expect high.outcomes().is_empty() and high.unexplored() == Fraction(1)
  expect high.compare_to(Odds.uniform([6, 7])) == :undecided(Fraction(1))
}

test "a retry loop doesn't refuse a condition, even one that it can never meet" {
  found = odds.explore((edit dice) => 1 + retry(edit dice, 8, 6), Budget { max_sequences: 10_000 })
  seven = found.odds.given(face => face == 7)
  expect seven.outcomes().is_empty()
  expect seven.bounds(each(7, 1)) == Bounds { low: Fraction(0), high: Fraction(1) }
}

// Odds whose last weight is unexplored, since the search stops before that face's second roll.
fn with_remainder(weights: [u8], rest: u8) -> Odds<Int> {
  faces = weights.map(weight => Int(weight)) + [Int(rest)]
  found = odds.explore(
    (edit dice) => {
      face = dice.pick(faces)
      if face < weights.size { face } else { dice.below(1) }
    },
    Budget { max_rolls: 1 },
  )

  found.odds
}

// A condition on the numbers from 0, which passes those whose bit is set.
fn passes(mask: u8, outcome: Int) -> Bool { (mask >> (outcome % 8)) & 1 == 1 }

test "each probability is the old one, divided by that of the condition" (
  weights: List<u8>,
  mask: u8,
) {
  all = List.filled_by(weights.size, at => (at, Int(weights[at]))) + [(weights.size, 1)]
  target = Odds.weighted(all.reversed())
  kept = all.reversed().filter(pair => passes(mask, pair.0))
  sum = kept.sum(pair => pair.1)
  if sum == 0 {
    expect target.given(outcome => passes(mask, outcome)) fails ImpossibleCondition {}
    return
  }

  expect listed(target.given(outcome => passes(mask, outcome)))
    == kept.map(((outcome, weight)) => (outcome, "{Fraction(weight, sum)}"))
}

fn given_in_turn(source: Odds<Int>, first: u8, second: u8) -> Odds<Int> {
  source.given(outcome => passes(first, outcome)).given(outcome => passes(second, outcome))
}

test "two conditions give the same odds as one that asks for both" (
  weights: List<u8>,
  rest: u8,
  first: u8,
  second: u8,
) {
  source = with_remainder(weights + [1], each(0, rest))
  both = source.given(outcome => passes(first & second, outcome)) catch ImpossibleCondition(_) {
    expect given_in_turn(source, first, second) fails ImpossibleCondition {}
    return
  }

  in_turn = given_in_turn(source, first, second)
  expect listed(in_turn) == listed(both) and in_turn.unexplored() == both.unexplored()
}

test "an outcome's bounds are reached when the remainder all goes to another, or to it" (
  weights: List<u8>,
  rest: u8,
  mask: u8,
  choice: u16,
) {
  // The last of the known outcomes always passes, and so does the one after it that wasn't seen.
  known = weights + [1]
  is_kept = List.filled_by(known.size + 1, at => at >= weights.size or passes(mask, at))
  narrowed = with_remainder(known, rest).given(outcome => is_kept[outcome])
  outcome = narrowed.outcomes()[choice % narrowed.outcomes().size]
  ends = [known.size, outcome].map(lucky => {
    var truth = List.filled_by(known.size, at => (at, Int(known[at]))) + [(known.size, 0)]
    truth[lucky].1 += rest
    Odds.weighted(truth).given(other => is_kept[other]).bounds(outcome).low
  })

  expect narrowed.bounds(outcome) == Bounds { low: ends[0], high: ends[1] }
}
