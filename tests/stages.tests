// Searches functions that draw from the odds of earlier stages.
import big { Nat }
import odds {
  Bounds, Budget, Dice, Effort, Exploration, Fraction, Odds, UnfinishedOdds, Unrepeatable,
  WrongRolls,
}
import random
import ../test/samples { different, from_bytes }
import ./unfinished { half_a_die }

fn sum_of_dice(count: Int) -> Exploration<Int> {
  var so_far = Odds.uniform([0])
  for _ in 1..count { so_far = add_a_die(so_far).odds }
  add_a_die(so_far)
}

fn add_a_die(so_far: Odds<Int>) -> Exploration<Int> {
  odds.explore((edit dice) => dice.draw(so_far) + dice.between(1, 6))
}

test "ten dice are added up in stages" {
  found = sum_of_dice(10)
  expect found.effort == Effort { sequences: 323 }
  expect found.odds.probability(35) == Fraction(7_631, 104_976)
}

test "a hundred dice are added up in stages, and their sum is drawn on real dice" {
  set_time_limit(120s)
  found = sum_of_dice(100)
  expect found.effort == Effort { sequences: 3_473 } and found.odds.outcomes().size == 501
  expect "{found.odds.bounds(350)}" == "about 0.0233226060153"

  var rng = random.new(1), sum = 0
  for _ in 0..10_000 { sum += rng.draw(found.odds) }
  expect 3_490_000 < sum < 3_510_000
}

test "fractions that stay short don't grow from stage to stage" {
  var parity = Odds.uniform([0, 1])
  for _ in 0..100 {
    parity = odds.explore((edit dice) => (dice.draw(parity) + dice.draw(parity)) % 2).odds
  }

  expect parity.probability(0) == Fraction(1, 2)
}

test "long fractions that stay as long don't grow from stage to stage" {
  rare = Fraction.of(Nat.from_u64(1), Nat.from_u64(3).pow(1_000))
  usual = Fraction(1).checked_sub(rare) else panic("a rare chance is less than one")
  var source = Odds.exactly([(0, rare), (1, usual)])

  // The second draw would double the length of the whole in each stage.
  for _ in 0..40 {
    source = odds.explore((edit dice) => (dice.draw(source), dice.draw(source)).0).odds
  }

  expect source.probability(0) == rare
}

test "a draw's face is its outcome's position, and one of weight 0 costs nothing" {
  target = Odds.weighted([(70, 1), (30, 0), (10, 5)])
  found = odds.explore((edit dice) => dice.draw(target))
  expect found.odds.outcomes() == [10, 70] and found.effort == Effort { sequences: 3 }
  expect found.example(10) == [2].list() and found.odds.compare_to(target) == :matches
}

fn nine_or_parity(edit dice: any Dice, earlier: Odds<Int>) -> Int {
  if dice.below(2) == 0 { 9 } else { dice.draw(earlier) % 2 }
}

test "what unfinished odds leave unexplored stays so, at no cost to the budget" {
  half = half_a_die()
  expect half.outcomes() == [0, 1, 2, 3] and half.unexplored() == Fraction(1, 2)

  budget = each(Budget {}, Budget { max_sequences: 7 })
  found = odds.explore((edit dice) => nine_or_parity(edit dice, half), budget)
  expect found.effort == Effort { sequences: 7, hit_unfinished_draw: true }
  expect found.odds.unexplored() == Fraction(1, 4)
  expect found.odds.bounds(9) == Bounds { low: Fraction(1, 2), high: Fraction(3, 4) }
  expect found.odds.bounds(each(0, 1)) == Bounds { low: Fraction(1, 8), high: Fraction(3, 8) }
}

test "two unfinished draws leave all that either of them does" {
  first = half_a_die()
  second = odds.explore((edit dice) => dice.below(10), Budget { max_sequences: 5 }).odds
  found = odds.explore((edit dice) => {
    _ = dice.draw(first)
    _ = dice.draw(second)
    0
  })

  expect found.odds.unexplored() == Fraction(4, 5)
  expect found.effort == Effort { sequences: 21, hit_unfinished_draw: true }
}

test "a replay takes an unfinished draw, and real dice refuse it" {
  half = half_a_die()
  expect odds.replay([1, 3], (edit dice) => nine_or_parity(edit dice, half)) == 1
  expect odds.replay([1, 4], (edit dice) => nine_or_parity(edit dice, half)) fails WrongRolls {
    used: 1,
    reason: :out_of_range,
  }

  var rng = random.new(each(0..20))
  var twin = copy rng
  if twin.below(2) == 0 {
    expect nine_or_parity(edit rng, half) == 9
  } else {
    expect nine_or_parity(edit rng, half) fails UnfinishedOdds {}
  }
}

test "odds with no outcome leave all of their draw unexplored" {
  unknown = odds.explore((edit dice) => dice.below(8), Budget { max_sequences: 1 }).odds
  found = odds.explore((edit dice) => nine_or_parity(edit dice, unknown))
  expect found.effort == Effort { sequences: 3, hit_unfinished_draw: true }
  expect found.odds.outcomes() == [9] and found.odds.unexplored() == Fraction(1, 2)
}

fn limits(max_sequences: Size, max_rolls: Size) -> Text {
  half = half_a_die()
  found = odds.explore((edit dice) => dice.draw(half) + dice.draw(half), Budget {
    max_sequences,
    max_rolls,
  })

  ("{found}".cut_text("(limited by ").1 else "").trim_suffix(")")
}

test limits {
  21, 2 => "an unfinished draw"
  1, 2  => "max_sequences and an unfinished draw"
  5, 1  => "max_rolls and an unfinished draw"
  4, 1  => "max_sequences, max_rolls and an unfinished draw"
  1, 0  => "max_rolls"
}

fn shuffle_from_bytes(is_retrying: Bool) -> Exploration<List<Int>> {
  var helpers = List<Odds<Int>>()
  for count in [4, 3, 2] {
    helpers.push(odds.explore((edit dice) => from_bytes(edit dice, count, is_retrying)).odds)
  }

  odds.explore((edit dice) => {
    var deck: List<Int> = [0, 1, 2, 3]
    for at, helper in helpers { deck.swap(3 - at, dice.draw(helper)) }
    deck
  })
}

test "a shuffle from retried bytes is within 2^-8,000 of fair" {
  set_time_limit(120s)
  found = shuffle_from_bytes(true)
  expect found.effort == Effort { sequences: 41, hit_unfinished_draw: true }
  expect found.odds.compare_to(Odds.uniform(odds.orderings([0, 1, 2, 3])))
    == :undecided(Fraction.of(Nat.from_u64(1), Nat.from_u64(2).pow(8_000)))
}

test "a shuffle from bytes that aren't retried is biased" {
  (found, orders) = (shuffle_from_bytes(false).odds, odds.orderings([0, 1, 2, 3]))
  expect found.compare_to(Odds.uniform(orders)) is :biased(_)
  expect orders.count(order => found.probability(order) == Fraction(43, 1_024)) == 8
  expect orders.count(order => found.probability(order) == Fraction(85, 2_048)) == 16
}

test "a draw from the orders of eight cards gives a fair top card" {
  set_time_limit(120s)
  cards = different(8)
  fair = Odds.uniform(odds.orderings(cards))
  found = odds.explore((edit dice) => dice.draw(fair)[0])
  expect found.odds.compare_to(Odds.uniform(cards)) == :matches
  expect found.effort == Effort { sequences: 40_321 }
}

test "a draw is the same roll as any other with its probabilities" {
  var runs = 0
  found = odds.explore((edit dice) => {
    runs += 1
    match runs % 4 {
      0 => dice.draw(Odds.weighted([(0, 3), (1, 3)]))
      1 => dice.draw(Odds.uniform([7, 8])) - 7
      2 => dice.pick([2, 2])
      else => dice.below(2)
    }
  })

  expect found.odds.probability(0) == Fraction(1, 2)
}

test "an unfinished draw isn't a die with as many sides" {
  half = half_a_die()
  later = each(0, 1)
  var runs = 0
  expect odds.explore((edit dice) => {
    runs += 1
    if runs == 1 { return dice.draw(half) }
    if later == 0 { dice.below(4) } else { dice.draw(Odds.uniform([0, 1, 2, 3])) }
  }) fails Unrepeatable { rolls: [], first: :rolled(4), second: :rolled(4) }
}

test "a change to any two of many weights is noticed" {
  (first, second) = each((0, 1), (255, 256), (300, 700), (998, 999))
  var weights = List.filled_by(1_000, at => (at, at + 1)), runs = 0
  before = Odds.weighted(weights)
  weights[first].1 += 1
  weights[second].1 -= 1
  after = Odds.weighted(weights)
  expect odds.explore((edit dice) => {
    runs += 1
    if runs <= 3 { dice.draw(before) } else { dice.draw(after) }
  }) fails Unrepeatable { rolls: [], first: :rolled(1_000), second: :rolled(1_000) }
}
