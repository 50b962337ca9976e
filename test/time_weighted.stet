// Runs weighted searches that use most of the default budget, or that draw from very large odds.
// Each would take minutes if a run or a fork had to go through all of a draw's weights.
import odds { Dice, Fraction, Odds }
import random
import ./checks { check, finish_within }
import ./samples { different, from_bytes, open_chests }

// Each takes a few seconds at most. The rest is room for a busy machine.
const time_limit = 60s

fn check_in_time<E>(what: Str, is_true: fn() -> Bool fails E) {
  check(finish_within("checking that {what}", time_limit, is_true), what)
}

fn rising(count: Size) -> Odds<Int> { Odds.weighted(List.filled_by(count, at => (at, at + 1))) }

fn check_draws() {
  check_in_time("a draw from the orders of nine cards has a fair top card", () => {
    orders = Odds.uniform(odds.orderings(different(9)))
    found = odds.explore((edit dice) => dice.draw(orders)[0])
    found.odds.compare_to(Odds.uniform(different(9))) is :matches
  })

  check_in_time("a draw from 999,999 different weights has their odds", () => {
    target = rising(999_999)
    odds.explore((edit dice) => dice.draw(target)).odds.compare_to(target) is :matches
  })

  check_in_time("three draws from copies of large odds use the whole budget", () => {
    copies = [rising(100_000), rising(100_000), rising(100_000)]
    found = odds.explore((edit dice) => {
      dice.draw(copies[0]) + dice.draw(copies[1]) + dice.draw(copies[2])
    })

    found.effort.sequences == 1_000_000
  })

  check_in_time("eight cards that are shuffled with retried bytes are within 1e-9 of fair", () => {
    helpers = [8, 7, 6, 5, 4, 3, 2].list().map(count => {
      odds.explore((edit dice) => from_bytes(edit dice, count)).odds
    })

    found = odds.explore((edit dice) => {
      var deck = different(8)
      for at, helper in helpers { deck.swap(7 - at, dice.draw(helper)) }
      deck[0]
    })

    found.odds.compare_to(Odds.uniform(different(8))) is :undecided(most) and most.to_float() < 1e-9
  })

  check_in_time("a million real draws from large odds have their mean", () => {
    target = rising(300_000)
    var rng = random.new(1), sum = 0
    for _ in 0..1_000_000 { sum += rng.draw(target) }
    199_500 < sum / 1_000_000 < 200_500
  })
}

fn check_picks() {
  check_in_time("eighteen chests are exact", () => {
    found = odds.explore((edit dice) => open_chests(edit dice, 18))
    found.odds.is_exact() and found.effort.sequences == (1 << 19) - 1
  })

  check_in_time("a pick from 10,000 different weights has their odds", () => {
    weights = List.filled_by(10_000, at => at + 1)
    odds.explore((edit dice) => dice.pick(weights)).odds.compare_to(rising(10_000)) is :matches
  })

  check_in_time("dealing by weight, without replacement, uses the whole budget", () => {
    found = odds.explore((edit dice) => {
      var weights = List.filled_by(52, at => at + 1)
      for _ in 0..5 { weights[dice.pick(weights)] = 0 }
      weights[0]
    })

    found.effort.sequences == 1_000_000
  })

  check_in_time("waiting for one of 30 rare chances goes 1,000 rolls deep", () => {
    found = odds.explore((edit dice) => {
      wins = 1 + dice.below(30)
      while not dice.chance_of(wins, 1_000) {}
      wins
    })

    found.effort.hit_max_rolls and found.odds.bounds(1).has(Fraction(1, 30))
  })
}

fn main() {
  check_draws()
  check_picks()
}
