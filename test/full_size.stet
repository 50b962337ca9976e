// Runs searches that use most of the default budget or more, which is too slow for an ordinary
// test.
import odds { Budget, Dice, Fraction, Odds }
import ./checks { check }
import ./samples { different, fisher_yates, retry }

fn sum_of_dice(count: Size) -> Odds<Int> {
  found = odds.explore((edit dice) => {
    var sum = 0
    for _ in 0..count { sum += dice.between(1, 6) }
    sum
  })

  found.odds
}

fn uniform_below(count: Size) -> Odds<Int> { Odds.uniform(different(count)) }

fn main() {
  nine = odds.explore((edit dice) => fisher_yates(edit dice, different(9)))
  orders = odds.orderings(different(9))
  check(orders.size == 362_880, "nine cards have 9! orders")
  check(nine.odds.compare_to(Odds.uniform(orders)) is :matches, "nine cards are shuffled fairly")

  deck = odds.explore((edit dice) => fisher_yates(edit dice, different(52)))
  check(deck.odds.unexplored() == Fraction(1), "nothing is known about a full deck")

  wide = odds.explore((edit dice) => retry(edit dice, 8, 6))
  check(wide.effort.sequences == 1_000_000, "a retry loop uses the whole budget")
  check(
    wide.odds.compare_to(uniform_below(6)) is :undecided(most) and most.to_float() < 1e-10,
    "a retry loop is within 1e-10 of fair",
  )

  deep = odds.explore((edit dice) => retry(edit dice, 7, 6))
  check(deep.effort.hit_max_rolls, "a loop with one way to retry reaches the limit on rolls")
  check(deep.odds.compare_to(uniform_below(6)) is :undecided(_), "that loop isn't called biased")

  skewed = odds.explore((edit dice) => dice.below(999_999) % 1_000)
  check(
    skewed.odds.compare_to(uniform_below(1_000)) is :biased([widest, ..]) and widest.outcome == 999,
    "one missing face in a million is found",
  )

  check(
    "{sum_of_dice(10).compare_to(sum_of_dice(11))}"
      == "undecided: no outcome is off by more than 1",
    "two searches that found nothing are at most 1 apart",
  )

  eight = sum_of_dice(8)
  check(
    "{eight.compare_to(eight)}" == "undecided: no outcome is off by more than 0.605",
    "a search is no further from itself than its remainder",
  )

  more = odds.explore((edit dice) => dice.below(3_000_000) % 6, Budget { max_sequences: 3_000_001 })
  check(more.odds.compare_to(uniform_below(6)) is :matches, "a budget can allow more sequences")

  longer = odds.explore((edit dice) => retry(edit dice, 2, 1), Budget { max_rolls: 3_000 })
  check(longer.effort.sequences == 1 + 2 * 3_000, "a budget can allow more rolls")
}
