// Puts conditions on the largest odds that the default limits allow.
import odds { Dice, Fraction, Odds }
import ./checks { check, finish_within }
import ./samples { different }

fn check_no_card_in_place(cards: Size, count: Size, limit: Duration) {
  fair = Odds.uniform(odds.orderings(different(cards)))
  moved = finish_within("a condition on the orders of {cards} cards", limit, () => {
    fair.given(deck => every at, card in deck { card != at })
  })

  decks = moved.outcomes()
  check(decks.size == count, "{count} orders of {cards} cards have none in place")
  check(
    decks.all(deck => moved.probability(deck) == Fraction(1, count)),
    "the orders of {cards} cards are equally probable",
  )
}

fn check_unfinished_search() {
  found = odds.explore((edit dice) => dice.below(2_000_000))
  even = finish_within("a condition on an unfinished search", 30s, () => {
    found.odds.given(number => number % 2 == 0)
  })

  check(even.bounds(0).has(Fraction(1, 1_000_000)), "the bounds of 0 have its true probability")
}

fn main() {
  // Each takes a small part of its limit. The rest is room for a busy machine.
  check_no_card_in_place(9, 133_496, 5s)
  check_no_card_in_place(10, 1_334_961, 30s)
  check_unfinished_search()
}
