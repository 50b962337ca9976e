// Puts conditions on the largest odds that the default limits allow.
import odds { Dice, Fraction, Odds }
import ./samples { different }

// Times just the condition, and not the making of the odds that it's put on.
fn given_within<T: Key + Copy + Owned>(
  limit: Duration,
  source: Odds<T>,
  condition: fn(T) -> Bool,
) -> Odds<T> {
  start = Clock.monotonic()
  narrowed = source.given(condition)
  taken = Clock.monotonic() - start
  if taken > limit { panic("a condition took {taken}") }
  Console.print("{taken}: {narrowed.outcomes().size} outcomes passed")
  narrowed
}

fn check_no_card_in_place(cards: Size, count: Size, limit: Duration) {
  fair = Odds.uniform(odds.orderings(different(cards)))
  moved = given_within(limit, fair, deck => every at, card in deck { card != at })
  decks = moved.outcomes()
  if decks.size != count { panic("{cards} cards gave {decks.size} orders") }
  if not decks.all(deck => moved.probability(deck) == Fraction(1, count)) {
    panic("the orders of {cards} cards aren't equally probable")
  }
}

fn check_unfinished_search() {
  found = odds.explore((edit dice) => dice.below(2_000_000))
  even = given_within(30s, found.odds, number => number % 2 == 0)
  if not even.bounds(0).has(Fraction(1, 1_000_000)) { panic("0 has the bounds {even.bounds(0)}") }
}

fn main() {
  // Each takes a small part of its limit. The rest is room for a busy machine.
  check_no_card_in_place(9, 133_496, 5s)
  check_no_card_in_place(10, 1_334_961, 30s)
  check_unfinished_search()
}
