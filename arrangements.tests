import big { Nat }
import random

type Card = Int where 0 <= it <= 3
type Hand = List<Card> where it.size <= 6

// The model puts each card in turn at every position.
fn by_insertion(hand: [Card]) -> Set<List<Card>> {
  var orders = Set.of([List<Card>()])
  for card in hand {
    var longer = Set<List<Card>>()
    for order in orders {
      for at in 0..=order.size { longer.add(order[..at] + [card] + order[at..]) }
    }

    orders = longer
  }

  orders
}

const no_limit = Int.max_value()

test "each order is listed once" (hand: Hand) {
  (listed, expected) = (orderings(hand, no_limit), by_insertion(hand))
  expect Set.of(listed) == expected and listed.size == expected.size
}

test "the first order is the one given, unless it has repeats" {
  expect orderings([7, 5], no_limit) == [[7, 5], [5, 7]]
  expect orderings([7, 5, 7], no_limit) == [[7, 7, 5], [7, 5, 7], [5, 7, 7]]
  expect orderings(List<Int>(), no_limit) == [List<Int>()]
}

test "a list of orders is complete, or is over the limit and refused" (hand: Hand, drawn: Int) {
  needed = by_insertion(hand).size * hand.size
  for limit in [drawn, needed - 1, needed, needed + 1] {
    if needed <= limit {
      expect orderings(hand, limit) == orderings(hand, no_limit)
    } else {
      expect orderings(hand, limit) fails TooManyItems { max_items } and max_items == limit
    }
  }
}

// How many cards a deck has of each kind.
type Pile = Int where 1 <= it <= 70
type Piles = List<Pile> where it.size <= 6

fn shuffled_deck(piles: [Pile], seed: Int) -> List<Int> {
  var deck = List<Int>(), rng = random.new(seed)
  for kind, pile in piles { deck.grow_by(pile, kind) }
  rng.shuffle(edit deck)
  deck
}

fn factorial(number: Int) -> Nat {
  var product = Nat.from_u64(1)
  for factor in 1..=number { product = product.mul(Nat.from_u64(u64(factor))) }
  product
}

// How many items a deck's orders hold, by the textbook's formula, or none if an Int can't say.
fn items_needed(piles: [Pile]) -> Int? {
  size = piles.sum(pile => Int(pile))
  var needed = factorial(size).mul(Nat.from_u64(u64(size)))
  for pile in piles {
    needed = (needed.div_rem(factorial(pile)) else panic("a factorial isn't zero")).quotient
  }

  Int.of(try needed.to_u64())
}

test "a long list is refused at just the count that the formula gives" (piles: Piles, seed: Int) {
  deck = shuffled_deck(piles, seed)
  needed = items_needed(piles) else {
    expect orderings(deck, no_limit) fails TooManyItems { .. }
    return
  }

  expect orderings(deck, needed - 1) fails TooManyItems { .. }
  if needed <= 200_000 { expect orderings(deck, needed).size * deck.size == needed }
}
