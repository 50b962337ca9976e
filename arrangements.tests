type Card = Int where 0 <= it <= 3
type Hand = List<Card> where it.size <= 6

// The model puts each card in turn at every position.
fn by_insertion(hand: [Card]) -> Set<List<Card>> {
  var orders = Set.of([List<Card>()])
  for card in hand {
    var longer = Set<List<Card>>()
    for order in orders {
      for at in 0..=order.size { longer.add(order[..at] + [card] + order[at..]) }
    }

    orders = longer
  }

  orders
}

test "each order is listed once" (hand: Hand) {
  (listed, expected) = (orderings(hand), by_insertion(hand))
  expect Set.of(listed) == expected and listed.size == expected.size
}

test "the first order is the one given, unless it has repeats" {
  expect orderings([7, 5]) == [[7, 5], [5, 7]]
  expect orderings([7, 5, 7]) == [[7, 7, 5], [7, 5, 7], [5, 7, 7]]
  expect orderings(List<Int>()) == [List<Int>()]
}
