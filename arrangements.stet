// Lists the outcomes of a fair shuffle.

// A list's orders would hold more than `max_items` items in all.
pub data TooManyItems { max_items: Int }

pub TooManyItems is Shown {
  fn text(self) -> Text {
    "the list's orders would hold more than {@max_items.with_commas()} items in all (max_items), so try a shorter list"
  }
}

// Returns each different order of the items once, even if some of the items are equal.
internal fn orderings<T: Key + Copy + Owned>(items: [T], max_items: Int) -> List<List<T>>
    fails TooManyItems {
  if not (items_in_all_orders(items) is some(count) and count <= max_items) {
    fail TooManyItems { max_items }
  }

  // Equal items get the same rank, so that swapping them doesn't make a new order.
  var ranks = items.map(item => items.find(item) else panic("an item is equal to itself")).sorted()
  var all = List<List<T>>()
  loop {
    all.push(ranks.map(rank => items[rank]))
    if not advance(edit ranks) { return all }
  }
}

// Returns the number of different orders times the length of each, or none if that's too large for
// an Int. It lists no order, and gives up by the 21st different item.
fn items_in_all_orders<T: Key + Copy + Owned>(items: [T]) -> Int? {
  var orders = 1, seen = Map<T, Int>()
  for at, item in items {
    edit copies = seen.get_or_insert(item, 0)
    copies += 1

    // The item can go in any of `at + 1` places, and each new order comes up once for each copy. So
    // the division is exact, and the count never falls.
    orders = try orders.mul_div(at + 1, copies, :floor)
  }

  orders.checked_mul(items.size)
}

// Moves to the next order, as a dictionary would list them, or returns false after the last.
fn advance(edit ranks: [Int]) -> Bool {
  for at in reverse 1..ranks.size {
    pivot = ranks[at - 1]
    if pivot < ranks[at] {
      larger = ranks.find_last_where(rank => rank > pivot) else panic("the next rank is larger")
      ranks.swap(at - 1, larger)
      ranks[at..].reverse()
      return true
    }
  }

  false
}
