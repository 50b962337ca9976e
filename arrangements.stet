// Lists the outcomes of a fair shuffle.

// A list's orders would hold more than `max_items` items in all.
pub data TooManyItems { max_items: Int }

// Returns each different order of the items once, even if some of the items are equal.
internal fn orderings<T: Key + Copy + Owned>(items: [T], _max_items: Int) -> List<List<T>>
    fails TooManyItems {
  // Equal items get the same rank, so that swapping them doesn't make a new order.
  var ranks = items.map(item => items.find(item) else panic("an item is equal to itself")).sorted()
  var all = List<List<T>>()
  loop {
    all.push(ranks.map(rank => items[rank]))
    if not advance(edit ranks) { return all }
  }
}

// Moves to the next order, as a dictionary would list them, or returns false after the last.
fn advance(edit ranks: [Int]) -> Bool {
  for at in reverse 1..ranks.size {
    pivot = ranks[at - 1]
    if pivot < ranks[at] {
      larger = ranks.find_last_where(rank => rank > pivot) else panic("the next rank is larger")
      ranks.swap(at - 1, larger)
      ranks[at..].reverse()
      return true
    }
  }

  false
}
