// The work that a search has yet to do, with the most probable first.
import ./fraction { Fraction }

// Items with the same probability are kept together, since a search typically has millions of items
// and only a few probabilities.
internal type Frontier<Item: Owned> { groups: Map<Fraction, List<Item>>, order: Heap<Fraction> }

internal data Group<Item: Owned> { probability: Fraction, items: List<Item> }

internal fn Frontier.new() -> Frontier<Item> { Frontier { groups: Map(), order: Heap() } }

internal fn Frontier.add(edit self, probability: Fraction, take item: Item) {
  edit items = @groups.get_or_insert(probability, [])
  if items.is_empty() { @order.push(probability, is_more_probable) }
  items.push(item)
}

// Removes the most probable items, and returns them in the order in which they were added.
internal fn Frontier.pop(edit self) -> Group<Item>? {
  probability = try @order.pop(is_more_probable)
  items = @groups.swap_remove(probability) else panic("each number in the heap has a group")
  Group { probability, items }
}

fn is_more_probable(probability: Fraction, other: Fraction) -> Bool {
  other.is_less_than(probability)
}
