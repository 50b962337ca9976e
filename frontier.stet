// The work that a search has yet to do, with the most probable first.
import big { Nat }

// Each item has a probability of one in some number. Those with the same number are kept together,
// since a search typically has millions of items and only a few such numbers.
internal type Frontier<Item: Owned> { groups: Map<Nat, List<Item>>, order: Heap<Nat> }

internal data Group<Item: Owned> { one_in: Nat, items: List<Item> }

internal fn Frontier.new() -> Frontier<Item> { Frontier { groups: Map(), order: Heap() } }

internal fn Frontier.add(edit self, one_in: Nat, take item: Item) {
  edit items = @groups.get_or_insert(one_in, [])
  if items.is_empty() { @order.push(one_in, is_more_probable) }
  items.push(item)
}

// Removes the most probable items, and returns them in the order in which they were added.
internal fn Frontier.pop(edit self) -> Group<Item>? {
  one_in = try @order.pop(is_more_probable)
  items = @groups.swap_remove(one_in) else panic("each number in the heap has a group")
  Group { one_in, items }
}

fn is_more_probable(one_in: Nat, other: Nat) -> Bool { one_in.compare(other) < 0 }
