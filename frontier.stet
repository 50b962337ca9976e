// The work that a search has yet to do, with the most probable first.
import ./fraction { Fraction }

// Items with the same probability are kept together, since a search typically has millions of items
// and only a few probabilities.
internal type Frontier<Item: Owned> { groups: Map<Fraction, List<Item>>, order: Heap<Ranked> }

// `rank` is the probability's binary exponent and first 64 bits. It settles most comparisons
// without multiplying out fractions that may have thousands of digits.
data Ranked { rank: (Int, u64), probability: Fraction }

internal data Group<Item: Owned> { probability: Fraction, items: List<Item> }

internal fn Frontier.new() -> Frontier<Item> { Frontier { groups: Map(), order: Heap() } }

internal fn Frontier.add(edit self, probability: Fraction, take item: Item) {
  edit items = @groups.get_or_insert(probability, [])
  if items.is_empty() {
    @order.push(Ranked { rank: rank_of(probability), probability }, is_more_probable)
  }

  items.push(item)
}

// Removes the most probable items, and returns them in the order in which they were added.
internal fn Frontier.pop(edit self) -> Group<Item>? {
  Ranked { probability, .. } = try @order.pop(is_more_probable)
  items = @groups.swap_remove(probability) else panic("each number in the heap has a group")
  Group { probability, items }
}

fn rank_of(probability: Fraction) -> (Int, u64) {
  (top, bottom) = (probability.numerator, probability.denominator)
  shift = 64 + bottom.bit_length() - top.bit_length()
  scaled = (top.shl(shift).div_rem(bottom) else panic("a denominator isn't zero")).quotient
  extra = scaled.bit_length() - 64
  (extra - shift, scaled.shr(extra).to_u64() else panic("64 bits are left"))
}

fn is_more_probable(first: Ranked, second: Ranked) -> Bool {
  if first.rank != second.rank { return first.rank > second.rank }
  second.probability.is_less_than(first.probability)
}
