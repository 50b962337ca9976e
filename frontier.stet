// The work that a search has yet to do, with the most probable first.
import ./ratio { Rank, Ratio, is_clearly_above }

// There may be a million items, whose probabilities have thousands of digits each, so `waiting`
// only keeps their ranks. Those that are too near the top for a rank to order them move to `close`.
internal type Frontier<Item: Owned> { waiting: Heap<Waiting<Item>>, close: Heap<Close<Item>> }

data Waiting<Item: Owned> { rank: Rank, item: Item }
data Close<Item: Owned> { rank: Rank, probability: Ratio, item: Item }

internal fn Frontier.new() -> Frontier<Item> { Frontier { waiting: Heap(), close: Heap() } }

internal fn Frontier.add(edit self, rank: Rank, take item: Item) {
  @waiting.push(Waiting { rank, item }, outranks)
}

// Removes all of the most probable items, and returns them in any order. It asks for an item's
// exact probability at most once.
internal fn Frontier.pop(edit self, probability_of: fn(Item) -> Ratio) -> List<Item>? {
  var top = try (@close.peek()?.rank else @waiting.peek()?.rank)
  if @waiting.peek() is some(next) { top = max(top, next.rank) }
  while @pop_near(top) is some(found) {
    Waiting { rank, item } = take found
    if @close.is_empty() and not @has_near(top) { return [item] }
    @close.push(Close { rank, probability: probability_of(item), item }, is_more_probable)
  }

  best = try @close.pop(is_more_probable)
  var tied = List<Item>()
  while @close.peek() is some(next) and not is_more_probable(best, next) {
    tied.push((try @close.pop(is_more_probable)).item)
  }

  tied.push(take best.item)
  tied
}

// Returns true if a waiting item may be as probable as one of this rank.
fn Frontier.has_near(self, rank: Rank) -> Bool {
  @waiting.peek() is some(next) and not is_clearly_above(rank, next.rank)
}

fn Frontier.pop_near(edit self, rank: Rank) -> Waiting<Item>? {
  if @has_near(rank) { @waiting.pop(outranks) } else { none }
}

fn outranks<Item: Owned>(first: Waiting<Item>, second: Waiting<Item>) -> Bool {
  first.rank > second.rank
}

fn is_more_probable<Item: Owned>(first: Close<Item>, second: Close<Item>) -> Bool {
  if is_clearly_above(first.rank, second.rank) { return true }
  if is_clearly_above(second.rank, first.rank) { return false }
  first.probability.compare(second.probability) > 0
}
