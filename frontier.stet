// The work that a search has yet to do, with the most probable first.
import ./ratio { Rank, Ratio, is_clearly_above }

// There may be a million items, whose probabilities have thousands of digits each, so they wait
// under their ranks alone. Those that are too near the top for a rank to order them become `close`.
internal type Frontier<Item: Owned> {
  waiting: Map<Rank, List<Item>> = Map(),
  ranks: Heap<Rank> = Heap(),
  close: Heap<Tie<Item>> = Heap(),
}

// Items with the same probability. There may be a great many, so they're ordered as one.
data Tie<Item: Owned> { rank: Rank, probability: Ratio, items: List<Item> }

internal fn Frontier.new() -> Frontier<Item> { Frontier {} }

internal fn Frontier.add(edit self, rank: Rank, take item: Item) {
  edit items = @waiting.get_or_insert(rank, [])
  if items.is_empty() { @ranks.push(rank, outranks) }
  items.push(item)
}

// Removes all of the most probable items, and returns them in any order. It asks for an item's
// exact probability at most once.
internal fn Frontier.pop(edit self, probability_of: fn(Item) -> Ratio) -> List<Item>? {
  var top = try (@close.peek()?.rank else @ranks.peek())
  if @ranks.peek() is some(next) { top = max(top, next) }
  while @has_near(top) {
    rank = try @ranks.pop(outranks)
    items = @waiting.swap_remove(rank) else panic("each rank in the heap has items")
    if items.size == 1 and @close.is_empty() and not @has_near(top) { return items }
    @bring_close(rank, items, probability_of)
  }

  var best = try @close.pop(is_more_probable)
  while @close.peek() is some(next) and not is_more_probable(best, next) {
    best.items.append((try @close.pop(is_more_probable)).items)
  }

  take best.items
}

// Returns true if a waiting item may be as probable as one of this rank.
fn Frontier.has_near(self, rank: Rank) -> Bool {
  @ranks.peek() is some(next) and not is_clearly_above(rank, next)
}

fn Frontier.bring_close(
  edit self,
  rank: Rank,
  take items: List<Item>,
  probability_of: fn(Item) -> Ratio,
) {
  var ties = List<Tie<Item>>()
  for item in take items {
    probability = probability_of(item)
    if edit ties.last() is some(tie) and tie.probability.compare(probability) == 0 {
      tie.items.push(item)
    } else {
      ties.push(Tie { rank, probability, items: [item] })
    }
  }

  for tie in take ties { @close.push(tie, is_more_probable) }
}

fn outranks(first: Rank, second: Rank) -> Bool { first > second }

fn is_more_probable<Item: Owned>(first: Tie<Item>, second: Tie<Item>) -> Bool {
  if is_clearly_above(first.rank, second.rank) { return true }
  if is_clearly_above(second.rank, first.rank) { return false }
  first.probability.compare(second.probability) > 0
}
