// What a search knows about a roll: the probability of each face, and the order to try them in.
import big { Nat }
import ./dice { are_weights, total_of }
import ./distribution { Digest, Odds }
import ./fraction { Fraction }
import ./long_numbers { without_common_factor }
import ./product { Product }
import ./ratio { Ratio }

// Any roll whose faces are all equally likely is a plain die. A face's turn is its place in the
// order that the search tries them.
internal type Die {
  // This is 0 for a weighted die. As a variant, a die would take two comparisons to match, and long
  // sequences would be half as slow again.
  internal readonly plain_sides: Int,
  weighted: Frozen<Weighted>? = none,
} where plain_sides >= 0 and (plain_sides == 0) == (weighted is not none)

// `order` has the faces whose weight isn't 0, with the heaviest first, and then the lowest.
type Weighted { weights: Weights, whole: Nat, order: List<Size>, is_unfinished: Bool = false }
  claim @whole.value() > 0 and @order.all_distinct(face => face)
  claim every face in @order { @weights.weight_of(face) > 0 }
  claim if @weights is :picked(each) { are_weights(each) and @whole.value() == each.sum() }

// A pick's weights are kept as Ints, since a search may meet a great many different lists.
type Weights = picked(List<Int>) | drawn(Digest, List<Product>)

internal fn Die.plain(sides: Int) -> Die {
  require sides >= 1

  Die { plain_sides: sides }
}

fn Die.of(take weighted: Weighted) -> Die { Die { plain_sides: 0, weighted: Frozen.of(weighted) } }

fn Die.of_pick(weights: [Int]) -> Die {
  proved require are_weights(weights)
  claim result.is_pick_of(weights)

  picked = Weights.picked(weights)
  order = picked.heaviest_first()
  Die.of(Weighted { weights: picked, whole: total_of(weights), order })
}

fn Die.of_draw<T: Key + Copy + Owned>(odds: Odds<T>, digest: Digest) -> Die {
  claim result.is_draw_from(odds)

  (each, whole) = without_common_factor(odds.face_weights(), odds.whole)
  drawn = Weights.drawn(digest, each)
  order = drawn.heaviest_first()
  Die.of(Weighted { weights: drawn, whole, order, is_unfinished: not odds.is_exact() })
}

internal fn Die.is_plain(self) -> Bool { @plain_sides > 0 }

// Returns the number of faces, including those of weight 0.
internal fn Die.sides(self) -> Int {
  if @weighted is some(weighted) { weighted.weights.sides() } else { @plain_sides }
}

// Returns the number of faces that can come up.
internal fn Die.turns(self) -> Int {
  if @weighted is some(weighted) { weighted.order.size } else { @plain_sides }
}

// Returns true if the faces' probabilities add up to less than one.
internal fn Die.is_unfinished(self) -> Bool {
  @weighted is some(weighted) and weighted.is_unfinished
}

// Returns true if the die can land on this face.
internal fn Die.allows(self, face: Int) -> Bool {
  claim result == (@weight_of(face) > 0)

  if @weighted is some(weighted) { weighted.weights.allows(face) } else { 0 <= face < @plain_sides }
}

internal fn Die.face_on(self, turn: Int) -> Int {
  require 0 <= turn < @turns()
  claim @weight_of(result) > 0

  if @weighted is some(weighted) { weighted.order[turn] } else { turn }
}

// Returns the first turn after this one whose face is less probable, or else the number of turns.
internal fn Die.end_of_tie(self, turn: Int) -> Int {
  require 0 <= turn < @turns()
  claim turn < result <= @turns()
  claim every tied in turn..result { @weight_of(@face_on(tied)) == @weight_of(@face_on(turn)) }

  weighted = @weighted else return @turns()
  weight = @weight(weighted.order[turn])
  var end = turn + 1
  while end < weighted.order.size and @weight(weighted.order[end]) == weight { end += 1 }
  end
}

// Returns the probability of the face on this turn.
internal fn Die.probability_on(self, turn: Int) -> Ratio {
  require 0 <= turn < @turns()
  claim result.is_ratio(@weight_of(@face_on(turn)), @whole_weight())

  weighted = @weighted else return Ratio.of(Fraction(1, @plain_sides))
  Ratio(weighted.weights.of(@face_on(turn)), Product.of(weighted.whole))
}

// Returns true if the dice have as many faces, and each face has the same probability.
internal fn Die.is_like(self, other: Die) -> Bool {
  claim if result { @is_same_roll(other) }
  claim if self == other { result }

  if other.is_plain() { return @plain_sides == other.plain_sides }

  // Two copies of one Frozen are seen to be equal at once, however many faces they have.
  self == other or (@sides() == other.sides() and @has_proportions_of(other))
}

fn Die.has_proportions_of(self, other: Die) -> Bool {
  proved require @sides() == other.sides()
  claim if result { @is_same_roll(other) }

  (mine, theirs) = (@whole(), other.whole())
  for face in 0..@sides() {
    if @weight(face).mul(theirs) != other.weight(face).mul(mine) { return false }
  }

  true
}

fn Die.weight(self, face: Int) -> Nat {
  claim if 0 <= face < @sides() { result.value() == @weight_of(face) }

  if @weighted is some(weighted) { weighted.weights.of(face).to_nat() } else { Nat.from_u64(1) }
}

fn Die.whole(self) -> Nat {
  if @weighted is some(weighted) { weighted.whole } else { Nat.from_u64(u64(@plain_sides)) }
}

fn Weights.sides(self) -> Size {
  match self {
    :picked(each) => each.size
    :drawn(_, each) => each.size
  }
}

fn Weights.of(self, face: Int) -> Product {
  match self {
    :picked(each) => Product.of(Nat.from_u64(u64(each[face])))
    :drawn(_, each) => each[face]
  }
}

fn Weights.allows(self, face: Int) -> Bool {
  claim result == (@weight_of(face) > 0)

  0 <= face < @sides() and match self {
    :picked(each) => each[face] > 0
    :drawn(_, each) => not each[face].is_zero()
  }
}

fn Weights.heaviest_first(self) -> List<Size> {
  claim result.all_distinct(face => face) and every face in result { @weight_of(face) > 0 }

  var order = List<Size>()
  for face in 0..@sides() {
    invariant every done in order { done < face and @weight_of(done) > 0 }

    if @allows(face) { order.push(face) }
  }

  order.sort_with((first, second) => match self {
    :picked(each) => each[first] > each[second]
    :drawn(_, each) => each[first].compare(each[second]) > 0
  })

  order
}

// The weighted dice that a search has met, so that each is sorted and stored just once.
internal type Catalog { picks: Map<List<Int>, Die> = Map(), draws: Map<Digest, Die> = Map() }
  claim every weights, die in @picks { die.is_pick_of(weights) }

internal fn Catalog.new() -> Catalog { Catalog {} }

internal fn Catalog.die_of_pick(self, weights: [Int]) -> Die {
  proved require are_weights(weights)
  claim result.is_pick_of(weights)

  if weights.all(weight => weight == weights[0]) { return Die.plain(weights.size) }
  @picks.get(weights) else Die.of_pick(weights)
}

internal fn Catalog.die_of_draw<T: Key + Copy + Owned>(self, odds: Odds<T>) -> Die {
  // It's taken on trust that odds with the same digest have the same weights.
  claim result.is_draw_from(odds) or (odds.digest() is some(known) and @draws.get(known) == result)

  digest = odds.digest() else return Die.plain(odds.sides())
  @draws.get(digest) else Die.of_draw(odds, digest)
}

internal fn Catalog.keep(edit self, die: Die) {
  weighted = die.weighted else return
  match weighted.weights {
    :picked(each) => _ = @picks.get_or_insert(each, die)
    :drawn(digest, _) => _ = @draws.get_or_insert(digest, die)
  }
}

// A face's probability is this out of `whole_weight`. It's 0 if there's no such face.
internal spec fn Die.weight_of(self, face: Int) -> Int {
  claim result >= 0 and (result == 0 or 0 <= face < @sides())

  if @weighted is some(weighted) { return weighted.weights.weight_of(face) }
  if 0 <= face < @plain_sides { 1 } else { 0 }
}

internal spec fn Die.whole_weight(self) -> Int {
  claim result >= 1

  if @weighted is some(weighted) { weighted.whole.value() } else { @plain_sides }
}

spec fn Weights.weight_of(self, face: Int) -> Int {
  if not 0 <= face < @sides() { return 0 }
  match self {
    :picked(each) => max(each[face], 0)
    :drawn(_, each) => each[face].value()
  }
}

internal spec fn Die.is_same_roll(self, other: Die) -> Bool {
  @sides() == other.sides() and every face in 0..@sides() {
    @weight_of(face) * other.whole_weight() == other.weight_of(face) * @whole_weight()
  }
}

// Whether each face has the probability of its position in a pick.
internal spec fn Die.is_pick_of(self, weights: [Int]) -> Bool {
  @sides() == weights.size and every face, weight in weights {
    @weight_of(face) * weights.sum() == weight * @whole_weight()
  }
}

// Whether each face has its outcome's lower bound as its probability.
internal spec fn Die.is_draw_from<T: Key + Copy + Owned>(self, odds: Odds<T>) -> Bool {
  @sides() == odds.sides() and every face in 0..@sides() {
    @weight_of(face) * odds.whole.value() == odds.face_weight(face) * @whole_weight()
  }
}

internal proof fn faces_differ(die: Die, first: Int, second: Int) {
  require 0 <= first < die.turns(), 0 <= second < die.turns()
  claim (die.face_on(first) == die.face_on(second)) == (first == second)
}
