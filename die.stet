// What a search knows about a roll: the probability of each face, and the order to try them in.
import big { Nat }
import ./dice { are_weights, total_of }
import ./distribution { Digest, Odds }
import ./fraction { Fraction }

// Any roll whose faces are all equally likely is a plain die. A face's turn is its place in the
// order that the search tries them.
internal type Die {
  // This is 0 for a weighted die. As a variant, a die would take two comparisons to match, and long
  // sequences would be half as slow again.
  internal readonly plain_sides: Int,
  weighted: Frozen<Weighted>? = none,
} where plain_sides >= 0 and (plain_sides == 0) == (weighted is not none)

// `order` has the faces whose weight isn't 0, with the heaviest first, and then the lowest.
type Weighted { weights: Weights, whole: Nat, order: List<Size>, is_unfinished: Bool = false }

// A pick's weights are kept as Ints, since a search may meet a great many different lists.
type Weights = picked(List<Int>) | drawn(Digest, List<Nat>)

internal fn Die.plain(sides: Int) -> Die {
  require sides >= 1

  Die { plain_sides: sides }
}

fn Die.of(take weighted: Weighted) -> Die { Die { plain_sides: 0, weighted: Frozen.of(weighted) } }

fn Die.of_pick(weights: [Int]) -> Die {
  order = heaviest_first(
    weights.size,
    face => weights[face] > 0,
    (first, second) => weights[first] > weights[second],
  )

  Die.of(Weighted { weights: :picked(weights), whole: total_of(weights), order })
}

fn Die.of_draw<T: Key + Copy + Owned>(odds: Odds<T>, digest: Digest) -> Die {
  each = odds.face_weights()
  order = heaviest_first(
    each.size,
    face => not each[face].is_zero(),
    (first, second) => each[first].compare(each[second]) > 0,
  )

  Die.of(Weighted {
    weights: :drawn(digest, each),
    whole: odds.whole,
    order,
    is_unfinished: not odds.is_exact(),
  })
}

fn heaviest_first(
  sides: Size,
  has_weight: fn(Size) -> Bool,
  is_heavier: fn(Size, Size) -> Bool,
) -> List<Size> {
  var order: List<Size> = List.filled_by(sides, face => face)
  order.retain(face => has_weight(face))
  order.sort_with((first, second) => is_heavier(first, second))
  order
}

internal fn Die.is_plain(self) -> Bool { @plain_sides > 0 }

// Returns the number of faces, including those of weight 0.
internal fn Die.sides(self) -> Int {
  if @weighted is some(weighted) { weighted.weights.sides() } else { @plain_sides }
}

// Returns the number of faces that can come up.
internal fn Die.turns(self) -> Int {
  if @weighted is some(weighted) { weighted.order.size } else { @plain_sides }
}

// Returns true if the faces' probabilities add up to less than one.
internal fn Die.is_unfinished(self) -> Bool {
  @weighted is some(weighted) and weighted.is_unfinished
}

internal fn Die.face_on(self, turn: Int) -> Int {
  if @weighted is some(weighted) { weighted.order[turn] } else { turn }
}

// Returns the first turn after this one whose face is less probable, or else the number of turns.
internal fn Die.end_of_tie(self, turn: Int) -> Int {
  weighted = @weighted else return @turns()
  weight = @weight(weighted.order[turn])
  var end = turn + 1
  while end < weighted.order.size and @weight(weighted.order[end]) == weight { end += 1 }
  end
}

// Returns the probability of the face on this turn.
internal fn Die.probability_on(self, turn: Int) -> Fraction {
  Fraction.of(@weight(@face_on(turn)), @whole())
}

// Returns how probable the face on one turn is, as a part of the face on another.
internal fn Die.ratio(self, turn: Int, other: Int) -> Fraction {
  Fraction.of(@weight(@face_on(turn)), @weight(@face_on(other)))
}

// Returns true if the dice have as many faces, and each face has the same probability.
internal fn Die.is_like(self, other: Die) -> Bool {
  if other.is_plain() { return @plain_sides == other.plain_sides }

  // Two copies of one Frozen are seen to be equal at once, however many faces they have.
  self == other or (@sides() == other.sides() and @has_proportions_of(other))
}

fn Die.has_proportions_of(self, other: Die) -> Bool {
  (mine, theirs) = (@whole(), other.whole())
  for face in 0..@sides() {
    if @weight(face).mul(theirs) != other.weight(face).mul(mine) { return false }
  }

  true
}

fn Die.weight(self, face: Int) -> Nat {
  if @weighted is some(weighted) { weighted.weights.of(face) } else { Nat.from_u64(1) }
}

fn Die.whole(self) -> Nat {
  if @weighted is some(weighted) { weighted.whole } else { Nat.from_u64(u64(@plain_sides)) }
}

fn Weights.sides(self) -> Size {
  match self {
    :picked(each) => each.size
    :drawn(_, each) => each.size
  }
}

fn Weights.of(self, face: Int) -> Nat {
  match self {
    :picked(each) => Nat.from_u64(u64(each[face]))
    :drawn(_, each) => each[face]
  }
}

// The weighted dice that a search has met, so that each is sorted and stored just once.
internal type Catalog { picks: Map<List<Int>, Die> = Map(), draws: Map<Digest, Die> = Map() }

internal fn Catalog.new() -> Catalog { Catalog {} }

internal fn Catalog.die_of_pick(self, weights: [Int]) -> Die {
  if weights.all(weight => weight == weights[0]) { return Die.plain(weights.size) }
  @picks.get(weights) else Die.of_pick(weights)
}

internal fn Catalog.die_of_draw<T: Key + Copy + Owned>(self, odds: Odds<T>) -> Die {
  digest = odds.digest() else return Die.plain(odds.sides())
  @draws.get(digest) else Die.of_draw(odds, digest)
}

internal fn Catalog.keep(edit self, die: Die) {
  weighted = die.weighted else return
  match weighted.weights {
    :picked(each) => _ = @picks.get_or_insert(each, die)
    :drawn(digest, _) => _ = @draws.get_or_insert(digest, die)
  }
}
