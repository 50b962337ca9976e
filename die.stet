// What a search knows about a roll: the probability of each face, and the order to try them in.
import big { Nat }
import ./dice { are_weights, total_of }
import ./distribution { Digest, Odds }
import ./fraction { Fraction }

internal type Sides = Int where it >= 1

// A face's turn is its place in the order that the search tries them.
internal type Die = plain(Sides) | weighted(Frozen<Weighted>)

// `order` has the faces whose weight isn't 0, with the heaviest first, and then the lowest.
internal type Weighted {
  weights: Weights,
  whole: Nat,
  order: List<Size>,
  is_unfinished: Bool = false,
}

// A pick's weights are kept as Ints, since a search may meet a great many different lists.
type Weights = picked(List<Int>) | drawn(List<Nat>, Digest)

internal fn Die.of_pick(weights: [Int]) -> Die {
  order = heaviest_first(
    weights.size,
    face => weights[face] > 0,
    (first, second) => weights[first] > weights[second],
  )

  :weighted(Frozen.of(Weighted { weights: :picked(weights), whole: total_of(weights), order }))
}

internal fn Die.of_draw<T: Key + Copy + Owned>(odds: Odds<T>) -> Die {
  each = odds.face_weights()
  order = heaviest_first(
    each.size,
    face => not each[face].is_zero(),
    (first, second) => each[first].compare(each[second]) > 0,
  )

  :weighted(Frozen.of(Weighted {
    weights: :drawn(each, odds.digest()),
    whole: odds.whole,
    order,
    is_unfinished: not odds.is_exact(),
  }))
}

fn heaviest_first(
  sides: Size,
  has_weight: fn(Size) -> Bool,
  is_heavier: fn(Size, Size) -> Bool,
) -> List<Size> {
  var order: List<Size> = List.filled_by(sides, face => face)
  order.retain(face => has_weight(face))
  order.sort_with((first, second) => is_heavier(first, second))
  order
}

// Returns the number of faces, including those of weight 0.
internal fn Die.sides(self) -> Int {
  match self {
    :plain(sides) => sides
    :weighted(weighted) => weighted.weights.sides()
  }
}

// Returns the number of faces that can come up.
internal fn Die.turns(self) -> Int {
  match self {
    :plain(sides) => sides
    :weighted(weighted) => weighted.order.size
  }
}

// Returns true if the faces' probabilities add up to less than one.
internal fn Die.is_unfinished(self) -> Bool {
  self is :weighted(weighted) and weighted.is_unfinished
}

internal fn Die.face_on(self, turn: Int) -> Int {
  if self is :weighted(weighted) { weighted.order[turn] } else { turn }
}

// Returns the first turn after this one whose face is less probable, or else the number of turns.
internal fn Die.end_of_tie(self, turn: Int) -> Int {
  :weighted(weighted) = self else return @turns()
  weight = @weight(weighted.order[turn])
  var end = turn + 1
  while end < weighted.order.size and @weight(weighted.order[end]) == weight { end += 1 }
  end
}

// Returns the probability of the face on this turn.
internal fn Die.probability_on(self, turn: Int) -> Fraction {
  Fraction.of(@weight(@face_on(turn)), @whole())
}

// Returns how probable the face on one turn is, as a part of the face on another.
internal fn Die.ratio(self, turn: Int, other: Int) -> Fraction {
  Fraction.of(@weight(@face_on(turn)), @weight(@face_on(other)))
}

// Returns true if the dice have as many faces, and each face has the same probability.
internal fn Die.is_like(self, other: Die) -> Bool {
  // Two copies of one Frozen are seen to be equal at once, however many faces they have.
  self == other or (@sides() == other.sides() and @has_proportions_of(other))
}

fn Die.has_proportions_of(self, other: Die) -> Bool {
  (mine, theirs) = (@whole(), other.whole())
  for face in 0..@sides() {
    if @weight(face).mul(theirs) != other.weight(face).mul(mine) { return false }
  }

  true
}

fn Die.weight(self, face: Int) -> Nat {
  if self is :weighted(weighted) { weighted.weights.of(face) } else { Nat.from_u64(1) }
}

fn Die.whole(self) -> Nat {
  match self {
    :plain(sides) => Nat.from_u64(u64(sides))
    :weighted(weighted) => weighted.whole
  }
}

fn Weights.sides(self) -> Size {
  match self {
    :picked(each) => each.size
    :drawn(each, _) => each.size
  }
}

fn Weights.of(self, face: Int) -> Nat {
  match self {
    :picked(each) => Nat.from_u64(u64(each[face]))
    :drawn(each, _) => each[face]
  }
}

// The weighted dice that a search has met, so that each is sorted and stored just once.
internal type Catalog { picks: Map<List<Int>, Die> = Map(), draws: Map<Digest, Die> = Map() }

internal fn Catalog.new() -> Catalog { Catalog {} }

internal fn Catalog.die_of_pick(self, weights: [Int]) -> Die {
  @picks.get(weights) else Die.of_pick(weights)
}

internal fn Catalog.die_of_draw<T: Key + Copy + Owned>(self, odds: Odds<T>) -> Die {
  @draws.get(odds.digest()) else Die.of_draw(odds)
}

internal fn Catalog.keep(edit self, die: Die) {
  :weighted(weighted) = die else return
  match weighted.weights {
    :picked(each) => _ = @picks.get_or_insert(each, die)
    :drawn(_, digest) => _ = @draws.get_or_insert(digest, die)
  }
}
