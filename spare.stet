// Brings a run to an end after its dice have failed and the function has caught that. Whatever it
// does from then on is ignored.
import random
import ./dice { Dice, are_weights, by_plain_rolls }
import ./distribution { Odds }

// A loop that retries every failure only ends if it gets rolls, and one that waits for a rare face
// only ends if it gets a failure. So these dice take turns at each, and the turns keep doubling.
internal type Spare { rng: random.Rng, asked: Size = 0 }

// Most functions end within this many rolls, and so never see a second failure.
const first_turn = 1_000

internal fn Spare.new() -> Spare { Spare { rng: random.new(0) } }

// Returns a random face, or none if it's time to fail again.
internal fn Spare.below(edit self, sides: Int) -> Int? {
  require sides >= 1
  claim if result is some(face) { 0 <= face < sides }

  if @takes_a_roll() { @rng.below(sides) } else { none }
}

internal fn Spare.pick(edit self, weights: [Int]) -> Int? {
  proved require are_weights(weights)
  claim if result is some(face) { 0 <= face < weights.size and weights[face] > 0 }

  if @takes_a_roll() { @rng.pick(weights) } else { none }
}

// Unfinished odds give one of the faces that they have, if there are any.
internal fn Spare.draw<T: Key + Copy + Owned>(edit self, odds: Odds<T>) -> Int? {
  claim if result is some(face) { odds.face_weight(face) > 0 }

  if not @takes_a_roll() or odds.sides() == 0 { return none }
  by_plain_rolls(edit @rng, odds.explored(), point => odds.face_at(point))
}

fn Spare.takes_a_roll(edit self) -> Bool {
  turn = (@asked / first_turn).bit_width()
  @asked += 1
  turn % 2 == 0
}
