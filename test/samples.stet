// Small randomized functions that several tests and scripts explore.
import odds { Dice }

// Returns a deck of different cards, numbered from 0.
pub fn different(count: Size) -> List<Int> { List.filled_by(count, card => card) }

pub fn fisher_yates(edit dice: any Dice, cards: [Int]) -> List<Int> {
  var deck = copy cards
  for at in reverse 1..deck.size { deck.swap(at, dice.below(at + 1)) }
  deck
}

// The classic mistake, which swaps each card with any card.
pub fn naive_shuffle(edit dice: any Dice, cards: [Int]) -> List<Int> {
  var deck = copy cards
  for at in 0..deck.size { deck.swap(at, dice.below(deck.size)) }
  deck
}

// Rolls a die until it gets a face below `kept`.
pub fn retry(edit dice: any Dice, sides: Int, kept: Int) -> Int {
  loop {
    face = dice.below(sides)
    if face < kept { return face }
  }
}

// Makes a number below `count` from a byte. It's only fair if it retries the highest bytes.
pub fn from_bytes(edit dice: any Dice, count: Int, is_retrying: Bool = true) -> Int {
  loop {
    face = dice.below(256)
    if not is_retrying or face < 256 - 256 % count { return face % count }
  }
}

// Counts the prizes in some chests, each of which holds one 6 times in 1,000.
pub fn open_chests(edit dice: any Dice, chests: Int) -> Int {
  var prizes = 0
  for _ in 0..chests {
    if dice.chance_of(6, 1_000) { prizes += 1 }
  }

  prizes
}
