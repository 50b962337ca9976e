// Checks the weighted rolls on sources that only have plain rolls. Their exact odds are found by
// passing those rolls on to a search.
import big { Nat }
import odds { Budget, Dice, Fraction, Odds, UnfinishedOdds }
import random
import ../test/samples { retry }

// A user's own source. It can't hold a search's dice, so it fails when it needs another roll.
type PlainSource { faces: List<Int>, used: Size = 0 }
type Needs { sides: Int }

PlainSource is Dice {
  fn below(edit self, sides: Int) -> Int fails Needs {
    face = @faces.get(@used) else fail Needs { sides }
    if not 0 <= face < sides { panic("the same dice are rolled each time") }
    @used += 1
    face
  }
}

// Explores a function on a plain source, each of whose rolls is one of the search's.
fn on_plain_source<E>(function: fn(edit PlainSource) -> Int fails Needs | E) -> Odds<Int> {
  found = odds.explore(
    (edit dice) => {
      var faces = List<Int>()
      loop {
        var source = PlainSource { faces }
        return function(edit source) catch Needs(next) {
          faces.push(dice.below(next.sides))
          continue
        }
      }
    },
    Budget { max_rolls: 10 },
  )

  found.odds
}

test "a pick on a plain source matches its weights exactly" {
  found = on_plain_source((edit source) => source.pick([1, 0, 2, 3]))
  expect found.compare_to(Odds.weighted([(0, 1), (1, 0), (2, 2), (3, 3)])) == :matches
}

test "every small chance on a plain source is exact" {
  tries = each(1..=6)
  wins = each(0..=tries)
  found = on_plain_source((edit source) => if source.chance_of(wins, tries) { 1 } else { 0 })
  expect found.probability(1) == Fraction(wins, tries)
}

type Weight = Int where it >= 0

fn total_of(weights: [Int]) -> Nat {
  var total = Nat.zero()
  for weight in weights { total = total.add(Nat.from_u64(u64(weight))) }
  total
}

// Only a roll that lands between two faces goes on, so next to nothing is left after ten bytes.
fn check_huge_pick(weights: [Int]) {
  found = on_plain_source((edit source) => source.pick(weights))
  expect found.unexplored().to_float() < 1e-23
  for face, weight in weights {
    expect found.bounds(face).has(Fraction.of(Nat.from_u64(u64(weight)), total_of(weights)))
  }

  expect found.outcomes().all(face => weights[face] > 0)
}

test "a total that's too large for a die keeps its smallest weight" {
  most = Int.max_value()
  check_huge_pick(each<List<Int>>([most, most - 1, 1], [0, 1, 0, most, 0], [most, most, most]))
}

test "any total that's too large for a die has its odds" (first: Weight, second: Weight) {
  check_huge_pick([first, 1, 0, Int.max_value(), second])
}

test "the largest total that fits is one die" {
  var source = PlainSource { faces: [Int.max_value() - 1] }
  expect source.pick([Int.max_value() - 1, 0, 1]) == 2
}

test "the ordinary generator never lands on a weight of 0" (seed: Int, weights: List<Weight>) {
  var rng = random.new(seed)
  listed: List<Int> = weights.flat_map(weight => [0, Int(weight)]) + [1, 0]
  expect listed[rng.pick(listed)] > 0
  expect not rng.chance_of(0, 5) and rng.chance_of(5, 5)
}

const loot = Odds.weighted([(70, 0), (30, 5), (50, 0), (10, 1), (20, 0)])

test "a draw on a plain source matches its odds, which may be a constant" {
  found = on_plain_source((edit source) => source.draw(loot))
  expect found.compare_to(loot) == :matches and found.outcomes() == [30, 10]
}

test "a draw from many outcomes is exact, wherever its weights of 0 lie" {
  (size, gap) = (each(0, 30, 31, 32, 63, 200), each(0, 1, 32, 70))
  weights = List.filled_by(size, at => (at, if at % 100 < gap { 0 } else { 3 - at % 4 }))
  target = Odds.weighted(weights + [(-1, 1), (-2, 0)])
  expect on_plain_source((edit source) => source.draw(target)).compare_to(target) == :matches
}

test "a draw on a plain source has its odds, however long the fractions are" {
  var rng = random.new(each(0..12))
  weights = List.filled_by(5, _ => Nat.from_bytes(rng.bytes(40 * rng.below(3)))) + [huge()]
  var whole = Nat.zero()
  for weight in weights { whole = whole.add(weight) }
  target = Odds.exactly(List.filled_by(6, at => (-at, Fraction.of(weights[at], whole))))
  found = on_plain_source((edit source) => source.draw(target))
  expect found.compare_to(target) is not :biased(_) and found.unexplored().to_float() < 1e-23
  expect found.outcomes().all(outcome => not weights[-outcome].is_zero())
}

fn huge() -> Nat { Nat.from_u64(3).pow(400) }

test "the rarest outcome of a draw can be reached" {
  rare = Fraction.of(Nat.from_u64(1), huge())
  target = Odds.exactly([(0, try Fraction(1).checked_sub(rare)), (1, rare)])

  // The rare outcome has the last 2^-633.98 of the range.
  (last, expected) = each((128, 0), (255, 1))
  var source = PlainSource { faces: List.filled(79, 255) + [last] }
  expect source.draw(target) == expected and source.used == 80
}

test "real dice refuse unfinished odds before they roll" {
  found = odds.explore((edit dice) => dice.below(8), Budget { max_sequences: each(0, 5, 8) })
  var rng = random.new(1), twin = random.new(1), source = PlainSource { faces: [] }
  for _ in 0..100 {
    expect rng.draw(found.odds) fails UnfinishedOdds(refusal)
      and "{refusal}" == "the odds are unfinished, so real dice can't draw from them"
  }

  expect rng.next() == twin.next()
  expect source.draw(found.odds) fails UnfinishedOdds {}
}

test "real dice refuse unfinished odds whose total is too large for an Int" {
  found = odds.explore((edit dice) => 1 + retry(edit dice, 7, 6), Budget { max_rolls: 30 })
  expect found.effort.sequences == 211
  expect "{found.odds.unexplored()}" == "1/22539340290692258087863249"

  var rng = random.new(1), twin = random.new(1)
  expect rng.draw(found.odds) fails UnfinishedOdds(refusal)
    and "{refusal}" == "the odds are unfinished, so real dice can't draw from them"
  expect rng.next() == twin.next()
}

// A source whose own methods have the names of two of the rolls.
type Deck { top: Int }

fn Deck.pick(self) -> Int { @top }
fn Deck.draw(self) -> Int { @top }

Deck is Dice {
  fn below(edit self, sides: Int) -> Int fails nothing { sides - 1 }
}

fn pick_then_draw(edit dice: any Dice) -> (Int, Int) { (dice.pick([1, 1, 0]), dice.draw(loot)) }

test "a source keeps its own pick and draw, and has those of any dice too" {
  var deck = Deck { top: 7 }
  expect (deck.pick(), deck.draw()) == (7, 7) and pick_then_draw(edit deck) == (1, 10)
}

// Always lands on 0, and remembers its last die.
type Recorder { sides: Int = 0 }

Recorder is Dice {
  fn below(edit self, sides: Int) -> Int fails nothing {
    @sides = sides
    0
  }
}

// Picks from `first`, and from `second` after a 0. Returns the die for a real draw from those odds.
fn sides_for(first: [Int], second: [Int]) -> Int {
  found = odds.explore((edit dice) => if dice.pick(first) == 0 { dice.pick(second) } else { -1 })
  var recorder = Recorder {}
  _ = recorder.draw(found.odds)
  recorder.sides
}

// A different die would have the same odds, but would change what each seed draws.
test sides_for {
  [1, 0, 6, 3], [1]  => 50
  [994, 6], [994, 6] => 250_000
  [3, 1], [1, 2, 5]  => 32
}
