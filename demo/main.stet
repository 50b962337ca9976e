// Measures two shuffles and two ways to make a die, and catches a function that cheats.
import odds { Budget, Dice, Odds, Unrepeatable }
import random

fn fisher_yates(edit dice: any Dice, cards: [Int]) -> List<Int> {
  var deck = copy cards
  for at in reverse 1..deck.size { deck.swap(at, dice.below(at + 1)) }
  deck
}

// This looks as good, but its 27 sequences of rolls can't be shared evenly between 6 orders.
fn naive_shuffle(edit dice: any Dice, cards: [Int]) -> List<Int> {
  var deck = copy cards
  for at in 0..deck.size { deck.swap(at, dice.below(deck.size)) }
  deck
}

fn die_by_remainder(edit dice: any Dice) -> Int { 1 + dice.below(65_536) % 6 }

fn die_by_retrying(edit dice: any Dice) -> Int {
  loop {
    face = dice.between(1, 8)
    if face <= 6 { return face }
  }
}

fn compare_shuffles() {
  cards = [1, 2, 3]
  fair = odds.explore((edit dice) => fisher_yates(edit dice, cards))
  Console.print("Fisher-Yates {fair.odds.compare_to(Odds.uniform(odds.orderings(cards)))}")

  // A second function can be the target.
  naive = odds.explore((edit dice) => naive_shuffle(edit dice, cards))
  Console.print("The naive shuffle is {naive.odds.compare_to(fair.odds)}")

  // An outcome's example can be replayed, and the same function runs on a real generator.
  rolls = naive.example([1, 3, 2]) else panic("every order is possible")
  again = odds.replay(rolls, (edit dice) => naive_shuffle(edit dice, cards))
  Console.print("With the rolls {rolls}, it gives {again}")
  var rng = random.new(7)
  Console.print("With a real generator, Fisher-Yates gives {fisher_yates(edit rng, cards)}")
}

fn compare_dice() {
  fair = Odds.uniform([1, 2, 3, 4, 5, 6])
  remainder = odds.explore((edit dice) => die_by_remainder(edit dice))
  Console.print("\nThe remainder of 16 bits is {remainder.odds.compare_to(fair)}")

  retrying =
    odds.explore((edit dice) => die_by_retrying(edit dice), Budget { max_sequences: 10_000 })
  Console.print("\nRetrying never runs out of sequences, so it gets bounds:\n{retrying}")
  Console.print("{retrying.odds.compare_to(fair)}")
}

fn catch_hidden_state() {
  var previous = 0
  _ = odds.explore((edit dice) => {
    previous = (previous + 1 + dice.below(5)) % 6
    previous
  }) catch Unrepeatable(problem) {
    Console.print("\nA die that avoids its last face is {problem}")
  }
}

fn main() {
  compare_shuffles()
  compare_dice()
  catch_hidden_state()
}
