import big { Nat }
import ./test/samples { different, fisher_yates, naive_shuffle, retry }
import ./tests/unfinished { half_a_die }

fn two_dice(edit dice: any Dice) -> Int { dice.between(1, 6) + dice.between(1, 6) }

fn flips_before_heads(edit dice: any Dice) -> Int {
  var tails = 0
  while dice.below(2) == 0 { tails += 1 }
  tails
}

test "two dice have their textbook odds" {
  found = explore((edit source) => two_dice(edit source))
  expect found.odds.outcomes() == [2, 3, 4, 5, 6, 7, 8, 9, 10, 11, 12]
  for sum in 1..=13 {
    expect found.odds.probability(sum) == Fraction(6 - (sum - 7).abs(), 36)
  }

  expect found.example(9) == [2, 5].list() and found.example(13) is none
  expect found.effort == Effort { sequences: 1 + 6 + 36 }
}

test "each number in a range is equally likely, wherever the range lies" {
  low = each(Int.min_value(), -7, -2, 0, 3, Int.max_value() - 4)
  count = each(1, 2, 5)
  found = explore((edit source) => source.between(low, low + (count - 1)))
  expect found.odds.compare_to(Odds.uniform(List.filled_by(count, at => low + at))) == :matches
}

test "the widest range reaches both of its ends" {
  low = each(Int.min_value(), -1 << 62, 1)
  last = Int.max_value() - 1
  expect replay([0], (edit source) => source.between(low, low + last)) == low
  expect replay([last], (edit source) => source.between(low, low + last)) == low + last
}

test "a function that never rolls has one certain outcome" {
  found = explore((edit _) => 7)
  expect found.odds.probability(7) == Fraction(1) and found.example(7) == List<Int>()
}

test "a retry loop gets bounds" {
  // That's the empty sequence, the 8 with one roll, and the 16 with two.
  found = explore((edit source) => retry(edit source, 8, 6), Budget { max_sequences: 25 })
  expect found.odds.unexplored() == Fraction(1, 16)
  expect found.odds.bounds(3) == Bounds { low: Fraction(5, 32), high: Fraction(7, 32) }
  expect found.odds.probability(3) is none and found.example(3) == [3].list()
  expect found.effort == Effort { sequences: 25, hit_max_sequences: true }
}

test "a sequence that's too long is left unexplored" {
  found = explore((edit source) => flips_before_heads(edit source), Budget { max_rolls: 3 })
  expect found.odds.outcomes() == [0, 1, 2] and found.odds.unexplored() == Fraction(1, 8)
  expect found.example(2) == [0, 0, 1].list()
  expect found.effort == Effort { sequences: 7, hit_max_rolls: true }
}

test "by default, a sequence may have 1,000 rolls" {
  found = explore((edit source) => {
    _ = flips_before_heads(edit source)
    0
  })

  expect found.effort == Effort { sequences: 2_001, hit_max_rolls: true }
  expect found.odds.unexplored() == Fraction.of(Nat.from_u64(1), Nat.from_u64(2).pow(1_000))
}

test "a loop that rolls forever ends with nothing known" {
  sides = each(1, 2)
  found = explore(
    (edit source) => {
      while source.below(sides) < sides {}
      0
    },
    Budget { max_sequences: 2_000 },
  )

  expect found.odds.unexplored() == Fraction(1) and found.odds.outcomes().is_empty()
  expect found.effort.hit_max_rolls == (sides == 1)
}

test "a budget that's just enough gives exact odds" {
  max_sequences = each(0, 42, 43)
  found = explore((edit source) => two_dice(edit source), Budget { max_sequences, max_rolls: 2 })
  expect found.odds.is_exact() == (max_sequences == 43)
  expect found.effort == Effort { sequences: max_sequences, hit_max_sequences: max_sequences < 43 }
}

test "the largest die costs no more than the budget" {
  found = explore((edit source) => source.below(Int.max_value()) % 2, Budget { max_sequences: 4 })
  expect found.odds.bounds(0).low == Fraction(2, Int.max_value())
  expect found.odds.unexplored() == Fraction(Int.max_value() - 3, Int.max_value())
}

type Jammed { face: Int }

test "the function's own failure ends the search" {
  expect explore((edit source) => {
    face = source.below(6)
    if face == 4 { fail Jammed { face } }
    face
  }) fails Jammed { face: 4 }
}

fn explore_two_types() -> (Size, Size) {
  numbers = explore((edit source) => source.below(3))
  words = explore((edit source) => "face {source.below(2)}")
  (numbers.odds.outcomes().size, words.odds.outcomes().size)
}

test "one function can explore outcomes of two types" { expect explore_two_types() == (3, 2) }

test "Fisher and Yates's shuffle is fair" {
  cards = each<List<Int>>([], [1], [1, 2, 3, 4, 5], [1, 2, 1, 2, 3])
  found = explore((edit source) => fisher_yates(edit source, cards))
  expect found.odds.compare_to(Odds.uniform(orderings(cards))) == :matches
}

test "the naive shuffle has its well-known bias, and its examples replay" {
  found = explore((edit source) => naive_shuffle(edit source, [1, 2, 3]))
  all = orderings([1, 2, 3])
  expect all.map(order => found.odds.probability(order))
    == [4, 5, 5, 5, 4, 4].map(ways => some(Fraction(ways, 27)))

  fair = explore((edit source) => fisher_yates(edit source, [1, 2, 3]))
  expect found.odds.compare_to(fair.odds) is :biased(differences)
    and differences.map(listed => listed.gap) == List.filled(6, Fraction(1, 54))

  for order in all {
    rolls = found.example(order) else panic("every order is possible")
    expect replay(rolls, (edit source) => naive_shuffle(edit source, [1, 2, 3])) == order
  }
}

test "a list with too many orders is refused" {
  cards = each(
    different(52),
    different(11),
    List.filled_by(52, card => card / 26),
    List.filled(3_000, 0) + [1, 1],
  )

  expect orderings(cards) fails TooManyItems { max_items: 50_000_000 }
}

test "a refusal gives the limit, and suggests a shorter list" {
  expect orderings(different(52)) fails problem
    and "{problem}"
      == "the list's orders would hold more than 50,000,000 items in all (max_items), so try a shorter list"
}

test "a long list with few different orders is listed" {
  expect orderings(List.filled(60, 0) + [1, 1]).size == 1_891
}

test "an answer of exactly the limit is allowed" {
  expect orderings([1, 1, 2, 3], max_items: 48).size == 12
  expect orderings([1, 1, 2, 3], max_items: 47) fails TooManyItems { max_items: 47 }
  expect orderings(List<Int>(), max_items: 0) == [List<Int>()]
}

// A coin that lands on 0 whenever it's preceded by 200 tails.
fn nearly_fair_coin(edit source: any Dice) -> Int {
  for _ in 0..200 {
    if source.below(2) == 1 { return source.below(2) }
  }

  0
}

test "a bias of one in 2^201 is found, but isn't alleged until it's proven" {
  (coin, max_rolls) = (Odds.uniform([0, 1]), each(200, 201))
  found = explore((edit source) => nearly_fair_coin(edit source), Budget { max_rolls })
  var tiny = Fraction(1)
  for _ in 0..201 { tiny = tiny.mul(Fraction(1, 2)) }
  if max_rolls == 200 {
    expect found.odds.compare_to(coin) == :undecided(tiny.mul(Fraction(2)))
  } else {
    expect found.odds.compare_to(coin) is :biased([first, second])
      and first.gap == tiny
      and second.gap == tiny
  }
}

test "a fair retry loop is never called biased, whatever the budget" (max_sequences: u8) {
  found = explore((edit source) => retry(edit source, 8, 6), Budget { max_sequences })
  verdict = found.odds.compare_to(Odds.uniform([0, 1, 2, 3, 4, 5]))
  expect verdict == :undecided(found.odds.unexplored())
}

test "two unfinished searches are no further apart than one outcome's bounds allow" {
  rising = half_a_die()
  falling = explore((edit source) => 7 - source.below(8), Budget { max_sequences: 7 }).odds
  expect rising.unexplored() == Fraction(1, 2) and falling.unexplored() == Fraction(1, 4)
  expect rising.bounds(0) == Bounds { low: Fraction(1, 8), high: Fraction(5, 8) }
  expect falling.bounds(0) == Bounds { low: Fraction(0), high: Fraction(1, 4) }
  expect rising.compare_to(falling) == :undecided(Fraction(5, 8))
  expect falling.compare_to(rising) == :undecided(Fraction(5, 8))
}

test "two searches that can't be equal are undecided if no one outcome shows it" {
  low = explore((edit source) => source.below(3), Budget { max_sequences: 3 }).odds
  high = explore((edit source) => 2 + source.below(3), Budget { max_sequences: 3 }).odds
  expect low.compare_to(high) == :undecided(Fraction(2, 3))
  expect high.compare_to(low) == :undecided(Fraction(2, 3))
}

test "an exact report has fractions and examples" {
  found = explore((edit source) => source.below(3) % 2)
  expect "{found}" == """
    0: 2/3, as with the rolls [0]
    1: 1/3, as with the rolls [1]
    exact after 4 sequences
    """

  expect "{found.odds.compare_to(found.odds)}" == "matches exactly"
  expect "{found.odds.compare_to(Odds.uniform([0, 1]))}" == """
    biased:
      0: 2/3, expected 1/2 (too high by at least 0.166)
      1: 1/3, expected 1/2 (too low by at least 0.166)
    """
}

test "a report prints outcomes that are text as they are, in the order found" {
  found = explore((edit source) => {
    if source.chance_of(1, 4) { "rare" } else { "common {source.below(2)}" }
  })

  expect "{found}" == """
    common 0: 3/8, as with the rolls [0, 0]
    common 1: 3/8, as with the rolls [0, 1]
    rare: 1/4, as with the rolls [1]
    exact after 5 sequences
    """
}

test "an inexact report rounds outward" {
  found = explore((edit source) => source.below(3), Budget { max_sequences: 2 })
  expect "{found}" == """
    0: 0.333333333333 to 1, as with the rolls [0]
    at most 0.667 is unexplored after 2 sequences (limited by max_sequences)
    """

  expect "{found.odds.bounds(1)}" == "0 to 0.666666666667"
  expect "{found.odds.compare_to(Odds.uniform([0, 1]))}"
    == "undecided: no outcome is off by more than 0.667"
}

test "a report rounds outward even where the nearest digit is inward" {
  found = explore((edit source) => source.below(3) / 2, Budget { max_sequences: 3 })
  expect "{found}" == """
    0: 0.666666666666 to 1, as with the rolls [0]
    at most 0.334 is unexplored after 3 sequences (limited by max_sequences)
    """

  expect "{found.odds.bounds(1)}" == "0 to 0.333333333334"
  expect "{found.odds.compare_to(Odds.uniform([0]))}"
    == "undecided: no outcome is off by more than 0.334"
}

test "a report names the limits to raise" {
  (max_sequences, limits) = each((7, "max_rolls"), (2, "max_sequences and max_rolls"))
  found = explore((edit source) => two_dice(edit source), Budget { max_sequences, max_rolls: 1 })
  expect "{found}".ends_with("(limited by {limits})")
}

test "a bias that's too small for the digits shown is still reported" {
  verdict =
    explore((edit source) => nearly_fair_coin(edit source)).odds.compare_to(Odds.uniform([0, 1]))
  expect "{verdict}" == """
    biased:
      0: about 0.5, expected 1/2 (too high by at least 3.11e-61)
      1: about 0.5, expected 1/2 (too low by at least 3.11e-61)
    """
}
