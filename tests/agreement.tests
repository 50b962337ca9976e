// Checks a search against the sequences that a model says it should try. Each model lists those in
// its own way, and none of this uses the search's code to work out what to expect.
import odds { Effort, Exploration, Fraction, UnfinishedOdds, WrongRolls }
import ./machines { Color }

// A sequence that should be tried, and its outcome, unless the function then rolls again.
pub data Tried { rolls: List<Int>, chance: Fraction, color: Color? }

// `runs` has the rolls of each run that the search made, and `replay` runs the function once more.
pub fn check_agreement(
  found: Exploration<Color>,
  runs: [List<Int>],
  tried: [Tried],
  effort: Effort,
  replay: fn([Int]) -> Color fails WrongRolls | UnfinishedOdds,
) {
  // Each sequence is run once, each finished one again, and then the examples are checked.
  var expected = List<List<Int>>(), examples = Map<Color, List<Int>>()
  var settled = List.filled(Color.all.size, Fraction(0))
  for sequence in tried {
    expected.push(sequence.rolls)
    if sequence.color is some(color) {
      expected.push(sequence.rolls)
      _ = examples.get_or_insert(color, sequence.rolls)
      settled[Int(color)] = settled[Int(color)].add(sequence.chance)
    }
  }

  expect runs == expected + last_runs(examples.values())
  expect found.odds.outcomes() == examples.keys()
  expect found.effort == effort
  expect found.odds.is_exact() == (effort == Effort { sequences: tried.size })

  var sum = found.odds.unexplored()
  for color in Color.all {
    bounds = found.odds.bounds(color)
    expect bounds.low == settled[Int(color)]
    expect bounds.high == bounds.low.add(found.odds.unexplored())
    expect found.example(color) == examples.get(color)
    if found.example(color) is some(rolls) { expect replay(rolls) == color }
    sum = sum.add(bounds.low)
  }

  expect sum == Fraction(1)
}

// The runs that end a search: each example once, and then each of the first ten 100 times in a row.
pub fn last_runs(examples: [List<Int>]) -> List<List<Int>> {
  examples + examples.first_items(10).flat_map(rolls => List.filled(100, rolls))
}
