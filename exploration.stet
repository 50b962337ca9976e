// What a caller gives a search and gets back from it: its budget, its result and their report.
import ./decimals { decimal }
import ./distribution { Odds }
import ./probe { faces }
import ./proofs/account { Finished, accounts_for }
import ./tree { Sequence, Tree }

// How far a search may go. What lies beyond either limit becomes the unexplored remainder.
pub data Budget {
  // How many sequences of rolls to try, including those after which the function rolls again.
  max_sequences: Size = 1_000_000,
  // How many rolls one sequence may have.
  max_rolls: Size = 1_000,
}

// How much of its budget a search used, and which limits kept it from finishing.
pub data Effort {
  sequences: Size = 0,
  hit_max_sequences: Bool = false,
  hit_max_rolls: Bool = false,
  hit_unfinished_draw: Bool = false,
}

fn Effort.limits(self) -> Text {
  var names = List<Str>()
  if @hit_max_sequences { names.push("max_sequences") }
  if @hit_max_rolls { names.push("max_rolls") }
  if @hit_unfinished_draw { names.push("an unfinished draw") }
  last = names.pop() else panic("only a limit leaves anything unexplored")
  if names.is_empty() { last } else { "{names.join(", ")} and {last}" }
}

// What a search found.
pub type Exploration<T: Key + Copy + Owned> {
  pub readonly odds: Odds<T>,
  pub readonly effort: Effort,
  examples: Map<T, Sequence>,
  tree: Tree,
  // Each run that ended with an outcome.
  internal readonly runs: ProofOnly<List<Finished<T>>>,
}
  claim accounts_for(@runs, @odds)
  claim are_examples(@examples, @tree, @runs)

internal fn Exploration.of(
  take odds: Odds<T>,
  effort: Effort,
  take examples: Map<T, Sequence>,
  take tree: Tree,
  runs: ProofOnly<List<Finished<T>>>,
) -> Exploration<T> {
  proved require accounts_for(runs, odds), are_examples(examples, tree, runs)

  Exploration { odds, effort, examples, tree, runs }
}

// Returns the most probable of the rolls that led to an outcome, or none if it wasn't seen.
pub fn Exploration.example(self, outcome: T) -> List<Int>? {
  claim (result is not none) == any run in @runs { run.outcome == outcome }
  claim if result is some(example) {
    any run in @runs {
      run.outcome == outcome and example == run.rolls.map(roll => roll.face)
    }
  }

  faces(@tree.rolls(try @examples.get(outcome)))
}

// A line for each outcome, and then one that says if anything is unexplored.
pub Exploration<T: Key + Copy + Owned + Shown> is Shown {
  fn text(self) -> Text {
    var report = ""
    for outcome, sequence in @examples {
      rolls = faces(@tree.rolls(sequence))
      report.add("{outcome}: {@odds.bounds(outcome)}, as with the rolls {rolls}\n")
    }

    tried = "after {@effort.sequences.with_noun("sequence", "sequences")}"
    if @odds.is_exact() { return "{report}exact {tried}" }
    "{report}at most {decimal(@odds.unexplored(), 3, :up)} is unexplored {tried} (limited by {@effort.limits()})"
  }
}

// Whether each outcome that was seen has an example, which is one of the runs that ended with it.
internal spec fn are_examples<T: Key + Copy + Owned>(
  examples: Map<T, Sequence>,
  tree: Tree,
  runs: [Finished<T>],
) -> Bool {
  (every run in runs { examples.has(run.outcome) }) and every outcome, sequence in examples {
    tree.is_used(sequence) and runs.has(Finished { rolls: tree.path(sequence), outcome })
  }
}
