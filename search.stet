// Runs a function on each sequence of rolls, with the most probable first.
import big { Nat }
import ./decimals { decimal }
import ./distribution { Odds }
import ./frontier { Frontier }
import ./ledger { Ledger, LevelId, first_level }
import ./probe { Probe, Roll, RunStopped, Unrepeatable, faces }
import ./tree { Fork, ForkId, Sequence, Tree }

// How far a search may go. What lies beyond either limit becomes the unexplored remainder.
pub data Budget {
  // How many sequences of rolls to try, including those after which the function rolls again.
  max_sequences: Size = 1_000_000,
  // How many rolls one sequence may have.
  max_rolls: Size = 1_000,
}

// How much of its budget a search used, and which limits kept it from finishing.
pub data Effort {
  sequences: Size = 0,
  hit_max_sequences: Bool = false,
  hit_max_rolls: Bool = false,
}

// What a search found.
pub type Exploration<T: Key + Copy + Owned> {
  pub readonly odds: Odds<T>,
  pub readonly effort: Effort,
  examples: Map<T, Sequence>,
  tree: Tree,
}

// Returns the most probable rolls that lead to an outcome, or none if the outcome wasn't seen.
pub fn Exploration.example(self, outcome: T) -> List<Int>? {
  faces(@tree.rolls(try @examples.get(outcome)))
}

// A line for each outcome, and then one that says if anything is unexplored.
pub Exploration<T: Key + Copy + Owned + Shown> is Shown {
  fn text(self) -> Text {
    var report = ""
    for outcome, sequence in @examples {
      rolls = faces(@tree.rolls(sequence))
      report.add("{outcome}: {@odds.bounds(outcome)}, as with the rolls {rolls}\n")
    }

    tried = "after {@effort.sequences.with_noun("sequence", "sequences")}"
    if @odds.is_exact() { return "{report}exact {tried}" }
    limits = match (@effort.hit_max_sequences, @effort.hit_max_rolls) {
      (true, true) => "max_sequences and max_rolls"
      (true, false) => "max_sequences"
      (false, true) => "max_rolls"
      (false, false) => panic("only a limit leaves anything unexplored")
    }

    "{report}at most {decimal(@odds.unexplored(), 3, :up)} is unexplored {tried} (limited by {limits})"
  }
}

unique type Search<T: Key + Copy + Owned> {
  budget: Budget,
  effort: Effort = Effort {},
  probe: Probe = Probe.new(),
  tree: Tree = Tree.new(),
  frontier: Frontier<ForkId> = Frontier.new(),
  ledger: Ledger<T>,
  examples: Map<T, Sequence> = Map(),
}

internal fn explore<T: Key + Copy + Owned, E>(
  function: fn(edit Probe) -> T fails RunStopped | E,
  budget: Budget,
) -> Exploration<T> fails Unrepeatable | E {
  var search = Search<T> { budget, ledger: Ledger.new() }
  search.try_all(function)

  // A function whose hidden state changes slowly can pass the check that follows each run.
  for outcome, sequence in search.examples {
    search.probe.script = search.tree.rolls(sequence)
    search.probe.confirm(outcome, function)
  }

  Exploration {
    odds: search.ledger.odds(),
    effort: search.effort,
    examples: take search.examples,
    tree: take search.tree,
  }
}

fn Search.try_all<T: Key + Copy + Owned, E>(
  edit self,
  function: fn(edit Probe) -> T fails RunStopped | E,
) fails Unrepeatable | E {
  if not @spend() { return }
  @try_sequence(:empty, first_level, Nat.from_u64(1), function)

  // A longer sequence is never more probable than its beginning, so the group in hand can be
  // finished before any fork that it reaches.
  while @frontier.pop() is some(group) {
    for fork in group.items {
      Fork { reached_by, level: parent, sides, .. } = @tree.fork(fork)
      level = @ledger.split(parent, sides)
      @probe.script = @tree.rolls(reached_by)
      for face in 0..sides {
        if not @spend() { return }
        @probe.script.push(Roll { sides, face })
        @try_sequence(:after(fork, face), level, group.one_in, function)
        _ = @probe.script.pop()
      }
    }
  }
}

// Takes one sequence from the budget, or returns false if there are none left.
fn Search.spend(edit self) -> Bool {
  if @effort.sequences >= @budget.max_sequences {
    @effort.hit_max_sequences = true
    return false
  }

  @effort.sequences += 1
  true
}

// Runs the function on the probe's script, which holds the rolls of `sequence`.
fn Search.try_sequence<T: Key + Copy + Owned, E>(
  edit self,
  sequence: Sequence,
  level: LevelId,
  one_in: Nat,
  function: fn(edit Probe) -> T fails RunStopped | E,
) fails Unrepeatable | E {
  match @probe.discover(function) {
    :outcome(outcome) => {
      // No other run would go this far, so a changing outcome is only seen by running it again.
      @probe.confirm(outcome, function)
      @tree.use(sequence)
      @ledger.settle(level, outcome)
      _ = @examples.get_or_insert(outcome, sequence)
    }
    :wants(_) if @probe.script.size >= @budget.max_rolls => @effort.hit_max_rolls = true
    :wants(sides) => {
      fork = @tree.add(sequence, level, sides)
      @frontier.add(one_in.mul(Nat.from_u64(u64(sides))), fork)
    }
  }
}
