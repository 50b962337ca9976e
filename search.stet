// Runs a function on each sequence of rolls, with the most probable first.
import ./exploration { Budget, Effort, Exploration, are_examples }
import ./frontier { Frontier }
import ./ledger { Ledger, LevelId, first_level, keeps_probability }
import ./probe { Probe, Roll, RunStopped, Unrepeatable, confirm, discover, roll_on }
import ./proofs/account {
  Finished, are_distinct, are_whole, combinations, one_more_roll, share_is, share_of, share_of_all,
  shares_scale, ways,
}
import ./ratio { Ratio }
import ./recorded_die { Catalog, Die }
import ./tree { Fork, ForkId, Sequence, Tree, paths_differ }

// Neighboring forks that are alike, whose faces from `turn` on are yet to be tried. They share
// their arithmetic, which may be on numbers with thousands of digits.
data Batch { from: ForkId, to: ForkId, turn: Int }

// Returns the probability of each sequence that a batch tries next.
fn Batch.probability<T: Key + Copy + Owned>(self, tree: Tree, ledger: Ledger<T>) -> Ratio {
  fork = tree.forks[@from]
  ledger.probability(fork.level).times(fork.die.probability_on(@turn))
}

type Search<T: Key + Copy + Owned> {
  budget: Budget,
  effort: Effort = Effort {},
  tree: Tree = Tree.new(),
  frontier: Frontier<Batch> = Frontier.new(),
  catalog: Catalog = Catalog.new(),
  ledger: Ledger<T>,
  examples: Map<T, Sequence> = Map(),
  // The runs that have been settled, and the name of each one's sequence.
  runs: ProofOnly<List<Finished<T>>> = proof_only([]),
  settled: ProofOnly<List<Sequence>> = proof_only([]),
}
  // The ledger has credited each of those runs once, with the probability of its rolls.
  claim are_whole(@runs, @ledger.whole.value())
  claim every outcome: T {
    @ledger.weight_of(outcome) == share_of(@runs, outcome, @ledger.whole.value())
  }
  claim @ledger.open_weight() == @ledger.whole.value() - share_of_all(@runs, @ledger.whole.value())
  claim every id, fork in @tree.forks {
    @ledger.has_probability(fork.level, ways(@tree.paths[id]), combinations(@tree.paths[id]))
  }
  claim are_distinct(@runs) and are_named(@runs, @settled, @tree)
  claim are_examples(@examples, @tree, @runs)

// Whether each run has the rolls of the sequence that's named beside it, which is used up.
spec fn are_named<T: Owned>(runs: [Finished<T>], names: [Sequence], tree: Tree) -> Bool {
  runs.size == names.size
    and every at, name in names { tree.is_used(name) and tree.path(name) == runs[at].rolls }
}

internal fn explore<T: Key + Copy + Owned, E>(
  function: fn(edit Probe) -> T fails RunStopped | E,
  budget: Budget,
) -> Exploration<T> fails Unrepeatable | E {
  claim never uses Search.settle except [Search.try_sequence, function]

  var search = Search<T> { budget, ledger: Ledger.new() }
  search.try_all(function)
  search.check_examples(function)

  Exploration.of(
    search.ledger.odds(),
    search.effort,
    take search.examples,
    take search.tree,
    search.runs,
  )
}

// How many of the first outcomes have their example run in a streak, and how long a streak is.
const streak_outcomes = 10
const streak_runs = 100

fn Search.check_examples<T: Key + Copy + Owned, E>(
  self,
  function: fn(edit Probe) -> T fails RunStopped | E,
) fails Unrepeatable {
  // A function whose hidden state changes slowly can pass the check that follows each run.
  for outcome, sequence in @examples { confirm(@tree.rolls(sequence), @catalog, outcome, function) }

  // A count such as that of misses in a row is reset by other outcomes, so only a streak shows it.
  for at in 0..min(@examples.size, streak_outcomes) {
    script = @tree.rolls(@examples.value_at(at))
    for _ in 0..streak_runs { confirm(script, @catalog, @examples.key_at(at), function) }
  }
}

fn Search.try_all<T: Key + Copy + Owned, E>(
  edit self,
  function: fn(edit Probe) -> T fails RunStopped | E,
) fails Unrepeatable | E {
  proved require @ledger.has_probability(first_level, 1, 1)

  if not @spend() { return }
  @try_sequence(:empty, [], first_level, function)
  @schedule(0)

  // A longer sequence is never more probable than its beginning, so the group in hand can be
  // finished before any fork that it reaches.
  while @frontier.pop(batch => batch.probability(@tree, @ledger)) is some(group) {
    reached = @tree.forks.size

    // A fork's lighter faces join the frontier late, but ties go to the fork that came first.
    for batch in group.sorted_by(batch => batch.from) {
      if not @try_batch(batch, function) { return }
    }

    @schedule(reached)
  }
}

// Adds the forks from `first` on to the frontier.
fn Search.schedule(edit self, first: ForkId) {
  var from = first
  while from < @tree.forks.size {
    fork = @tree.forks[from]
    var to = from + 1
    while to < @tree.forks.size and @tree.forks[to].is_like(fork) { to += 1 }
    @postpone(Batch { from, to, turn: 0 })
    from = to
  }
}

fn Search.postpone(edit self, batch: Batch) {
  fork = @tree.forks[batch.from]
  rank = @ledger.probability(fork.level).rank() + fork.die.probability_on(batch.turn).rank()
  @frontier.add(rank, batch)
}

// Tries the most probable of a batch's remaining faces, and leaves the rest to the frontier.
// Returns false if the budget runs out.
fn Search.try_batch<T: Key + Copy + Owned, E>(
  edit self,
  batch: Batch,
  function: fn(edit Probe) -> T fails RunStopped | E,
) -> Bool fails Unrepeatable | E {
  model = @tree.forks[batch.from]
  (first, end) = (batch.turn, model.die.end_of_tie(batch.turn))
  if end < model.die.turns() { @postpone(Batch { ..batch, turn: end }) }

  level = @open(model, first, end, batch.to - batch.from)
  for id in batch.from..batch.to {
    invariant @is_below(level, model, first)

    if not @tree.forks[id].is_like(model) { panic("a batch's forks are alike") }
    var script = @tree.rolls(@tree.forks[id].reached_by)
    script.push(roll_on(model.die, first))
    last = script.size - 1
    for turn in first..end {
      invariant @is_below(level, model, first)
      invariant id < @tree.forks.size and @tree.forks[id].is_like(model)
      invariant script.size == last + 1 and script[..last] == @tree.paths[id]
      invariant script[last].die == model.die

      if not @spend() { return false }
      script[last].face = model.die.face_on(turn)
      prove script == @tree.path(:after(id, turn))
      proof one_more_roll(
        @tree.paths[id],
        script[last],
        @ledger.whole.value(),
        @ledger.weight_at(model.level),
        @ledger.weight_at(level),
      )
      @try_sequence(:after(id, turn), script, level, function)
    }
  }

  true
}

// Takes one sequence from the budget, or returns false if there are none left.
fn Search.spend(edit self) -> Bool {
  if @effort.sequences >= @budget.max_sequences {
    @effort.hit_max_sequences = true
    return false
  }

  @effort.sequences += 1
  true
}

// Runs the function on `script`, which holds the rolls of `sequence`.
inline fn Search.try_sequence<T: Key + Copy + Owned, E>(
  edit self,
  sequence: Sequence,
  script: [Roll],
  level: LevelId,
  function: fn(edit Probe) -> T fails RunStopped | E,
) fails Unrepeatable | E {
  proved require script == @tree.path(sequence) and @has_level(sequence, level)
  claim @tree.extends(old @tree)
  claim @ledger.is_scaled(old @ledger, 1)

  // A run is only counted once the function has been seen to repeat it.
  claim before Search<T>.settle(_, settled, _, given) {
    settled == sequence
      and last confirm<T>(rolls, _, outcome) returned _
      and rolls == script
      and outcome == given
  } except [function]

  match discover(script, @catalog, function) {
    :outcome(outcome) => {
      // No other run would go this far, so a changing outcome is only seen by running it again.
      confirm(script, @catalog, outcome, function)
      @settle(sequence, level, outcome)
    }
    :wants(die) => {
      @catalog.keep(die)
      if script.size >= @budget.max_rolls {
        @effort.hit_max_rolls = true
        return
      }

      if die.is_unfinished() { @effort.hit_unfinished_draw = true }

      // Odds that have no outcome yet leave all of the sequence unexplored.
      if die.turns() > 0 { @add_fork(sequence, level, die) }
    }
  }
}

// Records that a sequence ends with this outcome.
fn Search.settle(edit self, sequence: Sequence, level: LevelId, outcome: T) {
  proved require @has_level(sequence, level)
  claim @runs == old @runs + [Finished { rolls: @tree.path(sequence), outcome }]
  claim @tree.extends(old @tree)
  claim @ledger.is_scaled(old @ledger, 1)

  proof share_is(@tree.path(sequence), @ledger.whole.value(), @ledger.weight_at(level))
  @tree.use(sequence)
  prove every at, run in @runs { run.rolls != @tree.path(sequence) } by {
    paths_differ(@tree, @settled[at], sequence)
  }

  @ledger.settle(level, outcome)
  _ = @examples.get_or_insert(outcome, sequence)
  @runs = proof_only(@runs + [Finished { rolls: @tree.path(sequence), outcome }])
  @settled = proof_only(@settled + [sequence])
}

// Records that a sequence is followed by another roll.
fn Search.add_fork(edit self, sequence: Sequence, level: LevelId, take die: Die) {
  proved require @has_level(sequence, level)
  claim @tree.extends(old @tree)

  @tree.add(sequence, level, die)
}

// Opens a sequence for each of these turns, which are equally probable, on each of `count` forks
// that are like this one. Returns their level.
fn Search.open(edit self, fork: Fork, first: Int, end: Int, count: Size) -> LevelId {
  proved require 0 <= first < fork.die.turns()
  claim @is_below(result, fork, first)

  spec before = @ledger
  level = if fork.die.is_plain() {
    @ledger.split(fork.level, fork.die.sides(), count)
  } else {
    @ledger.carve(fork.level, fork.die.probability_on(first), (end - first) * count)
  }

  prove every id, other in @tree.forks {
    @ledger.has_probability(other.level, ways(@tree.paths[id]), combinations(@tree.paths[id]))
  } by {
    keeps_probability(
      @ledger,
      before,
      other.level,
      ways(@tree.paths[id]),
      combinations(@tree.paths[id]),
    )
  }

  proof shares_scale(@runs, before.whole.value(), @ledger.growth(before))
  level
}

// Whether a level has the probability of a fork's level times that of the face on this turn.
spec fn Search.is_below(self, level: LevelId, fork: Fork, turn: Int) -> Bool {
  0 <= turn < fork.die.turns()
    and @ledger.weight_at(level) * fork.die.whole_weight()
      == @ledger.weight_at(fork.level) * fork.die.weight_of(fork.die.face_on(turn))
}

// Whether a level has the probability of this sequence.
spec fn Search.has_level(self, sequence: Sequence, level: LevelId) -> Bool {
  rolls = @tree.path(sequence)
  @ledger.has_probability(level, ways(rolls), combinations(rolls))
}
