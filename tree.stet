// The sequences of rolls that a search has reached. They share their beginnings, so each takes the
// same room however long it is.
import ./ledger { LevelId }
import ./probe { Roll, roll_on }
import ./recorded_die { Die }

internal type ForkId = Size

// A sequence of rolls, named by the fork and the turn of the last of them.
internal type Sequence = empty | after(ForkId, Int)

// A point at which the function rolls a die. `level` is that of the sequence which reached it, and
// no turn from `unused_from` up has yet ended or forked.
internal data Fork { reached_by: Sequence, level: LevelId, die: Die, unused_from: Int = 0 }
  where 0 <= unused_from <= die.turns()

// Returns true if the forks' faces lead to sequences with the same probabilities.
internal fn Fork.is_like(self, other: Fork) -> Bool { @level == other.level and @die == other.die }

// `paths` has the rolls that reach each fork.
internal type Tree {
  internal readonly forks: List<Fork> = [],
  is_root_used: Bool = false,
  internal readonly paths: ProofOnly<List<List<Roll>>> = proof_only([]),
}
  claim @paths.size == @forks.size
  claim every id, fork in @forks {
    @is_used(fork.reached_by) and @paths[id] == @path(fork.reached_by)
  }
  // No two forks are reached by the same rolls.
  claim every id, path in @paths {
    every earlier in 0..id { @paths[earlier] != path }
  }

internal fn Tree.new() -> Tree {
  claim result.forks.is_empty()

  Tree {}
}

// Marks a sequence as one that has ended or forked. That mustn't happen twice, or its probability
// would be counted twice, so a fork's turns are used in order.
internal fn Tree.use(edit self, sequence: Sequence) {
  claim not (old self).is_used(sequence) and @is_used(sequence)
  claim @extends(old self) and @forks.size == old @forks.size

  match sequence {
    :empty => {
      if @is_root_used { panic("the empty sequence is only used once") }
      @is_root_used = true
    }
    :after(id, turn) => {
      if turn < @forks[id].unused_from { panic("each face is only used once") }
      @forks[id].unused_from = turn + 1
    }
  }
}

internal fn Tree.add(edit self, reached_by: Sequence, level: LevelId, take die: Die) {
  claim @extends(old self) and @forks.size == old @forks.size + 1
  claim @paths[old @forks.size] == (old self).path(reached_by)
    and @forks[old @forks.size].level == level

  @use(reached_by)
  spec path = @path(reached_by)
  @forks.push(Fork { reached_by, level, die })
  @paths = proof_only(@paths + [path])
}

internal fn Tree.rolls(self, sequence: Sequence) -> List<Roll> {
  claim result == @path(sequence)

  var rolls = List<Roll>(), rest = sequence
  while rest is :after(id, turn) {
    invariant @path(rest) + rolls.reversed() == @path(sequence)

    rolls.push(roll_on(@forks[id].die, turn))
    rest = @forks[id].reached_by
  }

  rolls.reverse()
  rolls
}

internal spec fn Tree.is_used(self, sequence: Sequence) -> Bool {
  match sequence {
    :empty => @is_root_used
    :after(id, turn) => id < @forks.size and 0 <= turn < @forks[id].unused_from
  }
}

// The rolls of a sequence, or an empty list if the tree has no such sequence.
internal spec fn Tree.path(self, sequence: Sequence) -> [Roll] {
  :after(id, turn) = sequence else return []
  if id >= min(@forks.size, @paths.size) or not 0 <= turn < @forks[id].die.turns() { return [] }
  @paths[id] + [roll_on(@forks[id].die, turn)]
}

// Whether all that an earlier tree had is still here, and unchanged.
internal spec fn Tree.extends(self, earlier: Tree) -> Bool {
  earlier.forks.size <= @forks.size
    and (every id, fork in earlier.forks {
      @paths[id] == earlier.paths[id]
        and @forks[id].die == fork.die
        and @forks[id].level == fork.level
        and @forks[id].unused_from >= fork.unused_from
    })
    and (@is_root_used or not earlier.is_root_used)
}

internal proof fn paths_differ(tree: Tree, first: Sequence, second: Sequence) {
  claim if tree.is_used(first) and tree.is_used(second) and first != second {
    tree.path(first) != tree.path(second)
  }
}
