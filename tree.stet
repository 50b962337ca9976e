// The sequences of rolls that a search has reached. They share their beginnings, so each takes the
// same room however long it is.
import ./probe { Roll }

internal type ForkId = Size

// A sequence of rolls, named by the last of them.
internal type Sequence = empty | after(ForkId, Int)

// A point at which the function rolls a die.
internal data Fork { reached_by: Sequence, sides: Int }

internal type Tree { forks: List<Fork> = [] }

internal fn Tree.new() -> Tree { Tree {} }

internal fn Tree.add(edit self, fork: Fork) -> ForkId {
  @forks.push(fork)
  @forks.size - 1
}

internal fn Tree.fork(self, id: ForkId) -> Fork { @forks[id] }

internal fn Tree.rolls(self, sequence: Sequence) -> List<Roll> {
  var rolls = List<Roll>(), rest = sequence
  while rest is :after(id, face) {
    rolls.push(Roll { sides: @forks[id].sides, face })
    rest = @forks[id].reached_by
  }

  rolls.reverse()
  rolls
}
