// Runs a function on a sequence of rolls to see what it does next, and notices if it doesn't ask
// for those rolls as it did before.
import random
import ./dice { Dice }

internal data Roll { sides: Int, face: Int } where 0 <= face < sides

// What a function did after some rolls. `rolled` has the number of sides on its next die.
pub type Behavior<T: Owned> = rolled(Int) | returned(T) | failed

// A function did two different things after the same rolls, so it depends on something besides its
// dice, and has no odds of its own.
pub data Unrepeatable<T: Owned> { rolls: List<Int>, first: Behavior<T>, second: Behavior<T> }

pub Unrepeatable<T: Owned + Shown> is Shown {
  fn text(self) -> Text {
    both = "{describe(@first)} on one run, and {describe(@second)} on another"
    "unrepeatable: after the rolls {@rolls}, the function {both}"
  }
}

fn describe<T: Owned + Shown>(behavior: Behavior<T>) -> Text {
  match behavior {
    :rolled(sides) => "rolled a {sides}-sided die"
    :returned(outcome) => "returned {outcome}"
    :failed => "failed"
  }
}

// Ends a run that needs a roll which the search hasn't chosen yet. Let it pass through your
// function.
pub type RunStopped { sides: Int }

// The dice that a search supplies. They can't be copied, since a copy would repeat their rolls.
pub unique type Probe {
  internal script: List<Roll> = [],
  used: Size = 0,
  unscripted_sides: Int? = none,
  spare: random.Rng,
}

pub Probe is Dice {
  fn below(edit self, sides: Int) -> Int fails RunStopped {
    // The function caught RunStopped, so what it does now is ignored. Random rolls let a retry loop
    // end as it would with real dice.
    if @unscripted_sides is not none { return @spare.below(sides) }
    if @script.get(@used) is some(roll) and roll.sides == sides {
      @used += 1
      return roll.face
    }

    @unscripted_sides = sides
    fail RunStopped { sides }
  }
}

internal fn Probe.new() -> Probe { Probe { spare: random.new(0) } }

// Returns what the function does after the whole script, each of whose dice it has asked for
// before. If it fails there, so does this, so the result is never `:failed`.
internal fn Probe.discover<T: Copy + Owned, E>(
  edit self,
  function: fn(edit Probe) -> T fails RunStopped | E,
) -> Behavior<T> fails Unrepeatable<T> | E {
  behavior = @run(function) catch failure {
    @check_script(Behavior<T>.failed)
    fail failure
  }

  @check_script(behavior)
  behavior
}

// Checks that the function still returns `outcome` after the script.
internal fn Probe.confirm<T: Equal + Copy + Owned, E>(
  edit self,
  outcome: T,
  function: fn(edit Probe) -> T fails RunStopped | E,
) fails Unrepeatable<T> {
  second = @run(function) catch _ { :failed }
  @check_script(second)
  if second is :returned(again) and again == outcome { return }
  fail Unrepeatable { rolls: faces(@script), first: :returned(outcome), second }
}

fn Probe.run<T: Owned, E>(
  edit self,
  function: fn(edit Probe) -> T fails RunStopped | E,
) -> Behavior<T> fails E {
  @used = 0
  @unscripted_sides = none
  outcome = function(edit self) catch failure {
    if @unscripted_sides is some(sides) { return :rolled(sides) }
    match failure {
      RunStopped(_) => panic("a function that's being explored rolled the dice of another search")
      else => fail failure
    }
  }

  if @unscripted_sides is some(sides) { :rolled(sides) } else { :returned(outcome) }
}

// Fails if the last run left the script before its end.
fn Probe.check_script<T: Copy + Owned>(self, second: Behavior<T>) fails Unrepeatable<T> {
  if @script.get(@used) is some(skipped) {
    fail Unrepeatable { rolls: faces(@script[..@used]), first: :rolled(skipped.sides), second }
  }
}

internal fn faces(rolls: [Roll]) -> List<Int> { rolls.map(roll => roll.face) }
