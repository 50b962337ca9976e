// Runs a function on a sequence of rolls to see what it does next, and notices if it doesn't ask
// for those rolls as it did before. A run can take just nanoseconds, so its steps are inlined.
import ./dice { Dice }
import ./distribution { Odds }
import ./recorded_die { Catalog, Die }
import ./spare { Spare }

internal data Roll { die: Die, face: Int } where die.allows(face)

internal fn roll_on(die: Die, turn: Int) -> Roll { Roll { die, face: die.face_on(turn) } }

// What a function did after some rolls. `rolled` has the number of sides on its next die.
pub type Behavior = rolled(Int) | returned | failed

// A function did two different things after the same rolls, so it depends on something besides its
// dice, and has no odds of its own. If it rolled as many sides both times, their weights differed.
// If it returned both times, the two outcomes differed. They aren't kept here, since a caller
// couldn't then pass on this failure for two types of outcome.
pub data Unrepeatable { rolls: List<Int>, first: Behavior, second: Behavior }

pub Unrepeatable is Shown {
  fn text(self) -> Text {
    change = if @first is :returned and @second is :returned {
      "returned different outcomes on two runs"
    } else if @first is :rolled(_) and @first == @second {
      "{describe(@first)} on two runs, but the weights differed"
    } else {
      "{describe(@first)} on one run, and {describe(@second)} on another"
    }

    "unrepeatable: after the rolls {@rolls}, the function {change}"
  }
}

fn describe(behavior: Behavior) -> Text {
  match behavior {
    :rolled(sides) => "rolled a {sides}-sided die"
    :returned => "returned"
    :failed => "failed"
  }
}

// How a run ended, if it didn't fail: by asking for another die, or with an outcome.
internal type Ending<T: Owned> = wants(Die) | outcome(T)

fn Ending.behavior(self) -> Behavior {
  match self {
    :wants(die) => :rolled(die.sides())
    :outcome(_) => :returned
  }
}

// Ends a run that needs a roll which the search hasn't chosen yet. Let it pass through your
// function.
pub type RunStopped { sides: Int }

// The dice that a search supplies for one run. They can't be copied, since a copy would repeat
// their rolls.
pub unique type Probe {
  script: [Roll],
  catalog: read Catalog,
  used: Size = 0,
  unscripted: Die? = none,
  spare: Spare,
}

// Once the function has caught RunStopped, what it does is ignored, and it gets the spare's rolls.
pub Probe is Dice {
  fn below(edit self, sides: Int) -> Int fails RunStopped {
    claim @follows(old self, Die.plain(sides), if succeeds { result } else { none })

    if @unscripted is not none { return @spare.below(sides) else fail RunStopped { sides } }

    // This does what `next` does, without making a die. Most of a search's time is spent here.
    if @script.get(@used) is some(roll) and roll.die.plain_sides == sides {
      @used += 1
      return roll.face
    }

    @unscripted = Die.plain(sides)
    fail RunStopped { sides }
  }

  fn face_of_pick(edit self, weights: [Int]) -> Int fails RunStopped {
    claim @follows(
      old self,
      (old @catalog).die_of_pick(weights),
      if succeeds { result } else { none },
    )

    sides = weights.size
    if @unscripted is not none { return @spare.pick(weights) else fail RunStopped { sides } }
    @next(@catalog.die_of_pick(weights))
  }

  fn face_of_draw<T: Key + Copy + Owned>(edit self, odds: Odds<T>) -> Int fails RunStopped {
    claim @follows(old self, (old @catalog).die_of_draw(odds), if succeeds { result } else { none })

    sides = odds.sides()
    if @unscripted is not none { return @spare.draw(odds) else fail RunStopped { sides } }
    face = @next(@catalog.die_of_draw(odds))
    if not odds.allows(face) { panic("odds with the same digest have the same weights") }
    face
  }
}

// Returns the script's next face, or stops the run if that was for a different die.
fn Probe.next(edit self, take die: Die) -> Int fails RunStopped {
  proved require @unscripted is none
  claim @follows(old self, die, if succeeds { result } else { none })
  claim if succeeds { die.weight_of(result) > 0 }

  if @script.get(@used) is some(roll) and roll.die.is_like(die) {
    @used += 1
    return roll.face
  }

  sides = die.sides()
  @unscripted = die
  fail RunStopped { sides }
}

// A run gets the script's faces in order, until it asks for a die that isn't like the script's
// next.
spec fn Probe.follows(self, before: Probe, die: Die, face: Int?) -> Bool {
  next = if before.unscripted is none { before.script.get(before.used) } else { none }
  @script == before.script
    and if next is some(roll) and roll.die.is_like(die) {
      face == roll.face and @used == before.used + 1 and @unscripted is none
    } else {
      @used == before.used and @unscripted == (before.unscripted else die)
    }
}

fn Probe.new(script: [Roll], catalog: Catalog) -> Probe {
  Probe { script, catalog, spare: Spare.new() }
}

// Returns what the function does after the whole script, each of whose dice it has asked for
// before. If it fails there twice, this passes on the first failure.
internal inline fn discover<T: Owned, E>(
  script: [Roll],
  catalog: Catalog,
  function: fn(edit Probe) -> T fails RunStopped | E,
) -> Ending<T> fails Unrepeatable | E {
  var probe = Probe.new(script, catalog)
  ending = probe.run(function) catch failure {
    probe.check_script(:failed)
    if repeat(script, catalog, function) is some(again) {
      fail Unrepeatable { rolls: faces(script), first: :failed, second: again.behavior() }
    }

    fail failure
  }

  probe.check_script(ending.behavior())
  ending
}

// Checks that the function still returns `outcome` after the script.
internal fn confirm<T: Equal + Owned, E>(
  script: [Roll],
  catalog: Catalog,
  outcome: T,
  function: fn(edit Probe) -> T fails RunStopped | E,
) fails Unrepeatable {
  claim if succeeds {
    any Probe.run<T>(probe) returned ending {
      probe.used >= probe.script.size
        and probe.unscripted is none
        and ending is :outcome(again)
        and again == outcome
    }
  } except [function]

  claim before Probe.run<T>(probe) {
    probe.script == script and probe.used == 0 and probe.unscripted is none
  } except [function]

  ending = repeat(script, catalog, function)
  if ending is some(:outcome(again)) and again == outcome { return }
  fail Unrepeatable {
    rolls: faces(script),
    first: :returned,
    second: ending?.behavior() else :failed,
  }
}

// Runs the function again on a script that it has followed to the end. Returns none if it fails
// there.
inline fn repeat<T: Owned, E>(
  script: [Roll],
  catalog: Catalog,
  function: fn(edit Probe) -> T fails RunStopped | E,
) -> Ending<T>? fails Unrepeatable {
  var probe = Probe.new(script, catalog)
  ending: Ending<T>? = probe.run(function) catch _ { none }
  probe.check_script(ending?.behavior() else :failed)
  ending
}

inline fn Probe.run<T: Owned, E>(
  edit self,
  function: fn(edit Probe) -> T fails RunStopped | E,
) -> Ending<T> fails E {
  outcome = function(edit self) catch failure {
    if @unscripted is some(die) { return :wants(die) }
    match failure {
      RunStopped(_) => panic("a function that's being explored rolled the dice of another search")
      else => fail failure
    }
  }

  if @unscripted is some(die) { :wants(die) } else { :outcome(outcome) }
}

// Fails if the run left the script before its end.
fn Probe.check_script(self, second: Behavior) fails Unrepeatable {
  if @script.get(@used) is some(skipped) {
    fail Unrepeatable {
      rolls: faces(@script[..@used]),
      first: :rolled(skipped.die.sides()),
      second,
    }
  }
}

internal fn faces(rolls: [Roll]) -> List<Int> { rolls.map(roll => roll.face) }
