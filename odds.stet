// Finds the exact probability of each outcome of a randomized function, by running it down each
// branch of its dice rolls.

pub module

import ./dice
import ./distribution
import ./fraction
import ./replay as replaying

pub trait Dice = dice.Dice
pub type BadTarget = distribution.BadTarget
pub type Bounds = distribution.Bounds
pub type Fraction = fraction.Fraction
pub type Misfit = replaying.Misfit
pub type Odds<T: Key + Copy + Owned> = distribution.Odds<T>
pub type ReplayDice = replaying.ReplayDice
pub type WrongRolls = replaying.WrongRolls

// Runs `function` once on these rolls, such as an outcome's example, and returns its outcome.
pub fn replay<T: Owned, E>(
  rolls: [Int],
  function: fn(edit ReplayDice) -> T fails WrongRolls | E,
) -> T fails WrongRolls | E {
  replaying.replay(rolls, function)
}
