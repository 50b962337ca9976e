// Finds the exact probability of each outcome of a randomized function, by running it down each
// branch of its dice rolls.

pub module

import ./arrangements
import ./dice
import ./distribution
import ./exploration
import ./fraction
import ./probe
import ./product
import ./replay as replaying
import ./search

pub trait Dice = dice.Dice
pub type UnfinishedOdds = dice.UnfinishedOdds
pub type Fraction = fraction.Fraction

pub type Behavior = probe.Behavior
pub type Budget = exploration.Budget
pub type Effort = exploration.Effort
pub type Exploration<T: Key + Copy + Owned> = exploration.Exploration<T>
pub type Probe = probe.Probe
pub type RunStopped = probe.RunStopped
pub type Unrepeatable = probe.Unrepeatable

pub type BadTarget = distribution.BadTarget
pub type Bounds = distribution.Bounds
pub type Difference<T: Owned> = distribution.Difference<T>
pub type ImpossibleCondition = distribution.ImpossibleCondition
pub type Odds<T: Key + Copy + Owned> = distribution.Odds<T>
pub type Verdict<T: Owned> = distribution.Verdict<T>

// A weight in `Odds.entries`, which only a claim can read.
pub type Product = product.Product

pub type TooManyItems = arrangements.TooManyItems

pub type Misfit = replaying.Misfit
pub type ReplayDice = replaying.ReplayDice
pub type WrongRolls = replaying.WrongRolls

// Runs `function` on each sequence of rolls that it can make, with the most probable first, until
// there are none left or the budget runs out. A failure of its own ends the search.
pub fn explore<T: Key + Copy + Owned, E>(
  function: fn(edit Probe) -> T fails RunStopped | E,
  budget: Budget = Budget {},
) -> Exploration<T> fails Unrepeatable | E {
  search.explore(function, budget)
}

// Runs `function` once on these rolls, such as an outcome's example, and returns its outcome.
pub fn replay<T: Owned, E>(
  rolls: [Int],
  function: fn(edit ReplayDice) -> T fails WrongRolls | E,
) -> T fails WrongRolls | E {
  replaying.replay(rolls, function)
}

// Returns each different order of the items once. A fair shuffle's target is `Odds.uniform` of
// these. Fails before listing any if the orders would hold more than `max_items` items in all.
pub fn orderings<T: Key + Copy + Owned>(items: [T], max_items: Int = 50_000_000) -> List<List<T>>
    fails TooManyItems {
  arrangements.orderings(items, max_items)
}
