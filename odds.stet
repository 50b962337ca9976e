// Finds the exact probability of each outcome of a randomized function, by running it down each
// branch of its dice rolls.

pub module

import ./fraction

pub type Fraction = fraction.Fraction
