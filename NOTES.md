# Notes

## Open questions about the spec
- **When are two functions called different?** The spec only says when a function misses a target. Here two functions are called biased when their bounds for some outcome have no value in common. A bound that's only touched counts as met.
- **How hard should it look for unrepeatable behavior?** The spec says "when this is observed". A search that ran each sequence once would never see a changing outcome, so each finished sequence is run twice, and each outcome's example once more at the end.
- **Is a failure of the user's function an outcome?** The spec doesn't say. Here it ends the search and reaches the caller. To count one, the function catches it and returns a value.

## Rules that must always hold
1. The probabilities of my outcomes and the unexplored remainder add up to exactly one.
2. An outcome's true probability is never outside the bounds that I'm given, whatever the budget.
3. My function is called biased only when the target lies outside those bounds, and is said to match only when every probability is known and is exactly the target's.
4. If my function is seen to behave differently on identical rolls, I'm told so and get no odds. A repeatable function is never accused.
5. An outcome's example rolls really lead to that outcome.
6. More probable sequences are tried first, and the search keeps to my budget.
