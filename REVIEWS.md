# Reviews

## 2027-01-07, of 82f1ffa
No wrong answer or unexpected panic was found. Two kinds of exact search take minutes where seconds would do.

**Tried**
- 18,000 generated searches in three stages, with loops, every kind of roll, weights from 0 to 2^61 and tight budgets, and about as many conditions. The odds, their order, the examples, efforts, refusals and verdicts all agreed with a separate model in Python, and every example replayed.
- Budgets of 0, the extreme Ints, outcomes that are text, optional or fractions, nested searches and conditions, a condition that rolls, a loop that catches every failure, and bad targets.
- Everyday processes up to the default budget, changing one argument to compare times: chests, reservoir sampling, a gambler's ruin, weighted shuffles, raffles, birthdays and survival tables.

### Bugs
Both are on the default budget, in an optimized build. The probabilities that were compared are right.

**1. Drawing three winners from 99 ticket holders takes 10 GB, and over a minute and a half with its report.**
```stet
tickets = List.filled_by(99, at => (at + 1).pow(3))
found = odds.explore((edit dice) => {
  var left = copy tickets, winners = List<Int>()
  for _ in 0..3 {
    winner = dice.pick(left)
    left[winner] = 0
    winners.push(winner)
  }
  winners
})
report = "{found}"
```
- **Right:** seconds, and under about 1 GB. There are 950,896 sequences of at most three rolls, and no probability's denominator has more than 74 bits, so README.md's warning about long sequences doesn't apply. With `pow(1)`, the same sequences take 10 s and 660 MB. Python's `Fraction` works out all of the probabilities in 13 s.
- **Seen:** 64 s to search, 35 s more for the report, and 10.2 GB, which is more than many machines have. With random weights of up to 1,000,000 it took 12 GB, and a further 64 s to compare with a target and print the verdict.

**2. Two draws from a two-year survival table take six and a half minutes.**
```stet
life = odds.explore((edit dice) => {
  var day = 0
  while day < 730 and not dice.chance_of(300, 100_000 - 67 * day) { day += 1 }
  day
}).odds
found = odds.explore((edit dice) => min(dice.draw(life), dice.draw(life)))
```
- **Right:** about half a minute at most. This is the staging that README.md recommends, with 535,093 sequences of at most two rolls. The answers have up to 9,268 bits, and a plain Python loop over every pair of outcomes gets them exactly in 29 s.
- **Seen:** the second search took 395 s.

### For the owner to decide
- **A condition that can never hold is accepted after a retry loop.** Roll a d8 until it's at most 6, and ask for the odds given a 7. There's no failure: the odds list nothing, every bound is 0 to 1, and the verdict is undecided. That's NOTES.md's open question. The answer isn't false, but a mistyped condition goes unreported, and no budget changes that.
- **An outcome that a condition rules out can still get a wide upper bound.** Explore `dice.below(8)` with `max_sequences: 5`, given that it's even. The bounds of 1 are 0 to 2/3, and a target of 0, 1 and 2 is undecided, though 1 can't happen. NOTES.md allows this.
- **Long fractions cost more than README.md's "milliseconds".** Roll `days = dice.between(1, 600)`, and count people until `dice.chance_of(people, days)`. That takes 400 s to search, and 111 s to print 600 lines. It isn't listed as a bug, since the exact answers have up to 289,262 bits, and Python's `Fraction` takes as long.

### What's called proved
Three slips were put into a scratch copy, and all 219 claims were still proved. README.md now names these gaps.
- A search takes different odds for ones that it has already drawn from, because it leaves their weights out of the hash.
- `dice.draw` returns the first outcome, whichever face was rolled.
- Real dice refuse exact odds whose total needs more than 64 bits.

No test has real dice refuse unfinished odds with a total that large, as a retry loop's are. They did so when it was tried here.
