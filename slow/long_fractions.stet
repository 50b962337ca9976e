// Holds the largest searches with long fractions to their limits of time and memory. Those are for
// an optimized build on an idle machine, so run this by hand:
//     stet build slow/long_fractions.stet -o tmp/slow && tmp/slow
import ../test/cost { check_within }
import ../test/processes { cubes, raffle }

fn main() {
  check_within("a raffle of 99 holders, with its report,", 30s, 2_000, () => {
    report = "{raffle(cubes(99), 3)}"
    if not report.ends_with("exact after 950,896 sequences") { panic("the raffle isn't exact") }
  })
}
