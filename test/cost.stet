// Measures what a script uses. It counts processor time, which other programs don't add to.
import unix

pub fn time_of<E>(work: fn() fails E) -> Duration fails E {
  start = usage().0
  work()
  usage().0 - start
}

// Returns the most memory that the script has had at any time so far, in megabytes.
pub fn peak_memory() -> Int { usage().1 / 1_000_000 }

// Does some work, and panics if it takes longer or the script has had more megabytes than allowed.
pub fn check_within<E>(what: Str, limit: Duration, megabytes: Int?, work: fn() fails E) fails E {
  taken = time_of(work)
  Console.print("{what} took {taken} and {peak_memory()} MB")
  if taken > limit or (megabytes is some(most) and peak_memory() > most) {
    panic("that's too much")
  }
}

fn usage() -> (Duration, Int) {
  :ok(user, system, bytes) = Process.resource_usage() else panic("the system reports its usage")
  (Duration.from_ms((user + system) / 1_000), bytes)
}
