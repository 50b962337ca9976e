// How every script measures and checks. Times are processor time, which other programs don't add
// to.
import unix

pub fn check(is_true: Bool, what: Str) {
  if not is_true { panic("it isn't true that {what}") }
}

pub data Timed<T: Owned> { value: T, time: Duration }

pub fn timed<T: Owned, E>(work: fn() -> T fails E) -> Timed<T> fails E {
  start = usage().time
  value = work()
  Timed { value, time: usage().time - start }
}

pub fn check_time(what: Str, time: Duration, limit: Duration) {
  Console.print("{what} took {time} of processor time, and the limit is {limit}")
  check(time <= limit, "{what} was in time")
}

// Returns the result of some work, and panics if it took too long.
pub fn finish_within<T: Owned, E>(what: Str, limit: Duration, work: fn() -> T fails E) -> T
    fails E {
  Timed { value, time } = timed(work)
  check_time(what, time, limit)
  value
}

// Returns the most megabytes that the script has had so far. That never falls, so it's only the
// memory of the last piece of work if no earlier one took more.
pub fn peak_memory() -> Int { usage().peak_bytes / 1_000_000 }

pub fn check_peak_memory(what: Str, megabytes: Int) {
  peak = peak_memory()
  Console.print(
    "after {what}, the script's peak memory is {peak} MB, and the limit is {megabytes} MB"
  )
  check(peak <= megabytes, "{what} kept to its memory")
}

data Usage { time: Duration, peak_bytes: Int }

fn usage() -> Usage {
  :ok(user, system, peak_bytes) =
    Process.resource_usage() else panic("the system reports its usage")
  Usage { time: Duration.from_ms((user + system) / 1_000), peak_bytes }
}
