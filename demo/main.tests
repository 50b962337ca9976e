import system { FakeLog, FakeStdout }

test "the demo reaches each kind of verdict" {
  set_time_limit(120s)
  var stdout = FakeStdout.new()
  code = with Console = edit stdout, Log = FakeLog.new() { main() }
  expect code == 0

  printed = stdout.out.utf8_lossy()
  expect printed.starts_with("Fisher-Yates matches exactly\nThe naive shuffle is biased:\n")
  expect printed.contains("With the rolls [0, 1, 1], it gives [1, 3, 2]\n")
  expect printed.contains("  5: 5461/32768, expected 1/6 (too low by at least 1.01e-5)\n")
  expect printed.contains("\nundecided: no outcome is off by more than 7.96e-7\n")
  expect printed.contains("last face is unrepeatable: after the rolls [0],")
}
