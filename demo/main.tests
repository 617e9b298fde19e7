import system { FakeLog, FakeStdout }

test "the demo blames the clock changes and the leap day, and passes the mended report" {
  var stdout = FakeStdout.new()
  code = with Console = edit stdout, Log = FakeLog.new() { main() }
  expect code == 0
  printed = stdout.out.utf8_lossy()
  expect printed.lines().filter(line => line.starts_with("Blamed") or line.starts_with("All")) == [
    "Blamed: skipped local time (1 of 1)",
    "Blamed: repeated local time (1 of 1)",
    "All 15 cases passed.",
    "Blamed: leap day (1 of 1)",
  ]
}
