import system { FakeLog, FakeStdout }

test "the demo traces, compares and sweeps its samples" {
  var stdout = FakeStdout.new()
  code = with Console = edit stdout, Log = FakeLog.new() { main() }
  expect code == 0
  expect stdout.out.utf8_lossy().lines() == [
    "Sample: main > greet",
    "Sample: main > load > read",
    "Sample: main > load > parse > number",
    "The slow samples share: main > load",
    "Already running at 50 ms: main > load > parse",
    "A sweep kept 5 of 6 entries",
    "Kept: main > load > read",
    "Kept: main > load > parse > number",
  ]
}
