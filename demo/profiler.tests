import system { FakeLog, FakeStdout }

test "the profiler prints each frame's total under its caller's, and then each function's" {
  var stdout = FakeStdout.new()
  code = with Console = edit stdout, Log = FakeLog.new() { main() }
  expect code == 0
  expect stdout.out.utf8_lossy().lines() == [
    "all: 50 ms, 0 its own",
    "  main: 50 ms, 0 its own",
    "    load: 40 ms, 10 its own",
    "      read: 20 ms, 20 its own",
    "      parse: 10 ms, 10 its own",
    "    draw: 10 ms, 10 its own",
    "",
    "By function:",
    "  read: 20 ms its own, 20 in all",
    "  load: 10 ms its own, 40 in all",
    "  parse: 10 ms its own, 10 in all",
    "  draw: 10 ms its own, 10 in all",
    "  main: 0 ms its own, 50 in all",
  ]
}
