import system { FakeLog, FakeStdout }

test "the profiler prints each frame's total under its caller's" {
  var stdout = FakeStdout.new()
  code = with Console = edit stdout, Log = FakeLog.new() { main() }
  expect code == 0
  expect stdout.out.utf8_lossy().lines() == [
    "all: 50 ms, 0 its own",
    "  main: 50 ms, 0 its own",
    "    load: 40 ms, 10 its own",
    "      read: 20 ms, 20 its own",
    "      parse: 10 ms, 10 its own",
    "    draw: 10 ms, 10 its own",
  ]
}
