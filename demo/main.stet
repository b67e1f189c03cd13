// A call tracer. Each sample of a running program keeps its whole call stack, for the price of one
// small handle.
import stackforest { Forest, Stack }

data Call { name: Text, started_ms: Int }

fn describe(calls: Forest<Call>, stack: Stack<Call>) -> Text {
  calls.to_list(stack).map(call => call.name).join(" > ")
}

fn main() {
  var calls = Forest<Call>.new()
  program = calls.push(Stack.empty(), Call { name: "main", started_ms: 0 })
  greeting = calls.push(program, Call { name: "greet", started_ms: 1 })
  loading = calls.push(program, Call { name: "load", started_ms: 5 })
  reading = calls.push(loading, Call { name: "read", started_ms: 6 })
  parsing = calls.push(loading, Call { name: "parse", started_ms: 40 })
  number = calls.push(parsing, Call { name: "number", started_ms: 95 })

  for sample in [greeting, reading, number] { Console.print("Sample: {describe(calls, sample)}") }

  var slow_samples: List<Stack<Call>> = [reading, number]
  Console.print("The slow samples share: {describe(calls, calls.shared_base(slow_samples))}")

  // A call starts after its caller does, so a limit on start times is a monotone test.
  if calls.last_passing(number, call => call.started_ms <= 50) is some(running) {
    Console.print("Already running at 50 ms: {describe(calls, running)}")
  }

  // A sweep ends every older handle, so the replacements take their place.
  count_before = calls.entry_count()
  slow_samples = calls.sweep(slow_samples)
  Console.print("A sweep kept {calls.entry_count()} of {count_before} entries")
  for sample in slow_samples { Console.print("Kept: {describe(calls, sample)}") }
}
