// Times a call tracer that follows ten million calls and returns, and then queries its samples. The
// answers go to standard output, and each part's time to the log.
//
//     stet build bench/tracer.stet -o tmp/tracer
//     tmp/tracer REPEATS
import random
import stackforest { Forest, Stack }

const event_count = 10_000_000
const events_per_sample = 100
const events_per_recursion = 2_000_000
const recursion_depth = 100_000
const query_count = 1_000_000

data Call { function: u32, started: u32 }
data Sample { stack: Stack<Call>, depth: Int, taken: Int }

// The depth wanders between 20 and 200, except when a recursion takes it straight down and back.
fn follow(edit calls: Forest<Call>, edit rng: random.Rng) -> List<Sample> {
  var samples = List<Sample>(), stack = Stack<Call>.empty(), depth = 0, is_recursing = false
  for now in 1..=event_count {
    if now % events_per_recursion == events_per_recursion / 2 { is_recursing = true }
    if depth == recursion_depth { is_recursing = false }
    if is_recursing or depth <= 20 or (depth < 200 and rng.below(2) == 0) {
      stack = calls.push(stack, Call { function: u32(now % 1024), started: u32(now) })
      depth += 1
    } else {
      stack = calls.pop(stack) else panic("a call is running")
      depth -= 1
    }

    if now % events_per_sample == 0 { samples.push(Sample { stack, depth, taken: now }) }
  }

  samples
}

fn read_by_depth(calls: Forest<Call>, samples: [Sample], edit rng: random.Rng) -> Int {
  var checksum = 0
  for _ in 0..query_count {
    sample = samples[rng.below(samples.size)]
    call = calls.get(sample.stack, rng.below(sample.depth)) else panic("the stack is that deep")
    checksum += call.started
  }

  checksum
}

fn truncate(calls: Forest<Call>, samples: [Sample], edit rng: random.Rng) -> Int {
  var checksum = 0
  for _ in 0..query_count {
    sample = samples[rng.below(samples.size)]
    lower = calls.truncate(sample.stack, rng.below(sample.depth))
    checksum += calls.top(lower)?.started else 0
  }

  checksum
}

// Asks which of a sample's calls were already running a while before, at any scale of time.
fn search(calls: Forest<Call>, samples: [Sample], edit rng: random.Rng) -> Int {
  var checksum = 0
  for _ in 0..query_count {
    sample = samples[rng.below(samples.size)]
    moment = sample.taken - rng.below(1 << rng.between(4, 23))
    if calls.last_passing(sample.stack, call => call.started <= moment) is some(running) {
      checksum += calls.size(running)
    }
  }

  checksum
}

// Half of the groups are drawn from the whole trace, and half from a short stretch of it.
fn share(calls: Forest<Call>, samples: [Sample], edit rng: random.Rng) -> Int {
  var checksum = 0, group = List<Stack<Call>>()
  for query in 0..query_count {
    stretch = if query % 2 == 0 { samples.size } else { 64 }
    first = rng.below(samples.size - stretch + 1)
    group.clear()
    for _ in 0..rng.between(2, 16) { group.push(samples[first + rng.below(stretch)].stack) }
    checksum += calls.size(calls.shared_base(group))
  }

  checksum
}

fn copy_out(calls: Forest<Call>, samples: [Sample]) -> Int {
  var checksum = 0
  for at in 0..samples.size by 10 {
    whole = calls.to_list(samples[at].stack)
    checksum += whole.size + whole[whole.size / 2].started
  }

  checksum
}

fn sweep(edit calls: Forest<Call>, samples: [Sample], edit rng: random.Rng) -> Int {
  kept = calls.sweep(rng.sample(samples, samples.size / 2).map(sample => sample.stack))
  calls.entry_count() + kept.sum(stack => Int(calls.top(stack)?.started else 0))
}

fn timed<E>(edit times: Map<Text, Duration>, name: Str, work: fn() -> Int fails E) fails E {
  start = Clock.monotonic()
  checksum = work()
  times.get_or_insert(name, 0s) += Clock.monotonic() - start
  Console.print("{name} {checksum}")
}

fn main() -> u8 {
  [repeats] = Env.args().filter_map(arg => arg.to_int()) else {
    Log.line("usage: tracer REPEATS")
    return 2
  }

  var times = Map<Text, Duration>()
  for seed in 0..repeats {
    var calls = Forest<Call>.new(), rng = random.new(seed), samples = List<Sample>()
    timed(edit times, "follow", () => {
      samples = follow(edit calls, edit rng)
      calls.entry_count()
    })

    timed(edit times, "get", () => read_by_depth(calls, samples, edit rng))
    timed(edit times, "truncate", () => truncate(calls, samples, edit rng))
    timed(edit times, "last_passing", () => search(calls, samples, edit rng))
    timed(edit times, "shared_base", () => share(calls, samples, edit rng))
    timed(edit times, "to_list", () => copy_out(calls, samples))
    timed(edit times, "sweep", () => sweep(edit calls, samples, edit rng))
  }

  for name, time in times { Log.line("{name}: {time.ms() / repeats} ms") }
  0
}
