// Times a search that keeps some stacks alive. Each round pushes onto stacks drawn from the last
// round's, and abandons the rest. The answers go to standard output, and the time to the log.
//
//     stet build bench/search.stet -o tmp/search
//     tmp/search LIVE ROUNDS REPEATS
import random
import stackforest { Forest, Stack }

const rounds_per_sweep = 100

// Returns a checksum of all that the forest answered.
fn search(live_count: Int, rounds: Int, seed: Int) -> Int {
  var forest = Forest<Int>.new(), rng = random.new(seed), checksum = 0
  var live = List.filled(live_count, Stack<Int>.empty()), next = List<Stack<Int>>()
  for round in 1..=rounds {
    next.clear()
    for move in 0..live_count {
      stack = forest.push(live[rng.below(live_count)], round + move)
      checksum += forest.get(stack, rng.below(round)) else panic("the stack is that deep")
      next.push(stack)
    }

    swap(edit live, edit next)
    if round % rounds_per_sweep == 0 {
      checksum += forest.size(forest.shared_base(live))
      live = forest.sweep(live)
      checksum += forest.entry_count()
    }
  }

  checksum
}

fn main() -> u8 {
  [live_count, rounds, repeats] = Env.args().filter_map(arg => arg.to_int()) else {
    Log.line("usage: search LIVE ROUNDS REPEATS")
    return 2
  }

  start = Clock.monotonic()
  var checksum = 0
  for seed in 0..repeats { checksum ^= search(live_count, rounds, seed) }
  Console.print("{checksum}")
  Log.line("search: {(Clock.monotonic() - start).ms()} ms")
  0
}
