// Times reusing pushes between sweeps, above a long part that all the kept stacks share. Going
// through that part again after each sweep would take from most of a minute to hours.
import stackforest { ReusingForest, Stack }

// Each run takes about a second at most. The limit is only there to tell a slow machine from a slow
// push.
const time_limit = 15s

fn check_time(name: Str, start: MonotonicTime) {
  if Clock.monotonic() - start > time_limit { panic("{name} is too slow") }
}

fn search(rounds: Int, entry_count: Int, base_size: Int) {
  var forest = ReusingForest<Int>.new(), live = List.filled(10, Stack<Int>.empty())
  start = Clock.monotonic()
  for round in 1..=rounds {
    live = List.filled_by(10, k => forest.push_reusing(live[k / 2], k))
    if round % 100 == 0 {
      live = forest.sweep(live)
      check_time("a search", start)
    }
  }

  if forest.entry_count() != entry_count { panic("the count is wrong") }
  if forest.size(forest.shared_base(live)) != base_size { panic("the shared base is wrong") }
  Console.print("a search of {rounds.with_commas()} rounds: {(Clock.monotonic() - start).ms()} ms")
}

fn sweep_after_each_push() {
  numbers = List.filled_by(1_001_000, n => n)
  var forest = ReusingForest<Int>.new(), stack = Stack<Int>.empty()
  start = Clock.monotonic()
  for n in numbers[..1_000_000] { stack = forest.push(stack, n) }
  for n in numbers[1_000_000..] {
    stack = forest.sweep([forest.push_reusing(stack, n)])[0]
    check_time("a sweep after each push", start)
  }

  if forest.entry_count() != numbers.size { panic("the count is wrong") }
  if forest.push_all_reusing(Stack.empty(), numbers) != stack { panic("a kept entry was missed") }
  if forest.entry_count() != numbers.size { panic("a kept entry was stored again") }
  Console.print("a sweep after each push: {(Clock.monotonic() - start).ms()} ms")
}

fn main() {
  search(rounds: 200_000, entry_count: 200_016, base_size: 199_996)
  search(rounds: 2_000_000, entry_count: 2_000_016, base_size: 1_999_996)
  sweep_after_each_push()
}
