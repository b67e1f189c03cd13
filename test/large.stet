// Runs each call on millions of entries, checks its answers and prints how long it took. Walking
// from parent to parent would take hours here, so this also notices a call that's lost its jumps.
import random
import stackforest { Forest, Stack }

const trunk_size = 2_000_000
const branch_count = 10_000
const branch_size = 200
const query_count = 200_000

// A stack of the numbers from 0 up, whose lowest `fork` entries are the trunk's.
data Branch { stack: Stack<Int>, fork: Int }

fn Branch.size(self) -> Int { @fork + branch_size }

fn timed<E>(name: Str, count: Int, work: fn() fails E) fails E {
  start = Clock.monotonic()
  work()
  nanoseconds = (Clock.monotonic() - start).micros() * 1000 / count
  Console.print("{name}: {nanoseconds} ns each, {count.with_commas()} times")
}

// The branches grow in turn, so that each one's entries are scattered through the store.
fn grow(edit forest: Forest<Int>, edit rng: random.Rng) -> List<Branch> {
  var trunk = Stack<Int>.empty()
  for n in 0..trunk_size { trunk = forest.push(trunk, n) }

  var branches = List.filled_by(branch_count, _ => {
    fork = rng.below(trunk_size)
    Branch { stack: forest.truncate(trunk, fork), fork }
  })

  for n in 0..branch_size {
    for edit branch in branches { branch.stack = forest.push(branch.stack, branch.fork + n) }
  }

  branches
}

fn query(forest: Forest<Int>, branches: [Branch], edit rng: random.Rng) {
  timed(
    "get",
    query_count,
    () => for _ in 0..query_count {
      branch = branches[rng.below(branches.size)]
      depth = rng.below(branch.size())
      if forest.get(branch.stack, depth) != depth { panic("get read the wrong entry") }
    },
  )

  timed(
    "truncate",
    query_count,
    () => for _ in 0..query_count {
      branch = branches[rng.below(branches.size)]
      size = rng.below(branch.size())
      if forest.size(forest.truncate(branch.stack, size)) != size { panic("truncate missed") }
    },
  )

  timed(
    "last_passing",
    query_count,
    () => for _ in 0..query_count {
      branch = branches[rng.below(branches.size)]
      limit = rng.below(branch.size())
      found = forest.last_passing(branch.stack, n => n <= limit) else panic("nothing passed")
      if forest.top(found) != limit { panic("last_passing found the wrong entry") }
    },
  )

  timed(
    "shared_base",
    query_count,
    () => for _ in 0..query_count {
      first = branches[rng.below(branches.size)]
      second = branches[rng.below(branches.size)]
      expected = if first == second { first.size() } else { min(first.fork, second.fork) }
      base = forest.shared_base([first.stack, second.stack])
      if forest.size(base) != expected { panic("shared_base found the wrong entry") }
    },
  )
}

fn sweep(edit forest: Forest<Int>, keep: [Branch]) {
  var kept = List<Stack<Int>>()
  timed("sweep, per entry", forest.entry_count(), () => {
    kept = forest.sweep(keep.map(branch => branch.stack))
  })

  highest = keep.max_by(branch => branch.fork) else panic("some branches are kept")
  if forest.entry_count() != highest.fork + keep.size * branch_size { panic("the count is wrong") }
  for at, branch in keep {
    if forest.top(kept[at]) != branch.size() - 1 { panic("a replacement has the wrong top") }
  }

  whole = forest.to_list(kept[0])
  if whole != List.filled_by(keep[0].size(), n => n) { panic("a replacement reads differently") }
}

fn main() {
  var forest = Forest<Int>.new(), rng = random.new(1), branches = List<Branch>()
  timed("push", trunk_size + branch_count * branch_size, () => {
    branches = grow(edit forest, edit rng)
  })

  query(forest, branches, edit rng)
  sweep(edit forest, branches[..branch_count / 2])
}
