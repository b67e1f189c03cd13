// Runs each call on millions of entries, checks its answers and prints how long it took. Walking
// from parent to parent would take hours here, so this also notices a call that's lost its jumps.
import random
import stackforest { Forest, ReusingForest, Row, Sample, Stack, ValueRow }

const trunk_size = 2_000_000
const branch_count = 10_000
const branch_size = 200
const base_size = 1000
const arm_size = 1_000_000
const query_count = 200_000
const fan_size = 1_000_000
const sample_count = 100_000
const value_count = 1_000_000

// A stack of the numbers from 0 up, whose lowest `fork` entries are the trunk's.
data Branch { stack: Stack<Int>, fork: Int }

fn Branch.size(self) -> Int { @fork + branch_size }

// Each part takes under a second. The limit is only there to tell a slow machine from a slow walk.
const time_limit = 30s

// Does a round of work many times, and prints the time for each item.
fn timed<E>(name: Str, rounds: Int, items_per_round: Int, work: fn() fails E) fails E {
  start = Clock.monotonic()
  for round in 0..rounds {
    work()
    if round % 1024 == 0 and Clock.monotonic() - start > time_limit { panic("{name} is too slow") }
  }

  count = rounds * items_per_round
  nanoseconds = (Clock.monotonic() - start).micros() * 1000 / count
  Console.print("{name}: {nanoseconds} ns each, {count.with_commas()} times")
}

// The branches grow in turn, so that each one's entries are scattered through the store.
fn grow(edit forest: Forest<Int>, edit rng: random.Rng) -> List<Branch> {
  var trunk = Stack<Int>.empty()
  for n in 0..trunk_size { trunk = forest.push(trunk, n) }

  var branches = List.filled_by(branch_count, _ => {
    fork = rng.below(trunk_size)
    Branch { stack: forest.truncate(trunk, fork), fork }
  })

  for n in 0..branch_size {
    for edit branch in branches { branch.stack = forest.push(branch.stack, branch.fork + n) }
  }

  branches
}

fn query(forest: Forest<Int>, branches: [Branch], edit rng: random.Rng) {
  timed("get", query_count, 1, () => {
    branch = branches[rng.below(branches.size)]
    depth = rng.below(branch.size())
    if forest.get(branch.stack, depth) != depth { panic("get read the wrong entry") }
  })

  timed("truncate", query_count, 1, () => {
    branch = branches[rng.below(branches.size)]
    size = rng.below(branch.size())
    if forest.size(forest.truncate(branch.stack, size)) != size { panic("truncate missed") }
  })

  timed("last_passing", query_count, 1, () => {
    branch = branches[rng.below(branches.size)]
    limit = rng.below(branch.size())
    found = forest.last_passing(branch.stack, n => n <= limit) else panic("nothing passed")
    if forest.top(found) != limit { panic("last_passing found the wrong entry") }
  })

  timed("shared_base", query_count, 1, () => {
    first = branches[rng.below(branches.size)]
    second = branches[rng.below(branches.size)]
    expected = if first == second { first.size() } else { min(first.fork, second.fork) }
    base = forest.shared_base([first.stack, second.stack])
    if forest.size(base) != expected { panic("shared_base found the wrong entry") }
  })
}

fn sweep(edit forest: Forest<Int>, keep: [Branch]) {
  var kept = List<Stack<Int>>()
  timed("sweep, per entry", 1, forest.entry_count(), () => {
    kept = forest.sweep(keep.map(branch => branch.stack))
  })

  highest = keep.max_by(branch => branch.fork) else panic("some branches are kept")
  if forest.entry_count() != highest.fork + keep.size * branch_size { panic("the count is wrong") }
  for at, branch in keep {
    if forest.top(kept[at]) != branch.size() - 1 { panic("a replacement has the wrong top") }
  }

  whole = forest.to_list(kept[0])
  if whole != List.filled_by(keep[0].size(), n => n) { panic("a replacement reads differently") }
}

// Two stacks that each go a million entries above their base. If they grow in turn, their entries
// aren't in depth-first order, so the base is found in another way.
fn fork_deeply(edit rng: random.Rng, in_turn: Bool) {
  var forest = Forest<Int>.new(), base = Stack<Int>.empty()
  for n in 0..base_size { base = forest.push(base, n) }
  var arms = [base, base]
  for n in 0..2 * arm_size {
    edit arm = arms[if in_turn { n % 2 } else { n / arm_size }]
    arm = forest.push(arm, n)
  }

  order = if in_turn { "in turn" } else { "depth first" }
  timed("truncate twice and shared_base, {order}", query_count, 1, () => {
    left = forest.truncate(arms[0], base_size + rng.below(arm_size))
    right = forest.truncate(arms[1], base_size + rng.below(arm_size))
    if forest.shared_base([left, right]) != base { panic("shared_base missed a deep fork") }
  })

  // A sweep that walked down from each of these handles would take hours.
  sizes = List.filled_by(query_count, _ => base_size + rng.below(arm_size))
  keep = sizes.map(size => forest.truncate(arms[0], size))
  var kept = List<Stack<Int>>()
  timed("sweep, per deep handle, {order}", 1, keep.size, () => { kept = forest.sweep(keep) })
  if forest.entry_count() != sizes.max() { panic("the count is wrong") }
  if kept.map(stack => forest.size(stack)) != sizes { panic("a replacement has the wrong size") }
}

// Each sweep has only two entries to look at, above the millions that all the stacks share.
fn sweep_often() {
  var forest = Forest<Int>.new(), stack = Stack<Int>.empty()
  for n in 0..trunk_size { stack = forest.push(stack, n) }
  timed("push twice and sweep", query_count, 1, () => {
    _ = forest.push(stack, -1)
    stack = forest.sweep([forest.push(stack, forest.size(stack))])[0]
  })

  expected = List.filled_by(trunk_size + query_count, n => n)
  if forest.to_list(stack) != expected { panic("the swept stack reads differently") }
  if forest.entry_count() != expected.size { panic("the count is wrong") }
}

// Puts a million values on the empty stack twice. A push that searched a stack's branches would
// take hours.
fn fan_out(edit forest: ReusingForest<Int>) -> List<Stack<Int>> {
  var fan = List<Stack<Int>>(), next = 0
  timed("push_reusing, new", fan_size, 1, () => {
    fan.push(forest.push_reusing(Stack.empty(), fan.size))
  })

  timed("push_reusing, found", fan_size, 1, () => {
    if forest.push_reusing(Stack.empty(), next) != fan[next] { panic("an entry wasn't reused") }
    next += 1
  })

  if forest.entry_count() != fan_size { panic("the count is wrong") }
  fan
}

// A tally that walked down from each sample, or went through the store, would take hours.
fn tally_deep(edit forest: ReusingForest<Int>) -> Stack<Int> {
  var deep = Stack<Int>.empty(), rows = List<Row<Int>>()
  for n in 0..trunk_size { deep = forest.push(deep, -1 - n) }
  samples = List.filled(sample_count, Sample { stack: deep, weight: 1 })
  timed("tally, per deep row", 1, trunk_size + 1, () => { rows = forest.tally(samples) })
  if rows.size != trunk_size + 1 { panic("a tally has the wrong number of rows") }
  for size, row in rows {
    if forest.size(row.stack) != size or row.total != sample_count { panic("a deep row is wrong") }
  }

  low = [Sample { stack: forest.truncate(deep, 3), weight: 1 }]
  timed("tally of 4 rows", sample_count, 1, () => {
    if forest.tally(low).size != 4 { panic("a small tally has the wrong number of rows") }
  })

  deep
}

fn tally_wide(forest: ReusingForest<Int>, fan: [Stack<Int>], edit rng: random.Rng) {
  var samples = fan.map(stack => Sample { stack, weight: 2 }), rows = List<Row<Int>>()
  rng.shuffle(edit samples)
  timed("tally, per wide row", 1, fan.size + 1, () => { rows = forest.tally(samples) })
  if rows[1..] != fan.map(stack => Row { stack, own: 2, total: 2 }) { panic("a wide row is wrong") }
}

// Samples a stack of the numbers from 0 up. A tally by value that went through each sample's
// values, or through the store, would take hours.
fn tally_many_values() {
  var forest = ReusingForest<Int>.new(), rows = List<ValueRow<Int>>()
  deep = forest.push_all_reusing(Stack.empty(), List.filled_by(value_count, n => n))
  samples = List.filled(sample_count, Sample { stack: deep, weight: 1 })
  timed("tally_by_value, per value", 1, value_count, () => {
    rows = forest.tally_by_value(samples)
  })

  top = ValueRow { value: value_count - 1, own: sample_count, total: sample_count }
  rest = List.filled_by(value_count - 1, value => ValueRow { value, own: 0, total: sample_count })
  if rows[0] != top or rows[1..] != rest { panic("a value's row is wrong") }

  low = [Sample { stack: forest.truncate(deep, 3), weight: 1 }]
  timed("tally_by_value of 3 rows", sample_count, 1, () => {
    if forest.tally_by_value(low).size != 3 { panic("a small tally has the wrong number of rows") }
  })
}

// Samples every depth of a stack that goes twice through the numbers. Looking down from each entry
// for its value's earlier one would take hours.
fn tally_recursion() {
  var forest = Forest<Int>.new(), stack = Stack<Int>.empty()
  var samples = List<Sample<Int>>(), rows = List<ValueRow<Int>>()
  for n in 0..2 * value_count {
    stack = forest.push(stack, n % value_count)
    samples.push(Sample { stack, weight: 1 })
  }

  timed("tally_by_value, per recursive entry", 1, samples.size, () => {
    rows = forest.tally_by_value(samples)
  })

  expected =
    List.filled_by(value_count, value => ValueRow { value, own: 2, total: samples.size - value })
  if rows != expected { panic("a recursive value's row is wrong") }
}

fn profile(edit rng: random.Rng) {
  var forest = ReusingForest<Int>.new()
  fan = fan_out(edit forest)
  var deep = tally_deep(edit forest)
  tally_wide(forest, fan, edit rng)

  deep = forest.sweep([deep])[0]
  values = forest.to_list(deep)
  timed("push_all_reusing after a sweep, per value", 1, values.size, () => {
    if forest.push_all_reusing(Stack.empty(), values) != deep { panic("a kept entry was missed") }
  })

  // Neither a plain push nor a refused sweep may make the next reusing push go through the store.
  timed("push and push_reusing in turn", query_count, 1, () => {
    pushed = forest.push(deep, forest.entry_count())
    _ = forest.sweep(fan[..1]) catch _ {}
    if forest.push_reusing(deep, forest.entry_count() - 1) != pushed { panic("a push was missed") }
  })
}

fn main() {
  var forest = Forest<Int>.new(), rng = random.new(1), branches = List<Branch>()
  timed("push", 1, trunk_size + branch_count * branch_size, () => {
    branches = grow(edit forest, edit rng)
  })

  query(forest, branches, edit rng)
  sweep(edit forest, branches[..branch_count / 2])
  fork_deeply(edit rng, in_turn: true)
  fork_deeply(edit rng, in_turn: false)
  sweep_often()
  profile(edit rng)
  tally_many_values()
  tally_recursion()
}
