// Compares the package, as a user sees it, with a model in which every stack is a list of its own.
import stackforest { Forest, Row, Sample, Stack }

// Each push has a new serial number, so equal entries in two lists are one shared entry.
data Entry { serial: Int, value: u8 }

// A handle, and what it should read.
data Held { stack: Stack<Entry>, entries: List<Entry> }

type World {
  forest: Forest<Entry> = Forest.new(),
  held: List<Held> = [Held { stack: Stack.empty(), entries: [] }],
  stale: List<Stack<Entry>> = [],
  next_serial: Int = 0,
  entry_count: Int = 0,
}

// A Pick chooses one of the handles that are held, counting back from the newest.
type Pick = distinct u8
type RunLength = Int where 1 <= it <= 20

type Step =
  | push(Pick, u8, RunLength)
  | pop(Pick)
  | truncate(Pick, u8)
  | search(Pick, u8)
  | shared_base(List<Pick>)
  | tally(List<(Pick, u8)>)
  | sweep(List<Pick>)

// Every handle is checked after every step, so the time grows with the square of their number.
type Steps = List<Step> where it.size <= 64
type FewSteps = List<Step> where it.size <= 12

fn World.picked(self, pick: Pick) -> Held { @held[@held.size - 1 - Int(pick) % @held.size] }

fn World.push(edit self, base: Held, value: u8, count: RunLength) {
  var top = copy base
  for _ in 0..count {
    entry = Entry { serial: @next_serial, value }
    @next_serial += 1
    @entry_count += 1
    top.stack = @forest.push(top.stack, entry)
    top.entries.push(entry)
  }

  @held.push(top)
}

// Keeps a handle that should have the first `size` entries of another.
fn World.hold_prefix(edit self, stack: Stack<Entry>, whole: Held, size: Int) {
  @held.push(Held { stack, entries: whole.entries[..size] })
}

fn World.pop(edit self, held: Held) {
  popped = @forest.pop(held.stack)
  expect (popped is none) == held.entries.is_empty()
  if popped is some(stack) { @hold_prefix(stack, held, held.entries.size - 1) }
}

fn World.truncate(edit self, held: Held, size: Size) {
  @hold_prefix(@forest.truncate(held.stack, size), held, min(size, held.entries.size))
}

// Serial numbers rise on the way up a stack, so a limit on them is a monotone test.
fn World.search(edit self, held: Held, limit: Int) {
  found = @forest.last_passing(held.stack, entry => entry.serial < limit)
  expected = held.entries.find_last_where(entry => entry.serial < limit)
  expect (found is none) == (expected is none)
  if found is some(stack) and expected is some(depth) { @hold_prefix(stack, held, depth + 1) }
}

fn World.shared_base(edit self, group: [Held]) {
  base = @forest.shared_base(group.map(held => held.stack))
  entries = match group {
    [first, ..] => first.entries.filter(entry => group.all(held => held.entries.has(entry)))
    [] => []
  }

  @held.push(Held { stack: base, entries })
}

// Serial numbers are in the order of the pushes, so the rows' lists of them are in sorted order.
fn World.tally(self, samples: [(Held, Int)]) {
  var expected = Map<List<Int>, Row<Entry>>()
  expected[[]] = Row { stack: Stack.empty(), own: 0, total: 0 }
  for (held, weight) in samples {
    serials = held.entries.map(entry => entry.serial)
    for size in 0..=serials.size {
      stack = @forest.truncate(held.stack, size)
      edit row = expected.get_or_insert(serials[..size], Row { stack, own: 0, total: 0 })
      row.total += weight
      if size == serials.size { row.own += weight }
    }
  }

  rows = @forest.tally(samples.map(((held, weight)) => Sample { stack: held.stack, weight }))
  expect rows == expected.keys().sorted().map(serials => expected[serials])
}

fn World.sweep(edit self, keep: [Held]) {
  replacements = @forest.sweep(keep.map(held => held.stack))
  expect replacements.size == keep.size
  @stale.extend(@held.filter(held => not held.entries.is_empty()).map(held => held.stack))
  @entry_count = Set.of(keep.flat_map(held => held.entries)).size
  @held = [Held { stack: Stack.empty(), entries: [] }]
  for at, held in keep {
    @held.push(Held { stack: replacements[at], entries: held.entries })
  }
}

fn World.check(self) {
  expect @forest.entry_count() == @entry_count
  expect not @stale.any(stack => @forest.has(stack))
  for held in @held {
    expect @forest.to_list(held.stack) == held.entries
    expect @forest.size(held.stack) == held.entries.size
    expect @forest.top(held.stack) == held.entries.last()
    expect held.stack.is_empty() == held.entries.is_empty()
    for depth in -1..=held.entries.size {
      expect @forest.get(held.stack, depth) == held.entries.get(depth)
    }

    for other in @held {
      expect (held.stack == other.stack) == (held.entries == other.entries)
    }
  }
}

fn World.run(edit self, steps: [Step]) {
  for step in steps {
    match step {
      :push(pick, value, count) => @push(@picked(pick), value, count)
      :pop(pick) => @pop(@picked(pick))
      :truncate(pick, size) => @truncate(@picked(pick), size)
      :search(pick, limit) => @search(@picked(pick), limit)
      :shared_base(picks) => @shared_base(picks.map(pick => @picked(pick)))
      :tally(picks) => @tally(picks.map(((pick, weight)) => (@picked(pick), Int(weight))))
      :sweep(picks) => @sweep(picks.map(pick => @picked(pick)))
    }

    @check()
  }
}

test "every handle reads what a list of its own would" (steps: Steps) {
  set_time_limit(120s)
  var world = World {}
  world.run(steps)
}

test "a copy of a forest and its original each go on from the same handles" (
  before: FewSteps,
  on_original: FewSteps,
  on_copy: FewSteps,
) {
  set_time_limit(120s)
  var original = World {}
  original.run(before)
  var copied = copy original
  original.run(on_original)
  copied.check()
  copied.run(on_copy)
  original.check()
}
