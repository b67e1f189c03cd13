// Compares reusing pushes with a model that searches a list of all the entries in the store.
// by_value_model.tests grows its forests by these steps too.
import stackforest { ReusingForest, Stack }

// There are few values, so that many pushes find a match, and many stacks have a value twice.
pub type Value = Int where 0 <= it <= 2
pub type Values = List<Value> where it.size <= 5

// Each new entry has a new serial number, so equal entries in two lists are one shared entry.
pub data Entry { serial: Int, value: Value }

// A handle, and what it should read.
pub data Held { stack: Stack<Value>, entries: List<Entry> }

pub data World {
  forest: ReusingForest<Value> = ReusingForest.new(),
  // The empty stack, and then the stack that each entry tops, in the order that they were pushed.
  store: List<Held> = [Held { stack: Stack.empty(), entries: [] }],
  next_serial: Int = 0,
}

// A Pick chooses one of the stacks in the store.
pub type Pick = distinct u8

pub type Step =
  | push(Pick, Values)
  | push_reusing(Pick, Value)
  | push_all_reusing(Pick, Values)
  | sweep(List<Pick>)

pub type Steps = List<Step> where it.size <= 40

pub fn World.picked(self, pick: Pick) -> Held { @store[Int(pick) % @store.size] }

fn World.add_entry(edit self, base: Held, value: Value, stack: Stack<Value>) -> Held {
  expect not @store.any(held => held.stack == stack)
  @next_serial += 1
  top = Held { stack, entries: base.entries + [Entry { serial: @next_serial, value }] }
  @store.push(top)
  top
}

fn World.push(edit self, base: Held, values: [Value]) {
  var top = copy base
  for value in values { top = @add_entry(top, value, @forest.push(top.stack, value)) }
}

// Checks the stack that a reusing push returned.
fn World.reused(edit self, base: Held, value: Value, stack: Stack<Value>) -> Held {
  found = @store.first_where(
    held => held.entries.last()?.value == value
      and held.entries[..held.entries.size - 1] == base.entries
  )
  first = found else return @add_entry(base, value, stack)
  expect stack == first.stack
  first
}

fn World.push_all_reusing(edit self, base: Held, values: [Value]) {
  whole = @forest.push_all_reusing(base.stack, values)
  var top = copy base
  for value in values {
    top = @reused(top, value, @forest.truncate(whole, top.entries.size + 1))
  }

  expect whole == top.stack
}

fn World.sweep(edit self, keep: [Held]) {
  replacements = @forest.sweep(keep.map(held => held.stack))
  @store.retain(held => held.entries.is_empty() or keep.any(kept => is_base_of(held, kept)))
  for edit held in @store {
    if keep.find_where(kept => is_base_of(held, kept)) is some(at) {
      held.stack = @forest.truncate(replacements[at], held.entries.size)
    }
  }
}

fn is_base_of(lower: Held, upper: Held) -> Bool {
  upper.entries.first_items(lower.entries.size) == lower.entries
}

pub fn World.run(edit self, step: Step) {
  match step {
    :push(pick, values) => @push(@picked(pick), values)
    :push_reusing(pick, value) => {
      base = @picked(pick)
      _ = @reused(base, value, @forest.push_reusing(base.stack, value))
    }
    :push_all_reusing(pick, values) => @push_all_reusing(@picked(pick), values)
    :sweep(picks) => @sweep(picks.map(pick => @picked(pick)))
  }

  expect @forest.entry_count() == @store.size - 1
  for held in @store {
    expect @forest.to_list(held.stack) == held.entries.map(entry => entry.value)
  }
}

test "a reusing push finds what a search of the whole store would" (steps: Steps) {
  set_time_limit(120s)
  var world = World {}
  for step in steps { world.run(step) }
}
