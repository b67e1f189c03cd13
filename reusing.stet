// A forest that stores equal stacks once.

part of stackforest

// A Forest that also has reusing pushes. It's a type of its own because it keeps its values as a
// Map's keys, and a Forest has to take values that can't be keys.
pub type ReusingForest<T: Owned + Key + Copy> {
  // Pass this to a function that reads a Forest.
  pub readonly forest: Forest<T>,
  // For a parent and a value, the first node that has both. It only covers the nodes up to
  // `indexed_count`, and a reusing push catches up on the rest, so a plain push costs no more here.
  first_nodes: Map<(Node, T), Node>,
  indexed_count: Size,
} where indexed_count <= forest.entry_count()

// Starts with an empty forest, or takes over one with all of its entries and handles.
pub fn ReusingForest.new(take forest: Forest<T> = Forest.new()) -> ReusingForest<T> {
  ReusingForest { forest, first_nodes: Map(), indexed_count: 0 }
}

// Returns a stack that has the value on top of the given one, and only makes an entry if the store
// has none with an equal value directly on that stack. Of several, it takes the one that was pushed
// first. It takes amortized constant time.
pub fn ReusingForest.push_reusing(edit self, stack: Stack<T>, take value: T) -> Stack<T>
    fails UnknownStack {
  key = (@forest.node_of(stack), value)
  @catch_up()
  if @first_nodes.get(key) is some(node) { return @forest.stack_at(node) }
  @forest.push(stack, key.1)
}

// Does a reusing push of each value in turn, bottom first, and returns the stack that has them all.
pub fn ReusingForest.push_all_reusing(edit self, stack: Stack<T>, values: [T]) -> Stack<T>
    fails UnknownStack {
  if not @has(stack) { fail UnknownStack {} }
  var top = stack
  for value in values { top = @push_reusing(top, value) }
  top
}

// Indexes the nodes that are new since the last reusing push, or all of them after a sweep. They're
// numbered in the order that they were pushed, so the first to have a key keeps it.
fn ReusingForest.catch_up(edit self) {
  for node in @indexed_count + 1..@forest.entry_count() + 1 {
    key = (@forest.tree.parent(node), @forest.values[node - 1])
    _ = @first_nodes.position_or_insert(key, node)
  }

  @indexed_count = @forest.entry_count()
}

// Sweeps as a Forest does. The next reusing push then takes time in proportion to the entries that
// were kept.
pub fn ReusingForest.sweep(edit self, keep: [Stack<T>]) -> List<Stack<T>> fails UnknownStack {
  replacements = @forest.sweep(keep)
  (@first_nodes, @indexed_count) = (Map(), 0)
  replacements
}

// The rest are a Forest's own calls. This push always makes a new entry.

pub inline fn ReusingForest.push(edit self, stack: Stack<T>, take value: T) -> Stack<T>
    fails UnknownStack {
  @forest.push(stack, value)
}

pub fn ReusingForest.entry_count(self) -> Size { @forest.entry_count() }

pub fn ReusingForest.has(self, stack: Stack<T>) -> Bool { @forest.has(stack) }

pub fn ReusingForest.size(self, stack: Stack<T>) -> Size fails UnknownStack { @forest.size(stack) }

pub fn ReusingForest.top(self, stack: Stack<T>) -> read T? fails UnknownStack { @forest.top(stack) }

pub fn ReusingForest.pop(self, stack: Stack<T>) -> Stack<T>? fails UnknownStack {
  @forest.pop(stack)
}

pub inline fn ReusingForest.get(self, stack: Stack<T>, depth: Int) -> read T? fails UnknownStack {
  @forest.get(stack, depth)
}

pub fn ReusingForest.truncate(self, stack: Stack<T>, size: Size) -> Stack<T> fails UnknownStack {
  @forest.truncate(stack, size)
}

pub fn ReusingForest.last_passing<T: Owned + Key + Copy, E>(
  self,
  stack: Stack<T>,
  passes: fn(T) -> Bool fails E,
) -> Stack<T>? fails UnknownStack | E {
  @forest.last_passing(stack, passes)
}

pub fn ReusingForest.shared_base(self, stacks: [Stack<T>]) -> Stack<T> fails UnknownStack {
  @forest.shared_base(stacks)
}

pub fn ReusingForest.to_list(self, stack: Stack<T>) -> List<T> fails UnknownStack {
  @forest.to_list(stack)
}

pub fn ReusingForest.tally(self, samples: [Sample<T>]) -> List<Row<T>>
    fails UnknownStack | InvalidWeights {
  @forest.tally(samples)
}
