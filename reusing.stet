// A forest that stores equal stacks once.

part of stackforest

// A Forest that also has reusing pushes. It's a type of its own because it keeps its values as a
// Map's keys, and a Forest has to take values that can't be keys.
pub type ReusingForest<T: Owned + Key + Copy> {
  // Pass this to a function that reads a Forest.
  pub readonly forest: Forest<T>,
  // The nodes up to this one were the trunk at the last sweep. Each comes right after its parent,
  // so it's that parent's first child whatever is pushed later, and can be found without the Map.
  chain_top: Node,
  // For a parent and a value, the first node after the chain that has both. It only covers the
  // nodes up to `indexed_count`, and a reusing push catches up on the rest, so a plain push costs
  // no more here.
  first_nodes: Map<(Node, T), Node>,
  indexed_count: Size,
} where chain_top <= indexed_count <= forest.entry_count()
  claim is_index(@forest, @chain_top, @first_nodes, @indexed_count)

// Starts with an empty forest, or takes over one with all of its entries and handles.
pub fn ReusingForest.new(take forest: Forest<T> = Forest.new()) -> ReusingForest<T> {
  claim identical(result.forest, old forest)
    and result.unindexed_count() == (old forest).entry_count() - (old forest).tree.trunk

  trunk = forest.tree.trunk
  ReusingForest { forest, chain_top: trunk, first_nodes: Map(), indexed_count: trunk }
}

// Returns a stack that has the value on top of the given one, and only makes an entry if the store
// has none with an equal value directly on that stack. Of several, it takes the one that was pushed
// first. It takes amortized constant time, plus time that grows with the value's size.
pub fn ReusingForest.push_reusing(edit self, stack: Stack<T>, take value: T) -> Stack<T>
    fails UnknownStack {
  claim fails == not (old self).has(stack)
  claim if fails { identical(self, old self) }
  claim @forest.has_grown_from(old @forest)
  claim if succeeds { @forest.is_reused(old @forest, stack, [old value], result) }

  // It reads five links at most, apart from any that earlier calls have paid for.
  claim links_read() + @saved_reads() <= (old self).saved_reads() + 5

  parent = @forest.node_of(stack)
  if parent < @chain_top and @forest.values[parent] == value { return @forest.stack_at(parent + 1) }

  key = (parent, value)
  @catch_up()
  if @first_nodes.get(key) is some(node) { return @forest.stack_at(node) }
  @push(stack, key.1)
}

// Does a reusing push of each value in turn, bottom first, and returns the stack that has them all.
pub fn ReusingForest.push_all_reusing(edit self, stack: Stack<T>, values: [T]) -> Stack<T>
    fails UnknownStack {
  claim fails == not (old self).has(stack)
  claim if fails { identical(self, old self) }
  claim @forest.has_grown_from(old @forest)
  claim if succeeds { @forest.is_reused(old @forest, stack, values, result) }
  claim links_read() + @saved_reads() <= (old self).saved_reads() + 5 * values.size

  if not @has(stack) { fail UnknownStack {} }
  var top = stack
  for at, value in values {
    invariant @forest.has_grown_from(old @forest)
    invariant @forest.is_reused(old @forest, stack, values[..at], top)
    invariant links_read() + @saved_reads() <= (old self).saved_reads() + 5 * at

    top = @push_reusing(top, value)
  }

  top
}

// Indexes the nodes that are new since the last time, or after a sweep, all those after the chain.
// They're numbered in the order that they were pushed, so the first to have a key keeps it.
fn ReusingForest.catch_up(edit self) {
  claim identical(@forest, old @forest) and @indexed_count == @forest.entry_count()
  claim links_read() <= (old self).unindexed_count()

  for node in @indexed_count + 1..@forest.entry_count() + 1 {
    invariant is_index(@forest, @chain_top, @first_nodes, node - 1)
    invariant links_read() <= node - 1 - @indexed_count

    key = (@forest.tree.parent(node), @forest.values[node - 1])
    _ = @first_nodes.position_or_insert(key, node)
  }

  @indexed_count = @forest.entry_count()
}

// Sweeps as a Forest does. A later reusing push takes time in proportion to the entries that the
// sweep went through and kept, and none for those that it skipped.
pub fn ReusingForest.sweep(edit self, keep: [Stack<T>]) -> List<Stack<T>> fails UnknownStack {
  claim if fails { identical(self, old self) and links_read() == 0 }
  claim if succeeds { links_read() + @saved_reads() <= 9 * old @entry_count() }

  // The entries that it skips cost nothing, either now or when reusing pushes index the rest.
  claim if succeeds {
    links_read() + @unindexed_count()
      <= 7 * (old @entry_count() - (old @forest).skipped_count(keep))
  }

  // The index is left with no copy of a value that was dropped.
  claim if succeeds { @first_nodes.is_empty() }

  replacements = @forest.sweep(keep)
  trunk = @forest.tree.trunk
  (@chain_top, @first_nodes, @indexed_count) = (trunk, Map(), trunk)
  replacements
}

// The rest are a Forest's own calls. This push always makes a new entry.

pub inline fn ReusingForest.push(edit self, stack: Stack<T>, take value: T) -> Stack<T>
    fails UnknownStack {
  claim @forest.has_grown_from(old @forest)
  claim links_read() + @saved_reads() <= (old self).saved_reads() + 5

  top = @forest.push(stack, value)
  proof growth_keeps_index(old @forest, @forest, @chain_top, @first_nodes, @indexed_count)
  top
}

pub fn ReusingForest.entry_count(self) -> Size { @forest.entry_count() }

pub fn ReusingForest.has(self, stack: Stack<T>) -> Bool { @forest.has(stack) }

pub fn ReusingForest.size(self, stack: Stack<T>) -> Size fails UnknownStack { @forest.size(stack) }

pub fn ReusingForest.top(self, stack: Stack<T>) -> read T? fails UnknownStack { @forest.top(stack) }

pub fn ReusingForest.pop(self, stack: Stack<T>) -> Stack<T>? fails UnknownStack {
  @forest.pop(stack)
}

pub inline fn ReusingForest.get(self, stack: Stack<T>, depth: Int) -> read T? fails UnknownStack {
  @forest.get(stack, depth)
}

pub fn ReusingForest.truncate(self, stack: Stack<T>, size: Size) -> Stack<T> fails UnknownStack {
  @forest.truncate(stack, size)
}

pub fn ReusingForest.last_passing<T: Owned + Key + Copy, E>(
  self,
  stack: Stack<T>,
  passes: fn(T) -> Bool fails E,
) -> Stack<T>? fails UnknownStack | E {
  @forest.last_passing(stack, passes)
}

pub fn ReusingForest.shared_base(self, stacks: [Stack<T>]) -> Stack<T> fails UnknownStack {
  @forest.shared_base(stacks)
}

pub fn ReusingForest.to_list(self, stack: Stack<T>) -> List<T> fails UnknownStack {
  @forest.to_list(stack)
}

pub fn ReusingForest.tally(self, samples: [Sample<T>]) -> List<Row<T>>
    fails UnknownStack | InvalidWeights {
  @forest.tally(samples)
}

pub fn ReusingForest.tally_by_value(self, samples: [Sample<T>]) -> List<ValueRow<T>>
    fails UnknownStack | InvalidWeights {
  @forest.tally_by_value(samples)
}

// The claims above are written in terms of these definitions, which callers' proofs can use too.

// Whether `top` is the stack that reusing pushes of these values onto `base` should give. Each of
// its entries above the base is the first of its kind, and the forest has gained no others.
pub spec fn Forest.is_reused(
  self,
  before: Forest<T>,
  base: Stack<T>,
  values: [T],
  top: Stack<T>,
) -> Bool {
  @has(top)
    and @starts_with(top, base)
    and identical(@contents(top), before.contents(base) + values)
    and (every entry in @entries(top)[@entries(base).size..] { @is_first(entry) })
    and every entry in before.entry_count() + 1..@entry_count() + 1 { @entries(top).has(entry) }
}

// Whether `top` is `base` with this value on it, by the first entry that was pushed there with it.
pub spec fn Forest.is_first_on(self, base: Stack<T>, value: T, top: Stack<T>) -> Bool {
  @has(base)
    and @has(top)
    and @starts_with(top, base)
    and identical(@contents(top), @contents(base) + [value])
    and @is_first(@entries(top)[@entries(base).size])
}

// The most links that later pushes can read in all, beyond five each.
pub spec fn ReusingForest.saved_reads(self) -> Int { @forest.saved_reads() + @unindexed_count() }

pub spec fn ReusingForest.unindexed_count(self) -> Int { @forest.entry_count() - @indexed_count }
