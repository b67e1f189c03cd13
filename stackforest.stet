// Many immutable stacks that share their lower parts in one store.
//
// A Forest holds the entries, and a Stack is a small handle to one stack in it. Pushing onto a
// stack returns a new handle, and leaves the old one usable.

pub module

import ./tree { Node, Tree, root }

// A handle of eight bytes. Two handles are equal if they have the very same entries, and not just
// equal values. Nothing ties a handle to one forest, so use it only with the one that it came from.
pub type Stack<T> { id: Int }

Stack is Equal

// The stack with no entries, which every forest has.
pub fn Stack.empty() -> Stack<T> { Stack { id: 0 } }

pub fn Stack.is_empty(self) -> Bool { @id == 0 }

// A call fails with this, and changes nothing, if it's given a handle that the forest doesn't have.
pub data UnknownStack {}

UnknownStack is Shown {
  fn text(self) -> Text { "the stack is from before a sweep, or from another forest" }
}

// The root has no value, so node n's is values[n - 1]. They're kept apart from the links, so that
// large values don't slow a walk down.
//
// A handle's id is its node's number plus retired_ids, except that the empty stack's is always 0. A
// sweep retires all the ids that were in use, so no id ever stands for two different stacks.
pub type Forest<T: Owned> { tree: Tree, values: List<T>, retired_ids: Int }

pub fn Forest.new() -> Forest<T> { Forest { tree: Tree.new(), values: [], retired_ids: 0 } }

// The number of entries in the store. An entry that many stacks share counts once.
pub fn Forest.entry_count(self) -> Size { @values.size }

// Whether the forest accepts this handle. It's false for any from before a sweep, unless it's
// empty.
pub fn Forest.has(self, stack: Stack<T>) -> Bool {
  stack.is_empty() or (stack.id > @retired_ids and stack.id - @retired_ids <= @values.size)
}

// Returns a stack that has the value on top of the given one. It takes amortized constant time.
pub fn Forest.push(edit self, stack: Stack<T>, take value: T) -> Stack<T> fails UnknownStack {
  node = @tree.add_child(@node_of(stack))
  @values.push(value)
  @stack_at(node)
}

// The number of entries in a stack.
pub fn Forest.size(self, stack: Stack<T>) -> Size fails UnknownStack {
  @tree.height(@node_of(stack))
}

// Returns the value that was pushed last, or none if the stack is empty.
pub fn Forest.top(self, stack: Stack<T>) -> read T? fails UnknownStack {
  node = @node_of(stack)
  if node == root { none } else { @values[node - 1] }
}

// Returns the stack without its top entry, or none if it's empty.
pub fn Forest.pop(self, stack: Stack<T>) -> Stack<T>? fails UnknownStack {
  node = @node_of(stack)
  if node == root { none } else { @stack_at(@tree.parent(node)) }
}

// Returns the value that has `depth` entries below it, so the bottom one is at depth 0. Returns
// none if the stack has no such entry. It takes logarithmic time.
pub fn Forest.get(self, stack: Stack<T>, depth: Int) -> read T? fails UnknownStack {
  node = @node_of(stack)
  if not 0 <= depth < @tree.height(node) { return none }
  @values[@tree.ancestor(node, depth + 1) - 1]
}

// Returns the stack of the lowest `size` entries, or the whole stack if it has no more than that.
// It takes logarithmic time.
pub fn Forest.truncate(self, stack: Stack<T>, size: Size) -> Stack<T> fails UnknownStack {
  node = @node_of(stack)
  if size >= @tree.height(node) { stack } else { @stack_at(@tree.ancestor(node, size)) }
}

// Finds the entry nearest the top whose value passes a test, and returns the stack that it tops.
// Returns none if no entry passes. It calls the test a logarithmic number of times.
//
// The test has to be monotone, which means that its answer changes at most once on the way up the
// stack. With any other test, the entry that's found passes but may not be the last that does, and
// none may be returned although some entry passes.
pub fn Forest.last_passing<T: Owned, E>(
  self,
  stack: Stack<T>,
  passes: fn(T) -> Bool fails E,
) -> Stack<T>? fails UnknownStack | E {
  found = @tree.last_passing(@node_of(stack), node => passes(@values[node - 1]))
  if found == root { none } else { @stack_at(found) }
}

// Returns the stack that's topped by the deepest entry that all the stacks have. That's the empty
// stack if they have none in common, or if no stacks are given. Entries that were pushed separately
// aren't shared, even if their values are equal. It takes logarithmic time for each stack.
pub fn Forest.shared_base(self, stacks: [Stack<T>]) -> Stack<T> fails UnknownStack {
  first = stacks.first() else return Stack.empty()
  var base = @node_of(first)
  for stack in stacks { base = @tree.common_ancestor(base, @node_of(stack)) }
  @stack_at(base)
}

// Copies a stack's values, from the bottom to the top.
pub fn Forest.to_list<T: Owned + Copy>(self, stack: Stack<T>) -> List<T> fails UnknownStack {
  var node = @node_of(stack), list = List<T>()
  while node != root {
    list.push(@values[node - 1])
    node = @tree.parent(node)
  }

  list.reverse()
  list
}

// Drops every entry that isn't in one of the given stacks, and returns a replacement for each of
// their handles, in the same order. From then on, all older handles are refused, including the ones
// that were given. It takes time in proportion to the number of entries and handles.
pub fn Forest.sweep(edit self, keep: [Stack<T>]) -> List<Stack<T>> fails UnknownStack {
  tips = keep.map(stack => @node_of(stack))
  @retired_ids += @values.size
  new_numbers = @tree.prune(tips)
  old_values = @values.take()
  for at, value in take old_values {
    if new_numbers[at + 1] != root { @values.push(value) }
  }

  tips.map(tip => @stack_at(new_numbers[tip]))
}

fn Forest.node_of(self, stack: Stack<T>) -> Node fails UnknownStack {
  if not @has(stack) { fail UnknownStack {} }
  if stack.is_empty() { root } else { stack.id - @retired_ids }
}

fn Forest.stack_at(self, node: Node) -> Stack<T> {
  if node == root { Stack.empty() } else { Stack { id: @retired_ids + node } }
}
