// Many immutable stacks that share their lower parts in one store.
//
// A Forest holds the entries, and a Stack is a small handle to one stack in it. Pushing onto a
// stack returns a new handle, and leaves the old one usable.
//
// This file has those two types and the basic calls. Each larger call has a part of its own, and
// terms.stet defines the words that the claims use.

pub module

part by_value, reusing, sweep, tally, terms, to_list
part proofs/by_value, proofs/reusing, proofs/sweep, proofs/tally, proofs/to_list

import ./links { Node, links_read, root }
import ./paths
import ./skew { binary_digits }
import ./survivors { Survivors, count_is_of_survivors, numbers_keep_order }
import ./tally_walk { NodeSample, comes_before }
import ./tree { Tree, keeps_parents }

// A handle of eight bytes. Two handles are equal if they have the very same entries, and not just
// equal values. Nothing ties a handle to one forest, so use it only with the one that it came from.
pub type Stack<T> { id: Int }

Stack is Equal

// The stack with no entries, which every forest has.
pub fn Stack.empty() -> Stack<T> { Stack { id: 0 } }

pub fn Stack.is_empty(self) -> Bool { @id == 0 }

// A call fails with this, and changes nothing, if it's given a handle that the forest doesn't have.
pub data UnknownStack {}

UnknownStack is Shown {
  fn text(self) -> Text { "the stack is from before a sweep, or from another forest" }
}

// The root has no value, so node n's is values[n - 1]. They're kept apart from the links, so that
// large values don't slow a walk down.
//
// A handle's id is its node's number plus retired_ids, except that the empty stack's is always 0. A
// sweep retires all the ids that were in use, so no id ever stands for two different stacks.
pub type Forest<T: Owned> {
  tree: Tree,
  values: List<T>,
  retired_ids: IdCount,
  // The most entries that a sweep has met, since one last gave memory back.
  peak_count: Size,
} where tree.size() == values.size + 1
  // A handle that a sweep has retired stays retired.
  claim every pub method { @retired_ids >= old @retired_ids }

// This leaves room for the ids of any nodes that a forest can have.
type IdCount = Int where 0 <= it <= Int.max_value() - Size.largest()

pub fn Forest.new() -> Forest<T> {
  claim result.entry_count() == 0 and result.saved_reads() == 0 and result.swept_count() == 0

  Forest { tree: Tree.new(), values: [], retired_ids: 0, peak_count: 0 }
}

// The number of entries in the store. An entry that many stacks share counts once.
pub fn Forest.entry_count(self) -> Size { @values.size }

// Whether the forest accepts this handle. It's false for any from before a sweep, unless it's
// empty.
pub fn Forest.has(self, stack: Stack<T>) -> Bool {
  claim if stack.is_empty() { result and @contents(stack).is_empty() }
  claim if @has_retired(stack) { not result }

  stack.is_empty() or (stack.id > @retired_ids and stack.id - @retired_ids <= @values.size)
}

// Returns a stack that has the value on top of the given one. It takes amortized constant time.
pub inline fn Forest.push(edit self, stack: Stack<T>, take value: T) -> Stack<T>
    fails UnknownStack {
  claim fails == not (old self).has(stack)
  claim if fails { identical(self, old self) }
  claim @swept_count() == (old self).swept_count()
  claim if succeeds {
    @has(result) and not (old self).has(result) and @entry_count() == old @entry_count() + 1
  }

  claim if succeeds {
    identical(@contents(result), (old self).contents(stack) + [old value])
  }

  claim if succeeds {
    @entries(result)[..@entries(result).size - 1] == (old self).entries(stack)
  }

  // Entries are numbered in the order that they're pushed.
  claim if succeeds { @entries(result).last() == @entry_count() }

  // A push never changes what any existing handle reads.
  claim every other: Stack<T> {
    if (old self).has(other) {
      @has(other)
        and @entries(other) == (old self).entries(other)
        and identical(@contents(other), (old self).contents(other))
    }
  }

  claim @has_grown_from(old self)

  // It reads four links at most, apart from any that earlier calls have paid for.
  claim links_read() + @saved_reads() <= (old self).saved_reads() + 4

  node = @tree.add_child(@node_of(stack))
  @values.push(value)
  @stack_at(node)
}

// The number of entries in a stack.
pub fn Forest.size(self, stack: Stack<T>) -> Size fails UnknownStack {
  claim fails == not @has(stack)
  claim if succeeds { result == @contents(stack).size }
  claim links_read() == 0

  @tree.height(@node_of(stack))
}

// Returns the value that was pushed last, or none if the stack is empty.
pub fn Forest.top(self, stack: Stack<T>) -> read T? fails UnknownStack {
  claim fails == not @has(stack)
  claim if succeeds { identical(result, @contents(stack).last()) }
  claim links_read() == 0

  node = @node_of(stack)
  if node == root { none } else { @values[node - 1] }
}

// Returns the stack without its top entry, or none if it's empty.
pub fn Forest.pop(self, stack: Stack<T>) -> Stack<T>? fails UnknownStack {
  claim fails == not @has(stack)
  claim if succeeds { (result is none) == @contents(stack).is_empty() }
  claim if succeeds and result is some(rest) { @is_cut_to(stack, @contents(stack).size - 1, rest) }
  claim links_read() <= 1

  node = @node_of(stack)
  if node == root { none } else { @stack_at(@tree.parent(node)) }
}

// Returns the value that has `depth` entries below it, so the bottom one is at depth 0. Returns
// none if the stack has no such entry. It takes logarithmic time.
pub inline fn Forest.get(self, stack: Stack<T>, depth: Int) -> read T? fails UnknownStack {
  claim fails == not @has(stack)
  claim if succeeds { identical(result, @contents(stack).get(depth)) }
  claim if succeeds { Tree.step.calls.size <= 3 * @digits(stack) }
  claim links_read() <= 3 * @digits(stack)

  node = @node_of(stack)
  if not 0 <= depth < @tree.height(node) { return none }
  @values[@tree.ancestor(node, depth + 1) - 1]
}

// Returns the stack of the lowest `size` entries, or the whole stack if it has no more than that.
// It takes logarithmic time.
pub fn Forest.truncate(self, stack: Stack<T>, size: Size) -> Stack<T> fails UnknownStack {
  claim fails == not @has(stack)
  claim if succeeds { @is_cut_to(stack, min(size, @contents(stack).size), result) }
  claim if succeeds { Tree.step.calls.size <= 3 * @digits(stack) }
  claim links_read() <= 3 * @digits(stack)

  node = @node_of(stack)
  if size >= @tree.height(node) { stack } else { @stack_at(@tree.ancestor(node, size)) }
}

// Finds the entry nearest the top whose value passes a test, and returns the stack that it tops.
// Returns none if no entry passes. It calls the test a logarithmic number of times.
//
// The test has to be monotone, which means that its answer changes at most once on the way up the
// stack. With any other test, the entry that's found passes but may not be the last that does, and
// none may be returned although some entry passes.
pub fn Forest.last_passing<T: Owned, E>(
  self,
  stack: Stack<T>,
  passes: fn(T) -> Bool fails E,
) -> Stack<T>? fails UnknownStack | E {
  claim (fails UnknownStack) == not @has(stack)
  claim if succeeds and result is some(found) {
    @is_cut_to(stack, @contents(found).size, found)
      and @contents(found).last() is some(value)
      and passes(value)
  }

  // If just the lowest `count` entries pass, it finds the highest of them.
  claim if succeeds {
    every count in 0..=@contents(stack).size {
      if every depth, value in @contents(stack) {
        passes(value) returns passed and passed == (depth < count)
      } {
        @contents(result else Stack.empty()).size == count
      }
    }
  }

  // If the top passes, it finds the top. That covers a test that's monotone the other way.
  claim if succeeds and @contents(stack).last() is some(value) and passes(value) { result == stack }

  // These leave out what the test itself does, since it may call this package too.
  claim tree.run_test.calls.size <= 3 * @digits(stack) except [passes]
  claim links_read() <= 9 * @digits(stack) except [passes]

  found = @tree.last_passing(@node_of(stack), node => passes(@values[node - 1]))
  if found == root { none } else { @stack_at(found) }
}

// Returns the stack that's topped by the deepest entry that all the stacks have. That's the empty
// stack if they have none in common, or if no stacks are given. Entries that were pushed separately
// aren't shared, even if their values are equal. It takes logarithmic time for each stack.
pub fn Forest.shared_base(self, stacks: [Stack<T>]) -> Stack<T> fails UnknownStack {
  claim fails == stacks.any(stack => not @has(stack))
  claim if succeeds and stacks.is_empty() { result.is_empty() }
  spec digits = binary_digits(@entry_count())
  claim if succeeds { Tree.step.calls.size <= stacks.size * 9 * digits }
  claim links_read() <= stacks.size * 15 * digits

  // Every stack has all of the base's entries, and at no greater depth do they all share one.
  claim if succeeds {
    every stack in stacks { @is_cut_to(stack, @contents(result).size, result) }
  }

  claim if succeeds and not stacks.is_empty() {
    every depth in @contents(result).size..@contents(stacks[0]).size {
      any stack in stacks { not @is_shared(stacks[0], stack, depth) }
    }
  }

  first = stacks.first() else return Stack.empty()
  var oldest = @node_of(first), newest = oldest
  for at, stack in stacks {
    invariant every done in stacks[..at] { @has(done) and oldest <= @node_in(done) <= newest }
    invariant any each in stacks { @has(each) and @node_in(each) == oldest }
    invariant any each in stacks { @has(each) and @node_in(each) == newest }

    node = @node_of(stack)
    (oldest, newest) = (min(oldest, node), max(newest, node))
  }

  if newest < @tree.ordered_count { return @stack_at(@tree.ancestor_of_range(oldest, newest)) }

  var base = oldest
  for at, stack in stacks {
    invariant Tree.step.calls.size <= at * 9 * digits and links_read() <= at * 15 * digits
    invariant base <= oldest and @tree.path(base).is_prefix_of(@tree.path(oldest))
    invariant every done in stacks[..at] { @tree.path(base).is_prefix_of(@entries(done)) }
    invariant every depth in @tree.path(base).size..@tree.path(oldest).size {
      any done in stacks { @entries(done).get(depth) != @tree.path(oldest)[depth] }
    }

    base = @tree.common_ancestor(base, @node_of(stack))
  }

  @stack_at(base)
}

fn Forest.node_of(self, stack: Stack<T>) -> Node fails UnknownStack {
  if not @has(stack) { fail UnknownStack {} }
  if stack.is_empty() { root } else { stack.id - @retired_ids }
}

fn Forest.stack_at(self, node: Node) -> Stack<T> {
  if node == root { Stack.empty() } else { Stack { id: @retired_ids + node } }
}
