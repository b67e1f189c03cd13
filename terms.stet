// The terms that a Forest's claims are written in, which callers' proofs can use too. A term that's
// only about a sweep, a tally or a reusing push is beside that call.

part of stackforest

// A number for each of a stack's entries, from the bottom up. Stacks that share an entry have the
// same number for it, and an entry that was pushed later has a higher one.
pub spec fn Forest.entries(self, stack: Stack<T>) -> [Int] { @tree.path(@node_in(stack)) }

spec fn Forest.node_in(self, stack: Stack<T>) -> Int {
  if stack.is_empty() { root } else { stack.id - @retired_ids }
}

// A stack's values, from the bottom up.
pub spec fn Forest.contents(self, stack: Stack<T>) -> [T] { @values_along(@entries(stack)) }

spec fn Forest.values_along(self, path: [Int]) -> [T] {
  require every node in path { 0 < node <= @values.size }

  path.map(node => @values[node - 1])
}

// Whether `lower` is a handle to the lowest `size` entries of `stack`, and to no others.
pub spec fn Forest.is_cut_to(self, stack: Stack<T>, size: Int, lower: Stack<T>) -> Bool {
  @has(lower)
    and 0 <= size <= @entries(stack).size
    and @entries(lower) == @entries(stack)[..size]
    and identical(@contents(lower), @contents(stack)[..size])
}

// Whether two stacks both have an entry at this depth, and it's the same one.
pub spec fn Forest.is_shared(self, first: Stack<T>, second: Stack<T>, depth: Int) -> Bool {
  @entries(first).get(depth) is some(entry) and @entries(second).get(depth) == entry
}

// Whether a stack is `base`, or is built on it.
pub spec fn Forest.starts_with(self, stack: Stack<T>, base: Stack<T>) -> Bool {
  @entries(base).is_prefix_of(@entries(stack))
}

// The entry directly below another, or 0 for a bottom entry.
pub spec fn Forest.below(self, entry: Int) -> Int { @tree.nodes().get(entry)?.parent else root }

// Whether the forest has only gained entries, so that every handle reads what it did.
pub spec fn Forest.has_grown_from(self, before: Forest<T>) -> Bool {
  @swept_count() == before.swept_count()
    and @entry_count() >= before.entry_count()
    and (every entry in 1..before.entry_count() + 1 {
      @below(entry) == before.below(entry)
        and identical(@values[entry - 1], before.values[entry - 1])
    })
    and every stack: Stack<T> {
      if before.has(stack) {
        @has(stack)
          and @entries(stack) == before.entries(stack)
          and identical(@contents(stack), before.contents(stack))
      }
    }
}

// Whether no entry that was pushed before this one has the same value on the same stack.
pub spec fn Forest.is_first(self, entry: Int) -> Bool {
  0 < entry <= @values.size and every earlier in 1..entry {
    not (@below(earlier) == @below(entry) and identical(@values[earlier - 1], @values[entry - 1]))
  }
}

// The most links that later pushes can read in all, beyond four each.
pub spec fn Forest.saved_reads(self) -> Int {
  claim 0 <= result <= 2 * @entry_count()

  @tree.saved_reads()
}

// The entries that the store had at each of its sweeps, added up. Each of them used up an id.
pub spec fn Forest.swept_count(self) -> Int { @retired_ids }

// The number of binary digits in a stack's size, which is 20 for a million.
pub spec fn Forest.digits(self, stack: Stack<T>) -> Int { binary_digits(@contents(stack).size) }

// Whether a handle is from before a sweep.
pub spec fn Forest.has_retired(self, stack: Stack<T>) -> Bool { 0 < stack.id <= @retired_ids }
