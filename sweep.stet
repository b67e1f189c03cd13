// Dropping the entries that no kept stack has. The tree prunes its nodes, and this moves their
// values to match and retires the old handles.

part of stackforest

// Drops every entry that isn't in one of the given stacks, and returns a replacement for each of
// their handles, in the same order. From then on, all older handles are refused, including the ones
// that were given. It takes time in proportion to the number of entries and handles.
pub fn Forest.sweep(edit self, keep: [Stack<T>]) -> List<Stack<T>> fails UnknownStack {
  claim fails == keep.any(stack => not (old self).has(stack))
  claim if fails { identical(self, old self) }

  // Each replacement reads what its handle did.
  claim if succeeds {
    result.size == keep.size and every at, stack in keep {
      @has(result[at]) and identical(@contents(result[at]), (old self).contents(stack))
    }
  }

  // The entries that remain are as many as those that could be reached.
  claim if succeeds {
    @entry_count()
      == range_list(1, old @entry_count() + 1).count(entry => (old self).is_in_any(keep, entry))
  }

  // No entry remains that the replacements don't reach.
  claim if succeeds {
    every entry in 1..@entry_count() + 1 { @is_in_any(result, entry) }
  }

  // Two replacements share an entry just where their handles did.
  claim if succeeds {
    every i in 0..keep.size {
      every j in 0..keep.size {
        every depth: Size {
          @is_shared(result[i], result[j], depth) == (old self).is_shared(keep[i], keep[j], depth)
        }
      }
    }
  }

  // The entries stay in the order that they were pushed.
  claim if succeeds { keeps_order(old self, keep, self, result) }

  // An entry that reusing pushes would have taken before is still the one that they take.
  claim if succeeds {
    every at, stack in keep {
      every depth, entry in (old self).entries(stack) {
        if (old self).is_first(entry) { @is_first(@entries(result[at])[depth]) }
      }
    }
  }

  claim if succeeds {
    every stack: Stack<T> {
      if (old self).has(stack) and not stack.is_empty() { @has_retired(stack) }
    }
  }

  claim if succeeds {
    @swept_count() == (old self).swept_count() + old @entry_count()
  }

  // It reads a few links for each entry, even counting those that it leaves later pushes to read.
  claim if succeeds { links_read() + @saved_reads() <= 8 * old @entry_count() }
  claim if fails { links_read() == 0 }

  // It reads none for the entries that it skips, and the next sweep can skip them too.
  spec skipped = (old self).skipped_count(keep)
  claim if succeeds {
    links_read() <= 6 * (old @entry_count() - skipped) and @tree.trunk >= skipped
  }

  var tips = keep.map(stack => @node_of(stack))
  spec old_tips = tips
  prove every at, stack in keep { (old self).entries(stack) == (old @tree).path(old_tips[at]) }
  @retired_ids = IdCount.of(@retired_ids + @values.size) else panic("the forest has run out of ids")
  @peak_count = max(@peak_count, @values.size)
  survivors = @tree.prune(edit tips)
  move_values(edit @values, survivors)
  @release_spare_memory()
  replacements = tips.map(tip => @stack_at(tip))
  prove is_swept(old self, keep, self, replacements, survivors)
  proof sweep_keeps_contents(old self, keep, self, replacements, survivors)
  proof sweep_keeps_sharing(old self, keep, self, replacements, survivors)
  proof sweep_keeps_order(old self, keep, self, replacements, survivors)
  proof sweep_keeps_firsts(old self, keep, self, replacements, survivors)
  proof sweep_keeps_just_reached(old self, keep, self, replacements, survivors)
  replacements
}

// Moves each survivor's value to its new place, and drops the rest.
fn move_values<T: Owned>(edit values: List<T>, survivors: Survivors) {
  proved require values.size + 1 == survivors.end
  claim values.size == min(survivors.count - 1, old values.size)
  claim are_moved(old values, values, survivors)

  proof numbers_keep_order(survivors)
  for (from, to) in survivors.moves() {
    invariant every node in 1..survivors.end {
      if survivors.has(node) {
        number = survivors.kept_below(node)
        now = if number < _rest.to { number } else { node }
        now > 0 and identical(values[now - 1], (old values)[node - 1])
      }
    }

    values.swap(from - 1, to - 1)
  }

  values.truncate(survivors.count - 1)
}

// A caller that sweeps often soon fills the space again, so it's only given back once nearly all of
// it is spare.
fn Forest.release_spare_memory(edit self) {
  claim @saved_reads() == (old self).saved_reads()
  claim identical(@values, old @values) and @retired_ids == old @retired_ids
  claim @tree.nodes() == (old @tree).nodes()
  claim every node: Node { @tree.path(node) == (old @tree).path(node) }

  if @values.size >= @peak_count / 16 { return }
  @tree.shrink_to_fit()
  @values.shrink_to_fit()
  @peak_count = @values.size
}

// The claims above are written in terms of these definitions, which callers' proofs can use too.

pub spec fn Forest.is_in_any(self, stacks: [Stack<T>], entry: Int) -> Bool {
  any stack in stacks { @entries(stack).has(entry) }
}

// Whether any two entries of the replacements are in the order that they had before a sweep.
pub spec fn keeps_order<T: Owned>(
  before: Forest<T>,
  keep: [Stack<T>],
  after: Forest<T>,
  replacements: [Stack<T>],
) -> Bool {
  replacements.size == keep.size and every i in 0..keep.size {
    every j in 0..keep.size {
      every first_depth, first in before.entries(keep[i]) {
        every second_depth, second in before.entries(keep[j]) {
          after.entries(replacements[i]).get(first_depth) is some(new_first)
            and after.entries(replacements[j]).get(second_depth) is some(new_second)
            and (new_first < new_second) == (first < second)
        }
      }
    }
  }
}

// The entries that a sweep for these stacks skips. They're the lowest of a chain that an earlier
// sweep found all of its stacks to share, as far up as these do and no push has branched from it.
pub spec fn Forest.skipped_count(self, keep: [Stack<T>]) -> Int {
  min(@tree.trunk, keep.map(stack => @node_in(stack)).min() else 0)
}
