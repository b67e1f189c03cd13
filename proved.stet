// Laws about several calls, and uses that have the generic code proved for more than the demo's
// types and tests. The package's users can't import this file.

// These cover the whole package. They're here and not in stackforest.stet, where they'd make every
// user's build prove the package's claims again.
must only panic explicitly
must terminate

part proofs/common_calls

import ./links { links_read }
import ./stackforest {
  Forest, ReusingForest, Row, Sample, Stack, UnknownStack, ValueRow, first_is_unique,
  growth_keeps_first,
}

pub type Change = push(Stack<Text>, Text) | sweep(List<Stack<Text>>)

pub data Work { pushes: i128 = 0, entries_swept: i128 = 0 }

// A handle from before a sweep is refused for good, whatever is pushed or swept later.
pub fn sweep_then_change(
  edit forest: Forest<Text>,
  stack: Stack<Text>,
  keep: [Stack<Text>],
  changes: [Change],
) {
  claim if succeeds and (old forest).has(stack) and not stack.is_empty() { not forest.has(stack) }

  _ = forest.sweep(keep)
  for change in changes {
    invariant if (old forest).has(stack) and not stack.is_empty() { forest.has_retired(stack) }

    match change {
      :push(base, value) => _ = forest.push(base, value) catch _ { continue }
      :sweep(stacks) => _ = forest.sweep(stacks) catch _ { continue }
    }
  }
}

// Pushes read a constant number of links each in all, whichever stacks they go onto, and whatever
// sweeps come between them.
pub fn change_new_forest(changes: [Change]) -> Work {
  claim links_read() <= 4 * result.pushes + 8 * result.entries_swept

  var forest = Forest<Text>.new(), work = Work {}
  for change in changes {
    invariant links_read() + forest.saved_reads() <= 4 * work.pushes + 8 * work.entries_swept

    match change {
      :push(base, value) => {
        work.pushes += 1
        _ = forest.push(base, value) catch _ { continue }
      }
      :sweep(stacks) => {
        work.entries_swept += forest.entry_count()
        _ = forest.sweep(stacks) catch _ { continue }
      }
    }
  }

  work
}

// The `must` line above allows any call of `panic`. These two say that none is reached, until
// sweeps have used up the ids.
pub fn change_while_ids_last(edit forest: Forest<Text>, change: Change) {
  proved require forest.swept_count() + forest.entry_count() <= 9_000_000_000_000_000_000
  claim never panics

  match change {
    :push(base, value) => _ = forest.push(base, value)
    :sweep(stacks) => _ = forest.sweep(stacks)
  }
}

pub fn read_in_every_way(forest: Forest<Int>, stack: Stack<Int>, group: [Stack<Int>], depth: Int) {
  claim never panics

  _ = forest.size(stack) catch _ {}
  _ = forest.top(stack) catch _ {}
  _ = forest.pop(stack) catch _ {}
  _ = forest.get(stack, depth) catch _ {}
  if Size.of(depth) is some(size) {
    _ = forest.truncate(stack, size) catch _ {}
  }

  _ = forest.last_passing(stack, value => value <= depth) catch _ {}
  _ = forest.shared_base(group) catch _ {}
  _ = forest.to_list(stack) catch _ {}
}

pub type MixedChange = plain(Change) | push_reusing(Stack<Text>, List<Text>)

// Reusing pushes of a value onto a stack give the same entry for as long as it's in the store,
// whatever is pushed or swept between them, and the second stores nothing.
pub fn reuse_twice(
  edit forest: ReusingForest<Text>,
  stack: Stack<Text>,
  value: Text,
  changes: [MixedChange],
) -> Bool {
  claim if (old forest).has(stack) { succeeds and result }

  var base = stack, top = forest.push_reusing(stack, value)
  for change in changes {
    invariant forest.forest.is_first_on(base, value, top)

    spec before = forest.forest
    match change {
      :push_reusing(other, values) => {
        _ = forest.push_all_reusing(other, values) catch _ { continue }
        proof growth_keeps_first(before, forest.forest, base, value, top)
      }
      :plain(:push(other, pushed)) => {
        _ = forest.push(other, pushed) catch _ { continue }
      }
      :plain(:sweep(others)) =>
        (base, top) = sweep_keeping(edit forest, base, proof_only(value), top, others)
    }
  }

  count = forest.entry_count()
  again = forest.push_reusing(base, value)
  proof first_is_unique(forest.forest, base, value, top, again)
  again == top and forest.entry_count() == count
}

// Naming the two stacks as well keeps nothing more, if the sweep was going to keep the top entry.
fn sweep_keeping(
  edit forest: ReusingForest<Text>,
  base: Stack<Text>,
  value: ProofOnly<Text>,
  top: Stack<Text>,
  others: [Stack<Text>],
) -> (Stack<Text>, Stack<Text>) {
  proved require forest.forest.is_first_on(base, value, top)
  claim forest.forest.is_first_on(result.0, value, result.1)

  spec before = forest.forest
  spec depth = before.entries(base).size
  var named: List<Stack<Text>> = [base, top]
  named.extend(others)
  kept = forest.sweep(named) catch _ { return (base, top) }
  prove every low in 0..depth { forest.forest.is_shared(kept[0], kept[1], low) }
  prove forest.forest.starts_with(kept[1], kept[0])
  (kept[0], kept[1])
}

// Pushes still read a constant number of links each in all, however the two kinds are mixed.
pub fn change_new_reusing_forest(changes: [MixedChange]) -> Work {
  claim links_read() <= 5 * result.pushes + 9 * result.entries_swept

  var forest = ReusingForest<Text>.new(), work = Work {}
  for change in changes {
    invariant links_read() + forest.saved_reads() <= 5 * work.pushes + 9 * work.entries_swept

    match change {
      :push_reusing(base, values) => {
        work.pushes += values.size
        _ = forest.push_all_reusing(base, values) catch _ { continue }
      }
      :plain(:push(base, value)) => {
        work.pushes += 1
        _ = forest.push(base, value) catch _ { continue }
      }
      :plain(:sweep(stacks)) => {
        work.entries_swept += forest.entry_count()
        _ = forest.sweep(stacks) catch _ { continue }
      }
    }
  }

  work
}

pub fn reuse_any_values(edit forest: ReusingForest<Text>, stack: Stack<Text>, values: [Text]) {
  claim never panics

  _ = forest.push_all_reusing(stack, values) catch _ {}
}

// A user's `stet prove` proves the index again for their own values, and a proof treats optional
// ones differently.
pub fn reuse_optional(edit forest: ReusingForest<Text?>, stack: Stack<Text?>, value: Text?) {
  claim never panics

  _ = forest.push_reusing(stack, value) catch _ {}
}

pub fn tally_any_samples(forest: Forest<Int>, samples: [Sample<Int>]) {
  claim never panics

  _ = forest.tally(samples) catch _ {}
  _ = forest.tally_by_value(samples) catch _ {}
}

// No stack has two rows, and nothing comes between a row and those that are built on it. So a flame
// graph that's drawn from the rows in order never splits a frame, or puts a call under the wrong
// one.
pub fn tally_for_flame_graph(forest: Forest<Int>, samples: [Sample<Int>]) -> List<Row<Int>> {
  claim if succeeds {
    every later in 0..result.size {
      every earlier in 0..later {
        not forest.starts_with(result[earlier].stack, result[later].stack)
      }
    }
  }

  claim if succeeds {
    every last in 0..result.size {
      every between in 0..last {
        every first in 0..between {
          if forest.starts_with(result[last].stack, result[first].stack) {
            forest.starts_with(result[between].stack, result[first].stack)
          }
        }
      }
    }
  }

  forest.tally(samples)
}

// A search is proved for the tests that it's given. This one can give any answer for each value.
pub fn last_in_set(forest: Forest<Int>, stack: Stack<Int>, passing: Set<Int>) -> Stack<Int>? {
  forest.last_passing(stack, value => passing.has(value))
}

// A test may use the forest too, which doesn't count against the search's own bounds.
pub fn last_with_depth(forest: Forest<Int>, stack: Stack<Int>, other: Stack<Int>) -> Stack<Int>? {
  forest.last_passing(
    stack,
    depth => forest.get(other, depth) is not none
      and forest.last_passing(other, value => value <= depth) is not none,
  )
}

// Two handles are equal just if they have the same entries. So a handle that's named twice in a
// sweep gets the same replacement twice.
pub proof fn handles_are_unique(forest: Forest<Text>, first: Stack<Text>, second: Stack<Text>) {
  require forest.has(first), forest.has(second)
  claim (first == second) == (forest.entries(first) == forest.entries(second))
}
