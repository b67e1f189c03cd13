// Laws about several calls, and uses that have the generic code proved for more than the demo's
// types and tests. The package's users can't import this file.

// These cover the whole package. They're here and not in stackforest.stet, where they'd make every
// user's build prove the package's claims again.
must only panic explicitly
must terminate

import ./links { links_read }
import ./stackforest { Forest, ReusingForest, Row, Sample, Stack }

pub type Change = push(Stack<Text>, Text) | sweep(List<Stack<Text>>)

pub data Work { pushes: Int = 0, entries_swept: i128 = 0 }

// A handle from before a sweep is refused for good, whatever is pushed or swept later.
pub fn sweep_then_change(
  edit forest: Forest<Text>,
  stack: Stack<Text>,
  keep: [Stack<Text>],
  changes: [Change],
) {
  claim if succeeds and (old forest).has(stack) and not stack.is_empty() { not forest.has(stack) }

  _ = forest.sweep(keep)
  for change in changes {
    invariant if (old forest).has(stack) and not stack.is_empty() { forest.has_retired(stack) }

    match change {
      :push(base, value) => _ = forest.push(base, value) catch _ { continue }
      :sweep(stacks) => _ = forest.sweep(stacks) catch _ { continue }
    }
  }
}

// Pushes read a constant number of links each in all, whichever stacks they go onto, and whatever
// sweeps come between them.
pub fn change_new_forest(changes: [Change]) -> Work {
  claim links_read() <= 4 * result.pushes + 8 * result.entries_swept

  var forest = Forest<Text>.new(), work = Work {}
  for change in changes {
    invariant links_read() + forest.saved_reads() <= 4 * work.pushes + 8 * work.entries_swept

    match change {
      :push(base, value) => {
        work.pushes += 1
        _ = forest.push(base, value) catch _ { continue }
      }
      :sweep(stacks) => {
        work.entries_swept += forest.entry_count()
        _ = forest.sweep(stacks) catch _ { continue }
      }
    }
  }

  work
}

// The `must` line above allows any call of `panic`. These two say that none is reached, until
// sweeps have used up the ids.
pub fn change_while_ids_last(edit forest: Forest<Text>, change: Change) {
  proved require forest.swept_count() + forest.entry_count() <= 9_000_000_000_000_000_000
  claim never panics

  match change {
    :push(base, value) => _ = forest.push(base, value)
    :sweep(stacks) => _ = forest.sweep(stacks)
  }
}

pub fn read_in_every_way(forest: Forest<Int>, stack: Stack<Int>, group: [Stack<Int>], depth: Int) {
  claim never panics

  _ = forest.size(stack) catch _ {}
  _ = forest.top(stack) catch _ {}
  _ = forest.pop(stack) catch _ {}
  _ = forest.get(stack, depth) catch _ {}
  if Size.of(depth) is some(size) {
    _ = forest.truncate(stack, size) catch _ {}
  }

  _ = forest.last_passing(stack, value => value <= depth) catch _ {}
  _ = forest.shared_base(group) catch _ {}
  _ = forest.to_list(stack) catch _ {}
}

pub fn reuse_any_values(edit forest: ReusingForest<Text>, stack: Stack<Text>, values: [Text]) {
  claim never panics

  _ = forest.push_all_reusing(stack, values) catch _ {}
}

pub fn tally_any_samples(forest: Forest<Int>, samples: [Sample<Int>]) {
  claim never panics

  _ = forest.tally(samples) catch _ {}
}

// No stack has two rows, and nothing comes between a row and those that are built on it. So a flame
// graph that's drawn from the rows in order never splits a frame, or puts a call under the wrong
// one.
pub fn tally_for_flame_graph(forest: Forest<Int>, samples: [Sample<Int>]) -> List<Row<Int>> {
  claim if succeeds {
    every later in 0..result.size {
      every earlier in 0..later {
        not forest.starts_with(result[earlier].stack, result[later].stack)
      }
    }
  }

  claim if succeeds {
    every last in 0..result.size {
      every between in 0..last {
        every first in 0..between {
          if forest.starts_with(result[last].stack, result[first].stack) {
            forest.starts_with(result[between].stack, result[first].stack)
          }
        }
      }
    }
  }

  forest.tally(samples)
}

// A search is proved for the tests that it's given. This one can give any answer for each value.
pub fn last_in_set(forest: Forest<Int>, stack: Stack<Int>, passing: Set<Int>) -> Stack<Int>? {
  forest.last_passing(stack, value => passing.has(value))
}

// A test may use the forest too, which doesn't count against the search's own bounds.
pub fn last_with_depth(forest: Forest<Int>, stack: Stack<Int>, other: Stack<Int>) -> Stack<Int>? {
  forest.last_passing(
    stack,
    depth => forest.get(other, depth) is not none
      and forest.last_passing(other, value => value <= depth) is not none,
  )
}

// Two handles are equal just if they have the same entries. So a handle that's named twice in a
// sweep gets the same replacement twice.
pub proof fn handles_are_unique(forest: Forest<Text>, first: Stack<Text>, second: Stack<Text>) {
  require forest.has(first), forest.has(second)
  claim (first == second) == (forest.entries(first) == forest.entries(second))
}
