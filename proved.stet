// Laws about several calls, and uses that have the generic code proved for more than the demo's
// types and tests. The package's users can't import this file.
import ./stackforest { Forest, Stack }

pub type Change = push(Stack<Text>, Text) | sweep(List<Stack<Text>>)

// A handle from before a sweep is refused for good, whatever is pushed or swept later.
pub fn sweep_then_change(
  edit forest: Forest<Text>,
  stack: Stack<Text>,
  keep: [Stack<Text>],
  changes: [Change],
) {
  claim if succeeds and (old forest).has(stack) and not stack.is_empty() { not forest.has(stack) }

  _ = forest.sweep(keep)
  for change in changes {
    invariant if (old forest).has(stack) and not stack.is_empty() { forest.has_retired(stack) }

    match change {
      :push(base, value) => _ = forest.push(base, value) catch _ { continue }
      :sweep(stacks) => _ = forest.sweep(stacks) catch _ { continue }
    }
  }
}

// A search is proved for the tests that it's given. This one can give any answer for each value.
pub fn last_in_set(forest: Forest<Int>, stack: Stack<Int>, passing: Set<Int>) -> Stack<Int>? {
  forest.last_passing(stack, value => passing.has(value))
}
