// Copying a stack's values out of the forest.

part of stackforest

// Copies a stack's values, from the bottom to the top.
pub fn Forest.to_list<T: Owned + Copy>(self, stack: Stack<T>) -> List<T> fails UnknownStack {
  claim fails == not @has(stack)
  claim if succeeds { identical(result, @contents(stack)) }
  claim links_read() <= 2 * @contents(stack).size

  // The walk goes down, so it sets aside each long run of values, to be copied in one piece.
  var node = @node_of(stack), singles = List<T>(), runs = List<Run>()
  size = @tree.height(node)
  singles.reserve_exact(min(size, 256))  // A deep stack may be nearly all runs.
  var height: Int = size
  while node != root {
    invariant node < @tree.size() and height == @tree.path(node).size
    invariant are_runs_within(runs, singles.size, @values.size)
    invariant identical(
      @values_along(@tree.path(node)) + set_aside(@values, singles, runs),
      @contents(stack),
    )
    invariant links_read() <= 2 * (size - height)
    decreases node

    if @tree.unbroken_length(node, height) is some(length) {
      run = Run { start: node - length, end: node, singles_above: singles.size }
      proof one_more_run(@values, singles, runs, run)
      prove identical(
        @values_along(@tree.path(node)),
        @values_along(@tree.path(node - length)) + @values[run.start..run.end],
      )
      runs.push(run)
      (node, height) = (node - length, height - length)
    } else {
      proof one_more_single(@values, singles, runs, @values[node - 1])
      singles.push(@values[node - 1])
      (node, height) = (@tree.parent(node), height - 1)
    }
  }

  if runs.is_empty() {
    singles.reverse()
    return singles
  }

  var list = List<T>()
  list.reserve_exact(size)
  for at, run in reverse runs {
    invariant are_runs_within(runs[..at], singles.size, @values.size)
    invariant identical(list + set_aside(@values, singles, runs[..at]), @contents(stack))

    move_reversed(edit singles, run.singles_above, edit list)
    list.extend(@values[run.start..run.end])
  }

  move_reversed(edit singles, 0, edit list)
  list
}

// A stretch of a forest's values that's all in one stack.
type Run { start: Size, end: Size, singles_above: Size }

// Moves items from the end of one list to the end of another, until `left` remain.
fn move_reversed<T: Owned>(edit from: List<T>, left: Size, edit to: List<T>) {
  spec kept = min(left, old from.size)
  claim identical(from, (old from)[..kept])
    and identical(to, old to + (old from)[kept..].reversed())

  while from.size > left and from.pop() is some(item) {
    invariant kept <= from.size <= old from.size and identical(from, (old from)[..from.size])
    invariant identical(to, old to + (old from)[from.size..].reversed())

    to.push(item)
  }
}
