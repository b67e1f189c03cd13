import ./tests/compare { Twins }

// Pushes each value in turn, and returns the stack that has them all.
fn Forest.pushed<T: Owned + Copy>(edit self, base: Stack<T>, values: [T]) -> Stack<T> {
  var stack = base
  for value in values { stack = @push(stack, value) }
  stack
}

test "a push leaves the old stack usable, and shares its entries" {
  var forest = Forest<Text>.new()
  main = forest.push(Stack.empty(), "main")
  parse = forest.push(main, "parse")
  print = forest.push(main, "print")
  expect forest.to_list(main) == ["main"]
  expect forest.to_list(parse) == ["main", "parse"]
  expect forest.to_list(print) == ["main", "print"]
  expect forest.size(print) == 2 and forest.top(print) == "print" and forest.pop(print) == main
  expect forest.entry_count() == 3
}

test "the empty stack has nothing to read or pop" {
  forest = Forest<Int>.new()
  empty = Stack<Int>.empty()
  expect forest.has(empty) and empty.is_empty() and forest.size(empty) == 0
  expect forest.top(empty) is none and forest.pop(empty) is none
  expect forest.to_list(empty).is_empty()
}

test "depths count from the bottom, and one that's out of range finds nothing" {
  var forest = Forest<Text>.new()
  stack = forest.pushed(Stack.empty(), ["a", "b", "c"])
  expect forest.get(stack, 0) == "a" and forest.get(stack, 2) == "c"
  expect forest.get(stack, each(Int.min_value(), -1, 3, Int.max_value())) is none
}

test "truncating returns the handle that the shorter stack already had" {
  var forest = Forest<Int>.new()
  lower = forest.pushed(Stack.empty(), [1, 2])
  stack = forest.pushed(lower, [3, 4, 5])
  expect forest.truncate(stack, 2) == lower and forest.truncate(stack, 0).is_empty()
  expect forest.truncate(stack, each(5, 6, 1 << 56)) == stack
}

test "a copy is in order, whether or not other pushes came between the stack's own" {
  var forest = Forest<Text>.new(), stack = Stack<Text>.empty()
  words = List.filled_by(300, n => "word {n}")
  for stretch in words.chunks(each(1, 31, 70, 300)) {
    stack = forest.pushed(stack, stretch)
    _ = forest.push(stack, "aside")
  }

  expect forest.to_list(stack) == words
}

test "a search finds the last of several equal values" {
  var forest = Forest<Int>.new()
  expected = forest.pushed(Stack.empty(), [1, 5, 5, 5])
  stack = forest.pushed(expected, [8, 9])
  expect forest.last_passing(stack, n => n <= 5) == expected
  expect forest.last_passing(stack, n => n <= 9) == stack
  expect forest.last_passing(stack, n => n <= 0) is none
  expect forest.last_passing(Stack.empty(), _ => true) is none
}

test "a test may also be monotone the other way, and then the top is the last to pass" {
  var forest = Forest<Int>.new()
  stack = forest.pushed(Stack.empty(), [1, 2, 3, 4])
  expect forest.last_passing(stack, n => n >= 3) == stack
  expect forest.last_passing(stack, n => n >= 5) is none
}

// The claim counts a helper's calls, so this is what would notice a call that went round it.
test "a search runs the caller's test at most three times for each binary digit of the size" {
  var forest = Forest<Int>.new(), stack = Stack<Int>.empty()
  for size in 1..=130 {
    stack = forest.push(stack, size)
    for limit in 0..=size {
      var tested = List<Int>()
      found = forest.last_passing(stack, n => {
        tested.push(n)
        n <= limit
      })

      expect forest.size(found else Stack.empty()) == limit
      expect tested.size <= 3 * size.bit_width() and Set.of(tested).size == tested.size
    }
  }
}

test "a search passes on its test's failure" {
  var forest = Forest<Text>.new()
  stack = forest.pushed(Stack.empty(), ["1", "two"])
  expect forest.last_passing(
    stack,
    text => (text.to_int() else fail NotANumber {}) < 5,
  ) fails NotANumber {}
}

data NotANumber {}

test "the shared base is the deepest entry that all the stacks have" {
  var forest = Forest<Text>.new()
  main = forest.pushed(Stack.empty(), ["main"])
  parse = forest.pushed(main, ["load", "parse"])
  number = forest.pushed(parse, ["value", "number"])
  name = forest.pushed(parse, ["name"])
  print = forest.pushed(main, ["print"])
  expect forest.shared_base([number, name]) == parse
  expect forest.shared_base([number, name, print]) == main
  expect forest.shared_base([parse, number]) == parse
  expect forest.shared_base([name]) == name and forest.shared_base([name, name]) == name
}

test "the shared base is found when pushes go back to a branch that they had left" {
  var forest = Forest<Text>.new()
  left = forest.pushed(Stack.empty(), ["main", "left"])
  main = forest.truncate(left, 1)
  right = forest.push(main, "right")
  expect forest.tree.ordered_count == 4

  higher = forest.push(left, "higher")
  expect forest.tree.ordered_count == 4
  expect forest.shared_base([left, right, higher]) == main
  expect forest.shared_base([left, higher]) == left

  kept = forest.sweep([left, right, higher])
  expect forest.to_list(forest.shared_base(kept)) == ["main"]
}

test "stacks with no entry in common have an empty base, even if their values are equal" {
  var forest = Forest<Int>.new()
  first = forest.pushed(Stack.empty(), [1, 2])
  second = forest.pushed(Stack.empty(), [1, 2])
  expect forest.shared_base([first, second]).is_empty()
  expect forest.shared_base([first, Stack.empty()]).is_empty()
  expect forest.shared_base([]).is_empty()
}

test "handles are equal only if they have the same entries, and can be keys" {
  var forest = Forest<Int>.new()
  first = forest.pushed(Stack.empty(), [7])
  second = forest.pushed(Stack.empty(), [7])
  expect first != second and forest.pop(first) == forest.pop(second)
  expect Set.of([first, second, first]).size == 2
}

test "a handle that the forest never gave out is refused" {
  var forest = Forest<Int>.new(), other = Forest<Int>.new()
  foreign = other.push(Stack.empty(), 1)
  expect not forest.has(foreign)
  expect forest.push(foreign, 2) fails UnknownStack {}
  expect forest.entry_count() == 0
}

test "a sweep drops abandoned branches, and the rest still share their entries" {
  var forest = Forest<Text>.new()
  _ = forest.pushed(Stack.empty(), ["abandoned"])
  trunk = forest.pushed(Stack.empty(), ["a", "b"])
  left = forest.pushed(trunk, ["left"])
  _ = forest.pushed(left, ["also", "abandoned"])
  right = forest.pushed(trunk, ["right"])

  kept = forest.sweep([right, Stack.empty(), left, right])
  expect forest.entry_count() == 4 and kept.size == 4
  expect forest.to_list(kept[0]) == ["a", "b", "right"]
  expect forest.to_list(kept[2]) == ["a", "b", "left"]
  expect kept[1].is_empty() and kept[3] == kept[0]
  expect forest.to_list(forest.shared_base([kept[0], kept[2]])) == ["a", "b"]
}

test "a sweep that names nothing empties the forest" {
  var forest = Forest<Int>.new()
  _ = forest.pushed(Stack.empty(), [1, 2, 3])
  expect forest.sweep([]).is_empty() and forest.entry_count() == 0
  expect forest.sweep([Stack.empty()]) == [Stack.empty()]
}

test "every call refuses a handle from before a sweep, and changes nothing" {
  var forest = Forest<Int>.new()
  stale = forest.pushed(Stack.empty(), [1])
  fresh = forest.pushed(forest.sweep([stale])[0], [2, 3])
  expect not forest.has(stale)
  expect forest.push(stale, 4) fails UnknownStack {}
  expect forest.size(stale) fails UnknownStack {}
  expect forest.top(stale) fails UnknownStack {}
  expect forest.pop(stale) fails UnknownStack {}
  expect forest.get(stale, 0) fails UnknownStack {}
  expect forest.truncate(stale, 0) fails UnknownStack {}
  expect forest.last_passing(stale, _ => true) fails UnknownStack {}
  expect forest.shared_base([Stack.empty(), stale]) fails UnknownStack {}
  expect forest.to_list(stale) fails UnknownStack {}
  expect forest.sweep([fresh, stale]) fails UnknownStack {}
  expect forest.entry_count() == 3 and forest.to_list(fresh) == [1, 2, 3]
}

test "a copy accepts the handles from before it was made, even once the original is swept" {
  var original = Forest<Text>.new()
  stale = original.pushed(Stack.empty(), ["a"])
  early = original.pushed(original.sweep([stale])[0], ["b"])
  copied = copy original
  late = original.push(early, "c")
  replacement = original.sweep([late])[0]
  expect not original.has(early)
  expect copied.to_list(early) == ["a", "b"] and copied.entry_count() == 2
  expect not copied.has(stale) and not copied.has(late) and not copied.has(replacement)
}

test "the original doesn't see a copy's pushes or sweeps" {
  var original = Forest<Text>.new()
  early = original.pushed(Stack.empty(), ["a", "b"])
  var copied = copy original
  late = copied.push(early, "c")
  replacement = copied.sweep([copied.truncate(late, 1)])[0]
  expect copied.to_list(replacement) == ["a"] and not copied.has(early)
  expect original.to_list(early) == ["a", "b"] and original.entry_count() == 2
  expect not original.has(late) and not original.has(replacement)
}

test "handles still work at the highest ids" {
  var forest = Forest<Int> {
    ..Forest<Int>.new(),
    retired_ids: Int.max_value() - Size.largest() - 2,
  }

  stale = forest.pushed(Stack.empty(), [1, 2])
  stack = forest.push(forest.sweep([stale])[0], 3)
  expect forest.to_list(stack) == [1, 2, 3] and not forest.has(stale)
}

unique type Ticket { number: Int }

test "values don't have to be copyable" {
  var forest = Forest<Ticket>.new()
  stack = forest.push(Stack.empty(), Ticket { number: 4 })
  expect forest.top(stack)?.number == 4
  expect forest.get(forest.sweep([stack])[0], 0)?.number == 4
}

port Seats {
  release(number: Int)
}

unique type Hold { number: Int } cleanup Seats.release(number)

test "a sweep cleans up each value that it drops, and no other" {
  var forest = Forest<Hold>.new()
  stacks = List.filled_by(5, number => forest.push(Stack.empty(), Hold { number }))
  kept = forest.sweep([stacks[3], stacks[1]])
  expect Seats.release.calls.map(call => call.args.number).sorted() == [0, 2, 4]
  expect forest.top(kept[0])?.number == 3 and forest.top(kept[1])?.number == 1
}

test "a push that's refused cleans up its value, and no other" {
  var forest = Forest<Hold>.new()
  stale = forest.push(Stack.empty(), Hold { number: 1 })
  kept = forest.sweep([stale])
  expect forest.push(stale, Hold { number: 2 }) fails UnknownStack {}
  expect Seats.release.calls.map(call => call.args.number) == [2]
  expect forest.top(kept[0])?.number == 1
}

test "a forest can grow as deep again after a sweep has given its memory back" {
  var forest = Forest<Int>.new()
  numbers = List.filled_by(200, n => n)
  lower = forest.truncate(forest.pushed(Stack.empty(), numbers), 10)
  regrown = forest.pushed(forest.sweep([lower])[0], numbers[10..])
  expect forest.peak_count == 10
  expect numbers.all(n => forest.get(regrown, n) == n)
}

// A real forest has no wide nodes until it has four billion entries.
test "a forest that outgrows its narrow nodes gets the untuned version's answers" (seed: Int) {
  set_time_limit(480s)
  forest = Forest<Int> { ..Forest<Int>.new(), tree: Tree.new(narrow_limit: each(1, 20)) }
  var twins = Twins.new(seed, forest)
  twins.run_mixture(step_count: 30, longest_run: 40)
}
