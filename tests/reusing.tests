import sim
import stackforest { Forest, ReusingForest, Sample, Stack, UnknownStack }
import tasks
import ./helpers { add }

// By plain pushes, puts "a" on the empty stack twice, and "b" on the second of those.
fn push_twins(edit forest: ReusingForest<Text>) -> (Stack<Text>, Stack<Text>, Stack<Text>) {
  a1 = forest.push(Stack.empty(), "a")
  a2 = forest.push(Stack.empty(), "a")
  (a1, a2, forest.push(a2, "b"))
}

test "equal lists are stored once, and a value is only reused on the same stack" {
  var forest = ReusingForest<Text>.new()
  first = add(edit forest, ["main", "load", "read"])
  second = add(edit forest, ["main", "load", "parse"])
  third = add(edit forest, ["main", "load", "read"])
  expect forest.entry_count() == 4 and first == third
  expect forest.to_list(forest.shared_base([first, second])) == ["main", "load"]

  _ = add(edit forest, ["load"])
  expect forest.entry_count() == 5
  expect add(edit forest, []).is_empty() and forest.push_all_reusing(second, []) == second
}

test "a reusing push takes the first of the entries that plain pushes made" {
  var forest = ReusingForest<Text>.new()
  (a1, _, b) = push_twins(edit forest)
  expect forest.push_reusing(Stack.empty(), "a") == a1 and forest.entry_count() == 3

  other_b = add(edit forest, ["a", "b"])
  expect forest.entry_count() == 4
  expect forest.shared_base([other_b, a1]) == a1 and forest.shared_base([other_b, b]).is_empty()

  _ = forest.push(Stack.empty(), "a")
  expect forest.entry_count() == 5 and add(edit forest, ["a"]) == a1
}

test "after a sweep, a reusing push takes the first of the entries that were kept" {
  var forest = ReusingForest<Text>.new()
  (a1, _, b) = push_twins(edit forest)
  kept = forest.sweep([b, a1])
  expect add(edit forest, ["a"]) == kept[1]

  newest_b = forest.sweep([kept[0]])[0]
  expect add(edit forest, ["a", "b"]) == newest_b and forest.entry_count() == 2

  _ = forest.sweep([])
  fresh = add(edit forest, ["a", "b"])
  expect forest.to_list(fresh) == ["a", "b"] and forest.entry_count() == 2
}

test "a reusing push finds what a sweep skipped, and not what it dropped" {
  var forest = ReusingForest<Text>.new()
  _ = add(edit forest, ["a", "b", "x"])
  var kept = add(edit forest, ["a", "b", "c", "d"])
  for _ in 0..2 { kept = forest.sweep([kept])[0] }
  expect add(edit forest, ["a", "b", "c", "d"]) == kept and forest.entry_count() == 4

  _ = add(edit forest, ["a", "b", "x"])
  expect forest.entry_count() == 5

  _ = forest.sweep([forest.truncate(kept, 1)])
  (z, c) = (add(edit forest, ["a", "z"]), add(edit forest, ["a", "b", "c"]))
  expect forest.to_list(z) == ["a", "z"] and forest.to_list(c) == ["a", "b", "c"]
  expect forest.entry_count() == 4
}

test "once the first entry on a skipped one is dropped, a reusing push takes the next" {
  var forest = ReusingForest<Text>.new()
  m = forest.sweep([forest.push(Stack.empty(), "m")])[0]
  (a1, a2, a3) = (forest.push(m, "a"), forest.push(m, "a"), forest.push(m, "a"))
  expect forest.push_reusing(m, "a") == a1

  kept = forest.sweep([a3, a2])
  expect add(edit forest, ["m", "a"]) == kept[1] and forest.entry_count() == 3
}

test "a later twin of a kept entry is only reused once a sweep has dropped the first" {
  var forest = ReusingForest<Text>.new()
  stack = add(edit forest, ["a", "b", "c"])
  kept = forest.sweep([stack])[0]
  second_b = forest.push(forest.truncate(kept, 1), "b")
  found = add(edit forest, ["a", "b"])
  expect found == forest.truncate(kept, 2) and found != second_b

  only_b = forest.sweep([second_b])[0]
  expect add(edit forest, ["a", "b"]) == only_b and forest.entry_count() == 2

  _ = add(edit forest, ["a", "b", "c"])
  expect forest.entry_count() == 3
}

test "a copy reuses its own entries, and not the original's later ones" {
  var original = ReusingForest<Text>.new()
  _ = add(edit original, ["a"])
  var copied = copy original
  _ = add(edit original, ["a", "b"])
  _ = add(edit copied, ["a", "c"])
  stack = add(edit copied, ["a", "b"])
  expect copied.to_list(stack) == ["a", "b"]
  expect original.entry_count() == 2 and copied.entry_count() == 3
}

test "sweeping a copy doesn't change what the original reuses" {
  var original = ReusingForest<Text>.new()
  (b, c) = (add(edit original, ["a", "b"]), add(edit original, ["a", "c"]))
  var copied = copy original
  _ = copied.sweep([c])
  expect copied.entry_count() == 2
  expect add(edit original, ["a", "b"]) == b and original.entry_count() == 3

  again = add(edit copied, ["a", "b"])
  expect copied.entry_count() == 3 and copied.to_list(again) == ["a", "b"]
  expect copied.to_list(b) fails UnknownStack {}
}

test "a forest that's taken over keeps its handles, and its entries are reused" {
  var plain = Forest<Text>.new()
  main = plain.push(Stack.empty(), "main")
  kept = plain.sweep([main])[0]
  var forest = ReusingForest.new(plain)
  expect add(edit forest, ["main"]) == kept and not forest.has(main)
}

test "a forest that's taken over may have a twin of an entry that its sweep kept" {
  var plain = Forest<Text>.new(), stack = Stack<Text>.empty()
  for value in ["a", "b", "c"] { stack = plain.push(stack, value) }
  kept = plain.sweep([stack])[0]
  a = plain.truncate(kept, 1)
  second_b = plain.push(a, "b")
  d = plain.push(second_b, "d")

  var forest = ReusingForest.new(plain)
  expect add(edit forest, ["a", "b", "c"]) == kept
  expect forest.push_reusing(second_b, "d") == d and forest.entry_count() == 5

  other_d = add(edit forest, ["a", "b", "d"])
  expect forest.entry_count() == 6 and forest.shared_base([other_d, d]) == a
}

test "a reusing forest has a forest's reads" {
  var forest = ReusingForest<Text>.new()
  lower = add(edit forest, ["a", "b"])
  stack = forest.push_reusing(lower, "c")
  expect forest.size(stack) == 3 and forest.top(stack) == "c" and forest.get(stack, 1) == "b"
  expect forest.pop(stack) == lower and forest.truncate(stack, 2) == lower
  expect forest.last_passing(stack, value => value < "c") == lower
  expect forest.forest.to_list(stack) == ["a", "b", "c"]
}

test "a depth that's out of range finds nothing" {
  var forest = ReusingForest<Text>.new()
  stack = add(edit forest, ["a", "b"])
  expect forest.get(stack, 0) == "a" and forest.get(stack, 1) == "b"
  expect forest.get(stack, each(Int.min_value(), -1, 2, Int.max_value())) is none
}

test "every call refuses a handle from before a sweep, and changes nothing" {
  var forest = ReusingForest<Text>.new()
  stale = add(edit forest, ["a", "b"])
  if each(false, true) { _ = add(edit forest, ["abandoned"]) }
  fresh = forest.sweep([stale])[0]
  expect not forest.has(stale)
  expect forest.push(stale, "c") fails UnknownStack {}
  expect forest.push_reusing(stale, "c") fails UnknownStack {}
  expect forest.push_all_reusing(stale, ["c"]) fails UnknownStack {}
  expect forest.push_all_reusing(stale, []) fails UnknownStack {}
  expect forest.size(stale) fails UnknownStack {}
  expect forest.top(stale) fails UnknownStack {}
  expect forest.pop(stale) fails UnknownStack {}
  expect forest.get(stale, each(-1, 0, 2)) fails UnknownStack {}
  expect forest.truncate(stale, each(0, 2)) fails UnknownStack {}
  expect forest.last_passing(stale, _ => true) fails UnknownStack {}
  expect forest.shared_base([stale]) fails UnknownStack {}
  expect forest.to_list(stale) fails UnknownStack {}
  expect forest.tally([Sample { stack: stale, weight: 0 }]) fails UnknownStack {}
  expect forest.tally_by_value([Sample { stack: stale, weight: 0 }]) fails UnknownStack {}
  expect forest.sweep([stale]) fails UnknownStack {}
  expect forest.sweep([fresh, stale]) fails UnknownStack {}
  expect forest.to_list(fresh) == ["a", "b"]
  expect add(edit forest, ["a", "b"]) == fresh and forest.entry_count() == 2
}

test "a search of the empty stack or of an old handle never runs its test" {
  var forest = ReusingForest<Text>.new()
  stale = add(edit forest, ["a"])
  _ = forest.sweep([stale])
  expect forest.last_passing(Stack.empty(), _ => panic("the test ran")) is none
  expect forest.last_passing(stale, _ => panic("the test ran")) fails UnknownStack {}
}

// The proofs that the two kinds of forest agree leave out a test that keeps state, and a call that
// panics in a Forest. These two cover those.
test "a search runs its test on the entries that a forest's does" (answers: List<Bool>) {
  var forest = ReusingForest<Int>.new(), by_reusing = List<Int>(), by_plain = List<Int>()
  stack = forest.push_all_reusing(Stack.empty(), List.filled_by(answers.size, n => n))
  found = forest.last_passing(stack, value => {
    by_reusing.push(value)
    answers[by_reusing.size - 1]
  })

  expected = forest.forest.last_passing(stack, value => {
    by_plain.push(value)
    answers[by_plain.size - 1]
  })

  expect found == expected and by_reusing == by_plain
}

test "truncating to a negative size panics, as it does in a forest" {
  sim.allow_panics(2)
  var forest = ReusingForest<Text>.new()
  (stack, size) = (add(edit forest, ["a"]), each(-1, Int.min_value()))
  expect tasks.isolated(() => forest.forest.truncate(stack, size)) fails tasks.StopReport { .. }
  expect tasks.isolated(() => forest.truncate(stack, size)) fails tasks.StopReport { .. }
}

// A handle's fields are private, so only a Map can hash one.
data Frame { caller: Stack<Int>, lines: List<Int>, inlined: Text? }

test "any value that can be a map's key can be reused" {
  var forest = ReusingForest<Frame>.new()
  frames = [
    Frame { caller: Stack.empty(), lines: [1], inlined: none },
    Frame { caller: Stack.empty(), lines: [1], inlined: "" },
    Frame { caller: Stack.empty(), lines: [], inlined: none },
  ]

  stacks = frames.map(frame => forest.push_reusing(Stack.empty(), frame))
  expect frames.map(frame => forest.push_reusing(Stack.empty(), frame)) == stacks
  expect forest.entry_count() == 3
}
