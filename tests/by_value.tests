import stackforest { Forest, InvalidWeights, ReusingForest, Sample, Stack, UnknownStack, ValueRow }
import ./helpers { add, at, describe_value_rows }

test "a function that's called from several places gets one row" {
  var forest = ReusingForest<Text>.new()
  samples = [
    at(add(edit forest, ["main", "load", "read"]), 3),
    at(add(edit forest, ["main", "load", "parse"]), 7),
    at(add(edit forest, ["main", "draw", "read"]), 4),
    at(add(edit forest, ["main", "load"]), 1),
  ]

  expect describe_value_rows(forest.tally_by_value(samples))
    == "read (7, 7), parse (7, 7), load (1, 11), main (0, 15), draw (0, 4)"
  expect forest.entry_count() == 6
}

test "a tie in own weight goes to the higher total" {
  var forest = ReusingForest<Text>.new()
  samples = [
    at(add(edit forest, ["a"]), 2),
    at(add(edit forest, ["b"]), 2),
    at(add(edit forest, ["b", "c"]), 1),
  ]

  expect describe_value_rows(forest.tally_by_value(samples)) == "b (2, 3), a (2, 2), c (1, 1)"
}

test "equal values from plain pushes are merged" {
  var forest = Forest<Text>.new()
  a1 = forest.push(Stack.empty(), "a")
  a2 = forest.push(Stack.empty(), "a")
  b = forest.push(a2, "b")
  expect describe_value_rows(forest.tally_by_value([at(b, 2), at(a1, 1), at(b, 3)]))
    == "b (5, 5), a (1, 6)"
}

test "values at weight zero get rows in the tally's order, and the empty stack gets none" {
  var forest = ReusingForest<Text>.new()
  _ = add(edit forest, ["p"])
  q = add(edit forest, ["q"])
  r = add(edit forest, ["p", "r"])
  _ = add(edit forest, ["s"])
  empty = at(Stack<Text>.empty(), 9)
  rows = "p (0, 0), r (0, 0), q (0, 0)"
  expect describe_value_rows(forest.tally_by_value([at(q, 0), at(r, 0), empty])) == rows

  kept = forest.sweep([q, r])
  expect describe_value_rows(forest.tally_by_value([at(kept[0], 0), at(kept[1], 0), empty])) == rows
  expect forest.tally_by_value([]).is_empty() and forest.tally_by_value([empty]).is_empty()
}

test "it fails as the ordinary tally does" {
  var forest = ReusingForest<Text>.new()
  a = add(edit forest, ["a"])
  b = add(edit forest, ["b"])
  most = Int.max_value()
  expect describe_value_rows(forest.tally_by_value([at(a, most), at(b, 0)]))
    == "a ({most}, {most}), b (0, 0)"
  expect forest.tally_by_value([
    at(a, most),
    at(b, 0),
    at(Stack.empty(), 1),
  ]) fails InvalidWeights {}
  expect forest.tally_by_value([at(a, -1)]) fails InvalidWeights {}

  fresh = forest.sweep([a])[0]
  expect forest.tally_by_value([at(fresh, -1), at(a, 0)]) fails UnknownStack {}
}

test "a recursive function's total counts each sample once" {
  var forest = ReusingForest<Text>.new()
  samples = [
    at(add(edit forest, ["f", "g", "f"]), 5),
    at(add(edit forest, ["f", "g", "f", "f", "g"]), 2),
    at(add(edit forest, ["f", "f"]), 1),
    at(add(edit forest, ["g", "f", "h"]), 4),
  ]

  expect describe_value_rows(forest.tally_by_value(samples)) == "f (6, 12), h (4, 4), g (2, 11)"
}

test "a recursion at the largest weight doesn't overflow" {
  var forest = ReusingForest<Text>.new()
  most = Int.max_value()
  samples = [at(add(edit forest, ["f", "f", "f"]), most), at(add(edit forest, ["g", "f"]), 0)]
  expect describe_value_rows(forest.tally_by_value(samples)) == "f ({most}, {most}), g (0, 0)"
}

test "a value that's none gets a row, unlike the empty stack" {
  var forest = Forest<Text?>.new()
  unnamed = forest.push(Stack.empty(), none)
  named = forest.push(unnamed, "a")
  expect forest.tally_by_value([at(named, 1), at(unnamed, 2), at(Stack.empty(), 4)]) == [
    ValueRow<Text?> { value: none, own: 2, total: 3 },
    ValueRow<Text?> { value: "a", own: 1, total: 1 },
  ]
}
