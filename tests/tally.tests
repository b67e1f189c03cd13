import stackforest { Forest, InvalidWeights, ReusingForest, Row, Sample, Stack, UnknownStack }
import ./helpers { add, at, describe_rows, describe_value_rows }

test "rows are depth first, with branches in the order of their pushes, also after a sweep" {
  var forest = ReusingForest<Text>.new()
  reading = add(edit forest, ["main", "load", "read"])
  draw = add(edit forest, ["main", "draw"])
  parse = add(edit forest, ["main", "load", "parse"])
  idle = add(edit forest, ["idle"])
  load = forest.truncate(parse, 2)
  var samples: List<Sample<Text>> = [
    at(parse, 2),
    at(draw, 4),
    at(reading, 3),
    at(load, 1),
    at(parse, 5),
    at(Stack.empty(), 6),
  ]

  rows = "empty (6, 21), main (0, 15), load (1, 11), read (3, 3), parse (7, 7), draw (4, 4)"
  expect describe_rows(forest, forest.tally(samples)) == rows

  samples.push(at(idle, 0))
  expect describe_rows(forest, forest.tally(samples)) == "{rows}, idle (0, 0)"

  named = [idle, parse, draw, reading, load]
  replacements = forest.sweep(named)
  for edit sample in samples {
    if named.find(sample.stack) is some(place) { sample.stack = replacements[place] }
  }

  expect describe_rows(forest, forest.tally(samples)) == "{rows}, idle (0, 0)"
}

test "separate entries get separate rows, even if their values are equal" {
  var forest = Forest<Text>.new()
  a1 = forest.push(Stack.empty(), "a")
  a2 = forest.push(Stack.empty(), "a")
  b = forest.push(a2, "b")
  expect forest.tally([at(b, 2), at(a1, 1)]) == [
    Row { stack: Stack.empty(), own: 0, total: 3 },
    Row { stack: a1, own: 1, total: 1 },
    Row { stack: a2, own: 0, total: 2 },
    Row { stack: b, own: 2, total: 2 },
  ]

  expect forest.tally([]) == [Row { stack: Stack.empty(), own: 0, total: 0 }]
}

test "samples of one entry share a row in both tallies, whichever calls returned their handles" {
  var forest = ReusingForest<Text>.new()
  (first, second) = (add(edit forest, ["a", "b", "c"]), add(edit forest, ["a", "b", "z"]))
  popped = forest.pop(first) else panic("it has entries")
  found = forest.last_passing(second, value => value <= "b") else panic("b passes")
  samples = [at(popped, 1), at(found, 2), at(forest.shared_base([first, second]), 4)]
  expect describe_rows(forest, forest.tally(samples)) == "empty (0, 7), a (0, 7), b (7, 7)"
  expect describe_value_rows(forest.tally_by_value(samples)) == "b (7, 7), a (0, 7)"
}

test "no weight may be negative, and their sum has to fit" {
  var forest = ReusingForest<Text>.new()
  a = add(edit forest, ["a"])
  b = add(edit forest, ["b"])
  most = Int.max_value()
  expect describe_rows(forest, forest.tally([at(a, most), at(b, 0)]))
    == "empty (0, {most}), a ({most}, {most}), b (0, 0)"
  expect forest.tally([at(a, most), at(b, 1)]) fails InvalidWeights {}
  expect forest.tally([at(a, 5), at(a, each(-1, Int.min_value()))]) fails InvalidWeights {}
  expect forest.tally([at(a, most), at(a, most), at(a, 2)]) fails InvalidWeights {}
}

test "a handle from before a sweep is refused, whatever the weights are" {
  var forest = ReusingForest<Text>.new()
  stale = add(edit forest, ["a"])
  _ = add(edit forest, ["b"])
  fresh = forest.sweep([stale])[0]
  expect forest.tally([at(stale, 0)]) fails UnknownStack {}
  expect forest.tally([at(fresh, -1), at(stale, 1)]) fails UnknownStack {}
  expect forest.tally([
    at(fresh, Int.max_value()),
    at(fresh, 1),
    at(stale, 1),
  ]) fails UnknownStack {}
  expect forest.entry_count() == 1
}

test "a refused handle and a bad weight each say what's wrong" {
  var forest = ReusingForest<Text>.new()
  stale = add(edit forest, ["a"])
  fresh = forest.sweep([stale])[0]
  refused = describe_rows(forest, forest.tally([at(stale, 1)])) catch e { "{e}" }
  expect refused == "the stack is from before a sweep, or from another forest"

  negative = describe_rows(forest, forest.tally([at(fresh, -1)])) catch e { "{e}" }
  expect negative == "a weight is negative, or the weights add up to more than 2^63 - 1"
}

unique type Reading { level: F64 }

test "a tally takes values that can't be compared or copied" {
  var forest = Forest<Reading>.new()
  stack = forest.push(Stack.empty(), Reading { level: 0.5 })
  rows = forest.tally([at(stack, 2), at(stack, 3)])
  expect rows.size == 2 and rows[1] == Row { stack, own: 5, total: 5 }
}
