// A sampling profiler, from lists of frames to printed totals. README.md shows it too.
import stackforest { ReusingForest, Sample, Stack }

fn main() {
  captures: List<List<Text>> = [
    ["main", "load", "read"],
    ["main", "draw"],
    ["main", "load", "parse"],
    ["main", "load", "read"],
    ["main", "load"],
  ]

  var forest = ReusingForest<Text>.new(), samples = List<Sample<Text>>()
  for frames in captures {
    samples.push(Sample { stack: forest.push_all_reusing(Stack.empty(), frames), weight: 10 })
  }

  for row in forest.tally(samples) {
    indent = "  ".repeat(forest.size(row.stack))
    Console.print("{indent}{forest.top(row.stack) else "all"}: {row.total} ms, {row.own} its own")
  }

  Console.print("\nBy function:")
  for row in forest.tally_by_value(samples) {
    Console.print("  {row.value}: {row.own} ms its own, {row.total} in all")
  }
}
