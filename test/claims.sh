#!/bin/sh
# Releases a program whose own claims rest on the package's, in a project that has added it.
# A user's release proves those again without proofs/found, and can miss a proof that's found here.
set -eu

package=$PWD
work=$(mktemp -d)
trap 'rm -rf "$work"' EXIT
cd "$work"
stet new . tool empty
stet add "$package" local/stackforest

cat > src/main.stet <<'END'
import local/stackforest { Forest, Row, Sample, Stack, ValueRow, keeps_order }

fn flame_graph(forest: Forest<Int>, samples: [Sample<Int>]) -> List<Row<Int>> {
  claim if succeeds { result.first()?.total == samples.sum(sample => sample.weight) }

  forest.tally(samples)
}

fn flat_table(forest: Forest<Int>, samples: [Sample<Int>]) -> List<ValueRow<Int>> {
  claim if succeeds {
    every row in result { row.total == forest.weight_with(samples, row.value) }
  }

  forest.tally_by_value(samples)
}

fn clean_up(edit forest: Forest<Int>, keep: [Stack<Int>]) -> List<Stack<Int>> {
  claim if succeeds { keeps_order(old forest, keep, forest, result) }

  forest.sweep(keep)
}

fn main() {
  var forest = Forest<Int>.new()
  pushed = forest.push(Stack.empty(), 1)
  samples = clean_up(edit forest, [pushed]).map(stack => Sample { stack, weight: 5 })
  Console.print("{flame_graph(forest, samples).size} {flat_table(forest, samples).size}")
}
END

stet release
[ "$(out/main)" = "2 1" ]
