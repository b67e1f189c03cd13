#!/bin/sh
# Releases programs that say `must terminate`, in a project that has added the package. A user's
# release doesn't use this project's proofs to see that a loop ends, so only this shows that it can.
set -eu

package=$PWD
work=$(mktemp -d)
trap 'rm -rf "$work"' EXIT
cd "$work"
stet new . tool empty

# This counts every loop in the package, even one that none of the programs below reaches.
report=$(stet add "$package" local/stackforest 2>&1)
if echo "$report" | grep 'may not terminate'; then exit 1; fi

# Releases the program on standard input, and expects it to print $1.
release() {
  { printf 'must terminate\n\n'; cat; } > src/main.stet
  stet release
  out/main > out/printed
  printf '%s\n' "$1" | diff - out/printed
}

# Prints the fenced block that comes after a comment with this name in README.md, or else fails.
readme_block() {
  awk -v marker="<!-- test/strict.sh reads this block: $1 -->" '
    $0 == marker { is_next = 1 }
    is_next && /^```/ { if (is_inside) exit; is_inside = 1; next }
    is_inside
    END { if (!is_inside) { print "README.md has no block after " marker > "/dev/stderr"; exit 1 } }
  ' "$package/README.md"
}

for example in routes profiler; do
  program=$(readme_block "$example program")
  output=$(readme_block "$example output")
  printf '%s\n' "$program" | release "$output"
done

# Prints a function that makes each of the calls that both kinds of forest have.
common_calls() {
  cat <<END

fn $1(edit forest: $2<Int>) {
  low = forest.push(Stack.empty(), 1)
  (left, right) = (forest.push(low, 2), forest.push(low, 3))
  high = forest.push(left, 4)
  samples = [Sample { stack: high, weight: 5 }, Sample { stack: right, weight: 2 }]
  checks = [
    forest.size(high) == 3 and forest.top(high) == 4 and forest.get(high, 1) == 2,
    forest.pop(high) == left and forest.truncate(high, 1) == low,
    forest.last_passing(high, value => value < 4) == left,
    forest.shared_base([high, right]) == low,
    forest.tally(samples).map(row => row.total) == [7, 7, 5, 5, 2],
    forest.tally_by_value(samples).map(row => row.value) == [4, 3, 1, 2],
  ]

  kept = forest.sweep([high])[0]
  Console.print("{checks.all(is_right => is_right)} {forest.to_list(kept)}")
  Console.print("{forest.entry_count()} {forest.has(high)} {kept.is_empty()}")
}
END
}

every_call() {
  cat <<'END'
import local/stackforest { Forest, ReusingForest, Sample, Stack }

fn main() {
  var plain = Forest<Int>.new(), reusing = ReusingForest<Int>.new()
  use_plain(edit plain)
  use_reusing(edit reusing)

  var taken = ReusingForest.new(plain)
  top = taken.push_all_reusing(taken.push_reusing(Stack.empty(), 1), [2, 5])
  Console.print("{taken.forest.to_list(top)} {taken.entry_count()}")
}
END
  common_calls use_plain Forest
  common_calls use_reusing ReusingForest
}

every_call | release 'true [1, 2, 4]
3 false false
true [1, 2, 4]
3 false false
[1, 2, 5] 4'
