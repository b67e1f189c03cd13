# stackforest
This Stet package keeps many immutable stacks in one store, where they share their lower parts. It
suits a search, a call tracer or a profiler that holds thousands of sequences that differ only near
the end.

## Getting started
To add it to your project, run `stet add PATH/TO/THIS/FOLDER local/stackforest`.

A `Forest` is the store, and a `Stack` is a handle of eight bytes to one stack in it. Pushing onto
any stack stores one entry and returns a new handle, and the old handle stays usable. A sweep drops
the entries of the stacks that you no longer need.

<!-- test/strict.sh reads this block: routes program -->
```stet
import local/stackforest { Forest, Stack }

fn main() {
  var forest = Forest<Text>.new()
  home = forest.push(Stack.empty(), "home")
  bridge = forest.push(home, "bridge")
  var mill = forest.push(bridge, "mill")
  tower = forest.push(bridge, "tower")

  Console.print(forest.get(mill, 1) else "nowhere")
  Console.print(forest.to_list(forest.shared_base([mill, tower])).join(" "))

  // A sweep ends every older handle, so keep the replacements that it returns.
  mill = forest.sweep([mill])[0]
  Console.print("{forest.entry_count()} {forest.has(mill)} {forest.has(tower)}")
}
```

<!-- test/strict.sh reads this block: routes output -->
```
bridge
home bridge
3 true false
```

demo/main.stet is a longer example, which traces calls.

## The calls
These are methods of a `Forest<T>`, and n is the size of the stack.

| Call | What it returns | Time |
|-|-|-|
| `push(stack, value)` | The stack with the value on top, in a new entry | Constant, amortized |
| `size(stack)` | The number of entries in it | Constant |
| `top(stack)`, `pop(stack)` | The top value, or the stack below it. None if it's empty | Constant |
| `get(stack, depth)` | The value at a depth, where the bottom is 0. None if out of range | log n |
| `truncate(stack, size)` | The stack of at most its lowest `size` entries. A negative size panics | log n |
| `last_passing(stack, test)` | The stack up to the last entry that passes a monotone test, or none | log n |
| `shared_base(stacks)` | The stack up to their deepest common entry, which may be empty | log n each |
| `to_list(stack)` | A copy of its values, bottom first | n |
| `sweep(stacks)` | A replacement for each handle, having dropped just the entries that they don't reach | Entries in the store, plus handles |
| `has(stack)`, `entry_count()` | Whether a handle is accepted, and how many entries are stored | Constant |

- **No push changes what an existing handle reads.**
- **Sharing is by entry, and not by value.** Two plain pushes of equal values make two entries.
  Handles are equal just if they have the same entries, and can be a Map's keys.
- **After a sweep, every older handle is refused for good,** except the empty stack. Each
  replacement reads what its handle did, and two share just the entries that their handles shared.
  The entries stay in the order that they were pushed.
- **A call fails with `UnknownStack`** just when `has` is false for a handle that it's given, and it
  then changes nothing. A search can also fail with whatever your test does, including that.
- **A test is monotone** if its answer changes at most once on the way up the stack, as
  `call.started_ms <= 50` does. With any other test, a search may miss entries that pass, though an
  entry that it finds does pass.

## Profiling
A `ReusingForest` stores equal stacks once, `tally` adds up the flame graph, and `tally_by_value`
shows which functions cost the most. This is demo/profiler.stet, where a capture counts for 10 ms.

<!-- test/strict.sh reads this block: profiler program -->
```stet
import local/stackforest { ReusingForest, Sample, Stack }

fn main() {
  captures: List<List<Text>> = [
    ["main", "load", "read"],
    ["main", "draw"],
    ["main", "load", "parse"],
    ["main", "load", "read"],
    ["main", "load"],
  ]

  var forest = ReusingForest<Text>.new(), samples = List<Sample<Text>>()
  for frames in captures {
    samples.push(Sample { stack: forest.push_all_reusing(Stack.empty(), frames), weight: 10 })
  }

  for row in forest.tally(samples) {
    indent = "  ".repeat(forest.size(row.stack))
    Console.print("{indent}{forest.top(row.stack) else "all"}: {row.total} ms, {row.own} its own")
  }

  Console.print("\nBy function:")
  for row in forest.tally_by_value(samples) {
    Console.print("  {row.value}: {row.own} ms its own, {row.total} in all")
  }
}
```

<!-- test/strict.sh reads this block: profiler output -->
```
all: 50 ms, 0 its own
  main: 50 ms, 0 its own
    load: 40 ms, 10 its own
      read: 20 ms, 20 its own
      parse: 10 ms, 10 its own
    draw: 10 ms, 10 its own

By function:
  read: 20 ms its own, 20 in all
  load: 10 ms its own, 40 in all
  parse: 10 ms its own, 10 in all
  draw: 10 ms its own, 10 in all
  main: 0 ms its own, 50 in all
```

### Reusing pushes
A `ReusingForest<T>` takes any values that can be a Map's keys. It has all of a Forest's calls,
which answer and fail alike, and these two more. `ReusingForest.new(forest)` takes over a Forest
with its entries and handles, and `.forest` lends it to a function that reads one.

| Call | What it returns | Time |
|-|-|-|
| `push_reusing(stack, value)` | The stack with the value on top, by an entry that the store already has if there is one | On average, constant plus the size of the value |
| `push_all_reusing(stack, values)` | The stack after doing that for each value, bottom first | The same for each value |

A reusing push looks for an equal value directly on that very stack. Every entry in the store
counts, whichever push made it, and of several it takes the one that was pushed first. So doing it
again gives the same entry and stores nothing, whatever is pushed or swept in between, so long as
the entry is kept.

### Tallies
Both kinds of forest have both tallies, and neither tally changes the forest. If all of its handles
are accepted, a tally fails, with `InvalidWeights`, just when a weight is negative or their sum is
over 2^63 − 1.

| Call | What it returns | Time |
|-|-|-|
| `tally(samples)` | One row for the empty stack, and one for each entry that a sample has | Samples, plus rows × log rows |
| `tally_by_value(samples)` | One row for each value that a sample has | That of `tally`, plus the size of each of its rows' values |

A row of `tally` has a `stack`, its `own` weight (of the samples that are exactly that stack) and
its `total` (with those that are built on it). The empty stack comes first, each row is followed at
once by those built on it, and branches come in the order that they were pushed.

`tally_by_value` needs values that can be a Map's keys. Its row has a `value`, its `own` weight (of
the samples that have it on top) and its `total` (of those that have it anywhere). A sample counts
once in a total, even if a recursion put the value in it many times. The own weights add up to the
weight of the samples that aren't empty. The highest `own` comes first, then the highest `total`,
and then the value that `tally` shows first.

## Limits
- **Use a handle only with its own forest.** As with an index into the wrong list, another forest
  may take it for one of its own. That goes for a copy too, so if you go back to a saved copy of a
  forest, drop the handles that you got after saving it.
- **A forest can run out of ids,** and then a sweep panics. It has over 9 × 10^18, and each sweep
  uses one for every entry in the store. At a thousand sweeps a second, a million entries last 290
  years. Sweeping nonstop, we estimate 3 days for two million entries and 2.5 hours for 100 million.
- **Large values are slow in reusing pushes and in a tally by value.** Both hash and compare whole
  values, even one that's shared through a `Frozen`. To avoid that, push a small id, and keep the
  large value in your own list.
- **One reusing push can take much longer than the rest,** since it may have to index all that plain
  pushes have stored, or that a sweep has kept.
- **Reusing pushes and the tallies use Maps,** which hold up to 2^32 − 1 items.

## Speed and size
Each entry has a link to its parent and a longer, skew-binary jump, which give the times above for
any shape of forest. Some common shapes are faster:
- After a sweep, reading from the part that most of the kept stacks share takes constant time, and
  later sweeps skip the part that all of them share, up to where a newer push branches from it.
- Entries that were pushed one on another, with no push in between, are read with a shorter walk
  and copied in one piece.
- While each push is onto the newest stack or a lower part of it, as in a call tracer, the shared
  base of any number of stacks takes one walk.

An entry takes 12 bytes plus its value, and 4 more once the forest has been swept. Entries past the
first four billion take 12 more. Each level of the deepest stack adds up to 5 bytes. A sweep keeps
the space that it frees for later pushes, until it leaves under a sixteenth of the most entries that
the forest has had.

Reusing pushes keep an index, with a copy of each entry's value and about 35 bytes more. A sweep
drops it, and a later reusing push builds it again for the entries that were kept, apart from those
that all the kept stacks share. Those need no index, so the entries that a sweep skips don't slow
the reusing pushes after it.

A tally needs about 80 bytes a row while it runs. A tally by value runs one, and then copies each
distinct value.

| We measured | Time | Memory |
|-|-|-|
| bench/search.stet: 1,000 live stacks for 20,000 rounds, so 20 million pushes and reads | 0.8 s | 4 MB |
| bench/tracer.stet: ten million calls and returns, and four million queries | 2.4 s | 114 MB |
| test/large.stet: a push, in a forest of four million with stacks up to two million deep | 30 ns | |
| There, a random read, a search and the base of two stacks, which mostly wait for memory | 0.3, 2 and 3 µs | |
| There, a sweep | 10 ns an entry | |
| A reusing push of an Int, with millions of entries | 20 to 250 ns | |
| test/sweeping.stet: a search with 20 million reusing pushes and 20,000 sweeps | 0.6 s | |
| A tally, with millions of entries | 250 to 450 ns a row | |
| A tally by value of a million different Ints | 0.2 s | 90 MB |
| `tally`, `tally_by_value` and the first reusing push, on a million frames that share a text of 100 KB | 0.1, 11 and 22 s | |

## What's proved
These are proved for a forest of any shape and size:
- Pushes, reads, searches, shared bases, sweeps, reusing pushes and both tallies give the answers,
  make the changes and fail in just the cases that "The calls" and "Profiling" describe.
- Each call that both kinds of forest have answers and fails in a `ReusingForest` just as it does in
  the Forest inside, makes the same change to that, and adds no panic.
- A sweep leaves no copy of a value in the reusing pushes' index.
- Every call ends, and none panics, unless `truncate` is given a negative size or a sweep runs out
  of ids. The number of ids, and how many a sweep uses, are proved too.

The times in the tables aren't proved, but these limits on work are. Here b is the number of binary
digits in the stack's size n (20 for a million), or for `shared_base` in the whole store's size. The
limits on reads and tallies are proved for a `Forest`, to which a `ReusingForest` hands those calls.

| Call | Links that it reads, at most | Also at most |
|-|-|-|
| `size`, `top` | None | |
| `pop` | 1 | |
| `get`, `truncate` | 3b | |
| `last_passing` | 9b | 3b runs of the test |
| `shared_base` | 15b for each stack | 9b steps for each stack, where one step may move two walks |
| `to_list` | 2n | |
| `tally` | 2 for each row | |
| `tally_by_value`, if it succeeds | 2 for each row of the ordinary tally | |
| `sweep` | 6 for each entry that it doesn't skip | In a `ReusingForest`, 7 if each entry that it leaves to be indexed counts as a link |
| All of a forest's pushes and sweeps together | 4 for each push, and 8 for each entry in the store at each sweep | |
| The same in a `ReusingForest`, with both kinds of push | 5 for each value, and 9 for each entry at each sweep | |

### Where the proofs stop
- The proofs are checked for the types of value that this project uses, such as Int and Text, and
  for its own search tests (proved.stet). They don't cover what your test or your values' cleanups
  do, running out of memory or filling a Map. They take the standard library's claims as given, such
  as those of its sort.
- If your own claims rely on these, your release proves them again for your type of value, and its
  search can fall short. We've seen that for `push_reusing` on a record or tuple of Text and Int.
- The limits on work leave out guards, a list's growth, the moving of values, a Map's lookups, the
  tallies' sorts and their passes over the samples and rows, and a sweep's passes over its handles
  and marks. A search's tests are counted at the one helper that runs them.
- `stet add` reports 38 unproved guards and 2 calls of `panic`, since it doesn't use these proofs.
  Here the guards are proved never to fail, though they stay in the code. One panic is for running
  out of ids, and the other could only stop a build.

## What's only tested
- A copy of a forest accepts the handles from before it was made, and then goes its own way.
- A `ReusingForest`'s search runs its test on the same entries as a Forest's, and its `truncate`
  panics on a negative size too.
- A search passes on its test's failure, tests no entry twice, and doesn't run its test in some way
  that the proof doesn't count.
- A sweep or a refused push cleans up the values that it drops, and no others.
- A forest finds the faster shapes above. The proofs only show that its shortcuts are right.
- No call is far slower than it should be on millions of entries, whichever guards your build keeps,
  and reusing pushes stay fast between frequent sweeps. Exact times and sizes are only measured.
- Your program can say `must terminate` and be released, whichever of the calls it makes.

The tests also run generated sequences of calls beside models made of lists, and beside the code
from before the tuning. Entries past four billion are run by lowering that threshold. If you want to
work on the package, AGENTS.md says where its code and tests are.
