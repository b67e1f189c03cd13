# stackforest
A Stet package for many immutable stacks that share their lower parts in one store. It suits a
search, a call tracer or a profiler that holds thousands of sequences that differ only near the end.
Pushing onto any stack returns a new handle of eight bytes, and leaves the old one usable.

To add it to your project, run `stet add PATH/TO/THIS/FOLDER local/stackforest`.

<!-- test/strict.sh reads this block: routes program -->
```stet
import local/stackforest { Forest, Stack }

fn main() {
  var forest = Forest<Text>.new()
  home = forest.push(Stack.empty(), "home")
  bridge = forest.push(home, "bridge")
  var mill = forest.push(bridge, "mill")
  tower = forest.push(bridge, "tower")

  Console.print(forest.get(mill, 1) else "nowhere")
  Console.print(forest.to_list(forest.shared_base([mill, tower])).join(" "))

  // A sweep ends every older handle, so keep the replacements that it returns.
  mill = forest.sweep([mill])[0]
  Console.print("{forest.entry_count()} {forest.has(mill)} {forest.has(tower)}")
}
```

<!-- test/strict.sh reads this block: routes output -->
```
bridge
home bridge
3 true false
```

demo/main.stet is a longer example, which traces calls.

## A profiler
A `ReusingForest` stores equal stacks once, `tally` adds up the flame graph, and `tally_by_value`
shows which functions cost the most. This is demo/profiler.stet, where a capture counts for 10 ms.

<!-- test/strict.sh reads this block: profiler program -->
```stet
import local/stackforest { ReusingForest, Sample, Stack }

fn main() {
  captures: List<List<Text>> = [
    ["main", "load", "read"],
    ["main", "draw"],
    ["main", "load", "parse"],
    ["main", "load", "read"],
    ["main", "load"],
  ]

  var forest = ReusingForest<Text>.new(), samples = List<Sample<Text>>()
  for frames in captures {
    samples.push(Sample { stack: forest.push_all_reusing(Stack.empty(), frames), weight: 10 })
  }

  for row in forest.tally(samples) {
    indent = "  ".repeat(forest.size(row.stack))
    Console.print("{indent}{forest.top(row.stack) else "all"}: {row.total} ms, {row.own} its own")
  }

  Console.print("\nBy function:")
  for row in forest.tally_by_value(samples) {
    Console.print("  {row.value}: {row.own} ms its own, {row.total} in all")
  }
}
```

<!-- test/strict.sh reads this block: profiler output -->
```
all: 50 ms, 0 its own
  main: 50 ms, 0 its own
    load: 40 ms, 10 its own
      read: 20 ms, 20 its own
      parse: 10 ms, 10 its own
    draw: 10 ms, 10 its own

By function:
  read: 20 ms its own, 20 in all
  load: 10 ms its own, 40 in all
  parse: 10 ms its own, 10 in all
  draw: 10 ms its own, 10 in all
  main: 0 ms its own, 50 in all
```

## The calls
These are methods of a `Forest<T>`, and n is the size of the stack.

| Call | What it returns | Time |
|-|-|-|
| `push(stack, value)` | The stack with the value on top | Constant, amortized |
| `size(stack)` | The number of entries in it | Constant |
| `top(stack)`, `pop(stack)` | The top value, or the stack below it. None if it's empty | Constant |
| `get(stack, depth)` | The value at a depth, where the bottom is 0. None if out of range | log n |
| `truncate(stack, size)` | The stack of at most its lowest `size` entries | log n |
| `last_passing(stack, test)` | The stack up to the last entry that passes a monotone test, or none | log n |
| `shared_base(stacks)` | The stack up to their deepest common entry, which may be empty | log n each |
| `to_list(stack)` | A copy of its values, bottom first | n |
| `tally(samples)` | A row for the empty stack, and one for each entry that a sample has | Samples, plus rows × log rows |
| `tally_by_value(samples)` | A row for each value that a sample has, the costliest first | That of `tally`, plus the size of each of its rows' values |
| `sweep(stacks)` | A replacement for each handle, having dropped all entries that they don't reach | Entries in the store, plus handles |
| `has(stack)`, `entry_count()` | Whether a handle is accepted, and how many entries are stored | Constant |

A `ReusingForest<T>` has all of those and two more, and takes any values that can be a Map's keys.
`ReusingForest.new(forest)` takes over a Forest with its entries and handles, and `.forest` lends it
to a function that reads one.

| Call | What it returns | Time |
|-|-|-|
| `push_reusing(stack, value)` | The stack with the value on top, by an entry that the store already has if there is one | On average, constant plus the size of the value |
| `push_all_reusing(stack, values)` | The stack after doing that for each value, bottom first | The same for each value |

- **Sharing is by entry, and not by value.** Two plain pushes of equal values make two entries.
  Handles are equal if they have the same entries, and can be a Map's keys.
- **A reusing push looks for an equal value directly on that very stack.** Every entry in the store
  counts, whichever push made it, and of several it takes the one that was pushed first.
- **A tally's row** has a `stack`, its `own` weight (of the samples that are exactly that stack) and
  its `total` (with those that are built on it). The empty stack comes first, each row is followed
  at once by those built on it, and branches come in the order that they were pushed. A tally fails
  with `InvalidWeights` if a weight is negative or their sum is over 2^63 − 1, unless it has a
  handle to refuse.
- **A tally by value** merges the rows that have equal top values, so it needs values that can be a
  Map's keys. Its row has a `value`, its `own` weight (of the samples that have it on top) and its
  `total` (of those that have it anywhere). A sample counts once in a total, even if a recursion put
  the value in it many times. The highest `own` comes first, then the highest `total`, and then the
  value that `tally` shows first. The empty stack gets no row. It fails just as `tally` does.
- **After a sweep, every older handle is refused,** except the empty stack. A call that's given one
  fails with `UnknownStack`, and changes nothing.
- **Use a handle only with its own forest.** As with an index into the wrong list, another forest
  may take it for one of its own. That goes for a copy too, so if you go back to a saved copy of a
  forest, drop the handles that you got after saving it.
- **A forest can run out of ids,** and then a sweep panics. It has over 9 × 10^18, and each sweep
  uses one for every entry in the store, even those that it skips. At a thousand sweeps a second, a
  million entries last 290 years. Sweeping nonstop, we estimate 3 days for two million entries and
  2.5 hours for 100 million.
- **A test is monotone** if its answer changes at most once on the way up the stack, as
  `call.started_ms <= 50` does. With any other test, a search may miss entries that pass.

## Speed and size
An entry takes 12 bytes plus its value, and 4 more once the forest has been swept. Entries past the
first four billion take 12 more. Each level of the deepest stack adds up to 5 bytes. A sweep keeps
the space that it frees for later pushes, until it leaves under a sixteenth of the most entries that
the forest has had.

Reusing pushes keep an index, with a copy of each entry's value and about 35 bytes more. A sweep
drops it, and a later reusing push builds it again for the entries that were kept, apart from those
that all the kept stacks share. Those need no index, so the entries that a sweep skips don't slow
the reusing pushes after it.

**Large values are slow in reusing pushes and in a tally by value.** Both hash and compare whole
values, so their time grows with the size of each value, even one that's shared through a `Frozen`.
One reusing push may also index all that plain pushes have stored, or that a sweep has kept. With a
million frames that share one text of 100 KB, `tally` took 0.1 s, `tally_by_value` 11 s and the
first reusing push 22 s. To avoid that, push a small id, and keep the large value in your own list.

A tally needs about 80 bytes a row while it runs. A tally by value runs one, and then copies each
distinct value. The index and the tallies use Maps, which hold up to 2^32 − 1 items.

Every entry has its skew-binary jump, which gives the times above for any shape of forest. Some
common shapes are faster:
- After a sweep, reading from the part that most of the kept stacks share takes constant time, and
  later sweeps skip the part that all of them share, up to where a newer push branches from it.
- Entries that were pushed one on another, with no push in between, are read with a shorter walk
  and copied in one piece.
- While each push is onto the newest stack or a lower part of it, as in a call tracer, the shared
  base of any number of stacks takes one walk.

| We measured | Time | Memory |
|-|-|-|
| bench/search.stet: 1,000 live stacks for 20,000 rounds, so 20 million pushes and reads | 0.8 s | 4 MB |
| The same with 10 stacks for 200,000 rounds | 0.07 s | 6 MB |
| bench/tracer.stet: ten million calls and returns, and four million queries | 2.4 s | 114 MB |

In a forest of four million, with stacks up to two million deep, we measured about 30 ns for a push,
0.3 µs for a random read, 2 µs for a search, 3 µs for the base of two stacks, and 10 ns an entry for
a sweep (test/large.stet). Most of a query's time there is spent waiting for memory.

With millions of entries, a reusing push of an Int took 20 to 250 ns, and a tally 250 to 450 ns a
row. Storing 100,000 samples of 30 named frames took 50 ms and 532 entries, and their tally 2 ms.
A tally by value of a million different Ints took 0.2 s and 90 MB. A search that made 20 million
reusing pushes and 20,000 sweeps took 0.6 s (test/sweeping.stet).

## What's proved
These are proved for a `Forest` of any shape and size, and for the two reusing pushes.
- Each call that both kinds of forest have answers and fails in a `ReusingForest` just as it does in
  the Forest inside, makes the same change to that, and adds no panic. So the rest of this list
  holds for both.
- A push returns the stack with one more value on top, and never changes what any existing handle
  reads.
- `size`, `top`, `pop`, `get`, `truncate` and `to_list` give what a plain list would.
- With a monotone test, `last_passing` finds the last entry that passes, or none if none does. With
  any test, an entry that it finds passes.
- The shared base is the deepest entry that all the stacks have.
- A sweep keeps exactly the entries that the named handles reach. Each replacement is accepted and
  reads what its handle did, and two replacements share just the entries that their handles shared.
  The entries stay in the order that they were pushed.
- A reusing push returns the stack with the values on top, and never changes what any handle reads.
  For each value it takes the first matching entry that was pushed, and it only makes one if there's
  none. Doing it again gives the same entry and stores nothing, whatever is pushed or swept in
  between, so long as the entry is kept. A sweep leaves no copy of a value in the index.
- A tally has one row for the empty stack, one for each entry that a sample has, and no others. A
  row's `own` is the weight of the samples that are exactly its stack, and its `total` adds those
  that are built on it.
- A tally by value has one row for each value that a sample has, and no others. A row's `own` is the
  weight of the samples that have its value on top. Its `total` is that of the samples that have it
  anywhere, each counted once. The own weights add up to the weight of the samples that aren't empty.
- Both tallies list their rows in the order given under "The calls", and can't change the forest.
  If the handles are accepted, they fail just when a weight is negative or the sum is over 2^63 − 1.
- A handle from before a sweep is refused, whatever is pushed or swept later. Two handles that a
  forest accepts are equal just if they have the same entries.
- A call fails with `UnknownStack` just when `has` is false for a handle that it's given, and it
  then changes nothing. A search can also fail with whatever your test does, including that.
- Every call ends, and none panics, unless `truncate` is given a negative size or a sweep runs out
  of ids. A forest has over 9 × 10^18 ids, and a sweep uses just one for each entry in the store.

These limits on work are proved too. They count each read of a link, which leads from an entry to
its parent or along its jump. Here n is the stack's size, and b is the number of binary digits in n
(20 for a million). For `shared_base`, the proved b is that of the whole store's size. The limits on
reads and tallies are proved for a `Forest`, to which a `ReusingForest` hands those calls.

| Call | Links that it reads, at most | Also at most |
|-|-|-|
| `size`, `top` | None | |
| `pop` | 1 | |
| `get`, `truncate` | 3b | |
| `last_passing` | 9b | 3b runs of the test |
| `shared_base` | 15b for each stack | 9b steps for each stack, where one step may move two walks |
| `to_list` | 2n | |
| `tally` | 2 for each row | |
| `tally_by_value`, if it succeeds | 2 for each row of the ordinary tally | |
| `sweep` | 6 for each entry that it doesn't skip | In a `ReusingForest`, 7 if each entry that it leaves to be indexed counts as a link |
| All of a forest's pushes and sweeps together | 4 for each push, and 8 for each entry in the store at each sweep | |
| The same in a `ReusingForest`, with both kinds of push | 5 for each value, and 9 for each entry at each sweep | |

### Where the proofs stop
- The proofs are checked for the types of value that this project uses, such as Int and Text, and
  for its own search tests (proved.stet). They don't cover what your test or your values' cleanups
  do, running out of memory or filling a Map. They take the standard library's claims as given, such
  as those of its sort.
- The limits count links, and not time. They leave out guards, a list's growth, the moving of
  values, a Map's lookups, the tallies' sorts and their passes over the samples and rows, and a
  sweep's passes over its handles and marks. A search's tests are counted at the one helper that
  runs them.
- `stet add` reports 38 unproved guards and 2 calls of `panic`, since it doesn't use these proofs.
  Here the guards are proved never to fail, though they stay in the code. One panic is for running
  out of ids, and the other could only stop a build.

## What's only tested
- That a copy of a forest accepts the handles from before it was made, and then goes its own way.
- That a `ReusingForest`'s search runs its test on the same entries as a Forest's, and that its
  `truncate` panics on a negative size too.
- That a search passes on its test's failure, tests no entry twice, and doesn't run its test in some
  way that the proof doesn't count.
- That a sweep or a refused push cleans up the values that it drops, and no others.
- That a forest finds the shapes under "Speed and size". The proofs show that its shortcuts are
  right, and not that it takes them.
- That no call is far slower than it should be on millions of entries (test/large.stet), and that
  reusing pushes stay fast between frequent sweeps (test/sweeping.stet). Exact times and sizes in
  memory are only measured.
- That the guards take constant time, whichever of them your build keeps (test/guards.sh and
  test/importer.sh).
- That your program can say `must terminate` and be released, whichever of the calls it makes
  (test/strict.sh).

The tests also run generated sequences of calls beside plain lists (tests/model.tests and
tests/reusing_model.tests), and beside the code from before the tuning (tests/compare.tests).
Entries past four billion are run by lowering that threshold.
