# Reviews

## 2027-01-07, at fc6aab5
**No bug found.**

### What I tried
The callers were in other projects, which had added the package as a user would.
- 6,000 random histories beside a new model, with 300,000 rounds of reads, searches, shared bases
  and both tallies. They mixed both pushes, sweeps, refused sweeps and taking over a forest, with
  stacks up to 4,726 deep, recursion, many ties, weights of zero and sums of exactly 2^63 − 1.
- Reusing pushes and tallies by value on twenty types of value, with near misses such as none and 0,
  or ("ab", "") and ("a", "b"). A tally and a sweep of values that can't be compared or copied.
- Seven shapes of forest, at half a million and two million entries, with every entry sampled in
  random order. No tally took over 2.6 s, and a small one took no longer in the larger store.
- Both programs in README.md, which print what it says.
- Slips in a copy of the code. The prover caught a wrong `size`, an endless loop in the tally and a
  plain push among reusing ones. It passed a `ReusingForest` whose `get` panicked or read the wrong
  depth, and whose `tally` ignored its samples. README.md needs to say that where it lists the proofs.

### For the owner to decide
None of these breaks the spec.
1. **Should a strict project be able to release with this package?** With `must terminate` above the
   README's profiler, `stet release` rejects three of the package's loops (tally.stet:49 and 118,
   and tree.stet:218), and says that its author has to fix them. The first example has three such
   loops too. They're all proved to end here. With `must only panic explicitly`, the first example's
   `forest.sweep([mill])[0]` is rejected, but a user can write `.first() else panic(…)` instead.
2. **Are frequent sweeps fast enough with reusing pushes?** On a stack a million deep, 1,000 rounds
   of one push and one sweep take 7 ms with plain pushes, and 67 s with reusing ones. The ticket
   allowed that cost, and README.md names it.
3. **Another forest's handle still gives a wrong answer without warning,** and now a wrong table.
   Push "mill" in one forest and "tower" in another, and the second's tally by value of mill's
   handle shows "tower". Going back to a saved copy can do the same. You've accepted this before.

I agree with how NOTES.md answers its open question on recursion. I didn't run a forest out of ids.

## 2027-01-07, a second review, at 7b5fe9f
**No bug found.**

### What I tried
I looked where the first review didn't, mostly from projects that had added the package.
- **Running out of ids.** I swept a stack of 400 million entries nonstop. After 22.9 billion sweeps,
  in 21 minutes, it panicked as README.md says it will. Spot checks up to the last sweep read the
  right values and refused old handles.
- **JavaScript and Wasm.** The 67 tests pass on both. So do reads, searches and sweeps of a stack a
  million deep, the ticket's case 6, and weights that add up to 2^63 − 1.
- **A user's release,** which proves the reusing index again for the user's values. It passed and
  ran right for 28 types, among them recursive ones and a record that holds a handle. A caller's
  own claims about pushes, sweeps and a tally of records were proved, and `stet prove deps` passed.
- **Cleanups.** In 500 random histories with 1.5 million values, each was cleaned up once, by the
  sweep or refused push that dropped it or along with its forest, even if a search's test panicked.
- **Tasks.** Eight that push to and sweep one shared profiler, and searches whose tests wait.
- **Hidden slowness,** a million times each: pushing a value that's read from the same forest,
  forests in a field or a Map, lending `.forest`, refused calls between reusing pushes, and eight
  patterns of key that might hash alike. None took over a second.
- **Memory.** At ten million entries, the store, the index and a tally take about what README.md
  says, and a sweep gives it back. A profiler with a moving window stayed at 3 MB for ten million
  samples.

### For the owner to decide
The first review's three questions stand. I have one more, and don't count it as a bug.
1. **Is a tally by value fast enough when the values are large?** Its time grows with the size of
   each row's value, even where the rows share one through a `Frozen`. I pushed a million frames of
   `(source, line)`, with 50 different lines of one `Frozen<Text>` of 100 KB. `tally` took 0.16 s,
   `tally_by_value` 10 s, and the first reusing push 21 s. With a text of 1 KB, the last two took
   0.2 s and 0.3 s. The ticket's "same bound" holds if a Map's lookup counts as one step, which
   seems fair, but README.md's table doesn't warn of this. A user can push an id for the text.
