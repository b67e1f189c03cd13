# Reviews

## 2027-01-07, at fc6aab5
**No bug found.**

### What I tried
The callers were in other projects, which had added the package as a user would.
- 6,000 random histories beside a new model, with 300,000 rounds of reads, searches, shared bases
  and both tallies. They mixed both pushes, sweeps, refused sweeps and taking over a forest, with
  stacks up to 4,726 deep, recursion, many ties, weights of zero and sums of exactly 2^63 − 1.
- Reusing pushes and tallies by value on twenty types of value, with near misses such as none and 0,
  or ("ab", "") and ("a", "b"). A tally and a sweep of values that can't be compared or copied.
- Seven shapes of forest, at half a million and two million entries, with every entry sampled in
  random order. No tally took over 2.6 s, and a small one took no longer in the larger store.
- Both programs in README.md, which print what it says.
- Slips in a copy of the code. The prover caught a wrong `size`, an endless loop in the tally and a
  plain push among reusing ones. It passed a `ReusingForest` whose `get` panicked or read the wrong
  depth, and whose `tally` ignored its samples. README.md needs to say that where it lists the proofs.

### For the owner to decide
None of these breaks the spec.
1. **Should a strict project be able to release with this package?** With `must terminate` above the
   README's profiler, `stet release` rejects three of the package's loops (tally.stet:49 and 118,
   and tree.stet:218), and says that its author has to fix them. The first example has three such
   loops too. They're all proved to end here. With `must only panic explicitly`, the first example's
   `forest.sweep([mill])[0]` is rejected, but a user can write `.first() else panic(…)` instead.
2. **Are frequent sweeps fast enough with reusing pushes?** On a stack a million deep, 1,000 rounds
   of one push and one sweep take 7 ms with plain pushes, and 67 s with reusing ones. The ticket
   allowed that cost, and README.md names it.
3. **Another forest's handle still gives a wrong answer without warning,** and now a wrong table.
   Push "mill" in one forest and "tower" in another, and the second's tally by value of mill's
   handle shows "tower". Going back to a saved copy can do the same. You've accepted this before.

I agree with how NOTES.md answers its open question on recursion. I didn't run a forest out of ids.
