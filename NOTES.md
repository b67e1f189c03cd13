# Notes

## Open questions
- **Does "common entry" mean the same entry, or an equal value?** We take it to mean the same entry.
  Pushing 7 onto one stack twice makes two entries, and the two new stacks don't share either.
- **May an old handle still be used after a sweep?** The spec has a sweep return replacements, so we
  say no. Every handle from before a sweep is refused after it, even if its entries were kept.
- **Which end is depth 0, and which entry is "last"?** We count from the bottom, so an entry's depth
  is the same in every stack that has it. The last entry is the one that was pushed last.
- **Should a forest refuse another forest's handles?** Today it may read the wrong entry without
  warning. Save a copy, push "mill", go back to the copy and push "tower", and mill's handle reads
  "tower". Refusing it would take a larger handle, and an id for each forest and each copy.
- **Does "constant-time" mean every push, or on average?** We take it to mean on average. A push
  that grows the store is slower, and the slowest of 100 million took 40 ms.
- **Is it acceptable that a forest can run out of ids?** A sweep uses one for every entry, even when
  it skips nearly all of them, and panics if none are left. At a thousand sweeps a second, a million
  entries last 290 years. Sweeping nonstop, we estimate 3 days for two million entries and 2.5 hours
  for 100 million. A handle of 16 bytes would end that.

## Rules that must always hold
1. A push gives me my stack with one more value on top, and never changes what any handle reads.
2. Reading by depth, truncating and searching give what they would on a plain list.
3. The shared base of my stacks is their deepest common entry.
4. A sweep keeps exactly the entries that the handles I name can reach. Each replacement reads what
   its handle read, and stacks that shared entries still share them.
5. A handle from before a sweep never reads some other stack's values.
6. A push takes constant time, and a read, a truncation or a search takes logarithmic time, however
   the stacks branch.

## Other rules
- The shared base of no stacks is the empty stack.
- A push that's refused drops its value.
- A sweep may name a handle twice, and then returns the same replacement twice.
- A sweep ends the older handles even if it drops no entry.
- A sweep drops the values that it removes before it returns. Their cleanups run in no set order.
- With a test that isn't monotone, an entry that a search returns still passes it.
- A negative size for `truncate` is a caller's bug, and panics. A negative depth for `get` finds none.
- A copy of a forest accepts the handles that the original had at that time. Later handles belong
  only to the one that returned them. If both have changed, the other may take one for its own.
