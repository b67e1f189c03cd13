# Notes

## Open questions
None.

## Rules that must always hold
1. A push gives me my stack with one more value on top, and never changes what any handle reads.
2. Reading by depth, truncating and searching give what they would on a plain list.
3. The shared base of my stacks is their deepest common entry.
4. A sweep keeps exactly the entries that the handles I name can reach. Each replacement reads what
   its handle read, and stacks that shared entries still share them.
5. A handle from before a sweep never reads some other stack's values.
6. A push takes constant time on average, and a read, a truncation or a search takes logarithmic
   time, however the stacks branch and however the two kinds of push are mixed.
7. Reusing pushes of equal values onto the same stack give me the same entry for as long as it's in
   the store, and never an entry that a sweep has dropped. They never change what any handle reads.
8. A tally counts each sample once in the total of every row that it's built on or equals, and in no
   other.
9. In a tally by value, each value in my samples gets exactly one row, and the rows' own weights add
   up to the weight of the samples that aren't empty.
10. A tally by value changes nothing in the forest.
11. Entries that a sweep skips cost my reusing pushes no more time than if I hadn't swept.
12. A program that says `must terminate` can be released, whichever of the calls it makes.
13. A call that both kinds of forest have answers and fails alike in both.

## Other rules
- A reusing push of an empty list, and a tally at a weight of zero, still refuse an old handle.
- The shared base of no stacks is the empty stack.
- A push that's refused drops its value.
- A sweep may name a handle twice, and then returns the same replacement twice.
- A sweep ends the older handles even if it drops no entry.
- A sweep drops every copy of the values that it removes before it returns. Their cleanups run in no
  set order.
- With a test that isn't monotone, an entry that a search returns still passes it.
- A negative size for `truncate` is a caller's bug, and panics. A negative depth for `get` finds none.
- A copy of a forest accepts the handles that the original had at that time. Later handles belong
  only to the one that returned them. If both have changed, the other may take one for its own.
