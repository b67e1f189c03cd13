# Notes

## Open questions
None.

## Rules that must always hold
1. A push of either kind gives me my stack with one more value on top, and never changes what any
   handle reads. Reusing pushes of equal values onto the same stack give me the same entry for as
   long as it's in the store, and never an entry that a sweep has dropped.
2. Reading by depth, truncating and searching give what they would on a plain list.
3. The shared base of my stacks is their deepest common entry.
4. A sweep keeps exactly the entries that the handles I name can reach. Each replacement reads what
   its handle read, and stacks that shared entries still share them. A handle from before the sweep
   never reads some other stack's values.
5. A tally counts each sample once in the total of every row that it's built on or equals, and in no
   other.
6. In a tally by value, each value in my samples gets exactly one row, and the rows' own weights add
   up to the weight of the samples that aren't empty. It changes nothing in the forest.
7. A call that both kinds of forest have answers and fails alike in both.
8. A push takes constant time on average, and a read, a truncation or a search takes logarithmic
   time, however the stacks branch and however the two kinds of push are mixed. Entries that a sweep
   skips cost my reusing pushes no more time than if I hadn't swept.
9. A program that says `must terminate` can be released, whichever of the calls it makes.

## Other rules
- The shared base of no stacks is the empty stack.
- A sweep may name a handle twice, and then returns the same replacement twice.
- A sweep drops every copy of the values that it removes before it returns. Their cleanups run in no
  set order.
