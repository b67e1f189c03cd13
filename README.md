# stackforest
A Stet package for many immutable stacks that share their lower parts in one store. It suits a
search or a call tracer that holds thousands of sequences that differ only near the end. Pushing
onto any stack returns a new handle of eight bytes, and leaves the old one usable.

To add it to your project, run `stet add PATH/TO/THIS/FOLDER local/stackforest`.

```stet
import local/stackforest { Forest, Stack }

fn main() {
  var forest = Forest<Text>.new()
  home = forest.push(Stack.empty(), "home")
  bridge = forest.push(home, "bridge")
  var mill = forest.push(bridge, "mill")
  tower = forest.push(bridge, "tower")

  Console.print(forest.get(mill, 1) else "nowhere")  // bridge
  Console.print(forest.to_list(forest.shared_base([mill, tower])).join(" "))  // home bridge

  // A sweep ends every older handle, so keep the replacements that it returns.
  mill = forest.sweep([mill])[0]
  Console.print("{forest.entry_count()} {forest.has(mill)} {forest.has(tower)}")  // 3 true false
}
```

demo/main.stet is a longer example, which traces calls.

## The calls
These are methods of a `Forest<T>`, and n is the size of the stack.

| Call | What it returns | Time |
|-|-|-|
| `push(stack, value)` | The stack with the value on top | Constant, amortized |
| `size(stack)` | The number of entries in it | Constant |
| `top(stack)`, `pop(stack)` | The top value, or the stack below it. None if it's empty | Constant |
| `get(stack, depth)` | The value at a depth, where the bottom is 0. None if out of range | log n |
| `truncate(stack, size)` | The stack of at most its lowest `size` entries | log n |
| `last_passing(stack, test)` | The stack up to the last entry that passes a monotone test, or none | log n |
| `shared_base(stacks)` | The stack up to their deepest common entry, which may be empty | log n each |
| `to_list(stack)` | A copy of its values, bottom first | n |
| `sweep(stacks)` | A replacement for each handle, having dropped all entries that they don't reach | Entries in the store, plus handles |
| `has(stack)`, `entry_count()` | Whether a handle is accepted, and how many entries are stored | Constant |

- **Sharing is by entry, and not by value.** Two pushes of equal values make two entries. Handles
  are equal if they have the same entries, and can be a Map's keys.
- **After a sweep, every older handle is refused,** except the empty stack. A call that's given one
  fails with `UnknownStack`, and changes nothing.
- **Use a handle only with its own forest.** As with an index into the wrong list, another forest
  may take it for one of its own.
- **A test is monotone** if its answer changes at most once on the way up the stack, as
  `call.started_ms <= 50` does. With any other test, a search may miss entries that pass.

An entry takes 32 bytes, plus its value. In a forest of four million, with stacks up to two million
deep, we measured about 30 ns for a push, 2 µs for a random read, 5 µs for a search or the base of
two stacks, and 35 ns an entry for a sweep (test/large.stet).

## What's proved
- A push returns the stack with one more value on top, and never changes what any existing handle
  reads.
- `size`, `top`, `pop`, `get`, `truncate` and `to_list` give what a plain list would.
- With a monotone test, `last_passing` finds the last entry that passes, or none if none does.
- The shared base is the deepest entry that all the stacks have.
- A sweep keeps exactly the entries that the named handles reach. Each replacement reads what its
  handle did, and two replacements share just the entries that their handles shared.
- A handle from before a sweep is refused, whatever is pushed or swept later. A call refuses only
  the handles for which `has` is false.
- Where b is the number of binary digits in n (20 for a million), `get` and `truncate` take at most
  3b steps along links, and the walk behind `last_passing` runs its test at most 3b times.
  `shared_base` takes at most 9b steps for each stack, with b taken from the store's size.

The proofs are about calls that return, and are checked for the types of value and the search tests
that this project uses. Indexes and sums that the compiler doesn't prove are checked at run time.

## What's only tested
- That calls return without a panic, that handles compare as described, and that a search passes on
  its test's failure. A model test runs generated sequences of calls beside plain lists.
- The times of `push` and `sweep`, and the sizes in memory, are only measured.
