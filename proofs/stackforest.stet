// Lemmas that carry the tree's claims over to stacks and their values.

part of stackforest

// Whether `after` has just the survivors' values, each at its new number.
spec fn are_moved<T: Exact>(before: [T], after: [T], survivors: Survivors) -> Bool {
  before.size + 1 == survivors.end
    and after.size + 1 == survivors.count
    and every node in 1..survivors.end {
      if survivors.has(node) {
        number = survivors.kept_below(node)
        0 < number <= after.size and identical(after[number - 1], before[node - 1])
      }
    }
}

// What a sweep's steps have done, from which its claims follow.
spec fn is_swept<T: Owned>(
  before: Forest<T>,
  keep: [Stack<T>],
  after: Forest<T>,
  replacements: [Stack<T>],
  survivors: Survivors,
) -> Bool {
  are_moved(before.values, after.values, survivors)
    and replacements.size == keep.size
    and (every node in 1..survivors.end { survivors.has(node) == before.is_in_any(keep, node) })
    and every at, stack in keep {
      after.entries(replacements[at]) == survivors.renumbered(before.entries(stack))
    }
}

proof fn sweep_keeps_contents<T: Owned>(
  before: Forest<T>,
  keep: [Stack<T>],
  after: Forest<T>,
  replacements: [Stack<T>],
  survivors: Survivors,
) {
  require is_swept(before, keep, after, replacements, survivors)
  claim every at, stack in keep {
    identical(after.contents(replacements[at]), before.contents(stack))
  } by {
    prove every node in before.entries(stack) { survivors.has(node) }
  }
}

proof fn sweep_keeps_sharing<T: Owned>(
  before: Forest<T>,
  keep: [Stack<T>],
  after: Forest<T>,
  replacements: [Stack<T>],
  survivors: Survivors,
) {
  require is_swept(before, keep, after, replacements, survivors)
  claim every i in 0..keep.size {
    every j in 0..keep.size {
      every depth: Size {
        after.is_shared(replacements[i], replacements[j], depth)
          == before.is_shared(keep[i], keep[j], depth)
      }
    }
  }

  numbers_keep_order(survivors)
  prove every stack in keep {
    every node in before.entries(stack) { survivors.has(node) }
  }
}

proof fn sweep_keeps_order<T: Owned>(
  before: Forest<T>,
  keep: [Stack<T>],
  after: Forest<T>,
  replacements: [Stack<T>],
  survivors: Survivors,
) {
  require is_swept(before, keep, after, replacements, survivors)
  claim keeps_order(before, keep, after, replacements)

  numbers_keep_order(survivors)
  prove every stack in keep {
    every node in before.entries(stack) { survivors.has(node) }
  }
}

proof fn sweep_keeps_just_reached<T: Owned>(
  before: Forest<T>,
  keep: [Stack<T>],
  after: Forest<T>,
  replacements: [Stack<T>],
  survivors: Survivors,
) {
  require is_swept(before, keep, after, replacements, survivors)
  claim survivors.count
    == 1 + range_list(1, survivors.end).count(entry => before.is_in_any(keep, entry))
  claim every entry in 1..survivors.count { after.is_in_any(replacements, entry) } by {
    numbers_keep_order(survivors)
    prove survivors.old_number(entry) > 0
  }

  count_is_of_survivors(survivors)
}
