// Lemmas that carry a pruned tree's claims over to a sweep's stacks and their values.

part of stackforest

// Whether `after` has just the survivors' values, each at its new number.
spec fn are_moved<T: Exact>(before: [T], after: [T], survivors: Survivors) -> Bool {
  before.size + 1 == survivors.end
    and after.size + 1 == survivors.count
    and every node in 1..survivors.end {
      if survivors.has(node) {
        number = survivors.kept_below(node)
        0 < number <= after.size and identical(after[number - 1], before[node - 1])
      }
    }
}

// What a sweep's steps have done, from which its claims follow.
spec fn is_swept<T: Owned>(
  before: Forest<T>,
  keep: [Stack<T>],
  after: Forest<T>,
  replacements: [Stack<T>],
  survivors: Survivors,
) -> Bool {
  are_moved(before.values, after.values, survivors)
    and replacements.size == keep.size
    and (every node in 1..survivors.end { survivors.has(node) == before.is_in_any(keep, node) })
    and every at, stack in keep {
      after.entries(replacements[at]) == survivors.renumbered(before.entries(stack))
    }
}

proof fn sweep_keeps_contents<T: Owned>(
  before: Forest<T>,
  keep: [Stack<T>],
  after: Forest<T>,
  replacements: [Stack<T>],
  survivors: Survivors,
) {
  require is_swept(before, keep, after, replacements, survivors)
  claim every at, stack in keep {
    identical(after.contents(replacements[at]), before.contents(stack))
  } by {
    prove every node in before.entries(stack) { survivors.has(node) }
  }
}

proof fn sweep_keeps_sharing<T: Owned>(
  before: Forest<T>,
  keep: [Stack<T>],
  after: Forest<T>,
  replacements: [Stack<T>],
  survivors: Survivors,
) {
  require is_swept(before, keep, after, replacements, survivors)
  claim every i in 0..keep.size {
    every j in 0..keep.size {
      every depth: Size {
        after.is_shared(replacements[i], replacements[j], depth)
          == before.is_shared(keep[i], keep[j], depth)
      }
    }
  }

  numbers_keep_order(survivors)
  prove every stack in keep {
    every node in before.entries(stack) { survivors.has(node) }
  }
}

proof fn sweep_keeps_order<T: Owned>(
  before: Forest<T>,
  keep: [Stack<T>],
  after: Forest<T>,
  replacements: [Stack<T>],
  survivors: Survivors,
) {
  require is_swept(before, keep, after, replacements, survivors)
  claim keeps_order(before, keep, after, replacements)

  numbers_keep_order(survivors)
  prove every stack in keep {
    every node in before.entries(stack) { survivors.has(node) }
  }
}

proof fn sweep_keeps_just_reached<T: Owned>(
  before: Forest<T>,
  keep: [Stack<T>],
  after: Forest<T>,
  replacements: [Stack<T>],
  survivors: Survivors,
) {
  require is_swept(before, keep, after, replacements, survivors)
  claim survivors.count
    == 1 + range_list(1, survivors.end).count(entry => before.is_in_any(keep, entry))
  claim every entry in 1..survivors.count { after.is_in_any(replacements, entry) } by {
    numbers_keep_order(survivors)
    prove survivors.old_number(entry) > 0
  }

  count_is_of_survivors(survivors)
}

proof fn sweep_keeps_firsts<T: Owned>(
  before: Forest<T>,
  keep: [Stack<T>],
  after: Forest<T>,
  replacements: [Stack<T>],
  survivors: Survivors,
) {
  require is_swept(before, keep, after, replacements, survivors)
  require keeps_parents(before.tree.nodes(), after.tree.nodes(), survivors)
  claim every at, stack in keep {
    every depth, entry in before.entries(stack) {
      if before.is_first(entry) { after.is_first(after.entries(replacements[at])[depth]) }
    }
  } by {
    if before.is_first(entry) { survivor_stays_first(before, after, survivors, entry) }
  }
}

proof fn survivor_stays_first<T: Owned>(
  before: Forest<T>,
  after: Forest<T>,
  survivors: Survivors,
  entry: Int,
) {
  require are_moved(before.values, after.values, survivors)
  require keeps_parents(before.tree.nodes(), after.tree.nodes(), survivors)
  require survivors.has(entry), before.is_first(entry)
  claim after.is_first(survivors.kept_below(entry))

  numbers_keep_order(survivors)
  number = survivors.kept_below(entry)
  prove every earlier in 1..number {
    not (after.below(earlier) == after.below(number)
      and identical(after.values[earlier - 1], after.values[number - 1]))
  } by {
    source = survivors.old_number(earlier)
    prove 0 < source < entry and survivors.has(source) and survivors.kept_below(source) == earlier
  }
}
