// Lemmas on the index that reusing pushes search.

part of stackforest

// Whether the nodes up to `chain_top` are a chain, and a map has the parent and value of just the
// later ones up to `count`, with the first of those for each.
spec fn is_index<T: Owned + Key + Copy>(
  forest: Forest<T>,
  chain_top: Int,
  first_nodes: Map<(Node, T), Node>,
  count: Int,
) -> Bool {
  0 <= chain_top <= count <= forest.values.size
    and (every node in 1..chain_top + 1 { forest.below(node) == node - 1 })
    and (every key, node in first_nodes {
      chain_top < node <= count and is_key_of(forest, key, node)
    })
    and every node in chain_top + 1..count + 1 {
      any key, first in first_nodes { first <= node and is_key_of(forest, key, node) }
    }
}

spec fn is_key_of<T: Owned>(forest: Forest<T>, key: (Node, T), node: Int) -> Bool {
  0 < node <= forest.values.size
    and key.0 == forest.below(node)
    and identical(key.1, forest.values[node - 1])
}

proof fn growth_keeps_index<T: Owned + Key + Copy>(
  before: Forest<T>,
  after: Forest<T>,
  chain_top: Int,
  first_nodes: Map<(Node, T), Node>,
  count: Int,
) {
  require is_index(before, chain_top, first_nodes, count), after.has_grown_from(before)
  claim is_index(after, chain_top, first_nodes, count)
}

proof fn sweep_keeps_firsts<T: Owned>(
  before: Forest<T>,
  keep: [Stack<T>],
  after: Forest<T>,
  replacements: [Stack<T>],
  survivors: Survivors,
) {
  require is_swept(before, keep, after, replacements, survivors)
  require keeps_parents(before.tree.nodes(), after.tree.nodes(), survivors)
  claim every at, stack in keep {
    every depth, entry in before.entries(stack) {
      if before.is_first(entry) { after.is_first(after.entries(replacements[at])[depth]) }
    }
  } by {
    if before.is_first(entry) { survivor_stays_first(before, after, survivors, entry) }
  }
}

proof fn survivor_stays_first<T: Owned>(
  before: Forest<T>,
  after: Forest<T>,
  survivors: Survivors,
  entry: Int,
) {
  require are_moved(before.values, after.values, survivors)
  require keeps_parents(before.tree.nodes(), after.tree.nodes(), survivors)
  require survivors.has(entry), before.is_first(entry)
  claim after.is_first(survivors.kept_below(entry))

  numbers_keep_order(survivors)
  number = survivors.kept_below(entry)
  prove every earlier in 1..number {
    not (after.below(earlier) == after.below(number)
      and identical(after.values[earlier - 1], after.values[number - 1]))
  } by {
    source = survivors.old_number(earlier)
    prove 0 < source < entry and survivors.has(source) and survivors.kept_below(source) == earlier
  }
}

pub proof fn growth_keeps_first<T: Owned>(
  before: Forest<T>,
  after: Forest<T>,
  base: Stack<T>,
  value: T,
  top: Stack<T>,
) {
  require before.is_first_on(base, value, top), after.has_grown_from(before)
  claim after.is_first_on(base, value, top)
}

pub proof fn first_is_unique<T: Owned>(
  forest: Forest<T>,
  base: Stack<T>,
  value: T,
  top: Stack<T>,
  other: Stack<T>,
) {
  require forest.is_first_on(base, value, top), forest.is_first_on(base, value, other)
  claim top == other
}
