// Lemmas on the index that reusing pushes search.

part of stackforest

// Whether the nodes up to `chain_top` are a chain, and a map has the parent and value of just the
// later ones up to `count`, with the first of those for each.
spec fn is_index<T: Owned + Key + Copy>(
  forest: Forest<T>,
  chain_top: Int,
  first_nodes: Map<(Node, T), Node>,
  count: Int,
) -> Bool {
  0 <= chain_top <= count <= forest.values.size
    and (every node in 1..chain_top + 1 { forest.below(node) == node - 1 })
    and (every key, node in first_nodes {
      chain_top < node <= count and is_key_of(forest, key, node)
    })
    and every node in chain_top + 1..count + 1 {
      any key, first in first_nodes { first <= node and is_key_of(forest, key, node) }
    }
}

spec fn is_key_of<T: Owned>(forest: Forest<T>, key: (Node, T), node: Int) -> Bool {
  0 < node <= forest.values.size
    and key.0 == forest.below(node)
    and identical(key.1, forest.values[node - 1])
}

proof fn growth_keeps_index<T: Owned + Key + Copy>(
  before: Forest<T>,
  after: Forest<T>,
  chain_top: Int,
  first_nodes: Map<(Node, T), Node>,
  count: Int,
) {
  require is_index(before, chain_top, first_nodes, count), after.has_grown_from(before)
  claim is_index(after, chain_top, first_nodes, count)
}

pub proof fn growth_keeps_first<T: Owned>(
  before: Forest<T>,
  after: Forest<T>,
  base: Stack<T>,
  value: T,
  top: Stack<T>,
) {
  require before.is_first_on(base, value, top), after.has_grown_from(before)
  claim after.is_first_on(base, value, top)
}

pub proof fn first_is_unique<T: Owned>(
  forest: Forest<T>,
  base: Stack<T>,
  value: T,
  top: Stack<T>,
  other: Stack<T>,
) {
  require forest.is_first_on(base, value, top), forest.is_first_on(base, value, other)
  claim top == other
}
