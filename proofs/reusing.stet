// Lemmas on the index that reusing pushes search.

part of stackforest

// Whether a map has the parent and value of just the nodes up to `count`, with the first for each.
spec fn is_index<T: Owned + Key + Copy>(
  forest: Forest<T>,
  first_nodes: Map<(Node, T), Node>,
  count: Int,
) -> Bool {
  count <= forest.values.size
    and (every key, node in first_nodes {
      0 < node <= count and key.0 == forest.below(node) and key.1 == forest.values[node - 1]
    })
    and every node in 1..count + 1 {
      first_nodes.get((forest.below(node), forest.values[node - 1])) is some(first)
        and first <= node
    }
}

proof fn growth_keeps_index<T: Owned + Key + Copy>(
  before: Forest<T>,
  after: Forest<T>,
  first_nodes: Map<(Node, T), Node>,
  count: Int,
) {
  require is_index(before, first_nodes, count), after.has_grown_from(before)
  claim is_index(after, first_nodes, count)
}
