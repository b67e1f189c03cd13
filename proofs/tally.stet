// Lemmas that carry the walk's claims over to a tally of stacks.

part of stackforest

// A node's total in the tree is that of its stack.
proof fn totals_are_of_stacks<T: Owned>(
  forest: Forest<T>,
  samples: [Sample<T>],
  at_nodes: [NodeSample],
) {
  require at_nodes.size == samples.size,
    every at, sample in samples {
      forest.has(sample.stack)
        and at_nodes[at].node == forest.node_in(sample.stack)
        and at_nodes[at].weight == sample.weight
    }

  claim every node: Node {
    if node < forest.tree.size() {
      tally_walk.total_of(forest.tree.nodes(), at_nodes, node)
        == samples.sum(sample => if forest.starts_with(sample.stack, forest.stack_at(node)) {
          sample.weight
        } else {
          0
        })
    }
  }
}
