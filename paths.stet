// The way from the root to a node, and lemmas about it. Only proofs use it.

import ./links { Links, root }

// The nodes on the way up from the root to a node, without the root. It ignores the jumps.
pub spec fn path_in(nodes: [Links], node: Int) -> [Int] {
  decreases node
  claim result.size <= max(node, 0)
  claim every member in result { 0 < member <= node and member < nodes.size }

  if 0 < node < nodes.size and nodes[node].parent < node {
    path_in(nodes, nodes[node].parent) + [node]
  } else {
    []
  }
}

// Whether a node is on the path to any of `tips`.
pub spec fn leads_to(nodes: [Links], tips: [Size], node: Int) -> Bool {
  any tip in tips { path_in(nodes, tip).has(node) }
}

// Whether the nodes up to `top` are a chain, and all later ones are above it.
pub spec fn is_trunk(nodes: [Links], top: Int) -> Bool {
  0 <= top < nodes.size and every node in 1..nodes.size {
    if node <= top { nodes[node].parent == node - 1 } else { top <= nodes[node].parent < node }
  }
}

pub proof fn path_has_parents(nodes: [Links], tip: Int, node: Int) {
  require 0 < node < nodes.size, 0 < nodes[node].parent < node, is_trunk(nodes, root)
  decreases tip
  claim if path_in(nodes, tip).has(node) { path_in(nodes, tip).has(nodes[node].parent) }

  if node < tip < nodes.size { path_has_parents(nodes, nodes[tip].parent, node) }
}

pub proof fn path_takes_in_trunk(nodes: [Links], trunk: Int, tip: Int, node: Int) {
  require is_trunk(nodes, trunk), 0 < node <= trunk, node <= tip < nodes.size
  decreases tip
  claim path_in(nodes, tip).has(node)

  if node < tip { path_takes_in_trunk(nodes, trunk, nodes[tip].parent, node) }
}
