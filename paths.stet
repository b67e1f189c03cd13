// The way from the root to a node, and lemmas about it. Only proofs use it.

import ./links { Links, root }
import ./skew

// The nodes on the way up from the root to a node, without the root. It ignores the jumps.
pub spec fn path_in(nodes: [Links], node: Int) -> [Int] {
  decreases node
  claim result.size <= max(node, 0)
  claim every member in result { 0 < member <= node and member < nodes.size }

  if 0 < node < nodes.size and nodes[node].parent < node {
    path_in(nodes, nodes[node].parent) + [node]
  } else {
    []
  }
}

// Whether a node is on the path to any of `tips`.
pub spec fn leads_to(nodes: [Links], tips: [Size], node: Int) -> Bool {
  any tip in tips { path_in(nodes, tip).has(node) }
}

// Whether the nodes up to `top` are a chain, and all later ones are above it.
pub spec fn is_trunk(nodes: [Links], top: Int) -> Bool {
  0 <= top < nodes.size and every node in 1..nodes.size {
    if node <= top { nodes[node].parent == node - 1 } else { top <= nodes[node].parent < node }
  }
}

// Whether `low` is on the way from `high` to the root, which takes in both ends.
pub spec fn is_on_way(nodes: [Links], low: Int, high: Int) -> Bool {
  path_in(nodes, low).is_prefix_of(path_in(nodes, high))
}

// Each node's height is right, and its jump lands on its own path, where the pattern says.
pub spec fn are_linked(nodes: [Links]) -> Bool {
  nodes.size > 0 and every node, links in nodes {
    path = path_in(nodes, node)
    links.lead_down(node)
      and links.height == path.size
      and path_in(nodes, links.jump) == path[..skew.landing(path.size)]
  }
}

// Whether the parent of each node before `end` is on the way to the root from the node before it.
pub spec fn is_depth_first(nodes: [Links], end: Int) -> Bool {
  0 < end <= nodes.size and every node in 1..end { is_on_way(nodes, nodes[node].parent, node - 1) }
}

// What `are_linked` says of one node, and what follows for its parent and its jump.
pub proof fn links_of(nodes: [Links], node: Int) {
  require are_linked(nodes), 0 <= node < nodes.size

  spec links = nodes[node]
  claim links.lead_down(node) and links.height == path_in(nodes, node).size
  claim (links.height == 0) == (node == root)
  claim nodes[links.jump].height == skew.landing(links.height)
  claim path_in(nodes, links.jump) == path_in(nodes, node)[..skew.landing(links.height)]
  claim if node != root {
    path_in(nodes, node) == path_in(nodes, links.parent) + [node]
      and nodes[links.parent].height == links.height - 1
  }
}

pub proof fn path_ends_at_node(nodes: [Links], node: Int) {
  require are_linked(nodes), 0 <= node < nodes.size
  claim (path_in(nodes, node).last() else root) == node
}

// The path to a node that's on another path is the start of that path.
pub proof fn path_to_member(nodes: [Links], node: Int, at: Int) {
  require 0 <= at < path_in(nodes, node).size
  decreases node
  claim path_in(nodes, path_in(nodes, node)[at]) == path_in(nodes, node)[..at + 1]

  if at < path_in(nodes, node).size - 1 { path_to_member(nodes, nodes[node].parent, at) }
}

// In depth-first order, the nodes above any one come right after it.
pub proof fn between_is_above(nodes: [Links], end: Int, low: Int, between: Int, high: Int) {
  require are_linked(nodes), is_depth_first(nodes, end)
  require 0 <= low <= between <= high < end, is_on_way(nodes, low, high)
  decreases high
  claim is_on_way(nodes, low, between)

  if between < high { between_is_above(nodes, end, low, between, high - 1) }
}

pub proof fn path_has_parents(nodes: [Links], tip: Int, node: Int) {
  require 0 < node < nodes.size, 0 < nodes[node].parent < node, is_trunk(nodes, root)
  decreases tip
  claim if path_in(nodes, tip).has(node) { path_in(nodes, tip).has(nodes[node].parent) }

  if node < tip < nodes.size { path_has_parents(nodes, nodes[tip].parent, node) }
}

pub proof fn path_takes_in_trunk(nodes: [Links], trunk: Int, tip: Int, node: Int) {
  require is_trunk(nodes, trunk), 0 < node <= trunk, node <= tip < nodes.size
  decreases tip
  claim path_in(nodes, tip).has(node)

  if node < tip { path_takes_in_trunk(nodes, trunk, nodes[tip].parent, node) }
}

// Numbers rise on the way up a path, by at least one for each node.
pub proof fn path_rises_from(nodes: [Links], low: Int, high: Int) {
  require are_linked(nodes), 0 <= low < nodes.size, 0 <= high < nodes.size
  require is_on_way(nodes, low, high)
  decreases high
  claim high - low >= nodes[high].height - nodes[low].height
  claim every depth in path_in(nodes, low).size..path_in(nodes, high).size {
    path_in(nodes, high)[depth] > low
  }

  if nodes[low].height < nodes[high].height { path_rises_from(nodes, low, nodes[high].parent) }
}

// If a jump passes over as many numbers as heights, then the nodes on its way are numbered in a
// row.
pub proof fn count_down_jump(nodes: [Links], node: Int, distance: Int) {
  require are_linked(nodes), 0 <= node < nodes.size
  require 0 <= distance <= node - nodes[node].jump
  require node - nodes[node].jump == skew.jump_length(path_in(nodes, node).size)
  claim path_in(nodes, node)
    == path_in(nodes, node - distance) + range_list(node - distance + 1, node + 1)

  count_down(nodes, nodes[node].jump, node, distance)
}

proof fn count_down(nodes: [Links], low: Int, high: Int, distance: Int) {
  require are_linked(nodes), 0 <= low, high < nodes.size, 0 <= distance <= high - low
  require is_on_way(nodes, low, high), high - low == nodes[high].height - nodes[low].height
  decreases distance
  claim path_in(nodes, high)
    == path_in(nodes, high - distance) + range_list(high - distance + 1, high + 1)

  if distance > 0 {
    path_rises_from(nodes, low, nodes[high].parent)
    count_down(nodes, low, high - 1, distance - 1)
  }
}
