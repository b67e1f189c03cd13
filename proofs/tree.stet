// Lemmas about paths.

part of tree

proof fn path_has_parents(nodes: [Links], tip: Int, node: Int) {
  require 0 < node < nodes.size, 0 < nodes[node].parent < node
  require every other in 1..nodes.size { nodes[other].parent < other }
  decreases tip
  claim if path_in(nodes, tip).has(node) { path_in(nodes, tip).has(nodes[node].parent) }

  if node < tip < nodes.size { path_has_parents(nodes, nodes[tip].parent, node) }
}

// If each marked node's parent is marked, then so is the whole path to a marked node.
proof fn marks_cover_path(nodes: [Links], is_marked: [Bool], tip: Int) {
  require is_marked.size == nodes.size, 0 <= tip < nodes.size, is_marked[tip]
  require every node in 1..nodes.size {
    nodes[node].parent < node and (not is_marked[node] or is_marked[nodes[node].parent])
  }

  decreases tip
  claim every node in path_in(nodes, tip) { is_marked[node] }

  if tip > 0 { marks_cover_path(nodes, is_marked, nodes[tip].parent) }
}

// If a copy of some nodes gives each the same parent, then it gives each the same path.
proof fn paths_follow_parents(tree: Tree, pruned: Tree, new_numbers: [Node], tip: Int) {
  require new_numbers.size == tree.size(), new_numbers[root] == root
  require every number in new_numbers { number < pruned.size() }
  require every node in 1..tree.size() {
    if new_numbers[node] != root {
      parent = tree.nodes[node].parent
      pruned.nodes[new_numbers[node]].parent == new_numbers[parent]
        and (parent == root or new_numbers[parent] != root)
    }
  }

  require 0 <= tip < tree.size(), tip == root or new_numbers[tip] != root
  decreases tip
  claim pruned.path(new_numbers[tip]) == renumbered(tree.path(tip), new_numbers)

  if tip != root {
    paths_follow_parents(tree, pruned, new_numbers, tree.nodes[tip].parent)
  }
}

// The path to a node that's on another path is the start of that path.
proof fn path_to_member(nodes: [Links], node: Int, at: Int) {
  require 0 <= at < path_in(nodes, node).size
  decreases node
  claim path_in(nodes, path_in(nodes, node)[at]) == path_in(nodes, node)[..at + 1]

  if at < path_in(nodes, node).size - 1 { path_to_member(nodes, nodes[node].parent, at) }
}

proof fn path_ends_at_node(tree: Tree, node: Int) {
  require 0 <= node < tree.size()
  claim (tree.path(node).last() else root) == node
}

// If the paths to `first` and `second` have different nodes at one height, they do at all above it.
proof fn parted_paths_stay_apart(tree: Tree, first: Int, second: Int, left: Int, right: Int) {
  require 0 <= left < tree.size(), 0 <= right < tree.size(), left != right
  require tree.path(left).size == tree.path(right).size
  require tree.path(left).is_prefix_of(tree.path(first))
  require tree.path(right).is_prefix_of(tree.path(second))
  claim every depth in tree.path(left).size..min(tree.path(first).size, tree.path(second).size) {
    tree.path(first)[depth] != tree.path(second)[depth]
  } by {
    path_ends_at_node(tree, left)
    path_to_member(tree.nodes, first, depth)
    path_to_member(tree.nodes, second, depth)
  }
}
