// Lemmas on how a tally's passes find its rows, their totals and their order.

part of tally_walk

proof fn parent_gets_row(tree: [Links], samples: [NodeSample], node: Int) {
  require are_linked(tree), gets_row(tree, samples, node)
  claim gets_row(tree, samples, tree[node].parent)
}

spec fn have_own_weights(samples: [NodeSample], marks: Map<Node, Mark>) -> Bool {
  every node, mark in marks {
    mark.own == own_of(samples, node)
      and mark.total == mark.own
      and mark.first_child == root
      and mark.next_sibling == root
  }
}

proof fn own_fits(tree: [Links], samples: [NodeSample], count: Int, node: Int) {
  require can_tally(tree, samples), 0 <= count <= samples.size
  claim 0 <= own_of(samples[..count], node) <= Int.max_value()
}

proof fn one_more_sample(samples: [NodeSample], at: Int) {
  require 0 <= at < samples.size
  claim every node: Node {
    own_of(samples[..at + 1], node)
      == own_of(samples[..at], node) + if samples[at].node == node { samples[at].weight } else { 0 }
  }
}

// Whether just the nodes that get a row are marked, and those from `limit` up have been passed down
// to their parents.
spec fn are_marked_down_to(
  tree: [Links],
  samples: [NodeSample],
  marks: Map<Node, Mark>,
  limit: Int,
) -> Bool {
  (every node in 0..tree.size {
    if gets_row(tree, samples, node) { marks.has(node) }
  })
    and every node, mark in marks {
      gets_row(tree, samples, node)
        and mark.own == own_of(samples, node)
        and mark.total == gathered(tree, samples, node, max(limit, node + 1))
        and mark.first_child == next_child(tree, samples, node, max(limit, node + 1))
        and mark.next_sibling
          == if node >= limit { sibling_after(tree, samples, node) } else { root }
    }
}

// The first node before `limit` on the way from `tip` to the root.
spec fn lowered(tree: [Links], tip: Int, limit: Int) -> Int {
  decreases tip

  if 0 < limit <= tip < tree.size and tree[tip].parent < tip {
    lowered(tree, tree[tip].parent, limit)
  } else {
    tip
  }
}

// The weight that's at a node once those from `limit` up have been passed down.
spec fn gathered(tree: [Links], samples: [NodeSample], node: Int, limit: Int) -> Int {
  opaque

  samples.sum(sample => if lowered(tree, sample.node, limit) == node { sample.weight } else { 0 })
}

// A node's first child from `start` on that gets a row, or else the root.
spec fn next_child(tree: [Links], samples: [NodeSample], parent: Int, start: Int) -> Int {
  decreases tree.size - start
  claim result == root
    or (result >= start and gets_row(tree, samples, result) and tree[result].parent == parent)

  if not 0 < start < tree.size {
    root
  } else if tree[start].parent == parent and gets_row(tree, samples, start) {
    start
  } else {
    next_child(tree, samples, parent, start + 1)
  }
}

spec fn sibling_after(tree: [Links], samples: [NodeSample], node: Int) -> Int {
  if 0 < node < tree.size { next_child(tree, samples, tree[node].parent, node + 1) } else { root }
}

proof fn ways_are_marked(tree: [Links], samples: [NodeSample], marks: Map<Node, Mark>) {
  require can_tally(tree, samples), have_own_weights(samples, marks)
  require marks.has(root), every sample in samples { marks.has(sample.node) }
  require every node, _ in marks {
    gets_row(tree, samples, node) and marks.has(tree[node].parent)
  }

  claim are_marked_down_to(tree, samples, marks, tree.size)

  prove every node in 0..tree.size {
    every sample in samples {
      if is_on_way(tree, node, sample.node) { marks.has(node) }
    }
  } by {
    way_is_marked(tree, marks, node, sample.node)
  }
}

proof fn way_is_marked(tree: [Links], marks: Map<Node, Mark>, low: Int, high: Int) {
  require are_linked(tree), 0 <= low < tree.size, marks.has(high), is_on_way(tree, low, high)
  require every node, _ in marks { node < tree.size and marks.has(tree[node].parent) }
  decreases high
  claim marks.has(low)

  if low != high { way_is_marked(tree, marks, low, tree[high].parent) }
}

proof fn lowered_is_on_way(tree: [Links], tip: Int, limit: Int) {
  require are_linked(tree), 0 <= tip < tree.size, limit > 0
  decreases tip

  spec node = lowered(tree, tip, limit)
  claim 0 <= node < limit and node <= tip and is_on_way(tree, node, tip)
  claim if limit <= tree.size and is_on_way(tree, limit - 1, tip) { node == limit - 1 }

  if tip >= limit { lowered_is_on_way(tree, tree[tip].parent, limit) }
}

proof fn lower_once_more(tree: [Links], tip: Int, node: Int) {
  require are_linked(tree), 0 <= tip < tree.size, 0 < node < tree.size
  decreases tip

  spec last = lowered(tree, tip, node + 1)
  claim lowered(tree, tip, node) == if last == node { tree[node].parent } else { last }

  if tip > node { lower_once_more(tree, tree[tip].parent, node) }
}

// Passing a node down moves its weight to its parent, and changes no other node's.
proof fn weight_moves_down(tree: [Links], samples: [NodeSample], node: Int, other: Int) {
  require are_linked(tree), every sample in samples { sample.node < tree.size }
  require 0 <= other < node < tree.size
  claim gathered(tree, samples, other, node)
    == gathered(tree, samples, other, node + 1)
      + if other == tree[node].parent { gathered(tree, samples, node, node + 1) } else { 0 }

  prove every sample in samples {
    last = lowered(tree, sample.node, node + 1)
    lowered(tree, sample.node, node) == if last == node { tree[node].parent } else { last }
  } by {
    lower_once_more(tree, sample.node, node)
  }
}

proof fn all_is_gathered(tree: [Links], samples: [NodeSample], node: Int) {
  require can_tally(tree, samples), 0 <= node < tree.size
  claim gathered(tree, samples, node, node + 1) == total_of(tree, samples, node)

  prove every sample in samples {
    (lowered(tree, sample.node, node + 1) == node) == is_on_way(tree, node, sample.node)
  } by {
    lowered_is_on_way(tree, sample.node, node + 1)
  }
}

proof fn pass_one_down(tree: [Links], samples: [NodeSample], node: Int) {
  require can_tally(tree, samples), 0 < node < tree.size
  claim tree[node].parent < node
  claim 0 <= gathered(tree, samples, tree[node].parent, node) <= Int.max_value()

  claim every other in 0..node {
    gathered(tree, samples, other, node)
      == gathered(tree, samples, other, node + 1)
        + if other == tree[node].parent { gathered(tree, samples, node, node + 1) } else { 0 }
  } by {
    weight_moves_down(tree, samples, node, other)
  }

  claim every other in 0..node {
    next_child(tree, samples, other, node)
      == if other == tree[node].parent and gets_row(tree, samples, node) {
        node
      } else {
        next_child(tree, samples, other, node + 1)
      }
  }
}

// A node that gets no row has nothing to pass down.
proof fn skip_unmarked(
  tree: [Links],
  samples: [NodeSample],
  marks: Map<Node, Mark>,
  low: Int,
  high: Int,
) {
  require can_tally(tree, samples), 0 < low <= high <= tree.size
  require are_marked_down_to(tree, samples, marks, high)
  require every node in low..high { not gets_row(tree, samples, node) }
  decreases high - low
  claim are_marked_down_to(tree, samples, marks, low)

  if low < high {
    skip_unmarked(tree, samples, marks, low + 1, high)
    all_is_gathered(tree, samples, low)
    pass_one_down(tree, samples, low)
  }
}

// Whether a list has just the nodes that get a row, from the oldest to the newest.
spec fn are_all_in_order(tree: [Links], samples: [NodeSample], nodes: [Node]) -> Bool {
  (every node in nodes { gets_row(tree, samples, node) })
    and (every node in 0..tree.size {
      if gets_row(tree, samples, node) { nodes.has(node) }
    })
    and every later in 0..nodes.size {
      every earlier in 0..later { nodes[earlier] < nodes[later] }
    }
}

// The rows' nodes that are above a node by way of its children from `start` on, depth first.
spec fn listing_above(tree: [Links], samples: [NodeSample], parent: Int, start: Int) -> [Int] {
  decreases tree.size - start

  child = next_child(tree, samples, parent, start)
  if child == root { return [] }
  [child]
    + listing_above(tree, samples, child, child + 1)
    + listing_above(tree, samples, parent, child + 1)
}

// What a pending node stands for: itself, its later siblings, and all that's above them.
spec fn listing_from(tree: [Links], samples: [NodeSample], node: Int) -> [Int] {
  [node]
    + listing_above(tree, samples, node, node + 1)
    + if 0 < node < tree.size {
      listing_above(tree, samples, tree[node].parent, node + 1)
    } else {
      []
    }
}

spec fn listing_left(tree: [Links], samples: [NodeSample], pending: [Node]) -> [Int] {
  node = pending.last() else return []
  listing_from(tree, samples, node) + listing_left(tree, samples, pending[..pending.size - 1])
}

proof fn listing_is_right(tree: [Links], samples: [NodeSample], rows: [NodeRow]) {
  require can_tally(tree, samples), every row in rows { has_right_weights(tree, samples, row) }
  require rows.map(row => Int(row.node)) == listing_from(tree, samples, root)
  claim are_rows(tree, samples, rows)

  listing_above_is_sound(tree, samples, root, 1)
  listing_above_is_sorted(tree, samples, root, 1)
  prove every node in 1..tree.size {
    if gets_row(tree, samples, node) { listing_above(tree, samples, root, 1).has(node) }
  } by {
    listing_above_is_complete(tree, samples, root, 1, node)
  }
}

// Whether a node is above another by way of one of its children from `start` on.
spec fn is_above(tree: [Links], parent: Int, start: Int, node: Int) -> Bool {
  is_on_way(tree, parent, node)
    and path_in(tree, node).get(path_in(tree, parent).size) is some(child)
    and child >= start
}

proof fn listing_above_is_sound(tree: [Links], samples: [NodeSample], parent: Int, start: Int) {
  require are_linked(tree)
  decreases tree.size - start
  claim every node in listing_above(tree, samples, parent, start) {
    gets_row(tree, samples, node) and is_above(tree, parent, start, node)
  }

  child = next_child(tree, samples, parent, start)
  if child != root {
    paths.links_of(tree, child)
    listing_above_is_sound(tree, samples, child, child + 1)
    listing_above_is_sound(tree, samples, parent, child + 1)
  }
}

proof fn next_child_is_first(tree: [Links], samples: [NodeSample], start: Int, child: Int) {
  require 0 < start <= child, gets_row(tree, samples, child)
  decreases child - start
  claim start <= next_child(tree, samples, tree[child].parent, start) <= child

  if start < child { next_child_is_first(tree, samples, start + 1, child) }
}

// The node after another on a path is one of its children.
proof fn next_on_way(tree: [Links], parent: Int, node: Int) {
  require are_linked(tree), 0 <= parent < node < tree.size, is_on_way(tree, parent, node)
  decreases node
  claim path_in(tree, node).get(path_in(tree, parent).size) is some(child)
    and parent < child <= node
    and tree[child].parent == parent
    and is_on_way(tree, child, node)

  if tree[node].parent != parent { next_on_way(tree, parent, tree[node].parent) }
}

proof fn listing_above_is_complete(
  tree: [Links],
  samples: [NodeSample],
  parent: Int,
  start: Int,
  node: Int,
) {
  require are_linked(tree), 0 <= parent < start
  require parent < node, gets_row(tree, samples, node), is_above(tree, parent, start, node)
  decreases tree.size - start
  claim listing_above(tree, samples, parent, start).has(node)

  next_on_way(tree, parent, node)
  branch = path_in(tree, node)[path_in(tree, parent).size]
  next_child_is_first(tree, samples, start, branch)
  child = next_child(tree, samples, parent, start)
  if child < branch {
    listing_above_is_complete(tree, samples, parent, child + 1, node)
  } else if child != node {
    listing_above_is_complete(tree, samples, child, child + 1, node)
  }
}

spec fn are_in_order(tree: [Links], nodes: [Int]) -> Bool {
  every later in 0..nodes.size {
    every earlier in 0..later {
      comes_before(path_in(tree, nodes[earlier]), path_in(tree, nodes[later]))
    }
  }
}

proof fn parting_is_before(first: [Int], second: [Int], depth: Int) {
  require 0 <= depth < second.size, second[..depth].is_prefix_of(first)
  require depth == first.size or first[depth] < second[depth]
  claim comes_before(first, second)
}

// A node comes first, and then what's above it.
proof fn listing_above_is_sorted(tree: [Links], samples: [NodeSample], parent: Int, start: Int) {
  require are_linked(tree)
  decreases tree.size - start
  claim are_in_order(tree, listing_above(tree, samples, parent, start))
  claim are_in_order(tree, [parent] + listing_above(tree, samples, parent, start))

  depth = path_in(tree, parent).size
  child = next_child(tree, samples, parent, start)
  if child != root {
    paths.links_of(tree, child)
    listing_above_is_sorted(tree, samples, child, child + 1)
    listing_above_is_sorted(tree, samples, parent, child + 1)
    listing_above_is_sound(tree, samples, child, child + 1)
    listing_above_is_sound(tree, samples, parent, child + 1)
    branch = [child] + listing_above(tree, samples, child, child + 1)
    rest = listing_above(tree, samples, parent, child + 1)
    prove every earlier in branch {
      every later in rest { comes_before(path_in(tree, earlier), path_in(tree, later)) }
    } by {
      prove is_on_way(tree, child, earlier)
      parting_is_before(path_in(tree, earlier), path_in(tree, later), depth)
    }
  }

  listing_above_is_sound(tree, samples, parent, start)
  all = listing_above(tree, samples, parent, start)
  prove every later in all { comes_before(path_in(tree, parent), path_in(tree, later)) }
}

proof fn rows_cover_marks(marks: Map<Node, Mark>, rows: [NodeRow]) {
  require every node, _ in marks {
    any row in rows { row.node == node }
  }

  claim marks.size <= rows.size

  pigeonhole(marks.entry_list(), entry => Int(entry.key), rows.map(row => Int(row.node)))
}

// Each node in the listing is marked, and none is there twice.
proof fn listing_fits_marks(tree: [Links], samples: [NodeSample], marks: Map<Node, Mark>) {
  require are_linked(tree), are_marked_down_to(tree, samples, marks, 1)
  claim listing_from(tree, samples, root).size <= marks.size

  listing_above_is_sound(tree, samples, root, 1)
  listing_above_is_sorted(tree, samples, root, 1)
  all = listing_from(tree, samples, root)
  prove every later in 0..all.size {
    every earlier in 0..later { all[earlier] != all[later] }
  }

  pigeonhole(all, node => node, marks.keys().map(node => Int(node)))
}
