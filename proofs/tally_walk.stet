// Lemmas on how a tally's passes find its rows, their totals and their order.

part of tally_walk

proof fn parent_gets_row(nodes: [Links], samples: [NodeSample], node: Int) {
  require are_linked(nodes), gets_row(nodes, samples, node)
  claim gets_row(nodes, samples, nodes[node].parent)
}

spec fn have_own_weights(samples: [NodeSample], marks: Map<Node, Mark>) -> Bool {
  every node, mark in marks {
    mark.own == own_of(samples, node)
      and mark.total == mark.own
      and mark.first_child == root
      and mark.next_sibling == root
  }
}

proof fn own_fits(nodes: [Links], samples: [NodeSample], count: Int, node: Int) {
  require can_tally(nodes, samples), 0 <= count <= samples.size
  claim 0 <= own_of(samples[..count], node) <= Int.max_value()
}

proof fn one_more_sample(samples: [NodeSample], at: Int) {
  require 0 <= at < samples.size
  claim every node: Node {
    own_of(samples[..at + 1], node)
      == own_of(samples[..at], node) + if samples[at].node == node { samples[at].weight } else { 0 }
  }
}

// Whether just the nodes that get a row are marked, and those from `limit` up have been passed down
// to their parents.
spec fn are_marked_down_to(
  nodes: [Links],
  samples: [NodeSample],
  marks: Map<Node, Mark>,
  limit: Int,
) -> Bool {
  (every node in 0..nodes.size {
    if gets_row(nodes, samples, node) { marks.has(node) }
  })
    and every node, mark in marks {
      gets_row(nodes, samples, node)
        and mark.own == own_of(samples, node)
        and mark.total == gathered(nodes, samples, node, max(limit, node + 1))
        and mark.first_child == next_child(nodes, samples, node, max(limit, node + 1))
        and mark.next_sibling
          == if node >= limit { sibling_after(nodes, samples, node) } else { root }
    }
}

// The first node before `limit` on the way from `tip` to the root.
spec fn lowered(nodes: [Links], tip: Int, limit: Int) -> Int {
  decreases tip

  if 0 < limit <= tip < nodes.size and nodes[tip].parent < tip {
    lowered(nodes, nodes[tip].parent, limit)
  } else {
    tip
  }
}

// The weight that's at a node once those from `limit` up have been passed down.
spec fn gathered(nodes: [Links], samples: [NodeSample], node: Int, limit: Int) -> Int {
  opaque

  samples.sum(sample => if lowered(nodes, sample.node, limit) == node { sample.weight } else { 0 })
}

// A node's first child from `start` on that gets a row, or else the root.
spec fn next_child(nodes: [Links], samples: [NodeSample], parent: Int, start: Int) -> Int {
  decreases nodes.size - start
  claim result == root
    or (result >= start and gets_row(nodes, samples, result) and nodes[result].parent == parent)

  if not 0 < start < nodes.size {
    root
  } else if nodes[start].parent == parent and gets_row(nodes, samples, start) {
    start
  } else {
    next_child(nodes, samples, parent, start + 1)
  }
}

spec fn sibling_after(nodes: [Links], samples: [NodeSample], node: Int) -> Int {
  if 0 < node < nodes.size {
    next_child(nodes, samples, nodes[node].parent, node + 1)
  } else {
    root
  }
}

proof fn ways_are_marked(nodes: [Links], samples: [NodeSample], marks: Map<Node, Mark>) {
  require can_tally(nodes, samples), have_own_weights(samples, marks)
  require marks.has(root), every sample in samples { marks.has(sample.node) }
  require every node, _ in marks {
    gets_row(nodes, samples, node) and marks.has(nodes[node].parent)
  }

  claim are_marked_down_to(nodes, samples, marks, nodes.size)

  prove every node in 0..nodes.size {
    every sample in samples {
      if is_on_way(nodes, node, sample.node) { marks.has(node) }
    }
  } by {
    way_is_marked(nodes, marks, node, sample.node)
  }
}

proof fn way_is_marked(nodes: [Links], marks: Map<Node, Mark>, low: Int, high: Int) {
  require are_linked(nodes), 0 <= low < nodes.size, marks.has(high), is_on_way(nodes, low, high)
  require every node, _ in marks { node < nodes.size and marks.has(nodes[node].parent) }
  decreases high
  claim marks.has(low)

  if low != high { way_is_marked(nodes, marks, low, nodes[high].parent) }
}

proof fn lowered_is_on_way(nodes: [Links], tip: Int, limit: Int) {
  require are_linked(nodes), 0 <= tip < nodes.size, limit > 0
  decreases tip

  spec node = lowered(nodes, tip, limit)
  claim 0 <= node < limit and node <= tip and is_on_way(nodes, node, tip)
  claim if limit <= nodes.size and is_on_way(nodes, limit - 1, tip) { node == limit - 1 }

  if tip >= limit { lowered_is_on_way(nodes, nodes[tip].parent, limit) }
}

proof fn lower_once_more(nodes: [Links], tip: Int, node: Int) {
  require are_linked(nodes), 0 <= tip < nodes.size, 0 < node < nodes.size
  decreases tip

  spec last = lowered(nodes, tip, node + 1)
  claim lowered(nodes, tip, node) == if last == node { nodes[node].parent } else { last }

  if tip > node { lower_once_more(nodes, nodes[tip].parent, node) }
}

// Passing a node down moves its weight to its parent, and changes no other node's.
proof fn weight_moves_down(nodes: [Links], samples: [NodeSample], node: Int, other: Int) {
  require are_linked(nodes), every sample in samples { sample.node < nodes.size }
  require 0 <= other < node < nodes.size
  claim gathered(nodes, samples, other, node)
    == gathered(nodes, samples, other, node + 1)
      + if other == nodes[node].parent { gathered(nodes, samples, node, node + 1) } else { 0 }

  prove every sample in samples {
    last = lowered(nodes, sample.node, node + 1)
    lowered(nodes, sample.node, node) == if last == node { nodes[node].parent } else { last }
  } by {
    lower_once_more(nodes, sample.node, node)
  }
}

proof fn all_is_gathered(nodes: [Links], samples: [NodeSample], node: Int) {
  require can_tally(nodes, samples), 0 <= node < nodes.size
  claim gathered(nodes, samples, node, node + 1) == total_of(nodes, samples, node)

  prove every sample in samples {
    (lowered(nodes, sample.node, node + 1) == node) == is_on_way(nodes, node, sample.node)
  } by {
    lowered_is_on_way(nodes, sample.node, node + 1)
  }
}

proof fn pass_one_down(nodes: [Links], samples: [NodeSample], node: Int) {
  require can_tally(nodes, samples), 0 < node < nodes.size
  claim nodes[node].parent < node
  claim 0 <= gathered(nodes, samples, nodes[node].parent, node) <= Int.max_value()

  claim every other in 0..node {
    gathered(nodes, samples, other, node)
      == gathered(nodes, samples, other, node + 1)
        + if other == nodes[node].parent { gathered(nodes, samples, node, node + 1) } else { 0 }
  } by {
    weight_moves_down(nodes, samples, node, other)
  }

  claim every other in 0..node {
    next_child(nodes, samples, other, node)
      == if other == nodes[node].parent and gets_row(nodes, samples, node) {
        node
      } else {
        next_child(nodes, samples, other, node + 1)
      }
  }
}

// A node that gets no row has nothing to pass down.
proof fn skip_unmarked(
  nodes: [Links],
  samples: [NodeSample],
  marks: Map<Node, Mark>,
  low: Int,
  high: Int,
) {
  require can_tally(nodes, samples), 0 < low <= high <= nodes.size
  require are_marked_down_to(nodes, samples, marks, high)
  require every node in low..high { not gets_row(nodes, samples, node) }
  decreases high - low
  claim are_marked_down_to(nodes, samples, marks, low)

  if low < high {
    skip_unmarked(nodes, samples, marks, low + 1, high)
    all_is_gathered(nodes, samples, low)
    pass_one_down(nodes, samples, low)
  }
}

// Whether a list has just the nodes that get a row, from the oldest to the newest.
spec fn are_all_in_order(nodes: [Links], samples: [NodeSample], listed: [Node]) -> Bool {
  (every node in listed { gets_row(nodes, samples, node) })
    and (every node in 0..nodes.size {
      if gets_row(nodes, samples, node) { listed.has(node) }
    })
    and every later in 0..listed.size {
      every earlier in 0..later { listed[earlier] < listed[later] }
    }
}

// The rows' nodes that are above a node by way of its children from `start` on, depth first.
spec fn listing_above(nodes: [Links], samples: [NodeSample], parent: Int, start: Int) -> [Int] {
  decreases nodes.size - start

  child = next_child(nodes, samples, parent, start)
  if child == root { return [] }
  [child]
    + listing_above(nodes, samples, child, child + 1)
    + listing_above(nodes, samples, parent, child + 1)
}

// What a pending node stands for: itself, its later siblings, and all that's above them.
spec fn listing_from(nodes: [Links], samples: [NodeSample], node: Int) -> [Int] {
  [node]
    + listing_above(nodes, samples, node, node + 1)
    + if 0 < node < nodes.size {
      listing_above(nodes, samples, nodes[node].parent, node + 1)
    } else {
      []
    }
}

spec fn listing_left(nodes: [Links], samples: [NodeSample], pending: [Node]) -> [Int] {
  node = pending.last() else return []
  listing_from(nodes, samples, node) + listing_left(nodes, samples, pending[..pending.size - 1])
}

proof fn listing_is_right(nodes: [Links], samples: [NodeSample], rows: [NodeRow]) {
  require can_tally(nodes, samples), every row in rows { has_right_weights(nodes, samples, row) }
  require rows.map(row => Int(row.node)) == listing_from(nodes, samples, root)
  claim are_rows(nodes, samples, rows)

  listing_above_is_sound(nodes, samples, root, 1)
  listing_above_is_sorted(nodes, samples, root, 1)
  prove every node in 1..nodes.size {
    if gets_row(nodes, samples, node) { listing_above(nodes, samples, root, 1).has(node) }
  } by {
    listing_above_is_complete(nodes, samples, root, 1, node)
  }
}

// Whether a node is above another by way of one of its children from `start` on.
spec fn is_above(nodes: [Links], parent: Int, start: Int, node: Int) -> Bool {
  is_on_way(nodes, parent, node)
    and path_in(nodes, node).get(path_in(nodes, parent).size) is some(child)
    and child >= start
}

proof fn listing_above_is_sound(nodes: [Links], samples: [NodeSample], parent: Int, start: Int) {
  require are_linked(nodes)
  decreases nodes.size - start
  claim every node in listing_above(nodes, samples, parent, start) {
    gets_row(nodes, samples, node) and is_above(nodes, parent, start, node)
  }

  child = next_child(nodes, samples, parent, start)
  if child != root {
    paths.links_of(nodes, child)
    listing_above_is_sound(nodes, samples, child, child + 1)
    listing_above_is_sound(nodes, samples, parent, child + 1)
  }
}

proof fn next_child_is_first(nodes: [Links], samples: [NodeSample], start: Int, child: Int) {
  require 0 < start <= child, gets_row(nodes, samples, child)
  decreases child - start
  claim start <= next_child(nodes, samples, nodes[child].parent, start) <= child

  if start < child { next_child_is_first(nodes, samples, start + 1, child) }
}

// The node after another on a path is one of its children.
proof fn next_on_way(nodes: [Links], parent: Int, node: Int) {
  require are_linked(nodes), 0 <= parent < node < nodes.size, is_on_way(nodes, parent, node)
  decreases node
  claim path_in(nodes, node).get(path_in(nodes, parent).size) is some(child)
    and parent < child <= node
    and nodes[child].parent == parent
    and is_on_way(nodes, child, node)

  if nodes[node].parent != parent { next_on_way(nodes, parent, nodes[node].parent) }
}

proof fn listing_above_is_complete(
  nodes: [Links],
  samples: [NodeSample],
  parent: Int,
  start: Int,
  node: Int,
) {
  require are_linked(nodes), 0 <= parent < start
  require parent < node, gets_row(nodes, samples, node), is_above(nodes, parent, start, node)
  decreases nodes.size - start
  claim listing_above(nodes, samples, parent, start).has(node)

  next_on_way(nodes, parent, node)
  branch = path_in(nodes, node)[path_in(nodes, parent).size]
  next_child_is_first(nodes, samples, start, branch)
  child = next_child(nodes, samples, parent, start)
  if child < branch {
    listing_above_is_complete(nodes, samples, parent, child + 1, node)
  } else if child != node {
    listing_above_is_complete(nodes, samples, child, child + 1, node)
  }
}

spec fn are_in_order(nodes: [Links], listed: [Int]) -> Bool {
  every later in 0..listed.size {
    every earlier in 0..later {
      comes_before(path_in(nodes, listed[earlier]), path_in(nodes, listed[later]))
    }
  }
}

proof fn parting_is_before(first: [Int], second: [Int], depth: Int) {
  require 0 <= depth < second.size, second[..depth].is_prefix_of(first)
  require depth == first.size or first[depth] < second[depth]
  claim comes_before(first, second)
}

// A node comes first, and then what's above it.
proof fn listing_above_is_sorted(nodes: [Links], samples: [NodeSample], parent: Int, start: Int) {
  require are_linked(nodes)
  decreases nodes.size - start
  claim are_in_order(nodes, listing_above(nodes, samples, parent, start))
  claim are_in_order(nodes, [parent] + listing_above(nodes, samples, parent, start))

  depth = path_in(nodes, parent).size
  child = next_child(nodes, samples, parent, start)
  if child != root {
    paths.links_of(nodes, child)
    listing_above_is_sorted(nodes, samples, child, child + 1)
    listing_above_is_sorted(nodes, samples, parent, child + 1)
    listing_above_is_sound(nodes, samples, child, child + 1)
    listing_above_is_sound(nodes, samples, parent, child + 1)
    branch = [child] + listing_above(nodes, samples, child, child + 1)
    rest = listing_above(nodes, samples, parent, child + 1)
    prove every earlier in branch {
      every later in rest { comes_before(path_in(nodes, earlier), path_in(nodes, later)) }
    } by {
      prove is_on_way(nodes, child, earlier)
      parting_is_before(path_in(nodes, earlier), path_in(nodes, later), depth)
    }
  }

  listing_above_is_sound(nodes, samples, parent, start)
  all = listing_above(nodes, samples, parent, start)
  prove every later in all { comes_before(path_in(nodes, parent), path_in(nodes, later)) }
}

proof fn rows_cover_marks(marks: Map<Node, Mark>, rows: [NodeRow]) {
  require every node, _ in marks {
    any row in rows { row.node == node }
  }

  claim marks.size <= rows.size

  pigeonhole(marks.entry_list(), entry => Int(entry.key), rows.map(row => Int(row.node)))
}

// Each node in the listing is marked, and none is there twice.
proof fn listing_fits_marks(nodes: [Links], samples: [NodeSample], marks: Map<Node, Mark>) {
  require are_linked(nodes), are_marked_down_to(nodes, samples, marks, 1)
  claim listing_from(nodes, samples, root).size <= marks.size

  listing_above_is_sound(nodes, samples, root, 1)
  listing_above_is_sorted(nodes, samples, root, 1)
  all = listing_from(nodes, samples, root)
  prove every later in 0..all.size {
    every earlier in 0..later { all[earlier] != all[later] }
  }

  pigeonhole(all, node => node, marks.keys().map(node => Int(node)))
}
