// Adds up weights along the ways from some nodes to the root. It keeps what it learns in a Map, so
// that its time doesn't depend on the nodes that it never meets.

part proofs/tally_walk

import ./links { LinkStore, Links, Node, links_read, root }
import ./paths { are_linked, is_on_way, path_in }

pub data NodeSample { node: Node, weight: Int }
pub data NodeRow { node: Node, own: Int, total: Int }

// What's known of a node that gets a row. Its child and its sibling are among those that get one
// too. The root is nobody's child, so there it stands for none.
type Mark { own: Int = 0, total: Int = 0, first_child: Node = root, next_sibling: Node = root }

// Returns a row for the root and for each node on the way there from a sample, in depth-first
// order.
pub fn rows_for(links: LinkStore, samples: [NodeSample]) -> List<NodeRow> {
  spec nodes = links.nodes()
  proved require can_tally(nodes, samples)
  claim are_rows(nodes, samples, result)
  claim links_read() <= 2 * result.size

  var marks = mark_ways(links, samples)
  pass_down(links, edit marks, proof_only(samples))
  list_depth_first(marks, proof_only(nodes), proof_only(samples))
}

// Marks the nodes that get a row, and starts each one's total at its own weight.
fn mark_ways(links: LinkStore, samples: [NodeSample]) -> Map<Node, Mark> {
  spec nodes = links.nodes()
  proved require can_tally(nodes, samples)
  claim are_marked_down_to(nodes, samples, result, nodes.size)
  claim links_read() <= result.size

  var marks = Map<Node, Mark>()
  marks[root] = Mark {}
  for at, sample in samples {
    invariant marks.has(root) and links_read() <= marks.size
    invariant every done in samples[..at] { marks.has(done.node) }
    invariant every marked, _ in marks {
      gets_row(nodes, samples, marked) and marks.has(nodes[marked].parent)
    }

    invariant have_own_weights(samples[..at], marks)

    // A walk stops where it meets an earlier one, so each node is passed once. The root is marked
    // too, but a user's release needs the test for it to see that the loop ends.
    var node = sample.node
    while node != root and not marks.has(node) {
      invariant marks.has(root) and links_read() <= marks.size
      invariant every done in samples[..at] { marks.has(done.node) }
      invariant gets_row(nodes, samples, node) and (node == sample.node or marks.has(sample.node))
      invariant every marked, _ in marks {
        gets_row(nodes, samples, marked)
          and (nodes[marked].parent == node or marks.has(nodes[marked].parent))
      }

      invariant have_own_weights(samples[..at], marks)
      decreases node

      proof parent_gets_row(nodes, samples, node)
      prove own_of(samples[..at], node) == 0
      marks[node] = Mark {}
      node = links.parent(node)
    }

    proof own_fits(nodes, samples, at + 1, sample.node)
    proof one_more_sample(samples, at)
    edit mark = marks[sample.node]
    mark.own += sample.weight
    mark.total = mark.own
  }

  proof ways_are_marked(nodes, samples, marks)
  marks
}

// Adds each node's total to its parent's, and puts it in front of its later siblings. It goes from
// the newest node to the oldest, so a node's children are done before it is.
fn pass_down(links: LinkStore, edit marks: Map<Node, Mark>, samples: ProofOnly<List<NodeSample>>) {
  spec nodes = links.nodes()
  proved require can_tally(nodes, samples), are_marked_down_to(nodes, samples, marks, nodes.size)
  claim are_marked_down_to(nodes, samples, marks, 1)
  claim marks.size == old marks.size and links_read() <= marks.size

  marked = marks.keys().sorted()
  prove are_all_in_order(nodes, samples, marked)
  prove marked.size > 0 and marked[0] == root
  proof skip_unmarked(nodes, samples, marks, marked[marked.size - 1] + 1, nodes.size)
  for at in reverse 1..marked.size {
    invariant are_marked_down_to(nodes, samples, marks, marked[at - 1] + 1)

    node = marked[at]
    proof parent_gets_row(nodes, samples, node)
    proof pass_one_down(nodes, samples, node)
    total = marks[node].total
    edit parent = marks[links.parent(node)]
    parent.total += total
    next_sibling = replace(edit parent.first_child, node)
    marks[node].next_sibling = next_sibling
    prove are_marked_down_to(nodes, samples, marks, node)
    proof skip_unmarked(nodes, samples, marks, marked[at - 1] + 1, node)
  }
}

// A stack can be millions deep, so this can't recurse.
fn list_depth_first(
  marks: Map<Node, Mark>,
  nodes: ProofOnly<List<Links>>,
  samples: ProofOnly<List<NodeSample>>,
) -> List<NodeRow> {
  proved require can_tally(nodes, samples), are_marked_down_to(nodes, samples, marks, 1)
  claim are_rows(nodes, samples, result) and marks.size <= result.size

  spec all = listing_from(nodes, samples, root)
  var rows = List<NodeRow>(), pending: List<Node> = [root]
  rows.reserve_exact(marks.size)

  // Counting the rows shows a user's release that the loop ends, and never cuts the listing short.
  proof listing_fits_marks(nodes, samples, marks)
  while rows.size < marks.size and pending.pop() is some(node) {
    invariant every waiting in pending { marks.has(waiting) }
    invariant rows.map(row => Int(row.node)) + listing_left(nodes, samples, pending) == all
    invariant every row in rows { has_right_weights(nodes, samples, row) }
    decreases marks.size - rows.size

    proof all_is_gathered(nodes, samples, node)
    mark = marks[node]
    rows.push(NodeRow { node, own: mark.own, total: mark.total })
    if mark.next_sibling != root { pending.push(mark.next_sibling) }
    if mark.first_child != root { pending.push(mark.first_child) }
  }

  proof listing_is_right(nodes, samples, rows)
  proof rows_cover_marks(marks, rows)
  rows
}

// Other modules' claims are written in terms of these definitions.

pub spec fn can_tally(nodes: [Links], samples: [NodeSample]) -> Bool {
  are_linked(nodes)
    and (every sample in samples { sample.node < nodes.size and sample.weight >= 0 })
    and samples.sum(sample => sample.weight) <= Int.max_value()
}

pub spec fn are_rows(nodes: [Links], samples: [NodeSample], rows: [NodeRow]) -> Bool {
  rows.size > 0
    and rows[0].node == root
    and (every row in rows {
      gets_row(nodes, samples, row.node) and has_right_weights(nodes, samples, row)
    })
    and (every node in 0..nodes.size {
      if gets_row(nodes, samples, node) {
        any row in rows { row.node == node }
      }
    })
    and every later in 0..rows.size {
      every earlier in 0..later {
        comes_before(path_in(nodes, rows[earlier].node), path_in(nodes, rows[later].node))
      }
    }
}

pub spec fn gets_row(nodes: [Links], samples: [NodeSample], node: Int) -> Bool {
  0 <= node < nodes.size
    and (node == root or any sample in samples { is_on_way(nodes, node, sample.node) })
}

pub spec fn has_right_weights(nodes: [Links], samples: [NodeSample], row: NodeRow) -> Bool {
  row.own == own_of(samples, row.node) and row.total == total_of(nodes, samples, row.node)
}

pub spec fn own_of(samples: [NodeSample], node: Int) -> Int {
  samples.sum(sample => if sample.node == node { sample.weight } else { 0 })
}

pub spec fn total_of(nodes: [Links], samples: [NodeSample], node: Int) -> Int {
  samples.sum(sample => if is_on_way(nodes, node, sample.node) { sample.weight } else { 0 })
}

// Whether the second path is built on the first, or else has the later node where they part.
pub spec fn comes_before(first: [Int], second: [Int]) -> Bool {
  any depth in 0..second.size {
    second[..depth].is_prefix_of(first) and (depth == first.size or first[depth] < second[depth])
  }
}
