// Adds up weights along the ways from some nodes to the root. It keeps what it learns in a Map, so
// that its time doesn't depend on the nodes that it never meets.

import ./links { LinkStore, Node, root }

pub data NodeSample { node: Node, weight: Int }
pub data NodeRow { node: Node, own: Int, total: Int }

// What's known of a node that gets a row. Its child and its sibling are among those that get one
// too. The root is nobody's child, so there it stands for none.
type Mark { own: Int = 0, total: Int = 0, first_child: Node = root, next_sibling: Node = root }

// Returns a row for the root and for each node on the way there from a sample, in depth-first
// order. No weight may be negative, and their sum has to fit in an Int.
pub fn rows_for(links: LinkStore, samples: [NodeSample]) -> List<NodeRow> {
  var marks = mark_ways(links, samples)
  pass_down(links, edit marks)
  list_depth_first(marks)
}

// Marks the nodes that get a row, and starts each one's total at its own weight.
fn mark_ways(links: LinkStore, samples: [NodeSample]) -> Map<Node, Mark> {
  var marks = Map<Node, Mark>()
  marks[root] = Mark {}
  for sample in samples {
    // A walk stops where it meets an earlier one, so each node is passed once.
    var node = sample.node
    while not marks.has(node) {
      marks[node] = Mark {}
      node = links.parent(node)
    }

    edit mark = marks[sample.node]
    mark.own += sample.weight
    mark.total = mark.own
  }

  marks
}

// Adds each node's total to its parent's, and puts it in front of its later siblings. It goes from
// the newest node to the oldest, so a node's children are done before it is.
fn pass_down(links: LinkStore, edit marks: Map<Node, Mark>) {
  nodes = marks.keys().sorted()
  for node in reverse nodes[1..] {
    total = marks[node].total
    edit parent = marks[links.parent(node)]
    parent.total += total
    next_sibling = replace(edit parent.first_child, node)
    marks[node].next_sibling = next_sibling
  }
}

// A stack can be millions deep, so this can't recurse.
fn list_depth_first(marks: Map<Node, Mark>) -> List<NodeRow> {
  var rows = List<NodeRow>(), pending: List<Node> = [root]
  rows.reserve_exact(marks.size)
  while pending.pop() is some(node) {
    mark = marks[node]
    rows.push(NodeRow { node, own: mark.own, total: mark.total })
    if mark.next_sibling != root { pending.push(mark.next_sibling) }
    if mark.first_child != root { pending.push(mark.first_child) }
  }

  rows
}
