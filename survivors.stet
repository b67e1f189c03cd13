// The nodes that a sweep keeps, at a bit each, and the numbers that they have afterward.

import ./links { LinkStore, Node, root }

// The marks of 64 nodes in a row, and the number of marked nodes before those.
type Block { marks: u64 = 0, marked_before: Size = 0 }

pub type Survivors { blocks: List<Block>, pub readonly count: Size }

// Finds the root, and the nodes that are on the way to it from any of `tips`.
pub fn Survivors.find(links: LinkStore, tips: [Node]) -> Survivors {
  var blocks = List.filled(links.size() / 64 + 1, Block {})
  mark(edit blocks, root)
  for tip in tips { mark(edit blocks, tip) }

  // A parent comes before its children, so a mark is passed down before the loop gets there.
  for at in reverse 0..blocks.size {
    var marks = blocks[at].marks
    if marks == 0 { continue }

    // Going straight to each mark is three times slower, since each then waits for the last.
    for bit in reverse 0..64 {
      if (marks >> bit) & 1 == 0 { continue }
      parent = links.parent(64 * at + bit)
      if parent >= 64 * at { marks |= u64(1) << (parent % 64) } else { mark(edit blocks, parent) }
    }

    blocks[at].marks = marks
  }

  var count = 0
  for edit block in blocks {
    block.marked_before = count
    count += block.marks.count_ones()
  }

  Survivors { blocks, count }
}

inline fn mark(edit blocks: [Block], node: Node) {
  blocks[node / 64].marks |= u64(1) << (node % 64)
}

// Survivors stay in order, so a node's new number is the number of survivors before it.
pub inline fn Survivors.new_number(self, node: Node) -> Node {
  block = @blocks[node / 64]
  lower_bits = (u64(1) << (node % 64)) - 1
  block.marked_before + (block.marks & lower_bits).count_ones()
}

// Visits each survivor whose number changes, in order, with its old number and its new one.
pub inline fn Survivors.each_moved(self, visit: fn(Node, Node)) {
  for at, block in @blocks {
    var unvisited = block.marks, to = block.marked_before
    if to == 64 * at and unvisited == u64.max_value() { continue }
    while unvisited != 0 {
      from = 64 * at + unvisited.trailing_zeros()
      if from != to { visit(from, to) }
      to += 1
      unvisited &= unvisited - 1
    }
  }
}
