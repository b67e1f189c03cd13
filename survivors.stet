// The nodes that a sweep keeps, at a bit each, and the numbers that they have afterward.

import ./links { LinkStore, Node }

// The marks of 64 nodes in a row, and the number of survivors before those.
type Block { marks: u64 = 0, kept_before: Size = 0 }

// The nodes up to `floor` all survive, so the blocks start there.
pub type Survivors { floor: Node, blocks: List<Block>, pub readonly count: Size }

// Finds the nodes that are on the way to the root from any of `tips`. Each of those ways has to
// take in all the nodes up to `floor`.
pub fn Survivors.find(links: LinkStore, tips: [Node], floor: Node) -> Survivors {
  var blocks = List.filled((links.size() - floor) / 64 + 1, Block {})
  mark(edit blocks, 0)
  for tip in tips { mark(edit blocks, tip - floor) }

  // A parent comes before its children, so a mark is passed down before the loop gets there.
  for at in reverse 0..blocks.size {
    var marks = blocks[at].marks
    if marks == 0 { continue }

    // Going straight to each mark is three times slower, since each then waits for the last.
    for bit in reverse Int(at == 0)..64 {
      if (marks >> bit) & 1 == 0 { continue }
      parent = links.parent(floor + 64 * at + bit) - floor
      if parent >= 64 * at { marks |= u64(1) << (parent % 64) } else { mark(edit blocks, parent) }
    }

    blocks[at].marks = marks
  }

  var count = floor
  for edit block in blocks {
    block.kept_before = count
    count += block.marks.count_ones()
  }

  Survivors { floor, blocks, count }
}

inline fn mark(edit blocks: [Block], offset: Size) {
  blocks[offset / 64].marks |= u64(1) << (offset % 64)
}

// Survivors stay in order, so a node's new number is the number of survivors before it. That can
// also be asked of a node that's dropped, and of the number after the last.
pub inline fn Survivors.new_number(self, node: Node) -> Node {
  if node <= @floor { return node }
  block = @blocks[(node - @floor) / 64]
  lower_bits = (u64(1) << ((node - @floor) % 64)) - 1
  block.kept_before + (block.marks & lower_bits).count_ones()
}

// Visits each survivor whose number changes, in order, with its old number and its new one.
pub inline fn Survivors.each_moved(self, visit: fn(Node, Node)) {
  for at, block in @blocks {
    first = @floor + 64 * at
    var unvisited = block.marks, to = block.kept_before
    if to == first and unvisited == u64.max_value() { continue }
    while unvisited != 0 {
      from = first + unvisited.trailing_zeros()
      if from != to { visit(from, to) }
      to += 1
      unvisited &= unvisited - 1
    }
  }
}
