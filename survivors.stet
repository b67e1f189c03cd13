// The nodes that a sweep keeps, at a bit each, and the numbers that they have afterward.

part proofs/survivors

import ./links { LinkStore, Links, Node, links_read, root }
import ./paths { is_trunk, leads_to, path_in }

// The marks of 64 nodes in a row, and the number of survivors before those.
type Block { marks: u64 = 0, kept_before: Count = 0 }

// This leaves room to add a block's own survivors.
type Count = Int where 0 <= it <= Size.largest() - 64

// The nodes up to `floor` all survive, so the blocks start there. They go on past `end`, which is
// the number of nodes before the sweep.
pub type Survivors {
  pub readonly floor: Node,
  pub readonly end: Size,
  blocks: List<Block>,
  pub readonly count: Size,
}
  where floor < count <= end,
    blocks.size == (end - floor) / 64 + 1,
    floor + 64 * blocks.size <= Size.largest()
  claim bits_of(@blocks)[0]
  claim every offset, is_set in bits_of(@blocks) { not is_set or @floor + offset < @end }
  claim every at, block in @blocks {
    block.kept_before == @floor + set_below(bits_of(@blocks), 64 * at)
  }
  claim @count == @floor + set_below(bits_of(@blocks), 64 * @blocks.size)

// Finds the nodes that are on the way to the root from any of `tips`. Each of those ways has to
// take in all the nodes up to `floor`.
pub fn Survivors.find(links: LinkStore, tips: [Node], floor: Node) -> Survivors {
  require floor < links.size()
  proved require is_trunk(links.nodes(), floor), floor == root or not tips.is_empty()
  proved require every tip in tips { floor <= tip < links.size() }
  claim result.end == links.size() and result.floor == floor and result.count > floor
  claim every node in 0..=floor { result.has(node) }
  claim every node in 1..links.size() { result.has(node) == leads_to(links.nodes(), tips, node) }
  claim every tip in tips { result.has(tip) }
  claim every node in 0..links.size() {
    if result.has(node) { result.has(links.nodes()[node].parent) }
  }

  claim links_read() < links.size() - floor

  var blocks = List.filled((links.size() - floor) / 64 + 1, Block {})
  proof no_bits_at_first(blocks)
  mark(edit blocks, 0)
  for at, tip in tips {
    invariant blocks.size == (links.size() - floor) / 64 + 1 and bits_of(blocks)[0]
    invariant every done in tips[..at] { bits_of(blocks)[done - floor] }
    invariant every offset in 1..64 * blocks.size {
      if bits_of(blocks)[offset] {
        any named in tips { named == floor + offset }
      }
    }

    mark(edit blocks, tip - floor)
  }

  proof tips_start_marking(links.nodes(), tips, floor, bits_of(blocks))

  // A parent comes before its children, so a mark is passed down before the loop gets there.
  for at in reverse 0..blocks.size {
    invariant blocks.size == (links.size() - floor) / 64 + 1
    invariant is_marked_down_to(links.nodes(), tips, floor, bits_of(blocks), max(64 * at, 1))
    invariant links_read() <= node_count_from(links, floor + max(64 * at, 1))

    pass_marks_down(links, floor, edit blocks, at, proof_only(tips))
  }

  spec bits = bits_of(blocks)
  proof marking_is_done(links.nodes(), tips, floor, bits)
  count = count_marks(edit blocks, floor)
  proof counts_only_grow(bits, 1, bits.size)
  proof count_none_set(bits, links.size() - floor, bits.size)
  Survivors { floor, end: links.size(), blocks, count }
}

// Marks the parent of each marked node in one block.
inline fn pass_marks_down(
  links: LinkStore,
  floor: Node,
  edit blocks: [Block],
  at: Size,
  tips: ProofOnly<List<Node>>,
) {
  require at < blocks.size
  proved require is_trunk(links.nodes(), floor)
  proved require is_marked_down_to(links.nodes(), tips, floor, bits_of(blocks), 64 * at + 64)
  claim is_marked_down_to(links.nodes(), tips, floor, bits_of(blocks), max(64 * at, 1))
  spec later = node_count_from(links, floor + 64 * at + 64)
  claim links_read() + later <= node_count_from(links, floor + max(64 * at, 1))

  var marks = blocks[at].marks
  if marks == 0 { return }

  // Going straight to each mark is three times slower, since each then waits for the last.
  prove with_marks(blocks, at, marks) == blocks
  for bit in reverse Int(at == 0)..64 {
    invariant is_marked_down_to(
      links.nodes(),
      tips,
      floor,
      bits_of(with_marks(blocks, at, marks)),
      64 * at + bit,
    )

    invariant links_read() + later <= node_count_from(links, floor + 64 * at + bit)

    spec before = with_marks(blocks, at, marks)
    prove bits_of(before)[64 * at + bit] == has_bit(marks, bit)
    if (marks >> bit) & 1 == 0 { continue }

    proof pass_one_mark(links.nodes(), tips, floor, bits_of(before), 64 * at + bit)
    parent = links.parent(floor + 64 * at + bit) - floor
    if parent >= 64 * at { marks |= u64(1) << (parent % 64) } else { mark(edit blocks, parent) }
    proof one_more_bit(before, parent)
  }

  blocks[at].marks = marks
}

inline fn mark(edit blocks: [Block], offset: Size) {
  proved require offset < 64 * blocks.size
  claim blocks == with_bit(old blocks, offset)
  claim bits_of(blocks) == bits_of(old blocks).with_item_at(offset, true)

  blocks[offset / 64].marks |= u64(1) << (offset % 64)
}

// Fills in each block's `kept_before`, and returns the number of survivors.
fn count_marks(edit blocks: [Block], floor: Node) -> Size {
  require floor + 64 * blocks.size <= Size.largest()
  spec bits = bits_of(old blocks)
  claim bits_of(blocks) == bits and result == floor + set_below(bits, 64 * blocks.size)
  claim every at, block in blocks { block.kept_before == floor + set_below(bits, 64 * at) }

  var count = floor
  for at in 0..blocks.size {
    invariant count == floor + set_below(bits, 64 * at)

    proof count_whole_block(old blocks, at)
    blocks[at].kept_before = count
    count += blocks[at].marks.count_ones()
  }

  count
}

inline fn bits_below(bit: Int) -> u64 {
  require 0 <= bit < 64

  (u64(1) << bit) - 1
}

// Survivors stay in order, so a node's new number is the number of survivors before it. That can
// also be asked of a node that's dropped, and of the number after the last.
pub inline fn Survivors.new_number(self, node: Node) -> Node {
  proved require node <= @end
  claim result == @kept_below(node)

  if node <= @floor { return node }
  block = @blocks[(node - @floor) / 64]
  proof count_in_block(@blocks, (node - @floor) / 64, (node - @floor) % 64)
  block.kept_before + (block.marks & bits_below((node - @floor) % 64)).count_ones()
}

// Goes through the survivors whose numbers change, which are all those after the first dropped
// node.
pub fn Survivors.moves(self) -> Moves {
  claim identical(result.survivors, self) and result.to > @floor
  claim every node in 0..result.to { @has(node) and @kept_below(node) == node }

  var at: Size = 0
  while at < @blocks.size - 1 and @blocks[at].marks == u64.max_value() { at += 1 }

  marks = @blocks[at].marks
  bit = (~marks).trailing_zeros()
  proof run_of_ones(@blocks, at)
  proof count_all_set(bits_of(@blocks), 64 * at + bit)
  Moves {
    survivors: self,
    at,
    unvisited: marks & (marks +% 1),
    bit: proof_only(bit),
    to: @floor + 64 * at + bit,
  }
}

// The survivors that have yet to move, from the lowest up.
pub type Moves {
  pub readonly survivors: read Survivors,
  // The next survivor is in this block, from this bit on, or else in a later block.
  at: Size,
  bit: ProofOnly<Int>,
  unvisited: u64,
  // Its new number.
  pub readonly to: Node,
} where at < survivors.blocks.size
  claim is_rest_of_block(@survivors.blocks, @at, @bit, @unvisited)
  claim @to == @survivors.floor + set_below(bits_of(@survivors.blocks), 64 * @at + @bit)
  claim @to <= @survivors.count

pub Moves is Iterator {
  // Returns a survivor's old number and its new one.
  inline fn next(edit self) -> (Node, Node)? {
    claim identical(@survivors, old @survivors)
    claim if result is some((from, to)) {
      to == old @to and @to == to + 1 and @survivors.has(from) and @survivors.kept_below(from) == to
    } else {
      @to == old @to and @to == @survivors.count
    }

    if @to >= @survivors.count { return none }
    while @unvisited == 0 {
      decreases @survivors.blocks.size - @at

      proof first_unvisited(@survivors.blocks, @at, @bit, @unvisited)
      @at += 1
      @bit = proof_only(0)
      @unvisited = @survivors.blocks[@at].marks
    }

    proof first_unvisited(@survivors.blocks, @at, @bit, @unvisited)
    bit = @unvisited.trailing_zeros()
    @bit = proof_only(bit + 1)
    @unvisited &= @unvisited - 1
    @to += 1
    (@survivors.floor + 64 * @at + bit, @to - 1)
  }
}

// Other modules' claims are written in terms of these definitions.

pub spec fn Survivors.has(self, node: Int) -> Bool {
  opaque

  0 <= node < @end and (node < @floor or bits_of(@blocks)[node - @floor])
}

// The number of survivors before a node.
pub spec fn Survivors.kept_below(self, node: Int) -> Int {
  opaque

  claim if node >= 0 { 0 <= result <= node }

  if node <= @floor { node } else { @floor + set_below(bits_of(@blocks), node - @floor) }
}

pub spec fn Survivors.renumbered(self, path: [Int]) -> [Int] { path.map(node => @kept_below(node)) }

// The survivor that gets this new number.
pub spec fn Survivors.old_number(self, number: Int) -> Int {
  opaque

  last_with_number(self, number, @end)
}

// The survivors get the numbers up to `count`, one each and in order.
pub proof fn numbers_keep_order(survivors: Survivors) {
  claim survivors.has(root) and survivors.kept_below(survivors.end) == survivors.count
  claim every later in 0..=survivors.end {
    every node in 0..later {
      survivors.kept_below(node) + Int(survivors.has(node)) <= survivors.kept_below(later)
    }
  }

  claim every number in 0..survivors.count {
    node = survivors.old_number(number)
    0 <= node < survivors.end and survivors.has(node) and survivors.kept_below(node) == number
  } by {
    number_is_taken(survivors, number, survivors.end)
  }
}

pub proof fn count_is_of_survivors(survivors: Survivors) {
  claim survivors.count == 1 + range_list(1, survivors.end).count(node => survivors.has(node))

  count_up_to(survivors, survivors.end)
}
