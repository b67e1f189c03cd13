// Lemmas about the marks, which they treat as a plain list of Bools.

part of survivors

spec fn bits_of(blocks: [Block]) -> [Bool] {
  opaque

  claim result.size == 64 * blocks.size

  range_list(0, 64 * blocks.size).map(offset => has_bit(blocks[offset / 64].marks, offset % 64))
}

spec fn set_below(bits: [Bool], end: Int) -> Int {
  decreases end
  claim 0 <= result <= max(end, 0)

  if end <= 0 {
    0
  } else {
    set_below(bits, end - 1) + Int(end <= bits.size and bits[end - 1])
  }
}

spec fn with_marks(blocks: [Block], at: Int, marks: u64) -> [Block] {
  require 0 <= at < blocks.size

  blocks.with_item_at(at, Block { ..blocks[at], marks })
}

spec fn with_bit(blocks: [Block], offset: Int) -> [Block] {
  require 0 <= offset < 64 * blocks.size

  with_marks(blocks, offset / 64, blocks[offset / 64].marks | (u64(1) << (offset % 64)))
}

proof fn no_bits_at_first(blocks: [Block]) {
  require every block in blocks { block.marks == 0 }
  claim every is_set in bits_of(blocks) { not is_set }
}

proof fn one_more_bit(blocks: [Block], offset: Int) {
  require 0 <= offset < 64 * blocks.size
  claim bits_of(with_bit(blocks, offset)) == bits_of(blocks).with_item_at(offset, true)
}

proof fn count_one_more(marks: u64, bit: Int) {
  require 0 <= bit < 63
  claim (marks & bits_below(bit + 1)).count_ones()
    == (marks & bits_below(bit)).count_ones() + Int(has_bit(marks, bit)) by bits
}

proof fn count_in_block(blocks: [Block], at: Int, bit: Int) {
  require 0 <= at < blocks.size, 0 <= bit < 64
  decreases bit
  claim set_below(bits_of(blocks), 64 * at + bit)
    == set_below(bits_of(blocks), 64 * at) + (blocks[at].marks & bits_below(bit)).count_ones()

  if bit > 0 {
    count_in_block(blocks, at, bit - 1)
    count_one_more(blocks[at].marks, bit - 1)
    prove bits_of(blocks)[64 * at + bit - 1] == has_bit(blocks[at].marks, bit - 1)
  }
}

proof fn count_whole_block(blocks: [Block], at: Int) {
  require 0 <= at < blocks.size
  claim set_below(bits_of(blocks), 64 * at + 64)
    == set_below(bits_of(blocks), 64 * at) + blocks[at].marks.count_ones()

  marks = blocks[at].marks
  count_in_block(blocks, at, 63)
  prove marks.count_ones()
    == (marks & bits_below(63)).count_ones() + Int(has_bit(marks, 63)) by bits
  prove bits_of(blocks)[64 * at + 63] == has_bit(marks, 63)
}

// The number of nodes from this one on. Marking reads at most one link for each that it has passed.
spec fn node_count_from(links: LinkStore, node: Int) -> Int { max(links.size() - node, 0) }

// The floor and the tips are marked, and any other marked node leads to a tip. Each mark from
// `done` on has been passed to its node's parent.
spec fn is_marked_down_to(
  nodes: [Links],
  tips: [Node],
  floor: Int,
  bits: [Bool],
  done: Int,
) -> Bool {
  opaque

  0 <= floor < nodes.size <= floor + bits.size
    and bits[0]
    and (every tip in tips { floor <= tip < nodes.size and bits[tip - floor] })
    and every node in floor + 1..floor + bits.size {
      if bits[node - floor] {
        node < nodes.size
          and leads_to(nodes, tips, node)
          and (node < floor + done or bits.get(nodes[node].parent - floor) == true)
      }
    }
}

proof fn tips_start_marking(nodes: [Links], tips: [Node], floor: Int, bits: [Bool]) {
  require is_trunk(nodes, floor), nodes.size <= floor + bits.size, bits[0]
  require every tip in tips { floor <= tip < nodes.size and bits[tip - floor] }
  require every offset in 1..bits.size {
    if bits[offset] {
      any named in tips { named == floor + offset }
    }
  }

  claim is_marked_down_to(nodes, tips, floor, bits, bits.size)
}

proof fn pass_one_mark(nodes: [Links], tips: [Node], floor: Int, bits: [Bool], offset: Int) {
  require is_trunk(nodes, floor), 0 < offset < bits.size, bits[offset]
  require is_marked_down_to(nodes, tips, floor, bits, offset + 1)
  claim floor + offset < nodes.size and floor <= nodes[floor + offset].parent < floor + offset
  claim is_marked_down_to(
    nodes,
    tips,
    floor,
    bits.with_item_at(nodes[floor + offset].parent - floor, true),
    offset,
  )

  node = floor + offset
  if nodes[node].parent > floor {
    prove every tip in tips {
      if path_in(nodes, tip).has(node) { path_in(nodes, tip).has(nodes[node].parent) }
    } by {
      paths.path_has_parents(nodes, tip, node)
    }
  }
}

proof fn marks_cover_path(nodes: [Links], tips: [Node], floor: Int, bits: [Bool], tip: Int) {
  require is_trunk(nodes, floor), is_marked_down_to(nodes, tips, floor, bits, 1)
  require floor <= tip < nodes.size, bits.get(tip - floor) == true
  decreases tip
  claim every node in path_in(nodes, tip) { node <= floor or bits.get(node - floor) == true }

  if tip > floor {
    marks_cover_path(nodes, tips, floor, bits, nodes[tip].parent)
  }
}

proof fn marking_is_done(nodes: [Links], tips: [Node], floor: Int, bits: [Bool]) {
  require is_trunk(nodes, floor), is_marked_down_to(nodes, tips, floor, bits, 1)
  require floor == root or not tips.is_empty()
  claim nodes.size <= floor + bits.size and bits[0]
  claim every offset, is_set in bits { not is_set or floor + offset < nodes.size }
  claim every tip in tips { floor <= tip < nodes.size and bits[tip - floor] }
  claim every node in floor + 1..nodes.size {
    if bits[node - floor] { bits[nodes[node].parent - floor] }
  }

  claim every node in 1..nodes.size {
    leads_to(nodes, tips, node) == (node < floor or bits[node - floor])
  }

  prove every node in 1..=floor { path_in(nodes, tips[0]).has(node) } by {
    paths.path_takes_in_trunk(nodes, floor, tips[0], node)
  }

  prove every tip in tips {
    every node in path_in(nodes, tip) { node <= floor or bits.get(node - floor) == true }
  } by {
    marks_cover_path(nodes, tips, floor, bits, tip)
  }
}

proof fn counts_only_grow(bits: [Bool], from: Int, to: Int) {
  require from <= to
  decreases to - from
  claim set_below(bits, from) <= set_below(bits, to)

  if from < to { counts_only_grow(bits, from, to - 1) }
}

proof fn count_none_set(bits: [Bool], from: Int, to: Int) {
  require 0 <= from <= to <= bits.size, every offset in from..to { not bits[offset] }
  decreases to - from
  claim set_below(bits, to) == set_below(bits, from)

  if from < to { count_none_set(bits, from, to - 1) }
}

proof fn count_all_set(bits: [Bool], end: Int) {
  require 0 <= end <= bits.size, every offset in 0..end { bits[offset] }
  decreases end
  claim every offset in 0..=end { set_below(bits, offset) == offset }

  if end > 0 { count_all_set(bits, end - 1) }
}

// Whether `unvisited` has just a block's marks from `bit` on.
spec fn is_rest_of_block(blocks: [Block], at: Int, bit: Int, unvisited: u64) -> Bool {
  0 <= at < blocks.size and 0 <= bit <= 64 and every other in 0..64 {
    has_bit(unvisited, other) == (other >= bit and has_bit(blocks[at].marks, other))
  }
}

proof fn run_of_ones(blocks: [Block], at: Int) {
  require 0 <= at < blocks.size

  spec marks = blocks[at].marks
  spec length = (~marks).trailing_zeros()
  claim marks != u64.max_value() or length == 64
  claim not bits_of(blocks)[64 * at] or length > 0
  claim every offset in 64 * at..64 * at + length { bits_of(blocks)[offset] }

  claim is_rest_of_block(blocks, at, length, marks & (marks +% 1))

  prove bits_of(blocks)[64 * at] == has_bit(marks, 0)
  prove every bit in 0..64 {
    has_bit(marks & (marks +% 1), bit) == (bit >= length and has_bit(marks, bit))
  }
}

// The next survivor in a block is at the lowest bit that's left, if there is one.
proof fn first_unvisited(blocks: [Block], at: Int, bit: Int, unvisited: u64) {
  require is_rest_of_block(blocks, at, bit, unvisited)

  spec next = unvisited.trailing_zeros()
  claim set_below(bits_of(blocks), 64 * at + next) == set_below(bits_of(blocks), 64 * at + bit)
  claim if unvisited == 0 {
    next == 64
  } else {
    next < 64
      and bits_of(blocks)[64 * at + next]
      and is_rest_of_block(blocks, at, next + 1, unvisited & (unvisited - 1))
  }

  prove if unvisited == 0 { next == 64 } else { has_bit(unvisited, next) } by bits

  count_none_set(bits_of(blocks), 64 * at + bit, 64 * at + next)
  if unvisited != 0 {
    prove every other in 0..64 {
      has_bit(unvisited & (unvisited - 1), other) == (other > next and has_bit(unvisited, other))
    }
  }
}

spec fn last_with_number(survivors: Survivors, number: Int, node: Int) -> Int {
  decreases node

  if node <= 0 or survivors.kept_below(node) <= number { return node }
  last_with_number(survivors, number, node - 1)
}

proof fn number_is_taken(survivors: Survivors, number: Int, end: Int) {
  require 0 <= end <= survivors.end, 0 <= number < survivors.kept_below(end)
  decreases end

  spec node = last_with_number(survivors, number, end)
  claim 0 <= node < end and survivors.has(node) and survivors.kept_below(node) == number

  if number < survivors.kept_below(end - 1) { number_is_taken(survivors, number, end - 1) }
}

proof fn count_up_to(survivors: Survivors, end: Int) {
  require 1 <= end <= survivors.end, survivors.has(root)
  decreases end
  claim survivors.kept_below(end) == 1 + range_list(1, end).count(node => survivors.has(node))

  if end > 1 { count_up_to(survivors, end - 1) }
}
