// Where the nodes' links and heights are kept. A walk spends most of its time waiting for memory,
// so they're kept as small as they can be.

pub type Node = Size

pub const root: Node = 0

// Which of a node's two links to follow. It's a number, so that choosing needs no branch.
pub type Way = Int where 0 <= it <= 1

pub const to_parent: Way = 0
pub const to_jump: Way = 1

// A node's height is the number of entries in the stack that it tops.
pub data Links { parent: Node, jump: Node, height: Size }

// Whether a node may have these links. Both lead down, so every walk ends at the root.
pub fn Links.suit(self, node: Node) -> Bool {
  @jump <= @parent and (@parent < node or @parent == root) and @height <= node
}

// Neither a node's links nor its height can exceed its own number, so up to this many nodes can
// keep them in u32s. Only tests choose a lower limit.
pub const most_narrow_nodes = 1 << 32

pub type NarrowLimit = Int where 1 <= it <= most_narrow_nodes

// The first nodes are narrow, and take 12 bytes each. Their heights are kept apart, since a walk
// only needs the one that it starts from. Any nodes past the limit are in `wide`.
//
// The rules about every node are claims, which never run. A `where` could stay in a caller's build
// as a guard, and each push would then go through the whole store.
pub type LinkStore {
  narrow_limit: NarrowLimit,
  pairs: List<[u32; 2]>,
  heights: List<u32>,
  wide: List<Links>,
}
  where pairs.size == heights.size and pairs.size <= narrow_limit,
    wide.is_empty() or pairs.size == narrow_limit
  claim every node, pair in @pairs { pair[1] <= pair[0] and (pair[0] < node or pair[0] == root) }
  claim every node, height in @heights { height <= node }
  claim every at, links in @wide { links.lead_down(@narrow_limit + at) }

pub fn LinkStore.new(narrow_limit: NarrowLimit) -> LinkStore {
  claim result.size() == 0

  LinkStore { narrow_limit, pairs: [], heights: [], wide: [] }
}

pub fn LinkStore.size(self) -> Size { @pairs.size + @wide.size }

pub fn LinkStore.is_narrow(self) -> Bool { @wide.is_empty() }

// This is the only way to read a link, so claims limit a call's work by counting the calls of it.
//
// The test for a narrow node is free, because it takes the place of the index's guard.
pub inline fn LinkStore.follow(self, node: Node, way: Way) -> Node {
  proved require node < @size()
  claim node < @size() and (result < node or result == root)
  claim result == if way == to_jump { @nodes()[node].jump } else { @nodes()[node].parent }

  if node < @pairs.size { return @pairs[node][way] }
  links = @wide[node - @pairs.size]
  if way == to_jump { links.jump } else { links.parent }
}

pub inline fn LinkStore.parent(self, node: Node) -> Node {
  proved require node < @size()

  link_from(node, @follow(node, to_parent))
}

pub inline fn LinkStore.jump(self, node: Node) -> Node {
  proved require node < @size()

  link_from(node, @follow(node, to_jump))
}

// A search's indexes can't be proved from claims, since it's generic, so they rest on this guard.
// `follow` does without it, since it slows a read by depth.
inline fn link_from(node: Node, link: Node) -> Node {
  require link < node or link == root

  link
}

pub inline fn LinkStore.height(self, node: Node) -> Size {
  proved require node < @size()
  claim node < @size() and result <= node
  claim result == @nodes()[node].height

  if node < @heights.size { return @heights[node] }
  @wide[node - @heights.size].height
}

// Starts to load a node's links, and those in the cache lines just below, where its nearest
// ancestors often are.
pub inline fn LinkStore.prefetch_from(self, node: Node) {
  for line in 0..3 { @pairs.prefetch(node - 8 * line) }
}

pub inline fn LinkStore.push(edit self, links: Links) {
  require links.suit(@size())
  claim @size() == old @size() + 1
  claim @nodes() == (old self).nodes() + [links]

  if @pairs.size < @narrow_limit {
    @pairs.push([u32(links.parent), u32(links.jump)])
    @heights.push(u32(links.height))
  } else {
    @wide.push(links)
  }
}

pub inline fn LinkStore.set(edit self, node: Node, links: Links) {
  require node < @size(), links.suit(node)
  claim @size() == old @size()
  claim @nodes() == (old self).nodes().with_item_at(node, links)

  if node < @pairs.size {
    @pairs[node] = [u32(links.parent), u32(links.jump)]
    @heights[node] = u32(links.height)
  } else {
    @wide[node - @pairs.size] = links
  }
}

// Keeps the first `size` nodes.
pub fn LinkStore.truncate(edit self, size: Size) {
  claim @size() == min(size, old @size())
  claim @nodes() == (old self).nodes()[..@size()]

  @wide.truncate(max(size - @pairs.size, 0))
  @pairs.truncate(size)
  @heights.truncate(size)
}

pub fn LinkStore.shrink_to_fit(edit self) {
  claim @size() == old @size()
  claim @nodes() == (old self).nodes()

  @pairs.shrink_to_fit()
  @heights.shrink_to_fit()
  @wide.shrink_to_fit()
}

// The store as a plain list. Other modules' claims are about this, and not about how it's packed.
pub spec fn LinkStore.nodes(self) -> [Links] {
  opaque

  claim result.size == @size()
  claim every node, links in result { links.lead_down(node) }

  range_list(0, @size()).map(node => if node < @pairs.size {
    Links { parent: @pairs[node][0], jump: @pairs[node][1], height: @heights[node] }
  } else {
    @wide[node - @pairs.size]
  })
}

// This is `suit` for proofs, whose numbers have no limit.
pub spec fn Links.lead_down(self, node: Int) -> Bool {
  @jump <= @parent and (@parent < node or @parent == root) and @height <= node
}

// The number of links that a call has read so far. A link that's read twice counts twice.
pub spec fn links_read() -> Int { LinkStore.follow.calls.size }
