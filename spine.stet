// One path up from the root, which a sweep chooses to be shared by as many stacks as it can. Each
// node knows how much of it is its own path too, so a read that low down needs no walk.

part proofs/spine

import ./links { LinkStore, Links, Node, links_read, most_narrow_nodes, root }
import ./paths { are_linked, is_trunk, path_in }

// Until a sweep, both lists are empty.
pub type Spine {
  // The path's node at each height.
  path: List<u32>,
  // For each node, the greatest height at which the way to it is on the path.
  forks: List<u32>,
}

pub fn Spine.new() -> Spine { Spine { path: [], forks: [] } }

// Returns the node at a height on the way from `start` to the root, if that's on the spine.
pub inline fn Spine.ancestor(self, start: Node, height: Size) -> Node? {
  proved require start >= @forks.size or height > @forks[start] or height < @path.size

  if height <= (try @forks.get(start)) { Int(@path[height]) } else { none }
}

// A new node is never on the spine, so it has left it where its parent did.
pub inline fn Spine.add_child(edit self, parent: Node) {
  if @forks.get(parent) is some(fork) { @forks.push(fork) }
}

// Chooses the path afresh, after a sweep that kept the nodes up to `floor` as they were. It takes
// in the trunk, and goes on for as long as one child leads to at least half of the tips that its
// parent does. A tree with wide nodes does without a spine.
pub fn Spine.rebuild(edit self, links: LinkStore, floor: Node, trunk: Node, tips: [Node]) {
  require trunk < links.size()
  proved require are_linked(links.nodes()), is_trunk(links.nodes(), trunk), floor <= trunk
  proved require every tip in tips { tip < links.size() }
  proved require @is_empty() or @starts_with_trunk(floor)
  claim @fits(links.nodes(), trunk)
  claim links_read() <= 2 * (links.size() - 1 - trunk)

  if not links.is_narrow() {
    self = Spine.new()
    return
  }

  @path.truncate(floor + 1)
  @forks.truncate(@path.size)
  for node in @path.size..trunk + 1 {
    invariant @path.size == node and @forks.size == node and @starts_with_trunk(node - 1)

    @path.push(u32(node))
    @forks.push(u32(node))
  }

  // Each item from the trunk's top on first counts the tips that its node leads to.
  @forks.grow_to(links.size(), 0)
  count_tips(links, trunk, tips, edit @forks)

  var top = trunk, top_count = Int(replace(edit @forks[trunk], u32(trunk)))
  proof trunk_starts_spine(self, links.nodes(), trunk)
  for node in trunk + 1..links.size() {
    invariant @forks.size == links.size() and @path.size > trunk and @path.last() == u32(top)
    invariant links_read() <= (links.size() - 1 - trunk) + (node - 1 - trunk)
    invariant @path.size <= node
    invariant top < node and links.nodes()[top].height == @path.size - 1
    invariant @is_a_path(links.nodes(), node) and @has_forks(links.nodes(), node)

    proof paths.links_of(links.nodes(), node)
    (parent, count) = (links.parent(node), Int(@forks[node]))
    if parent == top and 2 * count >= top_count {
      (top, top_count) = (node, count)
      @forks[node] = u32(@path.size)
      @path.push(u32(node))
    } else {
      @forks[node] = @forks[parent]
    }
  }
}

// Sets each count from the trunk's top on to the number of tips that its node leads to.
inline fn count_tips(links: LinkStore, trunk: Node, tips: [Node], edit counts: [u32]) {
  proved require is_trunk(links.nodes(), trunk), counts.size == links.size()
  proved require every tip in tips { tip < links.size() }
  proved require counts.size <= most_narrow_nodes,
    every node in trunk + 1..counts.size { counts[node] == 0 }
  claim counts[..trunk] == (old counts)[..trunk]
  claim links_read() < links.size() - trunk

  counts[trunk] = 0
  for tip in tips {
    invariant every node in 0..trunk { counts[node] == (old counts)[node] }
    invariant counts[trunk] == 0 and every node in trunk + 1..counts.size { counts[node] <= 1 }

    if tip > trunk { counts[tip] = 1 }
  }

  proof sum_of_bits(counts[trunk + 1..])
  prove counts[trunk..].sum() == counts[trunk + 1..].sum()
  for node in reverse trunk + 1..links.size() {
    invariant every low in 0..trunk { counts[low] == (old counts)[low] }
    invariant links_read() <= links.size() - node
    invariant counts[trunk..node].sum() < most_narrow_nodes

    spec parent = links.nodes()[node].parent
    prove counts[trunk..node + 1].sum() == counts[trunk..node].sum() + counts[node]
    prove counts[parent] <= counts[trunk..node].sum()
    counts[links.parent(node)] += counts[node]
  }
}

pub fn Spine.shrink_to_fit(edit self) {
  claim identical(self, old self)

  @path.shrink_to_fit()
  @forks.shrink_to_fit()
}

// Whether the spine is empty, or else takes in the trunk and is right about every node's path.
pub spec fn Spine.fits(self, nodes: [Links], trunk: Int) -> Bool {
  @is_empty()
    or (@forks.size == nodes.size
      and @path.size > trunk
      and @is_a_path(nodes, nodes.size)
      and @has_forks(nodes, nodes.size))
}

pub spec fn Spine.is_empty(self) -> Bool { @path.is_empty() and @forks.is_empty() }

pub spec fn Spine.starts_with_trunk(self, top: Int) -> Bool {
  top < @path.size
    and top < @forks.size
    and every node in 0..top + 1 { @path[node] == node and @forks[node] == node }
}

// Whether it's a path up from the root, through nodes that are before `end`.
spec fn Spine.is_a_path(self, nodes: [Links], end: Int) -> Bool {
  end <= nodes.size and every height, node in @path {
    node < end
      and if height == 0 {
        node == root
      } else {
        node != root and nodes[node].parent == @path[height - 1]
      }
  }
}

// Whether the nodes before `end` know where they leave it.
spec fn Spine.has_forks(self, nodes: [Links], end: Int) -> Bool {
  end <= nodes.size and end <= @forks.size and every node in 0..end {
    (height, parent) = (nodes[node].height, nodes[node].parent)
    is_on_path = height < @path.size and @path[height] == node
    parent < end and @forks[node] == if is_on_path { height } else { @forks[parent] }
  }
}
