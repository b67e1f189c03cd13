// One path up from the root, which a sweep chooses to be shared by as many stacks as it can. Each
// node knows how much of it is its own path too, so a read that low down needs no walk.

import ./links { LinkStore, Node, root }

// Until a sweep, both lists are empty.
pub type Spine {
  // The path's node at each height.
  nodes: List<u32>,
  // For each node, the greatest height at which the way to it is on the path.
  forks: List<u32>,
}

pub fn Spine.new() -> Spine { Spine { nodes: [], forks: [] } }

// Returns the node at a height on the way from `start` to the root, if that's on the spine.
pub inline fn Spine.ancestor(self, start: Node, height: Size) -> Node? {
  if height <= (try @forks.get(start)) { Int(@nodes[height]) } else { none }
}

// A new node is never on the spine, so it has left it where its parent did.
pub inline fn Spine.add_child(edit self, parent: Node) {
  if @forks.get(parent) is some(fork) { @forks.push(fork) }
}

// Chooses the path afresh, after a sweep that kept the nodes up to `floor` as they were. It takes
// in the trunk, and goes on for as long as one child leads to at least half of the tips that its
// parent does. A tree with wide nodes does without a spine.
pub fn Spine.rebuild(edit self, links: LinkStore, floor: Node, trunk: Node, tips: [Node]) {
  if not links.is_narrow() {
    self = Spine.new()
    return
  }

  @nodes.truncate(floor + 1)
  @forks.truncate(@nodes.size)
  for node in @nodes.size..=trunk {
    @nodes.push(u32(node))
    @forks.push(u32(node))
  }

  // Each item from the trunk's top on first counts the tips that its node leads to.
  @forks.grow_to(links.size(), 0)
  @forks[trunk] = 0
  for tip in tips {
    if tip > trunk { @forks[tip] = 1 }
  }

  for node in reverse trunk + 1..links.size() { @forks[links.parent(node)] += @forks[node] }

  var top = trunk, top_count = Int(replace(edit @forks[trunk], u32(trunk)))
  for node in trunk + 1..links.size() {
    (parent, count) = (links.parent(node), Int(@forks[node]))
    if parent == top and 2 * count >= top_count {
      (top, top_count) = (node, count)
      @forks[node] = u32(@nodes.size)
      @nodes.push(u32(node))
    } else {
      @forks[node] = @forks[parent]
    }
  }
}

pub fn Spine.shrink_to_fit(edit self) {
  @nodes.shrink_to_fit()
  @forks.shrink_to_fit()
}

// Whether the spine is empty, or else takes in the trunk and is right about every node's path.
pub spec fn Spine.fits(self, links: LinkStore, trunk: Node) -> Bool {
  if @nodes.is_empty() { return @forks.is_empty() }
  @forks.size == links.size() and @nodes.size > trunk and @is_a_path(links) and @has_forks(links)
}

spec fn Spine.is_a_path(self, links: LinkStore) -> Bool {
  every height, node in @nodes {
    node < links.size()
      and if height == 0 { node == root } else { links.parent(node) == @nodes[height - 1] }
  }
}

spec fn Spine.has_forks(self, links: LinkStore) -> Bool {
  every node, fork in @forks {
    (height, parent) = (links.height(node), links.parent(node))
    is_on_path = height < @nodes.size and @nodes[height] == node
    parent < @forks.size and fork == if is_on_path { height } else { @forks[parent] }
  }
}
