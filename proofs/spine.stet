// Lemmas on how the spine agrees with the tree.

part of spine

proof fn trunk_starts_spine(spine: Spine, nodes: [Links], trunk: Int) {
  require are_linked(nodes), is_trunk(nodes, trunk), spine.starts_with_trunk(trunk)
  claim spine.path.size > trunk + 1 or spine.is_a_path(nodes, trunk + 1)
  claim spine.has_forks(nodes, trunk + 1) and nodes[trunk].height == trunk

  prove every node in 0..trunk + 1 { nodes[node].height == node }
}

pub proof fn spine_starts_with_trunk(spine: Spine, nodes: [Links], trunk: Int, top: Int) {
  require are_linked(nodes), is_trunk(nodes, trunk), spine.fits(nodes, trunk), 0 <= top <= trunk
  decreases top
  claim spine.is_empty() or spine.starts_with_trunk(top)

  if top > 0 { spine_starts_with_trunk(spine, nodes, trunk, top - 1) }
}

// Up to its fork, a node's path is the spine's.
pub proof fn spine_is_on_way(spine: Spine, nodes: [Links], trunk: Int, start: Node, height: Size) {
  require are_linked(nodes), spine.fits(nodes, trunk), trunk >= 0, start < nodes.size
  decreases start
  claim spine.is_right_about(nodes, start, height)

  if start != root {
    spine_is_on_way(spine, nodes, trunk, nodes[start].parent, height)
  }
}

pub spec fn Spine.is_right_about(self, nodes: [Links], start: Int, height: Size) -> Bool {
  if @forks.get(start) is some(fork) and height <= fork {
    height < @path.size
      and @path[height] <= start
      and height <= path_in(nodes, start).size
      and path_in(nodes, @path[height]) == path_in(nodes, start)[..height]
  } else {
    true
  }
}

proof fn sum_of_bits(counts: [u32]) {
  require every count in counts { count <= 1 }
  claim counts.sum() <= counts.size
}
