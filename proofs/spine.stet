// Lemmas on how the spine agrees with the tree.

part of spine

proof fn trunk_starts_spine(spine: Spine, tree: [Links], trunk: Int) {
  require are_linked(tree), is_trunk(tree, trunk), spine.starts_with_trunk(trunk)
  claim spine.nodes.size > trunk + 1 or spine.is_a_path(tree, trunk + 1)
  claim spine.has_forks(tree, trunk + 1) and tree[trunk].height == trunk

  prove every node in 0..trunk + 1 { tree[node].height == node }
}

pub proof fn spine_starts_with_trunk(spine: Spine, tree: [Links], trunk: Int, top: Int) {
  require are_linked(tree), is_trunk(tree, trunk), spine.fits(tree, trunk), 0 <= top <= trunk
  decreases top
  claim spine.is_empty() or spine.starts_with_trunk(top)

  if top > 0 { spine_starts_with_trunk(spine, tree, trunk, top - 1) }
}

// Up to its fork, a node's path is the spine's.
pub proof fn spine_is_on_way(spine: Spine, tree: [Links], trunk: Int, start: Node, height: Size) {
  require are_linked(tree), spine.fits(tree, trunk), trunk >= 0, start < tree.size
  decreases start
  claim spine.is_right_about(tree, start, height)

  if start != root {
    spine_is_on_way(spine, tree, trunk, tree[start].parent, height)
  }
}

pub spec fn Spine.is_right_about(self, tree: [Links], start: Int, height: Size) -> Bool {
  if @forks.get(start) is some(fork) and height <= fork {
    height < @nodes.size
      and @nodes[height] <= start
      and height <= path_in(tree, start).size
      and path_in(tree, @nodes[height]) == path_in(tree, start)[..height]
  } else {
    true
  }
}

proof fn sum_of_bits(counts: [u32]) {
  require every count in counts { count <= 1 }
  claim counts.sum() <= counts.size
}
