// Lemmas on how a push and a sweep keep the tree's claims.

part of tree

proof fn child_is_linked(nodes: [Links], links: Links) {
  require are_linked(nodes), links.parent < nodes.size
  require links.height == nodes[links.parent].height + 1
  require links.jump
    == if skew.landing(links.height) == links.height - 1 {
      links.parent
    } else {
      nodes.get(nodes[links.parent].jump)?.jump else root
    }

  claim links.lead_down(nodes.size) and are_linked(nodes + [links])
  claim path_in(nodes + [links], nodes.size) == path_in(nodes, links.parent) + [nodes.size]
  claim every node in 0..nodes.size { path_in(nodes + [links], node) == path_in(nodes, node) }
}

proof fn push_keeps_depth_first(nodes: [Links], links: Links, end: Int) {
  require are_linked(nodes), is_depth_first(nodes, min(end, nodes.size)), links.parent < nodes.size
  require end <= nodes.size
    or (end == nodes.size + 1 and is_on_way(nodes, links.parent, nodes.size - 1))
  claim is_depth_first(nodes + [links], end)

  prove every node in 0..nodes.size { path_in(nodes + [links], node) == path_in(nodes, node) }
}

// Whether each survivor's parent survives too.
spec fn can_prune(nodes: [Links], survivors: Survivors) -> Bool {
  are_linked(nodes) and survivors.end == nodes.size and every node in 0..nodes.size {
    if survivors.has(node) { survivors.has(nodes[node].parent) }
  }
}

spec fn is_renumbered(before: Links, after: Links, survivors: Survivors) -> Bool {
  after.parent == survivors.kept_below(before.parent)
    and after.jump == survivors.kept_below(before.jump)
    and after.height == before.height
}

// Whether `after` has just the survivors, each at its new number and with its links renumbered.
spec fn is_pruned(before: [Links], after: [Links], survivors: Survivors) -> Bool {
  can_prune(before, survivors) and after.size == survivors.count and every node in 0..before.size {
    if survivors.has(node) {
      0 <= survivors.kept_below(node) < after.size
        and is_renumbered(before[node], after[survivors.kept_below(node)], survivors)
    }
  }
}

proof fn path_survives(nodes: [Links], survivors: Survivors, node: Int) {
  require can_prune(nodes, survivors), 0 <= node < nodes.size, survivors.has(node)
  decreases node
  claim every member in path_in(nodes, node) { survivors.has(member) }
  claim nodes[node].height <= survivors.kept_below(node)

  paths.links_of(nodes, node)
  numbers_keep_order(survivors)
  if node != root { path_survives(nodes, survivors, nodes[node].parent) }
}

proof fn links_survive(nodes: [Links], survivors: Survivors, node: Int) {
  require can_prune(nodes, survivors), 0 <= node < nodes.size, survivors.has(node)

  spec links = nodes[node]
  claim survivors.has(links.jump) and links.height <= survivors.kept_below(node)
  claim survivors.kept_below(links.jump) <= survivors.kept_below(links.parent)
  claim node == root or survivors.kept_below(links.parent) < survivors.kept_below(node)

  paths.path_ends_at_node(nodes, links.jump)
  path_survives(nodes, survivors, node)
  numbers_keep_order(survivors)
}

proof fn prune_keeps_path(before: [Links], after: [Links], survivors: Survivors, node: Int) {
  require is_pruned(before, after, survivors), 0 <= node < before.size, survivors.has(node)
  decreases node
  claim path_in(after, survivors.kept_below(node)) == survivors.renumbered(path_in(before, node))

  if node != root {
    prune_keeps_path(before, after, survivors, before[node].parent)
  }
}

// Each node that's left after pruning comes from a survivor.
proof fn source_of(before: [Links], after: [Links], survivors: Survivors, number: Int) {
  require is_pruned(before, after, survivors), 0 <= number < after.size

  spec node = survivors.old_number(number)
  claim 0 <= node < before.size and survivors.has(node) and survivors.kept_below(node) == number
  claim is_renumbered(before[node], after[number], survivors)

  numbers_keep_order(survivors)
}

proof fn kept_node_is_linked(before: [Links], after: [Links], survivors: Survivors, number: Int) {
  require is_pruned(before, after, survivors), 0 <= number < after.size

  spec path = path_in(after, number)
  claim after[number].lead_down(number) and after[number].height == path.size
  claim path_in(after, after[number].jump) == path[..skew.landing(path.size)]

  node = survivors.old_number(number)
  source_of(before, after, survivors, number)
  paths.links_of(before, node)
  links_survive(before, survivors, node)
  prune_keeps_path(before, after, survivors, node)
  prune_keeps_path(before, after, survivors, before[node].jump)
}

proof fn prune_keeps_linked(before: [Links], after: [Links], survivors: Survivors) {
  require is_pruned(before, after, survivors)
  claim are_linked(after)

  prove every number, links in after {
    path = path_in(after, number)
    links.lead_down(number)
      and links.height == path.size
      and path_in(after, links.jump) == path[..skew.landing(path.size)]
  } by {
    kept_node_is_linked(before, after, survivors, number)
  }
}

proof fn prune_keeps_heights(before: [Links], after: [Links], survivors: Survivors, limit: Int) {
  require is_pruned(before, after, survivors), every links in before { links.height < limit }
  claim every number, links in after { links.height < limit } by {
    source_of(before, after, survivors, number)
  }
}

proof fn trunk_keeps_numbers(survivors: Survivors, top: Int) {
  require 0 <= top < survivors.end, every node in 0..=top { survivors.has(node) }
  decreases top
  claim every node in 0..=top { survivors.kept_below(node) == node }

  numbers_keep_order(survivors)
  if top > 0 { trunk_keeps_numbers(survivors, top - 1) }
}

proof fn prune_keeps_trunk(before: [Links], after: [Links], survivors: Survivors, top: Int) {
  require is_pruned(before, after, survivors), is_trunk(before, top)
  require every node in 0..=top { survivors.has(node) }
  claim is_trunk(after, top)

  trunk_keeps_numbers(survivors, top)
  numbers_keep_order(survivors)
  prove every number in 1..after.size {
    if number <= top {
      after[number].parent == number - 1
    } else {
      top <= after[number].parent < number
    }
  }
}

proof fn kept_node_is_depth_first(
  before: [Links],
  after: [Links],
  survivors: Survivors,
  end: Int,
  number: Int,
) {
  require is_pruned(before, after, survivors), is_depth_first(before, end)
  require 0 < number < after.size, number < survivors.kept_below(end)
  claim is_on_way(after, after[number].parent, number - 1)

  (node, previous) = (survivors.old_number(number), survivors.old_number(number - 1))
  source_of(before, after, survivors, number)
  parent = before[node].parent
  prove parent <= previous < node < end by { numbers_keep_order(survivors) }
  paths.between_is_above(before, end, parent, previous, node)
  prune_keeps_path(before, after, survivors, parent)
  prune_keeps_path(before, after, survivors, previous)
}

proof fn prune_keeps_depth_first(before: [Links], after: [Links], survivors: Survivors, end: Int) {
  require is_pruned(before, after, survivors), is_depth_first(before, end)
  claim is_depth_first(after, survivors.kept_below(end))

  prove every number in 1..survivors.kept_below(end) {
    is_on_way(after, after[number].parent, number - 1)
  } by {
    kept_node_is_depth_first(before, after, survivors, end, number)
  }
}

// Whether `node` is at this height on the way from `start` to the root.
spec fn Tree.is_at(self, start: Int, height: Int, node: Int) -> Bool {
  0 <= node <= start < @size()
    and 0 <= height <= @path(start).size
    and @path(node) == @path(start)[..height]
}

proof fn step_stays_on_way(tree: Tree, start: Int, height: Int, node: Int) {
  require tree.is_at(start, height, node)

  spec links = tree.links.nodes()[node]
  claim tree.is_at(start, skew.landing(height), links.jump)
  claim height == 0 or tree.is_at(start, height - 1, links.parent)
}

// Two nodes that are level and apart have paths that stay apart from there up.
proof fn parted_paths_stay_apart(
  tree: Tree,
  first: Int,
  second: Int,
  level: Int,
  left: Int,
  right: Int,
) {
  require tree.is_at(first, level, left), tree.is_at(second, level, right), left != right
  claim level > 0 and left > root
  claim every depth in level - 1..min(tree.path(first).size, tree.path(second).size) {
    tree.path(first)[depth] != tree.path(second)[depth]
  } by {
    paths.path_to_member(tree.links.nodes(), first, depth)
    paths.path_to_member(tree.links.nodes(), second, depth)
  }

  paths.path_ends_at_node(tree.links.nodes(), left)
}

proof fn step_side_by_side(tree: Tree, first: Int, second: Int, level: Int, left: Int, right: Int) {
  require tree.is_at(first, level, left), tree.is_at(second, level, right), left != right

  spec nodes = tree.links.nodes()
  spec by_jump = nodes[left].jump != nodes[right].jump
  spec next = if by_jump { skew.landing(level) } else { level - 1 }
  claim level > 0 and left > root
  claim tree.is_at(first, next, if by_jump { nodes[left].jump } else { nodes[left].parent })
  claim tree.is_at(second, next, if by_jump { nodes[right].jump } else { nodes[right].parent })
  claim every depth in next..min(tree.path(first).size, tree.path(second).size) {
    tree.path(first)[depth] != tree.path(second)[depth]
  }

  parted_paths_stay_apart(tree, first, second, level, left, right)
  if by_jump {
    parted_paths_stay_apart(tree, first, second, next, nodes[left].jump, nodes[right].jump)
  }
}

// Along one path, numbers are in the same order as heights, so a search can compare either.
proof fn search_has_room(nodes: [Links], passing: Int, failing: Int) {
  require are_linked(nodes), 0 <= passing < failing < nodes.size, is_on_way(nodes, passing, failing)

  spec links = nodes[failing]
  claim passing <= links.parent and is_on_way(nodes, passing, links.parent)
  claim (passing == links.parent) == (nodes[passing].height == links.height - 1)
  claim (passing < links.jump) == (nodes[passing].height < skew.landing(links.height))
  claim passing >= links.jump or is_on_way(nodes, passing, links.jump)
  claim is_on_way(nodes, links.jump, failing) and is_on_way(nodes, links.parent, failing)

  paths.links_of(nodes, failing)
  paths.path_ends_at_node(nodes, passing)
  paths.path_rises_from(nodes, passing, links.parent)
  if nodes[passing].height < nodes[links.jump].height {
    paths.path_rises_from(nodes, passing, links.jump)
  }
}

// Whether a walk has taken this many steps, and looked at this many links besides.
spec fn has_taken(steps: Int, looks: Int) -> Bool {
  Tree.step.calls.size == steps and links_read() == steps + looks
}
