// The shape of a forest, without its values. Each entry is a numbered node, and the bottom entries
// all have one root for their parent, which stands for the empty stack.
//
// Besides its parent, each node links to one lower node by a jump (Myers, "An applicative
// random-access stack", 1983). The jumps' lengths follow the skew-binary numbers:
//
//     height   1  2  3  4  5  6  7  8  9  10  11  12  13  14  15
//     length   1  1  3  1  1  3  7  1  1   3   1   1   3   7  15
//
// A walk takes the jump unless that goes too far, and so needs a logarithmic number of steps.

part ancestor, proofs/tree

import ./jumps { JumpLengths }
import ./links {
  LinkStore, Links, NarrowLimit, Node, Way, links_read, most_narrow_nodes, root, to_jump, to_parent,
}
import ./paths { are_linked, is_depth_first, is_on_way, is_trunk, path_in }
import ./route { Route }
import ./skew
import ./spine { Spine }
import ./survivors { Survivors, count_is_of_survivors, numbers_keep_order }
import ./tally_walk { NodeRow, NodeSample, are_rows, can_tally, rows_for }

// A node's number is its place in the store, so it's always greater than its parent's.
pub type Tree {
  links: LinkStore,
  // With these, a walk knows its whole way from the height that it starts at, so the processor can
  // go on to later work while the links load.
  jumps: JumpLengths,
  // The nodes up to this one are a chain, and all later ones are above it, so the number of each is
  // its height. A sweep finds it, so that the next one can skip it. A push may lower it.
  pub readonly trunk: Node,
  spine: Spine,
  // The nodes before this one are in depth-first order, as a call tracer's are. That is, the parent
  // of each is on the way to the root from the node before it.
  pub readonly ordered_count: Size,
} where trunk < links.size()
  claim are_linked(@links.nodes())
  claim every links in @links.nodes() { links.height < @jumps.size() }
  claim is_trunk(@links.nodes(), @trunk)
  claim @spine.fits(@links.nodes(), @trunk)
  claim is_depth_first(@links.nodes(), @ordered_count)

pub fn Tree.new(narrow_limit: NarrowLimit = most_narrow_nodes) -> Tree {
  claim result.size() == 1 and result.saved_reads() == 0

  var links = LinkStore.new(narrow_limit)
  links.push(Links { parent: root, jump: root, height: 0 })
  Tree { links, jumps: JumpLengths.new(), trunk: root, spine: Spine.new(), ordered_count: 1 }
}

// Claims count a walk's steps by this. They count the links that it reads too, so they'd notice if
// it moved in some other way.
pub inline fn Tree.step(self, node: Node, way: Way) -> Node {
  proved require node < @size()

  @links.follow(node, way)
}

// A user's release doesn't see from the tree's claims that a walk ends, so one that doesn't count
// heights passes its steps through this guard.
inline fn lower_than(node: Node, next: Node) -> Node {
  require next < node

  next
}

// The number of nodes, including the root.
pub fn Tree.size(self) -> Size { @links.size() }

pub inline fn Tree.height(self, node: Node) -> Size {
  require node < @size()
  claim result == @path(node).size

  @links.height(node)
}

// The root is its own parent.
pub inline fn Tree.parent(self, node: Node) -> Node {
  require node < @size()
  claim if node != root { result < node and @path(node) == @path(result) + [node] }

  @links.parent(node)
}

pub inline fn Tree.add_child(edit self, parent: Node) -> Node {
  require parent < @size()
  claim result == old @size() and @size() == old @size() + 1
  claim @path(result) == (old self).path(parent) + [result]
  claim every node in 0..result { @path(node) == (old self).path(node) }
  claim links_read() + @saved_reads() <= (old self).saved_reads() + 4

  node = @size()
  spec before = @links.nodes()

  // This passes each node once at most, so it takes amortized constant time.
  is_in_order = @ordered_count == node and @ancestor_up_to(node - 1, parent) == parent

  height = @links.height(parent) + 1
  if height == @jumps.size() { @jumps.grow() }

  // A jump either goes to the parent, or spans the two jumps that lead down from there.
  jump = if @jumps.at(height) == 1 { parent } else { @links.jump(@links.jump(parent)) }
  proof child_is_linked(before, Links { parent, jump, height })
  @links.push(Links { parent, jump, height })
  @trunk = min(@trunk, parent)
  @spine.add_child(parent)
  if is_in_order { @ordered_count += 1 }
  proof push_keeps_depth_first(before, Links { parent, jump, height }, @ordered_count)
  node
}

// Returns the highest node on the way from `start` to the root whose number is at most `limit`.
pub inline fn Tree.ancestor_up_to(self, start: Node, limit: Node) -> Node {
  require start < @size()
  claim result <= limit and result <= start and @path(result).is_prefix_of(@path(start))
  claim every node in @path(start)[@path(result).size..] { node > limit }
  claim Tree.step.calls.size <= 3 * skew.binary_digits(@height(start))
  claim links_read() <= 6 * skew.binary_digits(@height(start))
  claim links_read() <= 2 * (@height(start) - @height(result))

  proof if start != root { skew.walks_are_logarithmic(@height(start)) }
  spec var min_height = 0  // The walk has learned that it needn't go below this.
  spec var steps = 0
  var node = start
  @links.prefetch_from(node)
  while node > limit {
    invariant node <= start and @path(node).is_prefix_of(@path(start))
    invariant every passed in @path(start)[@path(node).size..] { passed > limit }
    invariant 0 <= min_height <= @height(node)
      and every low in @path(start)[..min_height] { low < limit }
    invariant has_taken(steps, steps) and steps <= @height(start) - @height(node)
    invariant steps + (if node > limit { skew.most_steps(@height(node), min_height) } else { 0 })
      <= 3 * skew.binary_digits(@height(start))
    decreases node

    proof paths.links_of(@links.nodes(), node)
    proof paths.path_ends_at_node(@links.nodes(), @links.nodes()[node].jump)
    proof paths.path_ends_at_node(@links.nodes(), @links.nodes()[node].parent)
    proof paths.path_ends_at_node(@links.nodes(), node)
    proof skew.parent_is_progress(@height(node), min_height)
    spec steps += 1
    proof paths.path_rises_from(@links.nodes(), @links.nodes()[node].jump, node)
    if @links.jump(node) >= limit {
      node = lower_than(node, @step(node, to_jump))
      @links.prefetch_from(node)
    } else {
      spec min_height = max(min_height, skew.landing(@height(node)))
      node = lower_than(node, @step(node, to_parent))
    }
  }

  node
}

// Returns the highest node on the way from `start` to the root that passes a monotone test. The
// root counts as passing, and is never tested.
pub fn Tree.last_passing<E>(self, start: Node, passes: fn(Node) -> Bool fails E) -> Node fails E {
  require start < @size()
  claim if succeeds { result <= start and @path(result).is_prefix_of(@path(start)) }
  claim if succeeds { result == root or passes(result) }
  claim if succeeds and result != start {
    @path(start).get(@path(result).size) is some(next) and not passes(next) and not passes(start)
  }

  claim run_test.calls.size <= 3 * skew.binary_digits(@height(start)) except [passes]
  claim links_read() <= 9 * skew.binary_digits(@height(start)) except [passes]

  proof if start != root { skew.walks_are_logarithmic(@height(start)) }
  @links.prefetch_from(start)
  if start == root or run_test(start, passes) { return start }

  // This is a binary search, so it tests no node twice. The prefetch also keeps the choice a
  // branch, which the processor can guess its way past while a value loads.
  var passing = root, failing = start
  while @links.parent(failing) > passing {
    invariant passing < failing <= start
    invariant (passing == root or passes(passing)) and not passes(failing)
    invariant @path(passing).is_prefix_of(@path(failing))
      and @path(failing).is_prefix_of(@path(start))
    invariant run_test.calls.size + skew.most_steps(@height(failing), @height(passing))
      <= 3 * skew.binary_digits(@height(start))
    invariant links_read() + 3 * skew.most_steps(@height(failing), @height(passing))
      <= 9 * skew.binary_digits(@height(start))
    decreases failing - passing

    proof search_has_room(@links.nodes(), passing, failing)
    jump = @links.jump(failing)
    between = if jump > passing { jump } else { @links.parent(failing) }
    if run_test(between, passes) {
      passing = between
    } else {
      failing = between
      @links.prefetch_from(failing)
    }
  }

  passing
}

// A claim can count the calls of a named function, but not those of a closure.
fn run_test<E>(node: Node, passes: fn(Node) -> Bool fails E) -> Bool fails E { passes(node) }

// Returns the highest node that's on the way to the root from both of two nodes.
pub fn Tree.common_ancestor(self, first: Node, second: Node) -> Node {
  require first < @size(), second < @size()
  claim result <= first
  claim @path(result).is_prefix_of(@path(first)) and @path(result).is_prefix_of(@path(second))
  claim every depth in @path(result).size..min(@path(first).size, @path(second).size) {
    @path(first)[depth] != @path(second)[depth]
  }

  spec digits = skew.binary_digits(@size() - 1)
  claim Tree.step.calls.size <= 9 * digits and links_read() <= 15 * digits

  height = min(@height(first), @height(second))
  proof skew.digits_only_grow(@height(first), @size() - 1)
  proof skew.digits_only_grow(@height(second), @size() - 1)
  proof skew.digits_only_grow(height, @size() - 1)
  proof if height > 0 { skew.walks_are_logarithmic(height) }
  var left = @ancestor(first, height), right = @ancestor(second, height)

  // A jump's length depends only on the height that it starts from, so the two stay level.
  spec var level: Int = height
  spec var min_height = 0
  while left != right {
    invariant @is_at(first, level, left) and @is_at(second, level, right)
    invariant every depth in level..height { @path(first)[depth] != @path(second)[depth] }
    invariant 0 <= min_height <= level and @path(first)[..min_height] == @path(second)[..min_height]

    spec steps_left = if left != right { skew.most_steps(level, min_height) } else { 0 }

    invariant Tree.step.calls.size + steps_left <= 9 * digits
    invariant links_read() + 4 * steps_left <= 15 * digits
    decreases left

    proof skew.parent_is_progress(level, min_height)
    proof step_stays_on_way(self, first, level, left)
    proof step_stays_on_way(self, second, level, right)
    proof step_side_by_side(self, first, second, level, left, right)

    // They go down by their jumps, unless those would meet. That counts as one step.
    way = Int(@links.jump(left) != @links.jump(right))
    (left, right) = (lower_than(left, @step(left, way)), @links.follow(right, way))
    spec min_height = if way == to_jump { min_height } else { max(min_height, skew.landing(level)) }
    spec level = if way == to_jump { skew.landing(level) } else { level - 1 }
    proof if left != right {
      parted_paths_stay_apart(self, first, second, level, left, right)
    }

    prove left == right or min_height < level
  }

  left
}

// Returns the highest node that's on the way to the root from every node in a range of numbers.
//
// In depth-first order, the nodes above any one come right after it. So the newest node's first
// ancestor that isn't after the oldest has both of them above it, and all those in between.
pub inline fn Tree.ancestor_of_range(self, oldest: Node, newest: Node) -> Node {
  require newest < @size()
  proved require oldest <= newest < @ordered_count
  claim result <= oldest
  claim every node in oldest..newest + 1 { @path(result).is_prefix_of(@path(node)) }
  claim every depth in @path(result).size..min(@path(oldest).size, @path(newest).size) {
    @path(oldest)[depth] != @path(newest)[depth]
  }

  spec digits = skew.binary_digits(@size() - 1)
  claim Tree.step.calls.size <= 3 * digits and links_read() <= 6 * digits

  proof skew.digits_only_grow(@height(newest), @size() - 1)
  found = @ancestor_up_to(newest, oldest)
  prove every node in oldest..newest + 1 { @path(found).is_prefix_of(@path(node)) } by {
    paths.between_is_above(@links.nodes(), @ordered_count, found, node, newest)
  }

  found
}

// Returns a row for the root and for each node on the way there from a sample.
pub fn Tree.tally(self, samples: [NodeSample]) -> List<NodeRow> {
  proved require can_tally(@nodes(), samples)
  claim are_rows(@nodes(), samples, result) and links_read() <= 2 * result.size

  rows_for(@links, samples)
}

// Removes the nodes that aren't on the way to the root from any of `tips`, and numbers the rest
// afresh, in the same order. It replaces each tip by its new number.
pub fn Tree.prune(edit self, edit tips: [Node]) -> Survivors {
  proved require every tip in tips { tip < @size() }
  claim result.end == old @size() and result.count == @size()
  claim every node in 1..result.end { result.has(node) == (old self).leads_to(old tips, node) }
  claim @size() == 1 + range_list(1, old @size()).count(node => (old self).leads_to(old tips, node))
  claim every at, tip in old tips {
    tips[at] < @size() and @path(tips[at]) == result.renumbered((old self).path(tip))
  }

  claim keeps_parents((old self).nodes(), @nodes(), result)
  claim links_read() + @saved_reads() <= 8 * (old @size() - 1)
  spec skipped = min(old @trunk, (old tips).min() else root)
  claim @trunk >= skipped and links_read() <= 6 * (old @size() - 1 - skipped)

  spec before = @links.nodes()
  floor = min(@trunk, tips.min() else root)  // The last node that the sweep skips.
  proof spine.spine_starts_with_trunk(@spine, before, @trunk, floor)
  survivors = Survivors.find(@links, tips, floor)
  move_down(edit @links, survivors)

  spec after = @links.nodes()
  proof prune_keeps_linked(before, after, survivors)
  proof prune_keeps_heights(before, after, survivors, @jumps.size())
  proof prune_keeps_trunk(before, after, survivors, floor)
  proof prune_keeps_depth_first(before, after, survivors, @ordered_count)
  proof count_is_of_survivors(survivors)

  @ordered_count = survivors.new_number(@ordered_count)
  @trunk = lowest_fork(@links, floor)
  renumber(edit tips, survivors)
  @spine.rebuild(@links, floor, @trunk, tips)
  survivors
}

// A node keeps its height, so it keeps its jump. It only ever moves down, onto a node that has been
// moved or dropped already.
fn move_down(edit links: LinkStore, survivors: Survivors) {
  proved require can_prune(links.nodes(), survivors)
  spec before = (old links).nodes()
  claim links.size() == min(survivors.count, old links.size())
  claim is_pruned(before, links.nodes(), survivors)
  claim links_read() <= 2 * (survivors.count - 1 - survivors.floor)

  proof numbers_keep_order(survivors)
  for (from, to) in survivors.moves() {
    invariant identical(_rest.survivors, survivors)
    invariant links.size() == old links.size()
    invariant links_read() <= 2 * (_rest.to - 1 - survivors.floor)
    invariant every node in 0..before.size {
      if survivors.has(node) {
        if survivors.kept_below(node) < _rest.to {
          is_renumbered(before[node], links.nodes()[survivors.kept_below(node)], survivors)
        } else {
          links.nodes()[node] == before[node]
        }
      }
    }

    proof links_survive(before, survivors, from)
    parent = survivors.new_number(links.parent(from))
    jump = survivors.new_number(links.jump(from))
    links.set(to, Links { parent, jump, height: links.height(from) })
  }

  links.truncate(survivors.count)
}

fn renumber(edit tips: [Node], survivors: Survivors) {
  proved require every tip in tips { tip < survivors.end }
  claim every at, tip in old tips { tips[at] == survivors.kept_below(tip) }

  for edit tip in tips { tip = survivors.new_number(tip) }
}

// Returns the lowest node from `floor` up that has several children, or else the last node.
fn lowest_fork(links: LinkStore, floor: Node) -> Node {
  require floor < links.size()
  proved require is_trunk(links.nodes(), floor)
  claim result < links.size()
  claim result >= floor and is_trunk(links.nodes(), result)
  claim links_read() < links.size() - floor

  var lowest = links.size() - 1
  for node in floor + 1..links.size() {
    parent = links.parent(node)
    if parent != node - 1 { lowest = min(lowest, parent) }
  }

  lowest
}

// Gives back the memory that only removed nodes needed.
pub fn Tree.shrink_to_fit(edit self) {
  claim @size() == old @size()
  claim @saved_reads() == (old self).saved_reads()
  claim @nodes() == (old self).nodes()
  claim every node: Node { @path(node) == (old self).path(node) }

  @links.shrink_to_fit()
  @spine.shrink_to_fit()
  @jumps.shrink_to(@links.size())  // No height is as great as the number of nodes.
}

// The claims above are written in terms of these definitions.

pub spec fn Tree.nodes(self) -> [Links] { @links.nodes() }

// The nodes on the way up from the root to a node, without the root. It ignores the jumps.
pub spec fn Tree.path(self, node: Int) -> [Int] { path_in(@links.nodes(), node) }

// Whether a node is on the path to any of `tips`.
pub spec fn Tree.leads_to(self, tips: [Node], node: Int) -> Bool {
  paths.leads_to(@links.nodes(), tips, node)
}

// Whether each survivor is still directly above the same one.
pub spec fn keeps_parents(before: [Links], after: [Links], survivors: Survivors) -> Bool {
  every node, links in before {
    if survivors.has(node) {
      survivors.has(links.parent)
        and after.get(survivors.kept_below(node))?.parent == survivors.kept_below(links.parent)
    }
  }
}

// The most links that later pushes can read in all, beyond four each. While pushes are in
// depth-first order, one may walk down the newest node's path, but no later one passes those nodes.
pub spec fn Tree.saved_reads(self) -> Int {
  if @ordered_count == @size() { 2 * @path(@size() - 1).size } else { 0 }
}
