// Finding the node at a known height, which is how a stack is read by depth or truncated.

part of tree

// How far a walk down to a known height has got.
type Walk {
  node: Node,
  // The length of that node's jump.
  length: Size,
  // The number of heights that it still has to go down.
  distance: Size,
}

// Returns the node at a given height on the way from `start` to the root.
pub inline fn Tree.ancestor(self, start: Node, height: Size) -> Node {
  require start < @size(), height <= @height(start)
  claim result <= start and @path(result) == @path(start)[..height]
  claim Tree.step.calls.size <= 3 * skew.binary_digits(@height(start))
  claim links_read() <= 3 * skew.binary_digits(@height(start))
  claim height < @height(start) or links_read() <= 1

  proof skew.steps_down_are_logarithmic(@height(start), height)
  proof spine.spine_is_on_way(@spine, @links.nodes(), @trunk, start, height)
  if @spine.ancestor(start, height) is some(found) { return found }

  walk = @take_growing_jumps(start, height)
  if @is_unbroken(walk.node, walk.length) {
    proof paths.count_down_jump(@links.nodes(), walk.node, walk.distance)
    return walk.node - walk.distance
  }

  @follow_route(@take_shrinking_jumps(walk))
}

// The jumps get longer, and this takes them until one would reach the height or pass it.
inline fn Tree.take_growing_jumps(self, start: Node, height: Size) -> Walk {
  proved require start < @size(), height <= @path(start).size
  claim @has_walked(start, height, result.node, result.distance)
  claim result.distance <= result.length
  claim result.length == max(skew.jump_length(height + result.distance), 1)

  top = @links.height(start)
  var walk = Walk { node: start, length: @jumps.at(top), distance: top - height }
  while walk.length < walk.distance {
    // The walk never reads a height, but always knows the one that it's at.
    invariant @has_walked(start, height, walk.node, walk.distance)
    invariant walk.length == max(skew.jump_length(height + walk.distance), 1)
    decreases walk.distance

    walk.node = @step(walk.node, to_jump)
    walk.distance -= walk.length
    walk.length = @jumps.at(height + walk.distance)
  }

  walk
}

// From there they get shorter, since a parent's jump is half as long as one that passes over it.
// This goes on until the table of routes has the rest of the way.
inline fn Tree.take_shrinking_jumps(self, from: Walk) -> Walk {
  proved require @is_closing_in(from)
  spec height = @path(from.node).size - from.distance
  claim @has_walked(from.node, height, result.node, result.distance) and @is_closing_in(result)
  claim result.length <= route.longest_jump or result.distance == 0

  var walk = from
  while walk.length > route.longest_jump and walk.distance > 0 {
    invariant @has_walked(from.node, height, walk.node, walk.distance) and @is_closing_in(walk)
    decreases walk.distance

    proof step_stays_on_way(self, from.node, height + walk.distance, walk.node)
    proof skew.keeps_closing_in(height + walk.distance, walk.length, walk.distance)
    fits = walk.length <= walk.distance
    walk.node = @step(walk.node, Int(fits))
    walk.distance -= if fits { walk.length } else { 1 }
    walk.length = if fits { walk.length } else { walk.length >> 1 }
  }

  walk
}

// Looks up the last steps, takes them, and returns the node where the walk ends.
inline fn Tree.follow_route(self, from: Walk) -> Node {
  proved require @is_closing_in(from), from.length <= route.longest_jump or from.distance == 0
  spec height = @path(from.node).size - from.distance
  claim @has_walked(from.node, height, result, 0)

  if from.distance == 0 { return from.node }
  proof route.short_jump_has_route(height + from.distance)
  var node = from.node, rest = Route.find(from.length, from.distance)

  // A route takes the steps that `take_shrinking_jumps` would, so the proof goes on counting down.
  spec var length: Int = from.length
  spec var distance: Int = from.distance
  while not rest.is_done() {
    invariant @has_walked(from.node, height, node, distance)
    invariant rest.leads(length, distance)

    proof step_stays_on_way(self, from.node, height + distance, node)
    proof skew.keeps_closing_in(height + distance, length, distance)
    node = @step(node, rest.next())
    spec fits = length <= distance
    spec distance -= if fits { length } else { 1 }
    spec length = if fits { length } else { length / 2 }
  }

  node
}

// Whether a jump this short is unbroken would be hard to predict, so it isn't worth a look.
const longest_untried_jump = 15

// Whether the nodes that a long jump passes over are numbered in a row, as they are if nothing else
// was pushed between them.
inline fn Tree.is_unbroken(self, node: Node, length: Size) -> Bool {
  proved require node < @size()

  length > longest_untried_jump and node - @links.jump(node) == length
}

// The length of a node's jump, if that's unbroken. The caller knows the height, which saves a load.
pub inline fn Tree.unbroken_length(self, node: Node, height: Int) -> Size? {
  proved require node < @size(), height == @path(node).size
  claim if result is some(length) {
    0 < length <= height
      and length <= node
      and @path(node) == @path(node - length) + range_list(node - length + 1, node + 1)
  }

  length = @jumps.at(height)
  proof if node - @links.nodes()[node].jump == length {
    paths.count_down_jump(@links.nodes(), node, length)
  }

  if @is_unbroken(node, length) { length } else { none }
}

// The claims above are written in terms of these definitions.

// Whether a walk from `start` down to `height` is at this node with this distance to go, and has
// read just one link for each step that it took to get there.
spec fn Tree.has_walked(self, start: Int, height: Int, node: Int, distance: Int) -> Bool {
  steps = skew.steps_down(@path(start).size, height) - skew.steps_down(height + distance, height)
  @is_at(start, height + distance, node) and has_taken(steps, 0)
}

// Whether what's left is within the node's jump, or within that and a second one of the same
// length.
spec fn Tree.is_closing_in(self, walk: Walk) -> Bool {
  walk.node < @size() and skew.is_closing_in(@path(walk.node).size, walk.length, walk.distance)
}
