// The shape of a forest, without its values. Each entry is a numbered node, and the bottom entries
// all have one root for their parent, which stands for the empty stack.
//
// Besides its parent, each node links to one lower node by a jump (Myers, "An applicative
// random-access stack", 1983). The jumps' lengths follow the skew-binary numbers:
//
//     height   1  2  3  4  5  6  7  8  9  10  11  12  13  14  15
//     length   1  1  3  1  1  3  7  1  1   3   1   1   3   7  15
//
// A walk takes the jump unless that goes too far, and so needs a logarithmic number of steps.

import ./skew

pub type Node = Size

pub const root: Node = 0

// A node's height is the number of entries in the stack that it tops. The jump's height is kept
// here too, so that a walk doesn't have to load a node that it won't go to.
pub type Links { parent: Node, height: Size, jump: Node, jump_height: Size }

fn Links.jump_length(self) -> Int { @height - @jump_height }

// Goes as far down as one link can without going below a height.
pub fn Links.step_toward(self, height: Size) -> Node {
  if @jump_height >= height { @jump } else { @parent }
}

// Goes down from two nodes of the same height, by their jumps unless those would meet.
pub fn Links.step_beside(self, other: Links) -> (Node, Node) {
  if @jump != other.jump { (@jump, other.jump) } else { (@parent, other.parent) }
}

// A node's number is its place in the list, so it's always greater than its parent's.
pub type Tree { nodes: List<Links> }
  tested claim @nodes.size > 0
  tested claim every node in 0..@nodes.size { is_linked(@nodes, node) }

pub fn Tree.new() -> Tree {
  tested claim result.size() == 1

  Tree { nodes: [Links { parent: root, height: 0, jump: root, jump_height: 0 }] }
}

// The number of nodes, including the root.
pub fn Tree.size(self) -> Size { @nodes.size }

pub fn Tree.height(self, node: Node) -> Size {
  require node < @size()
  tested claim result == @path(node).size

  @nodes[node].height
}

// The root is its own parent.
pub fn Tree.parent(self, node: Node) -> Node {
  require node < @size()
  tested claim if node != root { result < node and @path(node) == @path(result) + [node] }

  @nodes[node].parent
}

pub fn Tree.add_child(edit self, parent: Node) -> Node {
  require parent < @size()
  tested claim result == old @size() and @size() == old @size() + 1
  tested claim @path(result) == (old self).path(parent) + [result]
  tested claim every node in 0..result { @path(node) == (old self).path(node) }

  // If the two jumps that lead down from the parent are equally long, the new one spans them both.
  first = @nodes[parent]
  second = @nodes[first.jump]
  (jump, jump_height) = if first.jump_length() == second.jump_length() {
    (second.jump, second.jump_height)
  } else {
    (parent, first.height)
  }

  @nodes.push(Links { parent, height: first.height + 1, jump, jump_height })

  @nodes.size - 1
}

// Returns the node at a given height on the way from `start` to the root.
pub fn Tree.ancestor(self, start: Node, height: Size) -> Node {
  require start < @size(), height <= @height(start)
  tested claim result <= start and @path(result) == @path(start)[..height]
  tested claim Links.step_toward.calls.size <= 3 * skew.binary_digits(@height(start))

  var node = start
  while @nodes[node].height > height {
    links = @nodes[node]
    node = links.step_toward(height)
  }

  node
}

// Returns the highest node on the way from `start` to the root that passes a monotone test. The
// root counts as passing, and is never tested.
pub fn Tree.last_passing<E>(self, start: Node, passes: fn(Node) -> Bool fails E) -> Node fails E {
  require start < @size()
  tested claim if succeeds { result <= start and @path(result).is_prefix_of(@path(start)) }
  tested claim if succeeds { result == root or passes(result) }
  tested claim if succeeds and result != start {
    @path(start).get(@path(result).size) is some(next) and not passes(next) and not passes(start)
  }

  tested claim run_test.calls.size <= 3 * skew.binary_digits(@height(start))

  if start == root or run_test(start, passes) { return start }

  // This is a binary search, so it tests no node twice.
  var passing = root, failing = start
  while @nodes[failing].parent != passing {
    links = @nodes[failing]
    between = if links.jump > passing { links.jump } else { links.parent }
    if run_test(between, passes) { passing = between } else { failing = between }
  }

  passing
}

// A claim can count the calls of a named function, but not those of a closure.
fn run_test<E>(node: Node, passes: fn(Node) -> Bool fails E) -> Bool fails E { passes(node) }

// Returns the highest node that's on the way to the root from both of two nodes.
pub fn Tree.common_ancestor(self, first: Node, second: Node) -> Node {
  require first < @size(), second < @size()
  tested claim result <= first
  tested claim @path(result).is_prefix_of(@path(first))
    and @path(result).is_prefix_of(@path(second))
  tested claim every depth in @path(result).size..min(@path(first).size, @path(second).size) {
    @path(first)[depth] != @path(second)[depth]
  }

  tested claim Links.step_toward.calls.size <= 6 * skew.binary_digits(@size() - 1)
  tested claim Links.step_beside.calls.size <= 3 * skew.binary_digits(@size() - 1)

  height = min(@height(first), @height(second))
  var left = @ancestor(first, height), right = @ancestor(second, height)

  // A jump's length depends only on the height that it starts from, so the two stay level.
  while left != right {
    (links, other) = (@nodes[left], @nodes[right])

    (left, right) = links.step_beside(other)
  }

  left
}

// Removes the nodes that aren't on the way to the root from any of `tips`, and numbers the rest
// afresh, in the same order. Returns each node's new number, which is `root` if it was removed.
pub fn Tree.prune(edit self, tips: [Node]) -> List<Node> {
  require every tip in tips { tip < @size() }
  tested claim result.size == old @size() and result[root] == root
  tested claim every node in 1..result.size {
    (result[node] != root) == (old self).leads_to(tips, node)
  }

  tested claim is_one_to_one(result)
  tested claim is_in_order(result) and @size() == 1 + kept_count(result)
  tested claim every tip in tips {
    result[tip] < @size() and @path(result[tip]) == renumbered((old self).path(tip), result)
  }

  is_reached = @mark_reached(tips)

  // A new tree gives back the memory of the old one. Parents come before their children, so each
  // has its new number in time.
  var pruned = Tree.new(), new_numbers = List.filled(@size(), root)
  for node in 1..@size() {
    if is_reached[node] {
      new_numbers[node] = pruned.add_child(new_numbers[@parent(node)])
    }
  }

  self = pruned
  new_numbers
}

fn Tree.mark_reached(self, tips: [Node]) -> List<Bool> {
  require every tip in tips { tip < @size() }
  tested claim result.size == @size()
  tested claim every node in 1..@size() { result[node] == @leads_to(tips, node) }
  tested claim every node in 1..@size() {
    if result[node] { result[@nodes[node].parent] }
  }

  tested claim every tip in tips { result[tip] }

  var is_reached = List.filled(@size(), false)
  for tip in tips { is_reached[tip] = true }

  for node in reverse 1..@size() {
    // A parent comes before its children, so a mark is passed down before the loop gets there.

    if is_reached[node] { is_reached[@parent(node)] = true }
  }

  is_reached
}

// The claims above are written in terms of these definitions.

// The nodes on the way up from the root to a node, without the root. It ignores the jumps.
pub spec fn Tree.path(self, node: Int) -> [Int] { path_in(@nodes, node) }

spec fn path_in(nodes: [Links], node: Int) -> [Int] {
  decreases node
  claim result.size <= max(node, 0)
  claim every member in result { 0 < member <= node and member < nodes.size }

  if 0 < node < nodes.size and nodes[node].parent < node {
    path_in(nodes, nodes[node].parent) + [node]
  } else {
    []
  }
}

// Whether a node is on the path to any of `tips`.
pub spec fn Tree.leads_to(self, tips: [Node], node: Int) -> Bool {
  any tip in tips { @path(tip).has(node) }
}

pub spec fn kept_count(new_numbers: [Node]) -> Int { new_numbers.count(number => number != root) }

// The nodes that are kept are numbered 1, 2, 3 and so on.
pub spec fn is_in_order(new_numbers: [Node]) -> Bool {
  every node, number in new_numbers {
    number == root or number == 1 + kept_count(new_numbers[..node])
  }
}

pub spec fn is_one_to_one(new_numbers: [Node]) -> Bool {
  every i, first in new_numbers {
    every j, second in new_numbers { first == root or first != second or i == j }
  }
}

pub spec fn renumbered(path: [Int], new_numbers: [Node]) -> [Int] {
  require every node in path { 0 <= node < new_numbers.size }

  path.map(node => Int(new_numbers[node]))
}

// A node's height is right, and its jump lands on its own path, where the pattern says.
spec fn is_linked(nodes: [Links], node: Int) -> Bool {
  require 0 <= node < nodes.size

  links = nodes[node]
  path = path_in(nodes, node)
  (if node == root {
    links.parent == root and links.jump == root
  } else {
    links.jump <= links.parent < node
  })
    and links.height == path.size
    and links.jump_height == skew.landing(links.height)
    and path_in(nodes, links.jump) == path[..links.jump_height]
}
