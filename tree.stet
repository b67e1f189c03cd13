// The shape of a forest, without its values. Each entry is a numbered node, and the bottom entries
// all have one root for their parent, which stands for the empty stack.
//
// Besides its parent, each node links to one lower node by a jump (Myers, "An applicative
// random-access stack", 1983). The jumps' lengths follow the skew-binary numbers:
//
//     height   1  2  3  4  5  6  7  8  9  10  11  12  13  14  15
//     length   1  1  3  1  1  3  7  1  1   3   1   1   3   7  15
//
// A walk takes the jump unless that goes too far, and so needs a logarithmic number of steps.

pub type Node = Size

pub const root: Node = 0

// A node's height is the number of entries in the stack that it tops. The jump's height is kept
// here too, so that a walk doesn't have to load a node that it won't go to.
type Links { parent: Node, height: Size, jump: Node, jump_height: Size }

fn Links.jump_length(self) -> Int { @height - @jump_height }

// A node's number is its place in the list, so it's always greater than its parent's.
pub type Tree { nodes: List<Links> }

pub fn Tree.new() -> Tree {
  Tree { nodes: [Links { parent: root, height: 0, jump: root, jump_height: 0 }] }
}

// The number of nodes, including the root.
pub fn Tree.size(self) -> Size { @nodes.size }

pub fn Tree.height(self, node: Node) -> Size {
  require node < @size()

  @nodes[node].height
}

// The root is its own parent.
pub fn Tree.parent(self, node: Node) -> Node {
  require node < @size()

  @nodes[node].parent
}

pub fn Tree.add_child(edit self, parent: Node) -> Node {
  require parent < @size()

  // If the two jumps that lead down from the parent are equally long, the new one spans them both.
  first = @nodes[parent]
  second = @nodes[first.jump]
  (jump, jump_height) = if first.jump_length() == second.jump_length() {
    (second.jump, second.jump_height)
  } else {
    (parent, first.height)
  }

  @nodes.push(Links { parent, height: first.height + 1, jump, jump_height })
  @nodes.size - 1
}

// Returns the node at a given height on the way from `start` to the root.
pub fn Tree.ancestor(self, start: Node, height: Size) -> Node {
  require start < @size(), height <= @height(start)

  var node = start
  while @nodes[node].height > height {
    links = @nodes[node]
    node = if links.jump_height >= height { links.jump } else { links.parent }
  }

  node
}

// Returns the highest node on the way from `start` to the root that passes a monotone test. The
// root counts as passing, and is never tested.
pub fn Tree.last_passing<E>(self, start: Node, passes: fn(Node) -> Bool fails E) -> Node fails E {
  require start < @size()

  if start == root or passes(start) { return start }

  // This is a binary search, so it tests no node twice.
  var passing = root, failing = start
  while @nodes[failing].parent != passing {
    links = @nodes[failing]
    between = if links.jump > passing { links.jump } else { links.parent }
    if passes(between) { passing = between } else { failing = between }
  }

  passing
}

// Returns the highest node that's on the way to the root from both of two nodes.
pub fn Tree.common_ancestor(self, first: Node, second: Node) -> Node {
  require first < @size(), second < @size()

  height = min(@height(first), @height(second))
  var left = @ancestor(first, height), right = @ancestor(second, height)

  // A jump's length depends only on the height that it starts from, so the two stay level.
  while left != right {
    (left, right) = if @nodes[left].jump != @nodes[right].jump {
      (@nodes[left].jump, @nodes[right].jump)
    } else {
      (@nodes[left].parent, @nodes[right].parent)
    }
  }

  left
}

// Removes the nodes that aren't on the way to the root from any of `tips`, and numbers the rest
// afresh, in the same order. Returns each node's new number, which is `root` if it was removed.
pub fn Tree.prune(edit self, tips: [Node]) -> List<Node> {
  require every tip in tips { tip < @size() }

  is_reached = @mark_reached(tips)

  // A new tree gives back the memory of the old one. Parents come before their children, so each
  // has its new number in time.
  var pruned = Tree.new(), new_numbers = List.filled(@size(), root)
  for node in 1..@size() {
    if is_reached[node] {
      new_numbers[node] = pruned.add_child(new_numbers[@parent(node)])
    }
  }

  self = pruned
  new_numbers
}

fn Tree.mark_reached(self, tips: [Node]) -> List<Bool> {
  require every tip in tips { tip < @size() }

  var is_reached = List.filled(@size(), false)
  for tip in tips { is_reached[tip] = true }
  for node in reverse 1..@size() {
    if is_reached[node] { is_reached[@parent(node)] = true }
  }

  is_reached
}
