// The shape of a forest, without its values. Each entry is a numbered node, and the bottom entries
// all have one root for their parent, which stands for the empty stack.

pub type Node = Size

pub const root: Node = 0

// A node's height is the number of entries in the stack that it tops.
type Links { parent: Node, height: Size }

// A node's number is its place in the list, so it's always greater than its parent's.
pub type Tree { nodes: List<Links> }

pub fn Tree.new() -> Tree { Tree { nodes: [Links { parent: root, height: 0 }] } }

// The number of nodes, including the root.
pub fn Tree.size(self) -> Size { @nodes.size }

pub fn Tree.height(self, node: Node) -> Size {
  require node < @size()

  @nodes[node].height
}

// The root is its own parent.
pub fn Tree.parent(self, node: Node) -> Node {
  require node < @size()

  @nodes[node].parent
}

pub fn Tree.add_child(edit self, parent: Node) -> Node {
  require parent < @size()

  @nodes.push(Links { parent, height: @height(parent) + 1 })
  @nodes.size - 1
}
