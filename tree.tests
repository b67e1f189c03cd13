// A tree with no branches, in which each node's number is its height.
fn chain(height: Size) -> Tree {
  var tree = Tree.new()
  for parent in 0..height { _ = tree.add_child(parent) }
  tree
}

test "the jumps' lengths follow the skew-binary numbers" {
  lengths = chain(15).nodes[1..].map(links => links.jump_length())
  expect lengths == [1, 1, 3, 1, 1, 3, 7, 1, 1, 3, 1, 1, 3, 7, 15]
}

test "every height is found from every node above it" {
  tree = chain(300)
  for start in 0..=300 {
    for height in 0..=start { expect tree.ancestor(start, height) == height }
  }
}
