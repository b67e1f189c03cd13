// A tree with no branches, in which each node's number is its height.
fn chain(height: Size) -> Tree {
  var tree = Tree.new()
  for parent in 0..height { _ = tree.add_child(parent) }
  tree
}

fn Tree.keep(edit self, take tips: List<Node>) -> Survivors { @prune(edit tips) }

test "the jumps' lengths follow the skew-binary numbers" {
  tree = chain(15)
  lengths = List.filled_by(15, below => below + 1 - tree.links.jump(below + 1))
  expect lengths == [1, 1, 3, 1, 1, 3, 7, 1, 1, 3, 1, 1, 3, 7, 15]
}

test "every height is found from every node above it" {
  tree = chain(300)
  for start in 0..=300 {
    for height in 0..=start { expect tree.ancestor(start, height) == height }
  }
}

test "every height is found when other nodes come between a stack's own" {
  var tree = Tree.new(), path: List<Node> = [root]
  gap_every = each(1, 100)
  for height in 0..1100 {
    if height % gap_every == 0 { _ = tree.add_child(root) }
    path.push(tree.add_child(path[height]))
  }

  for top in [255, 510, 511, 1022, 1023, 1100] {
    for height in 0..=top { expect tree.ancestor(path[top], height) == path[height] }
  }
}

test "a long jump is unbroken just if nothing else was pushed on its way" {
  var tree = chain(62)
  _ = tree.add_child(root)
  top = tree.add_child(62)
  expect tree.unbroken_length(31, 31) == 31 and tree.unbroken_length(62, 62) == 31
  expect tree.unbroken_length(top, 63) is none
}

test "a search tests few nodes, none of them twice, and never the root" {
  tree = chain(300)
  for start in 0..=300 {
    for last in 0..=start {
      var tested = List<Node>()
      found = tree.last_passing(start, node => {
        tested.push(node)
        node <= last
      })

      expect found == last
      expect tested.size <= 3 * start.bit_width()
      expect Set.of(tested).size == tested.size and not tested.has(root)
    }
  }
}

// This is short enough for the claims to be checked on every call.
test "a search stops just below the first node that fails" {
  last = each(0..=20)
  expect chain(20).last_passing(20, node => node <= last) == last
}

test "two branches meet where they forked, whatever their lengths" {
  for fork in 0..=70 {
    var tree = chain(70), branch = fork
    for _ in 0..70 {
      branch = tree.add_child(branch)
      for trunk in 0..=70 {
        expect tree.common_ancestor(trunk, branch) == min(trunk, fork)
      }
    }
  }
}

test "a sweep finds the trunk, and a push onto a lower node shortens it" {
  var tree = chain(20)
  _ = tree.add_child(3)
  survivors = tree.keep([20, tree.add_child(12)])
  expect tree.trunk == 12 and survivors.new_number(22) == 21
  expect tree.ancestor(21, 13) == 21 and tree.ancestor(21, 12) == 12

  branch = tree.add_child(tree.add_child(5))
  expect tree.trunk == 5 and tree.ancestor(branch, 6) == 22
}

test "a sweep may cut into the trunk, or remove all of it" {
  var tree = chain(200)
  _ = tree.keep([200])
  expect tree.trunk == 200
  expect tree.keep([70, 130]).count == 131 and tree.trunk == 130
  expect tree.keep([]).count == 1 and tree.trunk == root
}

test "the spine follows most of the tips, and a node reads just its own part from it" {
  var tree = chain(10)
  lone = tree.add_child(tree.add_child(4))
  sibling = tree.add_child(9)
  _ = tree.keep([lone, 10, sibling])
  expect tree.spine.ancestor(sibling, 9) == 9 and tree.spine.ancestor(sibling, 10) is none
  expect tree.spine.ancestor(lone, 4) == 4 and tree.spine.ancestor(lone, 5) is none

  (high, low) = (tree.add_child(10), tree.add_child(2))
  expect tree.spine.ancestor(high, 10) == 10 and tree.spine.ancestor(high, 11) is none
  expect tree.spine.ancestor(low, 2) == 2 and tree.spine.ancestor(low, 3) is none
}
