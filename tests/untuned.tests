// The package as it was before it was tuned: a record of links for each entry, and no shortcuts.
// compare.tests checks the tuned code against it, so the two mustn't share any code.

pub type UntunedStack { id: Int }

pub fn UntunedStack.empty() -> UntunedStack { UntunedStack { id: 0 } }

pub data Refused {}

type Links { parent: Size, height: Size, jump: Size, jump_height: Size }

const root: Size = 0

// Node n's value is values[n - 1], and its handle's id is n + retired_ids.
pub type UntunedForest { nodes: List<Links>, values: List<Int>, retired_ids: Int }

pub fn UntunedForest.new() -> UntunedForest {
  bottom = Links { parent: root, height: 0, jump: root, jump_height: 0 }
  UntunedForest { nodes: [bottom], values: [], retired_ids: 0 }
}

pub fn UntunedForest.entry_count(self) -> Size { @values.size }

pub fn UntunedForest.has(self, stack: UntunedStack) -> Bool {
  stack.id == 0 or (stack.id > @retired_ids and stack.id - @retired_ids <= @values.size)
}

pub fn UntunedForest.push(edit self, stack: UntunedStack, value: Int) -> UntunedStack {
  @stack_at(@add_child(@node_of(stack), value))
}

pub fn UntunedForest.size(self, stack: UntunedStack) -> Size { @nodes[@node_of(stack)].height }

pub fn UntunedForest.top(self, stack: UntunedStack) -> Int? { @values.get(@node_of(stack) - 1) }

pub fn UntunedForest.pop(self, stack: UntunedStack) -> UntunedStack? {
  node = @node_of(stack)
  if node == root { none } else { @stack_at(@nodes[node].parent) }
}

pub fn UntunedForest.get(self, stack: UntunedStack, depth: Int) -> Int? {
  if not 0 <= depth < @size(stack) { return none }
  @values[@ancestor(@node_of(stack), depth + 1) - 1]
}

pub fn UntunedForest.truncate(self, stack: UntunedStack, size: Size) -> UntunedStack {
  @stack_at(@ancestor(@node_of(stack), size))
}

pub fn UntunedForest.last_passing(
  self,
  stack: UntunedStack,
  passes: fn(Int) -> Bool,
) -> UntunedStack? {
  start = @node_of(stack)
  if start == root { return none }
  if passes(@values[start - 1]) { return stack }

  var passing = root, failing = start
  while @nodes[failing].parent != passing {
    links = @nodes[failing]
    between = if links.jump > passing { links.jump } else { links.parent }
    if passes(@values[between - 1]) { passing = between } else { failing = between }
  }

  if passing == root { none } else { @stack_at(passing) }
}

pub fn UntunedForest.shared_base(self, stacks: [UntunedStack]) -> UntunedStack {
  var base = @node_of(stacks.first() else UntunedStack.empty())
  for stack in stacks { base = @common_ancestor(base, @node_of(stack)) }
  @stack_at(base)
}

pub fn UntunedForest.to_list(self, stack: UntunedStack) -> List<Int> {
  var node = @node_of(stack), list = List<Int>()
  while node != root {
    list.push(@values[node - 1])
    node = @nodes[node].parent
  }

  list.reverse()
  list
}

pub fn UntunedForest.sweep(edit self, keep: [UntunedStack]) -> List<UntunedStack> {
  tips = keep.map(stack => @node_of(stack))
  var is_reached = List.filled(@nodes.size, false)
  for tip in tips { is_reached[tip] = true }
  for node in reverse 1..@nodes.size {
    if is_reached[node] { is_reached[@nodes[node].parent] = true }
  }

  var swept = UntunedForest.new(), new_numbers = List.filled(@nodes.size, root)
  for node in 1..@nodes.size {
    if is_reached[node] {
      new_numbers[node] = swept.add_child(new_numbers[@nodes[node].parent], @values[node - 1])
    }
  }

  swept.retired_ids = @retired_ids + @values.size
  self = swept
  tips.map(tip => @stack_at(new_numbers[tip]))
}

fn UntunedForest.add_child(edit self, parent: Size, value: Int) -> Size {
  first = @nodes[parent]
  second = @nodes[first.jump]
  spans_both = first.height - first.jump_height == second.height - second.jump_height
  (jump, jump_height) = if spans_both {
    (second.jump, second.jump_height)
  } else {
    (parent, first.height)
  }

  @nodes.push(Links { parent, height: first.height + 1, jump, jump_height })
  @values.push(value)
  @values.size
}

fn UntunedForest.ancestor(self, start: Size, height: Size) -> Size {
  var node = start
  while @nodes[node].height > height {
    links = @nodes[node]
    node = if links.jump_height >= height { links.jump } else { links.parent }
  }

  node
}

fn UntunedForest.common_ancestor(self, first: Size, second: Size) -> Size {
  height = min(@nodes[first].height, @nodes[second].height)
  var left = @ancestor(first, height), right = @ancestor(second, height)
  while left != right {
    (links, other) = (@nodes[left], @nodes[right])
    (left, right) = if links.jump != other.jump {
      (links.jump, other.jump)
    } else {
      (links.parent, other.parent)
    }
  }

  left
}

fn UntunedForest.node_of(self, stack: UntunedStack) -> Size {
  if not @has(stack) { fail Refused {} }
  if stack.id == 0 { root } else { stack.id - @retired_ids }
}

fn UntunedForest.stack_at(self, node: Size) -> UntunedStack {
  UntunedStack { id: if node == root { 0 } else { @retired_ids + node } }
}
