// The package as it was before it was tuned: a record of links for each entry, and no shortcuts.
// compare.tests checks the tuned code against it, so the two mustn't share any code.

pub type PlainStack { id: Int }

pub fn PlainStack.empty() -> PlainStack { PlainStack { id: 0 } }

pub data Refused {}

type Links { parent: Size, height: Size, jump: Size, jump_height: Size }

const root: Size = 0

// Node n's value is values[n - 1], and its handle's id is n + retired_ids.
pub type PlainForest { nodes: List<Links>, values: List<Int>, retired_ids: Int }

pub fn PlainForest.new() -> PlainForest {
  bottom = Links { parent: root, height: 0, jump: root, jump_height: 0 }
  PlainForest { nodes: [bottom], values: [], retired_ids: 0 }
}

pub fn PlainForest.entry_count(self) -> Size { @values.size }

pub fn PlainForest.has(self, stack: PlainStack) -> Bool {
  stack.id == 0 or (stack.id > @retired_ids and stack.id - @retired_ids <= @values.size)
}

pub fn PlainForest.push(edit self, stack: PlainStack, value: Int) -> PlainStack {
  @stack_at(@add_child(@node_of(stack), value))
}

pub fn PlainForest.size(self, stack: PlainStack) -> Size { @nodes[@node_of(stack)].height }

pub fn PlainForest.top(self, stack: PlainStack) -> Int? { @values.get(@node_of(stack) - 1) }

pub fn PlainForest.pop(self, stack: PlainStack) -> PlainStack? {
  node = @node_of(stack)
  if node == root { none } else { @stack_at(@nodes[node].parent) }
}

pub fn PlainForest.get(self, stack: PlainStack, depth: Int) -> Int? {
  if not 0 <= depth < @size(stack) { return none }
  @values[@ancestor(@node_of(stack), depth + 1) - 1]
}

pub fn PlainForest.truncate(self, stack: PlainStack, size: Size) -> PlainStack {
  @stack_at(@ancestor(@node_of(stack), size))
}

pub fn PlainForest.last_passing(self, stack: PlainStack, passes: fn(Int) -> Bool) -> PlainStack? {
  start = @node_of(stack)
  if start == root { return none }
  if passes(@values[start - 1]) { return stack }

  var passing = root, failing = start
  while @nodes[failing].parent != passing {
    links = @nodes[failing]
    between = if links.jump > passing { links.jump } else { links.parent }
    if passes(@values[between - 1]) { passing = between } else { failing = between }
  }

  if passing == root { none } else { @stack_at(passing) }
}

pub fn PlainForest.shared_base(self, stacks: [PlainStack]) -> PlainStack {
  var base = @node_of(stacks.first() else PlainStack.empty())
  for stack in stacks { base = @common_ancestor(base, @node_of(stack)) }
  @stack_at(base)
}

pub fn PlainForest.to_list(self, stack: PlainStack) -> List<Int> {
  var node = @node_of(stack), list = List<Int>()
  while node != root {
    list.push(@values[node - 1])
    node = @nodes[node].parent
  }

  list.reverse()
  list
}

pub fn PlainForest.sweep(edit self, keep: [PlainStack]) -> List<PlainStack> {
  tips = keep.map(stack => @node_of(stack))
  var is_reached = List.filled(@nodes.size, false)
  for tip in tips { is_reached[tip] = true }
  for node in reverse 1..@nodes.size {
    if is_reached[node] { is_reached[@nodes[node].parent] = true }
  }

  var swept = PlainForest.new(), new_numbers = List.filled(@nodes.size, root)
  for node in 1..@nodes.size {
    if is_reached[node] {
      new_numbers[node] = swept.add_child(new_numbers[@nodes[node].parent], @values[node - 1])
    }
  }

  swept.retired_ids = @retired_ids + @values.size
  self = swept
  tips.map(tip => @stack_at(new_numbers[tip]))
}

fn PlainForest.add_child(edit self, parent: Size, value: Int) -> Size {
  first = @nodes[parent]
  second = @nodes[first.jump]
  spans_both = first.height - first.jump_height == second.height - second.jump_height
  (jump, jump_height) = if spans_both {
    (second.jump, second.jump_height)
  } else {
    (parent, first.height)
  }

  @nodes.push(Links { parent, height: first.height + 1, jump, jump_height })
  @values.push(value)
  @values.size
}

fn PlainForest.ancestor(self, start: Size, height: Size) -> Size {
  var node = start
  while @nodes[node].height > height {
    links = @nodes[node]
    node = if links.jump_height >= height { links.jump } else { links.parent }
  }

  node
}

fn PlainForest.common_ancestor(self, first: Size, second: Size) -> Size {
  height = min(@nodes[first].height, @nodes[second].height)
  var left = @ancestor(first, height), right = @ancestor(second, height)
  while left != right {
    (links, other) = (@nodes[left], @nodes[right])
    (left, right) = if links.jump != other.jump {
      (links.jump, other.jump)
    } else {
      (links.parent, other.parent)
    }
  }

  left
}

fn PlainForest.node_of(self, stack: PlainStack) -> Size {
  if not @has(stack) { fail Refused {} }
  if stack.id == 0 { root } else { stack.id - @retired_ids }
}

fn PlainForest.stack_at(self, node: Size) -> PlainStack {
  PlainStack { id: if node == root { 0 } else { @retired_ids + node } }
}
