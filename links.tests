fn LinkStore.all(self) -> List<Links> {
  List.filled_by(@size(), node => {
    Links { parent: @parent(node), jump: @jump(node), height: @height(node) }
  })
}

fn any_links(count: Size) -> List<Links> {
  List.filled_by(count, node => Links { parent: node / 2, jump: node / 3, height: node })
}

test "links read the same on either side of the narrow limit" {
  var store = LinkStore.new(each(1, 5, 10, most_narrow_nodes))
  for links in any_links(10) { store.push(links) }
  expect store.all() == any_links(10)
}

test "nodes can be replaced and dropped on either side of the narrow limit" {
  var store = LinkStore.new(5), expected = any_links(10)
  for links in expected { store.push(links) }
  (node, size) = (each(4, 5), each(3, 5, 8))
  expected[node] = Links { parent: 3, jump: 0, height: 2 }
  store.set(node, expected[node])
  store.truncate(size)
  store.push(expected[size])
  expect store.all() == expected[..=size]
}
