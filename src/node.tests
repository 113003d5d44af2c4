test "a node reads back, unless it's a branch with one child" (node: Node) {
  has_one_child = node is :branch(branch) and branch.links.is_empty()
  expect decode(node.encode()) == if has_one_child { none } else { some(node) }
  expect node.encode().size == node.size()
}

test "a node's size is exact where a size needs another byte" {
  key = List.filled(each(0, 127, 128, 16383, 16384), u8('k'))
  node = Node.leaf([Entry { key, text: :in_leaf(key) }])
  expect node.encode().size == node.size() and decode(node.encode()) == node
}

test "a damaged node is refused, or read as another node" (node: Node, position: u16, byte: u8?) {
  var bytes = node.encode()
  at = Int(position) % bytes.size
  if byte is some(other) { bytes[at] = other } else { bytes.truncate(at) }
  if decode(bytes) is some(found) { expect decode(found.encode()) == found }
}

fn entry(key: Str, size: Size) -> Entry {
  Entry { key: key.bytes, text: :in_leaf(List.filled(size, u8('x'))) }
}

test "a leaf splits by its bytes, and not by its count" {
  small = [entry("mail/a", 700), entry("mail/b", 700), entry("mail/c", 800)]
  var node = Node.leaf([entry("bank", 2000)] + small)
  expect node.should_split()
  expect node.split() == ("m".bytes, Node.leaf(small))
  expect node == :leaf([entry("bank", 2000)])
}

expect not Node.leaf([entry("k".repeat(9000), 0)]).should_split()

// Stores that people already have depend on these bytes.
test "the layout stays as it is" {
  leaf = Node.leaf([entry("a", 2), Entry { key: "b".bytes, text: :chain(258) }])
  expect leaf.encode() == [0, 1, 'a', 0, 2, 'x', 'x', 1, 'b', 1, 0, 0, 1, 2]
  branch = Node.branch(Branch { first: 2, links: [Link { signpost: "m".bytes, child: 3 }] })
  expect branch.encode() == [1, 0, 0, 0, 2, 1, 'm', 0, 0, 0, 3]
}
