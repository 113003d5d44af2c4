// What follows from a tree's shape.
part of shape

pub proof fn node_in_order(tree: Shape, id: PageId) {
  require tree.is_search_tree(), tree.has(id)
  claim tree.at(id).is_in_order()
}

pub proof fn root_covers_all(tree: Shape) {
  require tree.is_search_tree()
  claim tree.has(tree.root)
    and tree.at(tree.root).low.is_empty()
    and tree.at(tree.root).high.is_empty()
}

proof fn nesting(tree: Shape, lower: PageId, upper: PageId) {
  require tree.is_nested()
  claim tree.nests(lower, upper) and tree.nests(upper, lower)
}

// A child's range is within its parent's.
pub proof fn child_within(tree: Shape, parent: PageId, index: Int) {
  require tree.is_search_tree(), tree.has(parent), tree.at(parent).has_child(index)

  spec ranged = tree.at(parent)
  claim tree.child_fits(ranged, index)
  claim ranged.covers(ranged.edge(index)) and is_below(ranged.edge(index), ranged.edge(index + 1))
  claim ranged.edge(index + 1) == ranged.high or ranged.straddles(ranged.edge(index + 1))
}

// At each height, only one node covers a key.
pub proof fn only_cover(tree: Shape, one: PageId, other: PageId, key: [u8]) {
  require tree.is_search_tree(), tree.has(one), tree.has(other)
  claim if tree.at(one).height == tree.at(other).height
      and tree.at(one).covers(key)
      and tree.at(other).covers(key) {
    one == other
  }
}

// No node is linked to twice.
proof fn only_parent(tree: Shape, one: PageId, index: Int, other: PageId, other_index: Int) {
  require tree.is_search_tree(), tree.has(one), tree.has(other)
  require tree.at(one).has_child(index), tree.at(other).has_child(other_index)
  claim if tree.at(one).node.child(index) == tree.at(other).node.child(other_index) {
    one == other and index == other_index
  }

  child_within(tree, one, index)
  child_within(tree, other, other_index)
}
