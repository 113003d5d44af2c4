// Where a path down the tree leads.
part of shape

// Whether a key is between the signposts beside this child.
pub spec fn RangedNode.routes(self, key: [u8], index: Int) -> Bool {
  (index == 0 or @edge(index) <= key) and (index == @node.links().size or key < @edge(index + 1))
}

pub proof fn step_fits(tree: Shape, top: PageId, path: [Step], end: PageId, level: Int) {
  require tree.is_search_tree(), tree.is_path(top, path, end), 0 <= level < path.size
  claim tree.child_fits(tree.at(path[level].branch), path[level].index)
  claim tree.is_path(top, path[..level], path[level].branch)
}

// A search ends at a node that covers its key.
pub proof fn search_arrives(tree: Shape, path: [Step], end: PageId, key: [u8]) {
  require tree.is_search_tree(), tree.is_path(tree.root, path, end)
  require every step in path { tree.at(step.branch).routes(key, step.index) }
  decreases path.size
  claim tree.at(end).covers(key)

  if path.last() is some(step) {
    step_fits(tree, tree.root, path, end, path.size - 1)
    search_arrives(tree, path[..path.size - 1], step.branch, key)
  }
}

// Taking the first child each time keeps the start of the range, and taking the last keeps its end.
pub proof fn outer_path(tree: Shape, top: PageId, path: [Step], end: PageId) {
  require tree.is_search_tree(), tree.is_path(top, path, end)
  decreases path.size
  claim if every step in path { step.index == 0 } { tree.at(end).low == tree.at(top).low }
  claim if every step in path { step.index == tree.at(step.branch).node.links().size } {
    tree.at(end).high == tree.at(top).high
  }

  if path.last() is some(last) {
    step_fits(tree, top, path, end, path.size - 1)
    outer_path(tree, top, path[..path.size - 1], last.branch)
  }
}

pub proof fn path_stays(before: Shape, after: Shape, path: [Step], end: PageId) {
  require before.leads_to(path, end), after.is_same_above(before, end)
  claim after.leads_to(path, end) and after.height() == before.height()
}
