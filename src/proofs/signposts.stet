// An erasure leaves at most one signpost stale, and replacing that one keeps a search tree.
part of shape

// If a signpost could have come from a key, it could have come from any that's nearer to it.
proof fn nearer_key(far: Key, near: Key, sign: Key) {
  claim if signpost.comes_after(far, sign) and far <= near and near < sign {
    signpost.comes_after(near, sign)
  }

  claim if far.starts_with(sign) and sign <= near and near <= far { near.starts_with(sign) }
  claim if far.starts_with(sign) { sign <= far }
}

// The first leaf under a node, or the last.
spec fn Shape.outer_leaf(self, id: PageId, is_last: Bool) -> PageId {
  require @is_search_tree(), @has(id)
  decreases max(@at(id).height, 0)
  claim @has_leaf(result)
  claim if is_last { @at(result).high == @at(id).high } else { @at(result).low == @at(id).low }

  ranged = @at(id)
  proof node_in_order(self, id)
  if ranged.height <= 0 { return id }
  index = if is_last { ranged.node.links().size } else { 0 }
  proof child_within(self, id, index)
  @outer_leaf(ranged.node.child(index), is_last)
}

pub spec fn RangedNode.first_key(self) -> Key { @node.entries().first()?.key else [] }

pub spec fn RangedNode.last_key(self) -> Key { @node.entries().last()?.key else [] }

// A leaf below the root has a first key and a last, and the other notes in its range are between.
proof fn leaf_ends(tree: Shape, id: PageId) {
  require tree.is_search_tree(), tree.is_filled_but(none), tree.has_leaf(id)

  spec ranged = tree.at(id)

  require ranged.low.size > 0 or ranged.high.size > 0

  claim ranged.node.entries().size > 0
  claim tree.notes.has(ranged.first_key()) and ranged.covers(ranged.first_key())
  claim tree.notes.has(ranged.last_key()) and ranged.covers(ranged.last_key())
  claim every key: Key {
    if tree.notes.has(key) and ranged.covers(key) {
      ranged.first_key() <= key and key <= ranged.last_key()
    }
  }
}

// Each signpost has a child that ends at it, and one that begins there.
pub proof fn children_beside(tree: Shape, id: PageId, index: Int) {
  require tree.is_search_tree(), 0 <= index < tree.at(id).node.links().size

  spec sign = tree.at(id).node.links()[index].signpost
  claim tree.has(id) and tree.at(id).straddles(sign) and comes_from(sign, tree.notes, tree.erased)
  claim tree.child_fits(tree.at(id), index) and tree.child_fits(tree.at(id), index + 1)
}

// Every signpost in a sound tree is the one for two live keys that have no other between them.
pub proof fn signposts_come_from_live_keys(tree: Shape, id: PageId, index: Int) {
  require tree.is_sound(), 0 <= index < tree.at(id).node.links().size

  spec sign = tree.at(id).node.links()[index].signpost
  claim any left: Key {
    any right: Key {
      tree.are_neighbors(left, right) and signpost.is_between(left, sign, right)
    }
  }

  children_beside(tree, id, index)
  left_leaf = tree.outer_leaf(tree.at(id).node.child(index), true)
  right_leaf = tree.outer_leaf(tree.at(id).node.child(index + 1), false)
  leaf_ends(tree, left_leaf)
  leaf_ends(tree, right_leaf)
  (last, first) = (tree.at(left_leaf).last_key(), tree.at(right_leaf).first_key())
  left_source(tree, left_leaf, sign)
  right_source(tree, right_leaf, sign)
  prove tree.are_neighbors(last, first) and signpost.is_between(last, sign, first)
}

pub spec fn Shape.are_neighbors(self, left: Key, right: Key) -> Bool {
  @notes.has(left)
    and @notes.has(right)
    and every key: Key { not (@notes.has(key) and left < key and key < right) }
}

// A signpost fits the last key before it, unless the erased key was nearer.
proof fn left_source(tree: Shape, id: PageId, sign: Key) {
  require tree.is_search_tree(), tree.is_filled_but(none), tree.has_leaf(id)
  require tree.at(id).high == sign, comes_from(sign, tree.notes, tree.erased)

  spec last = tree.at(id).last_key()
  claim signpost.comes_after(last, sign) or (tree.erased is some(key) and last < key and key < sign)

  leaf_ends(tree, id)
  prove every far: Key {
    if signpost.comes_after(far, sign) and far <= last { signpost.comes_after(last, sign) }
  } by {
    nearer_key(far, last, sign)
  }
}

proof fn right_source(tree: Shape, id: PageId, sign: Key) {
  require tree.is_search_tree(), tree.is_filled_but(none), tree.has_leaf(id)
  require tree.at(id).low == sign, comes_from(sign, tree.notes, tree.erased)

  spec first = tree.at(id).first_key()
  claim first.starts_with(sign) or (tree.erased is some(key) and sign <= key and key < first)

  leaf_ends(tree, id)
}

// ## Finding the stale signpost

// Whether every signpost but this one comes from live keys.
pub spec fn Shape.is_fresh_but(self, stale: Key) -> Bool {
  opaque
  every id: PageId {
    every link in @at(id).node.links() {
      link.signpost == stale or comes_from(link.signpost, @notes, none)
    }
  }
}

// The end of a leaf's range that an erased key was next to. It's empty if there's no such signpost.
pub spec fn RangedNode.edge_beside(self, erased: [u8]) -> Key {
  if @node.entries().is_empty() or erased < @first_key() {
    @low
  } else if @last_key() < erased {
    @high
  } else {
    []
  }
}

pub proof fn only_one_is_stale(tree: Shape, leaf: PageId, erased: Key) {
  require tree.is_search_tree(), tree.is_filled_but(none), tree.erased == erased
  require tree.has_leaf(leaf), tree.at(leaf).covers(erased)

  spec stale = tree.at(leaf).edge_beside(erased)
  claim tree.is_fresh_but(stale)

  prove every id: PageId {
    every index, link in tree.at(id).node.links() {
      link.signpost == stale or comes_from(link.signpost, tree.notes, none)
    }
  } by {
    children_beside(tree, id, index)
    left = tree.outer_leaf(tree.at(id).node.child(index), true)
    right = tree.outer_leaf(tree.at(id).node.child(index + 1), false)
    leaf_ends(tree, left)
    leaf_ends(tree, right)
    left_source(tree, left, link.signpost)
    right_source(tree, right, link.signpost)
    only_cover(tree, leaf, left, erased)
    only_cover(tree, leaf, right, erased)
  }
}

pub proof fn nothing_is_stale(tree: Shape) {
  require tree.is_search_tree(), tree.is_fresh_but([])

  spec after = Shape { ..tree, erased: none }
  claim after.is_search_tree()
}

// ## Replacing it

pub spec fn replaced(edge: Key, stale: Key, sign: Key) -> Key {
  if edge == stale { sign } else { edge }
}

pub spec fn RangedNode.with_edge_moved(self, stale: Key, sign: Key) -> RangedNode {
  RangedNode { ..self, low: replaced(@low, stale, sign), high: replaced(@high, stale, sign) }
}

// Every range that began or ended at one signpost now does so at another.
pub spec fn Shape.with_edge_moved(self, stale: Key, sign: Key) -> Shape {
  opaque

  require sign.size <= Size.max_items()
  claim result.root == @root and identical(result.notes, @notes) and result.erased is none
  claim every id: PageId {
    result.has(id) == @has(id)
      and if @has(id) { result.at(id) == @at(id).with_edge_moved(stale, sign) }
  }

  var nodes = SpecMap<PageId, RangedNode>()
  ids = @nodes.keys()
  for done, id in ids {
    invariant every other: PageId {
      if ids[..done].has(other) {
        nodes.get(other) == @at(other).with_edge_moved(stale, sign)
      } else {
        not nodes.has(other)
      }
    }

    nodes = nodes.with_entry(id, @at(id).with_edge_moved(stale, sign))
  }

  Shape { root: @root, nodes, notes: @notes }
}

// A branch's signpost is replaced by one that's made from the two leaves beside it.
pub spec data Replacement {
  branch: PageId,
  index: Int,
  stale: Key,
  sign: Key,
  left_leaf: PageId,
  right_leaf: PageId,
}

pub spec fn Replacement.suits(self, tree: Shape) -> Bool {
  (left, right) = (tree.at(@left_leaf), tree.at(@right_leaf))
  tree.is_search_tree()
    and tree.is_filled_but(none)
    and 0 <= @index < tree.at(@branch).node.links().size
    and tree.at(@branch).node.links()[@index].signpost == @stale
    and tree.has_leaf(@left_leaf)
    and left.high == @stale
    and tree.has_leaf(@right_leaf)
    and right.low == @stale
    and signpost.is_between(left.last_key(), @sign, right.first_key())
}

pub spec fn Replacement.turns(self, was: Node, now: Node) -> Bool {
  now.first() == was.first()
    and now.links().size == was.links().size
    and every index, link in now.links() {
      link.child == was.links()[index].child
        and link.signpost == if index == @index { @sign } else { was.links()[index].signpost }
    }
}

pub spec fn Replacement.relates(self, before: Shape, after: Shape) -> Bool {
  @suits(before)
    and after.root == before.root
    and identical(after.notes, before.notes)
    and after.erased is none
    and @turns(before.at(@branch).node, after.at(@branch).node)
    and every id: PageId {
      (was, now) = (before.at(id), after.at(id))
      after.has(id) == before.has(id)
        and if before.has(id) {
          now.height == was.height
            and now.low == replaced(was.low, @stale, @sign)
            and now.high == replaced(was.high, @stale, @sign)
            and (id == @branch or now.node == was.node)
        }
    }
}

// Whether a key or an edge is on the same side of the old signpost and the new one.
spec fn Replacement.is_clear_of(self, edge: Key) -> Bool {
  (edge < @stale and edge < @sign) or (@stale < edge and @sign < edge)
}

proof fn passes_nothing(tree: Shape, change: Replacement, id: PageId) {
  require change.suits(tree), tree.has(id)
  claim change.stale.size > 0 and change.sign.size > 0
  claim tree.at(id).low == change.stale or change.is_clear_of(tree.at(id).low)
  claim tree.at(id).high == change.stale or change.is_clear_of(tree.at(id).high)

  leaf_ends(tree, change.left_leaf)
  leaf_ends(tree, change.right_leaf)
  nearer_key(tree.at(change.right_leaf).first_key(), [], change.sign)
  node_in_order(tree, id)
  nesting(tree, change.left_leaf, id)
  nesting(tree, change.right_leaf, id)
}

proof fn passes_no_key(tree: Shape, change: Replacement) {
  require change.suits(tree)
  claim every key: Key {
    if tree.notes.has(key) { (key < change.stale) == (key < change.sign) }
  }

  claim comes_from(change.sign, tree.notes, none)

  children_beside(tree, change.branch, change.index)
  leaf_ends(tree, change.left_leaf)
  leaf_ends(tree, change.right_leaf)
  nearer_key(tree.at(change.right_leaf).first_key(), [], change.sign)
}

proof fn passes_no_signpost(tree: Shape, change: Replacement, id: PageId) {
  require change.suits(tree)
  claim every index, link in tree.at(id).node.links() {
    (id == change.branch and index == change.index) or change.is_clear_of(link.signpost)
  } by {
    children_beside(tree, change.branch, change.index)
    children_beside(tree, id, index)
    node_in_order(tree, id)
    passes_nothing(tree, change, link.child)
    nesting(tree, change.branch, link.child)
    nesting(tree, id, tree.at(change.branch).node.child(change.index + 1))
    only_cover(tree, id, change.branch, change.stale)
  }
}

proof fn moved_node(before: Shape, after: Shape, change: Replacement, id: PageId) {
  require change.relates(before, after), after.has(id)
  claim after.at(id).is_in_order()
  claim if after.has_leaf(id) { after.at(id).holds(after.notes) }

  node_in_order(before, id)
  passes_nothing(before, change, id)
  passes_no_key(before, change)
  if before.has_leaf(id) { leaf_holds(before, id) } else { passes_no_signpost(before, change, id) }
}

proof fn moved_child_fits(
  before: Shape,
  after: Shape,
  change: Replacement,
  id: PageId,
  index: Int,
) {
  require change.relates(before, after), after.has(id), after.at(id).has_child(index)
  claim after.child_fits(after.at(id), index)

  child_within(before, id, index)
  passes_no_signpost(before, change, id)
}

proof fn moved_nests(
  before: Shape,
  after: Shape,
  change: Replacement,
  lower: PageId,
  upper: PageId,
) {
  require change.relates(before, after), after.has(lower), after.has(upper)
  claim after.nests(lower, upper)

  nesting(before, lower, upper)
  passes_nothing(before, change, lower)
  passes_nothing(before, change, upper)
}

pub proof fn replacement_keeps_search_tree(before: Shape, after: Shape, change: Replacement) {
  require change.relates(before, after), before.is_fresh_but(change.stale)
  claim after.is_search_tree()

  children_beside(before, change.branch, change.index)
  passes_no_key(before, change)
  prove after.is_rooted()
  prove after.has_derived_signposts()
  prove every id: PageId {
    if after.has(id) { after.at(id).is_in_order() }
  } by {
    moved_node(before, after, change, id)
  }

  prove every id: PageId {
    if after.has_leaf(id) { after.at(id).holds(after.notes) }
  } by {
    moved_node(before, after, change, id)
  }

  prove every id: PageId {
    every index: Int {
      if after.has(id) and after.at(id).has_child(index) { after.child_fits(after.at(id), index) }
    }
  } by {
    moved_child_fits(before, after, change, id, index)
  }

  prove every lower: PageId {
    every upper: PageId { after.nests(lower, upper) }
  } by {
    moved_nests(before, after, change, lower, upper)
  }
}

// The tree once a branch has these contents, with its new signpost.
pub spec fn Shape.after_replacement(self, change: Replacement, contents: Node) -> Shape {
  opaque

  require change.sign.size <= Size.max_items()
  claim if change.suits(self)
      and change.turns(@at(change.branch).node, contents)
      and @is_fresh_but(change.stale) {
    result.is_sound()
      and result.is_same_but_for(self, change.branch, contents)
      and every path: List<Step> {
        if @leads_to(path, change.branch) { result.leads_to(path, change.branch) }
      }
  }

  after = @with_edge_moved(change.stale, change.sign).with_node(change.branch, contents)
  proof if change.suits(self)
      and change.turns(@at(change.branch).node, contents)
      and @is_fresh_but(change.stale) {
    replacement_keeps_search_tree(self, after, change)
  }

  after
}

// Whether only this node's contents have changed, though ranges may have.
pub spec fn Shape.is_same_but_for(self, before: Shape, id: PageId, contents: Node) -> Bool {
  @root == before.root
    and @height() == before.height()
    and identical(@notes, before.notes)
    and every other: PageId {
      @has(other) == before.has(other)
        and @at(other).node == if other == id { contents } else { before.at(other).node }
    }
}
