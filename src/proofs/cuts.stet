// Splitting a node, or joining two, keeps a search tree. Each undoes the other, so one relation
// describes both.
part of shape

// Two nodes side by side. `left` is the parent's child at `index`.
pub spec data Cut { parent: PageId, index: Int, left: PageId, sign: Key, right: PageId }

pub spec fn RangedNode.is_made_of(self, left: RangedNode, sign: Key, right: RangedNode) -> Bool {
  @node.is_made_of(left.node, left.high, right.node)
    and left.height == @height
    and right.height == @height
    and left.low == @low
    and left.high == sign
    and right.low == sign
    and right.high == @high
}

// Whether a parent is the same as `other`, but for one more link.
pub spec fn RangedNode.has_link_for(self, other: RangedNode, cut: Cut) -> Bool {
  links = @node.links()
  0 <= cut.index < links.size
    and links[cut.index].signpost == cut.sign
    and links[cut.index].child == cut.right
    and @node.child(cut.index) == cut.left
    and other.node is :branch(_)
    and other.node.first() == @node.first()
    and other.node.links() == links.without(cut.index)
    and other.low == @low
    and other.high == @high
    and other.height == @height
}

// Whether two trees are the same, except that the first has one node where the second has two.
pub spec fn Cut.relates(self, joined: Shape, split: Shape) -> Bool {
  joined.root == split.root
    and identical(joined.notes, split.notes)
    and joined.erased == split.erased
    and split.has(@parent)
    and split.has(@left)
    and split.has(@right)
    and joined.has(@parent)
    and joined.has(@left)
    and not joined.has(@right)
    and split.at(@parent).has_link_for(joined.at(@parent), self)
    and joined.at(@left).is_made_of(split.at(@left), @sign, split.at(@right))
    and every id: PageId {
      id == @parent
        or id == @left
        or id == @right
        or (joined.has(id) == split.has(id) and joined.at(id) == split.at(id))
    }
}

proof fn parent_edges(longer: RangedNode, shorter: RangedNode, cut: Cut, index: Int) {
  require longer.has_link_for(shorter, cut)

  spec moved = if index <= cut.index { index } else { index + 1 }
  claim shorter.edge(index) == longer.edge(moved)
    and shorter.node.child(index) == longer.node.child(moved)
}

proof fn part_edges(whole: RangedNode, left: RangedNode, sign: Key, right: RangedNode, index: Int) {
  require whole.is_made_of(left, sign, right), whole.height > 0, whole.node is :branch(_)

  spec count = left.node.links().size + 1
  claim if index <= count { whole.edge(index) == left.edge(index) }
  claim if index >= count { whole.edge(index) == right.edge(index - count) }
  claim if whole.has_child(index) {
    whole.node.child(index)
      == if index < count { left.node.child(index) } else { right.node.child(index - count) }
  }
}

// ## Splitting

pub spec fn Shape.after_split(self, cut: Cut, parent: Node, left: Node, right: Node) -> Shape {
  require cut.sign.size <= Size.max_items()

  whole = @at(cut.left)
  @with_node(cut.parent, parent)
    .with_ranged_node(cut.left, RangedNode { ..whole, node: left, high: cut.sign })
    .with_ranged_node(cut.right, RangedNode { ..whole, node: right, low: cut.sign })
}

proof fn parts_in_order(whole: RangedNode, left: RangedNode, sign: Key, right: RangedNode) {
  require whole.is_in_order(),
    whole.is_made_of(left, sign, right),
    node.are_parts(left.node, sign, right.node)
  claim whole.straddles(sign)
  claim left.is_in_order()
  claim right.is_in_order()
}

proof fn longer_in_order(longer: RangedNode, shorter: RangedNode, cut: Cut) {
  require longer.has_link_for(shorter, cut), shorter.is_in_order()
  require shorter.edge(cut.index) < cut.sign, is_below(cut.sign, shorter.edge(cut.index + 1))
  claim longer.is_in_order()
}

spec fn Cut.splits(self, joined: Shape, split: Shape) -> Bool {
  joined.is_search_tree()
    and @relates(joined, split)
    and node.are_parts(split.at(@left).node, @sign, split.at(@right).node)
}

proof fn split_is_in_order(joined: Shape, split: Shape, cut: Cut) {
  require cut.splits(joined, split)
  claim joined.at(cut.left).straddles(cut.sign)
  claim split.is_in_order()
  claim split.is_rooted()

  node_in_order(joined, cut.left)
  node_in_order(joined, cut.parent)
  child_within(joined, cut.parent, cut.index)
  parts_in_order(joined.at(cut.left), split.at(cut.left), cut.sign, split.at(cut.right))
  longer_in_order(split.at(cut.parent), joined.at(cut.parent), cut)
}

proof fn split_child_fits(joined: Shape, split: Shape, cut: Cut, id: PageId, index: Int) {
  require joined.is_search_tree(),
    cut.relates(joined, split),
    split.has(id),
    split.at(id).has_child(index)
  claim split.child_fits(split.at(id), index)

  child_within(joined, cut.parent, cut.index)

  // Each case finds where the child was before, and that only the parent linked to the split node.
  if id == cut.parent {
    was = if index <= cut.index { index } else { index - 1 }
    parent_edges(split.at(id), joined.at(id), cut, was)
    parent_edges(split.at(id), joined.at(id), cut, was + 1)
    child_within(joined, id, was)
    only_parent(joined, id, was, cut.parent, cut.index)
  } else {
    if id == cut.left or id == cut.right {
      was = if id == cut.left { index } else { index + split.at(cut.left).node.links().size + 1 }
      node_in_order(joined, cut.left)
      part_edges(joined.at(cut.left), split.at(cut.left), cut.sign, split.at(cut.right), was)
      part_edges(joined.at(cut.left), split.at(cut.left), cut.sign, split.at(cut.right), was + 1)
      child_within(joined, cut.left, was)
    } else {
      child_within(joined, id, index)
      only_parent(joined, id, index, cut.parent, cut.index)
    }
  }
}

// No other node at its height or below straddles the new signpost.
proof fn cut_is_clean(joined: Shape, split: Shape, cut: Cut, id: PageId) {
  require cut.splits(joined, split), joined.has(id), id != cut.left
  claim if joined.at(id).height == joined.at(cut.left).height { not joined.at(id).covers(cut.sign) }
  claim if joined.at(id).height < joined.at(cut.left).height {
    not joined.at(id).straddles(cut.sign)
  }

  split_is_in_order(joined, split, cut)
  only_cover(joined, id, cut.left, cut.sign)
  if joined.at(cut.left).height > 0 {
    index = split.at(cut.left).node.links().size + 1
    child_within(joined, cut.left, index)
  }
}

proof fn split_nests(joined: Shape, split: Shape, cut: Cut, lower: PageId, upper: PageId) {
  require cut.splits(joined, split), split.has(lower), split.has(upper)
  claim split.nests(lower, upper)

  split_is_in_order(joined, split, cut)
  one = if lower == cut.right { cut.left } else { lower }
  other = if upper == cut.right { cut.left } else { upper }
  nesting(joined, one, other)
  if one != cut.left { cut_is_clean(joined, split, cut, one) }
  if other != cut.left { cut_is_clean(joined, split, cut, other) }
}

proof fn parts_hold(
  whole: RangedNode,
  left: RangedNode,
  sign: Key,
  right: RangedNode,
  notes: SpecMap<Key, Stored>,
) {
  require whole.is_made_of(left, sign, right),
    left.is_in_order(),
    right.is_in_order(),
    sign.size > 0
  claim if whole.holds(notes) { left.holds(notes) and right.holds(notes) }
  claim if left.holds(notes) and right.holds(notes) { whole.holds(notes) }
}

proof fn split_holds_notes(joined: Shape, split: Shape, cut: Cut) {
  require cut.splits(joined, split)
  claim split.holds_notes()

  parts_in_order(joined.at(cut.left), split.at(cut.left), cut.sign, split.at(cut.right))
  parts_hold(joined.at(cut.left), split.at(cut.left), cut.sign, split.at(cut.right), joined.notes)
}

proof fn split_derives_signposts(joined: Shape, split: Shape, cut: Cut) {
  require cut.splits(joined, split)
  claim split.has_derived_signposts()

  prove comes_from(cut.sign, joined.notes, joined.erased)
}

pub proof fn split_keeps_search_tree(joined: Shape, split: Shape, cut: Cut) {
  require joined.is_search_tree(), cut.relates(joined, split)
  require node.are_parts(split.at(cut.left).node, cut.sign, split.at(cut.right).node)
  claim split.is_search_tree() and split.is_same_above(joined, cut.parent)
  claim if joined.is_filled_but(cut.parent) { split.is_filled_but(none) }

  split_is_in_order(joined, split, cut)
  child_within(joined, cut.parent, cut.index)
  split_holds_notes(joined, split, cut)
  split_derives_signposts(joined, split, cut)
  prove every id: PageId {
    every index: Int {
      if split.has(id) and split.at(id).has_child(index) { split.child_fits(split.at(id), index) }
    }
  } by {
    split_child_fits(joined, split, cut, id, index)
  }

  prove every lower: PageId {
    every upper: PageId { split.nests(lower, upper) }
  } by {
    split_nests(joined, split, cut, lower, upper)
  }
}

// ## Joining

pub spec fn Shape.after_join(self, cut: Cut, parent: Node, whole: Node) -> Shape {
  @with_node(cut.parent, parent)
    .with_ranged_node(cut.left, RangedNode {
      ..@at(cut.left),
      node: whole,
      high: @at(cut.right).high,
    })
    .without(cut.right)
}

// Whether a child has another after it, and the only node that may be empty is one of the two.
pub spec fn Shape.can_join(self, parent: PageId, index: Int) -> Bool {
  contents = @at(parent).node
  0 <= index < contents.links().size
    and (@is_filled_but(contents.child(index)) or @is_filled_but(contents.child(index + 1)))
}

spec fn Cut.joins(self, joined: Shape, split: Shape) -> Bool {
  split.is_search_tree() and @relates(joined, split)
}

proof fn shorter_in_order(longer: RangedNode, shorter: RangedNode, cut: Cut) {
  require longer.has_link_for(shorter, cut), longer.is_in_order()
  claim shorter.is_in_order()
}

proof fn siblings(joined: Shape, split: Shape, cut: Cut) {
  require cut.joins(joined, split)

  spec parent = split.at(cut.parent)
  claim parent.height > 0 and parent.straddles(cut.sign)
  claim split.child_fits(parent, cut.index) and split.child_fits(parent, cut.index + 1)
  claim joined.at(cut.left).straddles(cut.sign)
}

proof fn join_is_in_order(joined: Shape, split: Shape, cut: Cut) {
  require cut.joins(joined, split)
  claim joined.is_in_order()
  claim joined.is_rooted()
  claim joined.holds_notes()

  node_in_order(split, cut.left)
  parts_hold(joined.at(cut.left), split.at(cut.left), cut.sign, split.at(cut.right), joined.notes)
  shorter_in_order(split.at(cut.parent), joined.at(cut.parent), cut)
}

proof fn joined_child_fits(joined: Shape, split: Shape, cut: Cut, id: PageId, index: Int) {
  require cut.joins(joined, split), joined.has(id), joined.at(id).has_child(index)
  claim joined.child_fits(joined.at(id), index)

  siblings(joined, split, cut)

  // Each case finds where the child was before, and that only the parent linked to the two nodes.
  if id == cut.parent {
    was = if index <= cut.index { index } else { index + 1 }
    parent_edges(split.at(id), joined.at(id), cut, index)
    parent_edges(split.at(id), joined.at(id), cut, index + 1)
    child_within(split, id, was)
    only_parent(split, id, was, cut.parent, cut.index)
    only_parent(split, id, was, cut.parent, cut.index + 1)
    return
  }

  if id == cut.left {
    node_in_order(split, cut.left)
    part_edges(joined.at(id), split.at(id), cut.sign, split.at(cut.right), index)
    part_edges(joined.at(id), split.at(id), cut.sign, split.at(cut.right), index + 1)

    return
  }

  child_within(split, id, index)
  only_parent(split, id, index, cut.parent, cut.index)
}

proof fn join_nests(joined: Shape, split: Shape, cut: Cut, lower: PageId, upper: PageId) {
  require cut.joins(joined, split), joined.has(lower), joined.has(upper)
  claim joined.nests(lower, upper)

  siblings(joined, split, cut)
  nesting(split, lower, upper)

  // The joined node straddles the old signpost. So did its parent, so no higher range ends there.
  if lower == cut.left {
    node_in_order(split, upper)
    nesting(split, cut.right, upper)
    nesting(split, cut.parent, upper)
  }
}

proof fn join_derives_signposts(joined: Shape, split: Shape, cut: Cut) {
  require split.has_derived_signposts(), cut.relates(joined, split)
  claim joined.has_derived_signposts()
}

pub proof fn join_keeps_search_tree(joined: Shape, split: Shape, cut: Cut) {
  require split.is_search_tree(), cut.relates(joined, split)
  claim joined.is_search_tree() and joined.is_same_above(split, cut.parent)
  claim if split.can_join(cut.parent, cut.index) { joined.is_filled_but(cut.parent) }

  siblings(joined, split, cut)
  join_is_in_order(joined, split, cut)
  join_derives_signposts(joined, split, cut)
  prove every id: PageId {
    every index: Int {
      if joined.has(id) and joined.at(id).has_child(index) {
        joined.child_fits(joined.at(id), index)
      }
    }
  } by {
    joined_child_fits(joined, split, cut, id, index)
  }

  prove every lower: PageId {
    every upper: PageId { joined.nests(lower, upper) }
  } by {
    join_nests(joined, split, cut, lower, upper)
  }
}
