// Adding or removing a note, or a level, keeps a search tree.
part of shape

pub spec fn Shape.with_ranged_node(self, id: PageId, ranged: RangedNode) -> Shape {
  Shape { ..self, nodes: @nodes.with_entry(id, ranged) }
}

pub spec fn Shape.with_node(self, id: PageId, contents: Node) -> Shape {
  @with_ranged_node(id, RangedNode { ..@at(id), node: contents })
}

pub spec fn Shape.without(self, id: PageId) -> Shape { Shape { ..self, nodes: @nodes.without(id) } }

// ## Notes

pub proof fn leaf_holds(tree: Shape, id: PageId) {
  require tree.is_search_tree(), tree.has_leaf(id)
  claim tree.at(id).is_in_order() and tree.at(id).holds(tree.notes)
}

pub spec fn Shape.with_note(self, id: PageId, leaf: Node, entry: Entry) -> Shape {
  Shape { ..@with_node(id, leaf), notes: @notes.with_entry(entry.key, entry.text), erased: none }
}

pub spec fn Shape.without_note(self, id: PageId, leaf: Node, key: Key) -> Shape {
  Shape { ..@with_node(id, leaf), notes: @notes.without(key), erased: key }
}

// Whether two trees differ only in one leaf, and only in what it has for this key.
pub spec fn Shape.differs_at(self, before: Shape, id: PageId, key: Key) -> Bool {
  (was, now) = (before.at(id).node.entries(), @at(id).node.entries())
  @root == before.root
    and identical(@nodes, before.with_node(id, @at(id).node).nodes)
    and @at(id).node is :leaf(_)
    and node.is_in_order(now)
    and (every entry in was { entry.key == key or now.has(entry) })
    and (every entry in now {
      if entry.key == key { @notes.get(key) == entry.text } else { was.has(entry) }
    })
    and (not @notes.has(key) or any entry in now { entry.key == key })
    and @has_other_notes_of(before, key)
}

pub proof fn edit_keeps_search_tree(before: Shape, after: Shape, id: PageId, key: Key) {
  require before.is_search_tree(), before.has_leaf(id), before.at(id).covers(key)
  require after.differs_at(before, id, key)
  require before.erased is none or before.erased == key, after.notes.has(key) or after.erased == key
  claim after.is_search_tree()

  leaf_holds(before, id)
  prove after.is_in_order()
  prove after.is_rooted()
  prove after.is_linked()
  prove after.is_nested()
  prove every other: PageId {
    if after.has_leaf(other) { after.at(other).holds(after.notes) }
  } by {
    leaf_holds(before, other)
    only_cover(before, id, other, key)
  }

  prove every sign: Key {
    if comes_from(sign, before.notes, before.erased) { comes_from(sign, after.notes, after.erased) }
  }

  prove after.has_derived_signposts()
}

// ## Levels

pub spec fn Shape.with_root_above(self, id: PageId, contents: Node) -> Shape {
  require @at(@root).height < Int.max_value()

  Shape {
    ..@with_ranged_node(id, RangedNode { node: contents, height: @at(@root).height + 1 }),
    root: id,
  }
}

pub proof fn growing_keeps_search_tree(before: Shape, id: PageId, contents: Node) {
  require before.is_search_tree(),
    not before.has(id),
    before.at(before.root).height < Int.max_value()
  require contents.has_one_child(), contents.first() == before.root

  spec after = before.with_root_above(id, contents)
  claim after.is_search_tree()

  prove after.is_in_order()
  prove after.is_rooted()
  prove after.is_linked()
  prove after.is_nested()
  prove after.holds_notes()  // This is the last of the parts that make a search tree.
}

pub spec fn Shape.without_root(self) -> Shape {
  Shape { ..@without(@root), root: @at(@root).node.first() }
}

pub proof fn shrinking_keeps_search_tree(before: Shape) {
  require before.is_search_tree(), before.at(before.root).node.has_one_child()

  spec after = before.without_root()
  claim after.is_search_tree()

  child_within(before, before.root, 0)
  prove every id: PageId {
    if after.has(id) { before.at(id).height < before.at(before.root).height }
  }

  prove after.is_in_order()
  prove after.is_linked()
  prove after.is_nested()
}
