// The whole tree as proofs see it, including the nodes that haven't been read. None of this runs.
import ./header_page { SavedPlace }
import ./node { Entry, Key, Link, Node, Step, Stored }
import ./page { PageId }
import ./signpost

part proofs/shape, proofs/cuts, proofs/edits, proofs/paths, proofs/signposts

// A node, and the range of keys that belong under it. No signpost is empty, so an empty `high`
// means that the range has no end. A leaf's height is 0.
pub data RangedNode { node: Node = :leaf([]), low: Key = [], high: Key = [], height: Int = 0 }

pub spec data Shape {
  root: PageId,
  nodes: SpecMap<PageId, RangedNode>,
  notes: SpecMap<Key, Stored>,
  // A key that's being erased, and that a signpost may still come from.
  erased: Key? = none,
}

pub spec fn is_below(key: [u8], high: [u8]) -> Bool { high.size == 0 or key < high }

pub spec fn RangedNode.covers(self, key: [u8]) -> Bool { @low <= key and is_below(key, @high) }

pub spec fn RangedNode.straddles(self, key: [u8]) -> Bool { @low < key and is_below(key, @high) }

// Where a child's range begins, and the one before it ends.
pub spec fn RangedNode.edge(self, index: Int) -> Key {
  if index <= 0 {
    @low
  } else if index <= @node.links().size {
    @node.links()[index - 1].signpost
  } else {
    @high
  }
}

pub spec fn RangedNode.has_child(self, index: Int) -> Bool {
  @height > 0 and 0 <= index <= @node.links().size
}

pub spec fn Shape.has(self, id: PageId) -> Bool { @nodes.has(id) }

pub spec fn Shape.at(self, id: PageId) -> RangedNode { @nodes.get(id) else RangedNode {} }

pub spec fn Shape.has_node(self, id: PageId, contents: Node) -> Bool {
  @has(id) and @at(id).node == contents
}

pub spec fn Shape.height(self) -> Int { @at(@root).height }

pub spec fn Shape.has_leaf(self, id: PageId) -> Bool { @has(id) and @at(id).height == 0 }

// ## What makes a tree sound

pub spec fn RangedNode.is_in_order(self) -> Bool {
  links = @node.links()
  @height >= 0
    and (@node is :leaf(_)) == (@height == 0)
    and is_below(@low, @high)
    and node.is_in_order(@node.entries())
    and (every entry in @node.entries() { @covers(entry.key) })
    and (every link in links { @straddles(link.signpost) })
    and every later in 0..links.size {
      every earlier in 0..later { links[earlier].signpost < links[later].signpost }
    }
}

spec fn Shape.is_in_order(self) -> Bool {
  opaque
  every id: PageId {
    if @has(id) { @at(id).is_in_order() }
  }
}

// The root is the highest node, and covers every key.
spec fn Shape.is_rooted(self) -> Bool {
  opaque
  top = @at(@root)
  @has(@root) and top.low.is_empty() and top.high.is_empty() and every id: PageId {
    if @has(id) { @at(id).height <= top.height }
  }
}

pub spec fn Shape.child_fits(self, parent: RangedNode, index: Int) -> Bool {
  id = parent.node.child(index)
  @has(id)
    and @at(id).height == parent.height - 1
    and @at(id).low == parent.edge(index)
    and @at(id).high == parent.edge(index + 1)
}

// Each child has the range between the signposts beside it.
spec fn Shape.is_linked(self) -> Bool {
  opaque
  every id: PageId {
    every index: Int {
      if @has(id) and @at(id).has_child(index) { @child_fits(@at(id), index) }
    }
  }
}

spec fn Shape.nests(self, lower: PageId, upper: PageId) -> Bool {
  (one, other) = (@at(lower), @at(upper))
  if @has(lower) and @has(upper) and one.height <= other.height {
    not one.straddles(other.low)
      and not one.straddles(other.high)
      and (lower == upper or one.height < other.height or one.low != other.low)
  }
}

// Two ranges only overlap if one is lower in the tree, and lies within the other.
spec fn Shape.is_nested(self) -> Bool {
  opaque
  every lower: PageId {
    every upper: PageId { @nests(lower, upper) }
  }
}

pub spec fn RangedNode.holds(self, notes: SpecMap<Key, Stored>) -> Bool {
  (every entry in @node.entries() { notes.get(entry.key) == entry.text }) and every key: Key {
    if notes.has(key) and @covers(key) {
      any entry in @node.entries() { entry.key == key }
    }
  }
}

// Each leaf has the notes in its range, and nothing else.
spec fn Shape.holds_notes(self) -> Bool {
  opaque
  every id: PageId {
    if @has_leaf(id) { @at(id).holds(@notes) }
  }
}

pub spec fn comes_from(sign: [u8], notes: SpecMap<Key, Stored>, erased: Key?) -> Bool {
  opaque
  (any left: Key {
    (notes.has(left) or erased == left) and signpost.comes_after(left, sign)
  })
    and any right: Key {
      (notes.has(right) or erased == right) and right.starts_with(sign)
    }
}

spec fn Shape.has_derived_signposts(self) -> Bool {
  opaque
  every id: PageId {
    every link in @at(id).node.links() { comes_from(link.signpost, @notes, @erased) }
  }
}

// This holds even between the steps of a change.
pub spec fn Shape.is_search_tree(self) -> Bool {
  @is_in_order()
    and @is_rooted()
    and @is_linked()
    and @is_nested()
    and @holds_notes()
    and @has_derived_signposts()
}

pub spec fn Shape.is_filled_at(self, id: PageId) -> Bool {
  not @has(id) or not @at(id).node.is_empty() or (id == @root and @at(id).height == 0)
}

// Apart from this node, each branch has a signpost, and each leaf below the root has a note.
pub spec fn Shape.is_filled_but(self, exception: PageId?) -> Bool {
  every id: PageId { exception == id or @is_filled_at(id) }
}

// This holds between changes.
pub spec fn Shape.is_sound(self) -> Bool {
  @is_search_tree() and @is_filled_but(none) and @erased is none
}

// The shape of a new store.
pub spec fn empty(root: PageId) -> Shape {
  claim result.is_sound() and result.notes.is_empty()

  Shape {
    root,
    nodes: SpecMap<PageId, RangedNode>().with_entry(root, RangedNode {}),
    notes: SpecMap<Key, Stored>(),
  }
}

// Stands for a store's tree where no claim needs to name it. Any shape would do.
pub fn unknown() -> ProofOnly<Shape> { proof_only(empty(page.no_page)) }

// ## Paths

pub spec fn node_on(path: [Step], end: PageId, level: Int) -> PageId {
  if 0 <= level < path.size { path[level].branch } else { end }
}

pub spec fn Shape.is_path(self, top: PageId, path: [Step], end: PageId) -> Bool {
  node_on(path, end, 0) == top and @has(end) and every level, step in path {
    ranged = @at(step.branch)
    @has(step.branch)
      and ranged.has_child(step.index)
      and ranged.node.child(step.index) == node_on(path, end, level + 1)
      and ranged.height == @at(end).height + path.size - level
  }
}

pub spec fn Shape.leads_to(self, path: [Step], end: PageId) -> Bool { @is_path(@root, path, end) }

// ## Rounds

// A place is the key that was shown last, or none at the start of a round.
pub spec fn is_ahead(key: [u8], place: Key?) -> Bool { place is not some(last) or last < key }

pub spec fn Shape.key_at(self, saved_place: SavedPlace?) -> Key? {
  kept = try saved_place
  entries = @at(kept.leaf).node.entries()
  if kept.index < entries.size { entries[kept.index].key } else { none }
}

// Whether this is the first note that's ahead of a place, or none because no note is.
pub spec fn Shape.comes_next(self, found: Key?, place: Key?) -> Bool {
  (if found is some(key) { @notes.has(key) and is_ahead(key, place) }) and every other: Key {
    if @notes.has(other) and is_ahead(other, place) { found is some(key) and key <= other }
  }
}

// Whether a saved place, if any, is at a live note, and has the same notes ahead of it as `place`.
pub spec fn Shape.keeps_place(self, saved_place: SavedPlace?, place: Key?) -> Bool {
  (saved_place is none or (@key_at(saved_place) is some(key) and @notes.has(key)))
    and every other: Key {
      if @notes.has(other) {
        is_ahead(other, @key_at(saved_place)) == is_ahead(other, place)
      }
    }
}

// ## What a change leaves alone

pub spec fn Shape.has_notes_of(self, before: Shape) -> Bool {
  identical(@notes, before.notes) and @erased == before.erased
}

pub spec fn Shape.has_other_notes_of(self, before: Shape, key: [u8]) -> Bool {
  every other: Key { other == key or @notes.get(other) == before.notes.get(other) }
}

pub spec fn Shape.is_same_above(self, before: Shape, id: PageId) -> Bool {
  height = before.at(id).height
  @has_notes_of(before)
    and @root == before.root
    and @has(id)
    and @at(id).height == height
    and every other: PageId {
      if before.has(other) and before.at(other).height > height {
        @has(other) and @at(other) == before.at(other)
      }
    }
}
