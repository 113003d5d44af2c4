// The storage engine: a B+ tree of notes, whose keys and texts are any bytes.
//
// Each signpost is always `signpost.between` the two live keys beside it. That's stricter than a
// search needs, and it's why no branch remembers an erased key.
//
// The claims are in the terms of shape.stet. `stet doc src/tree.stet --code` leaves them out.
import io
import ./header_page { SavedPlace, header_id }
import ./node { Branch, Entry, Key, Link, Node, Step, Stored }
import ./page { Damage, PageId }
import ./pager { Pager }
import ./shape { Cut, Replacement, Shape }
import ./signpost
import ./storage { Refusal, Storage }

// A longer text gets pages of its own, so that it isn't rewritten whenever a neighbor changes.
const max_text_in_leaf = 1000

// Each branch has two children or more, so a deeper tree would need more pages than there can be.
pub const max_levels = 32

// The place in a round is the note that `next` showed last. The header only points at it, so its
// key is taken from its leaf as that's loaded, before a change can move it. A change that leaves
// that leaf alone needn't read it.
type KnownPlace = nothing | unread(SavedPlace) | key(Key)

// Only `change` hands one out, so a put or an erasure can't be left unsaved by mistake.
pub type Tree {
  pages: Pager,
  loaded: Map<PageId, Node> = Map(),
  changed: Set<PageId> = Set(),
  known_place: KnownPlace,
  // A put or an erasure has begun and not ended. It stays set if that fails.
  is_unfinished: Bool = false,
  // The whole tree as it was opened, and as it is now.
  pub readonly saved: ProofOnly<Shape>,
  pub readonly shape: ProofOnly<Shape>,
  // The place's key, whether or not it's been read. Only `next` changes it.
  pub readonly place: ProofOnly<Key?>,
  // The first page of each node's chain that has been allocated and not freed.
  chains: ProofOnly<SpecSet<PageId>>,
  // All that the claims here assume. `saved` is sound, each node that's been read is as it says,
  // and the pager hasn't handed out the page of a node that's in the tree.
  pub readonly is_intact: ProofOnly<Bool>,
}
  // Between one call and the next, the whole tree is sound.
  claim if @is_intact and not @is_unfinished { @matches_shape() and @shape.is_sound() }
  claim every method except [node, leaf, branch] {
    if @is_intact { old @is_intact }
  }
  // Storing, erasing and reading notes don't move the place.
  claim every method except [node, leaf, branch, next] { @place == old @place }

// Whether writing the changed nodes would turn `saved` into `shape`, and every other node is freed.
spec fn Tree.matches_shape(self) -> Bool {
  @shape.root == @pages.header.root and @knows_place() and every id: PageId {
    contents = @shape.at(id).node
    @chains.has(id) == @shape.has(id)
      and (if @loaded.has(id) { @shape.has(id) and @loaded.get(id) == contents })
      and if @changed.has(id) {
        @loaded.has(id)
      } else {
        not @shape.has(id) or @saved.has_node(id, contents)
      }
  }
}

spec fn Tree.knows_place(self) -> Bool {
  match @known_place {
    :nothing => @place is none
    :key(key) => @place == key
    :unread(saved_place) => @place == @saved.key_at(saved_place)
      and (@place is none or (@shape.has(saved_place.leaf) and not @loaded.has(saved_place.leaf)))
  }
}

// Whether the header keeps the place, unless the saved one wasn't at a note to begin with.
spec fn Tree.has_saved_place(self) -> Bool {
  (@known_place is :unread(_) and @place is none) or @shape.keeps_place(@pages.header.place, @place)
}

// This holds between the steps of a put or an erasure.
spec fn Tree.is_search_tree(self) -> Bool { @matches_shape() and @shape.is_search_tree() }

pub fn create(store_path: Path) { storage.create(io.Folder.open_or_create(store_path)) }

// A store that's open to be read. It holds the store's lock until it's dropped.
pub type Reader { tree: Tree }

// To store or erase a note, use `change`.
pub fn open(store_path: Path) -> Reader { Reader { tree: open_tree(storage.open(store_path)) } }

pub fn Reader.get(edit self, key: [u8]) -> List<u8>? {
  claim if succeeds {
    any Tree.get(_, asked) returned text { asked == key and result == text }
  }

  @tree.get(key)
}

pub fn Reader.each_key<E>(self, visit: fn([u8]) fails E) { @tree.each_key(visit) }

// No code can read `saved`, and the claims are proved for every value of it. So they hold for the
// tree that's really in the store, and a caller only passes one to make claims of its own.
fn open_tree(take files: Storage, saved: ProofOnly<Shape> = shape.unknown()) -> Tree {
  claim if succeeds {
    identical(result.saved, saved)
      and identical(result.shape, saved)
      and result.place == saved.key_at(result.pages.header.place)
      and result.is_intact == (saved.is_sound() and saved.root == result.pages.header.root)
  }

  pages = Pager(files)
  is_intact: ProofOnly<Bool> = proof_only(saved.is_sound() and saved.root == pages.header.root)
  saved_place = pages.header.place
  Tree {
    pages,
    known_place: if saved_place is some(kept) { :unread(kept) } else { :nothing },
    saved,
    shape: saved,
    place: proof_only(saved.key_at(saved_place)),
    chains: proof_only(SpecSet.of(saved.nodes.keys())),
    is_intact,
  }
}

// Makes all of `work`'s changes or none. They're on the disk when this returns.
pub fn change<E>(
  store_path: Path,
  work: fn(edit Tree) fails E,
  saved: ProofOnly<Shape> = shape.unknown(),
) {
  change_in(storage.open_folder(store_path), work, saved)
}

pub fn change_in<E>(
  take folder: io.Folder,
  work: fn(edit Tree) fails E,
  saved: ProofOnly<Shape> = shape.unknown(),
) {
  var tree = open_tree(storage.open_to_change(folder), saved)
  work(edit tree)
  tree.save_place()
  tree.commit()
}

// A caller may catch a failure and carry on, but a tree that's half changed could lose other notes.
fn Tree.check_finished(self) {
  if @is_unfinished { fail Refusal.unfinished }
}

spec fn has_written(id: PageId, contents: Node) -> Bool {
  any Pager.rewrite(_, first, _, bytes) returned _ { first == id and bytes == contents.bytes() }
}

fn Tree.commit(take self) {
  proved require if @is_intact { @has_saved_place() }
  claim before Pager.commit(pages) { pages.header.place == old @pages.header.place }
  claim before Pager.commit(_) { not @is_unfinished }
  claim if succeeds { Pager.commit returned _ and Storage.commit never failed }

  // Each node that differs from the saved tree is written as it now is, and nothing else is.
  claim before Pager.commit(_) {
    every id: PageId {
      if @is_intact and @shape.has(id) {
        @saved.has_node(id, @shape.at(id).node) or has_written(id, @shape.at(id).node)
      }
    }
  }

  claim before Pager.rewrite(_, id, kind, bytes) {
    if @is_intact {
      @shape.has(id) and kind == :node and bytes == @shape.at(id).node.bytes()
    }
  }

  @check_finished()
  for id, contents in take @loaded {
    if @changed.has(id) { @pages.rewrite(id, :node, contents.encode()) }
  }

  @pages.commit()
}

fn read_node(pages: Pager, id: PageId) -> Node {
  // It reads back what `commit` wrote.
  claim if succeeds {
    any Pager.read(_, first, _) returned bytes {
      first == id and every written: Node {
        if bytes == written.bytes() and not written.has_one_child() { result == written }
      }
    }
  }

  node.decode(pages.read(id, :node)) else fail Damage { page: id, flaw: :malformed }
}

fn read_text(pages: Pager, stored: Stored) -> List<u8> {
  match stored {
    :in_leaf(text) => text
    :chain(first) => pages.read(first, :text)
  }
}

// Whether this is the text itself, or the chain that it's been written to.
spec fn is_stored(stored: Stored, text: [u8]) -> Bool {
  match stored {
    :in_leaf(held) => held == text
    :chain(first) => any Pager.add(_, kind, bytes) returned added {
      kind == :text and bytes == text and added == first
    }
  }
}

fn store_text(edit pages: Pager, text: [u8]) -> Stored {
  claim if succeeds {
    is_stored(result, text) and pages.header.root == old pages.header.root
  }

  if text.size <= max_text_in_leaf { :in_leaf(text) } else { :chain(pages.add(:text, text)) }
}

fn Tree.load(edit self, id: PageId) {
  proved require if @is_intact { @matches_shape() and @shape.has(id) }
  claim if @is_intact { @matches_shape() }
  claim if succeeds { @loaded.has(id) }

  // Only the disk can break the assumption, and not a slip such as reading another node.
  claim before Pager.read(_, first, kind) { first == id and kind == :node }
  claim if succeeds and old @is_intact and @saved.has_node(id, node_in(@loaded, id)) { @is_intact }

  if @loaded.has(id) { return }
  contents = read_node(@pages, id)
  @is_intact = proof_only(@is_intact and @saved.has_node(id, contents))
  if @known_place is :unread(saved_place)
      and saved_place.leaf == id
      and contents.key_at(saved_place.index) is some(key) {
    @known_place = :key(key)
  }

  @loaded[id] = contents
}

fn Tree.node(self, id: PageId) -> edit Node {
  @loaded.get(id) else panic("a node is loaded before it's used")
}

fn Tree.leaf(self, id: PageId) -> edit List<Entry> {
  :leaf(entries) = edit @node(id) else panic("a descent ends at a leaf")
  entries
}

fn Tree.branch(self, id: PageId) -> edit Branch {
  :branch(branch) = edit @node(id) else panic("each step of a descent is a branch")
  branch
}

// Goes down from `top` to a leaf, and returns the steps and the leaf.
fn Tree.descend(edit self, top: PageId, choose: fn(Branch) -> Int) -> (List<Step>, PageId) {
  proved require if @is_intact { @is_search_tree() and @shape.has(top) }
  claim if @is_intact { @matches_shape() }
  claim if succeeds and @is_intact {
    (steps, leaf) = result
    @shape.is_path(top, steps, leaf)
      and @shape.has_leaf(leaf)
      and steps.size < max_levels
      and every step in steps {
        @shape.at(step.branch).node is :branch(passed) and step.index == choose(passed)
      }
  }

  var path = List<Step>(), id = top
  for level in 0..max_levels {
    invariant path.size == level
    invariant if @is_intact {
      old @is_intact and @matches_shape() and @shape.is_path(top, path, id)
    }

    invariant if @is_intact {
      every step in path {
        @shape.at(step.branch).node is :branch(passed) and step.index == choose(passed)
      }
    }

    @load(id)
    proof if @is_intact { shape.node_in_order(@shape, id) }
    :branch(branch) = @node(id) else return (path, id)
    index = choose(branch)
    child = branch.child(index)
    proof if @is_intact { shape.child_within(@shape, id, index) }
    path.push(Step { branch: id, index })
    id = child
  }

  fail Damage { page: top, flaw: :loops }
}

fn Tree.descend_to(edit self, key: [u8]) -> (List<Step>, PageId) {
  proved require if @is_intact { @is_search_tree() }
  claim if @is_intact { @matches_shape() }
  claim if succeeds and @is_intact {
    (steps, leaf) = result
    @shape.leads_to(steps, leaf)
      and @shape.has_leaf(leaf)
      and @shape.at(leaf).covers(key)
      and @shape.height() < max_levels
  }

  proof if @is_intact { shape.root_covers_all(@shape) }
  (path, id) = @descend(@pages.header.root, branch => branch.route(key))
  proof if @is_intact { shape.search_arrives(@shape, path, id, key) }
  (path, id)
}

pub fn Tree.get(edit self, key: [u8]) -> List<u8>? {
  // It finds each note that the tree has, and no other.
  claim if succeeds and @is_intact {
    match @shape.notes.get(key) {
      none => result is none
      some(:in_leaf(text)) => result == text
      some(:chain(first)) => any Pager.read(_, start, kind) returned text {
        start == first and kind == :text and result == text
      }
    }
  }

  @check_finished()
  (_, id) = @descend_to(key)
  proof if @is_intact { shape.leaf_holds(@shape, id) }
  entries = @leaf(id)
  read_text(@pages, entries[try node.find(entries, key)].text)
}

// Returns the first note after the one that it returned last, as its key and its text. If there's
// none, the following call begins a new round.
pub fn Tree.next(edit self) -> (Key, List<u8>)? {
  // The place moves to the first note that was ahead of it, and that's the one that's returned.
  claim if succeeds and @is_intact { @shape.comes_next(@place, old @place) }
  claim if succeeds {
    match result {
      none => @place is none
      some((key, text)) => @place == key
        and any Tree.get(_, asked) returned found { asked == key and found == text }
    }
  }

  // No note changes, and a place isn't moved past one that couldn't be read.
  claim identical(@shape, old @shape)
  claim if fails { @place == old @place }

  @check_finished()
  last = @read_place()
  key = @first_after(last) else {
    @known_place = :nothing
    @place = proof_only(none)
    return none
  }

  text = @get(key) else fail Damage { page: @pages.header.root, flaw: :out_of_order }
  @known_place = :key(key)
  @place = proof_only(key)
  (key, text)
}

fn Tree.read_place(edit self) -> Key? {
  proved require if @is_intact { @matches_shape() }
  claim if succeeds and @is_intact { result == @place }
  claim before Pager.read(_, first, _) {
    (old @known_place) is :unread(kept) and first == kept.leaf
  }

  match @known_place {
    :nothing => none
    :key(key) => key
    :unread(saved_place) => {
      leaf = read_node(@pages, saved_place.leaf)
      @is_intact = proof_only(@is_intact and @saved.has_node(saved_place.leaf, leaf))
      leaf.key_at(saved_place.index) else fail Damage { page: header_id, flaw: :stale_place }
    }
  }
}

fn Tree.first_after(edit self, last: Key?) -> Key? {
  proved require if @is_intact { @is_search_tree() }
  claim if @is_intact { @matches_shape() }
  claim if succeeds and @is_intact { @shape.comes_next(result, last) }

  (path, id) = @descend_to(last else [])
  proof if @is_intact {
    shape.leaf_holds(@shape, id)
    shape.root_covers_all(@shape)
  }

  if @leaf(id).get(node.count_up_to(@leaf(id), last)) is some(entry) { return entry.key }

  for level, step in reverse path {
    invariant if @is_intact {
      @shape.at(shape.node_on(path, id, level)).high == @shape.at(id).high
    }

    proof if @is_intact { shape.step_fits(@shape, @shape.root, path, id, level) }
    if step.index < @branch(step.branch).links.size {
      (_, right) = @leaves_beside(step.branch, step.index)
      proof if @is_intact {
        shape.node_in_order(@shape, step.branch)
        shape.leaf_holds(@shape, right)
      }

      first = @leaf(right).first() else fail Damage { page: right, flaw: :malformed }
      return first.key
    }
  }

  none
}

// Points the header at the place's note, wherever it now is. If that's been erased, the place moves
// to the nearest one before it, since that has the same note after it.
fn Tree.save_place(edit self) {
  claim if succeeds and @is_intact { @has_saved_place() }

  @check_finished()

  // A place that was never read is still at a note in its leaf.
  proof if @is_intact and @known_place is :unread(kept) and @place is not none {
    shape.node_in_order(@shape, kept.leaf)
    shape.leaf_holds(@shape, kept.leaf)
  }

  saved_place: SavedPlace? = match @known_place {
    :nothing => none
    :unread(unmoved) => unmoved
    :key(key) => @last_up_to(key)
  }

  @pages.set_place(saved_place)
}

fn Tree.last_up_to(edit self, key: Key) -> SavedPlace? {
  proved require if @is_intact { @is_search_tree() }
  claim if @is_intact { @matches_shape() }
  claim if succeeds and @is_intact { @shape.keeps_place(result, key) }

  (path, id) = @descend_to(key)
  proof if @is_intact {
    shape.leaf_holds(@shape, id)
    shape.root_covers_all(@shape)
  }

  count = node.count_up_to(@leaf(id), key)
  if count > 0 { return SavedPlace { leaf: id, index: u32(count - 1) } }

  for level, step in reverse path {
    invariant if @is_intact {
      @shape.at(shape.node_on(path, id, level)).low == @shape.at(id).low
    }

    proof if @is_intact { shape.step_fits(@shape, @shape.root, path, id, level) }
    if step.index > 0 {
      (left, _) = @leaves_beside(step.branch, step.index - 1)
      proof if @is_intact {
        shape.node_in_order(@shape, step.branch)
        shape.leaf_holds(@shape, left)
      }

      if @leaf(left).is_empty() { fail Damage { page: left, flaw: :malformed } }
      return SavedPlace { leaf: left, index: u32(@leaf(left).size - 1) }
    }
  }

  none
}

// Whether the pages of a note's text have been freed, if it had any.
spec fn has_freed_text(text: Stored?) -> Bool {
  if text is some(:chain(id)) { Pager.free(first: id) returned _ }
}

// Stores a note. If the key had one, its old text is erased.
pub fn Tree.put(edit self, key: [u8], text: [u8]) {
  // The key has this text, and no other note has changed.
  claim if succeeds and @is_intact {
    @shape.has_other_notes_of(old @shape, key)
      and @shape.notes.get(key) is some(now)
      and is_stored(now, text)
  }

  claim if succeeds and @is_intact { has_freed_text((old @shape).notes.get(key)) }

  @check_finished()
  @is_unfinished = true
  (path, id) = @descend_to(key)
  _ = @remove_entry(id, key)
  stored = store_text(edit @pages, text)
  spec added = stored
  @insert_entry(id, Entry { key, text: stored })
  @rebalance(path, id)

  // Rebalancing has moved notes between leaves, and changed none.
  prove if @is_intact { @shape.has_other_notes_of(old @shape, key) }

  // So the key still has the text that was just added.
  prove if @is_intact { @shape.notes.get(key) == added }
  @is_unfinished = false
}

// Returns false if there's no such note.
pub fn Tree.erase(edit self, key: [u8]) -> Bool {
  // The note is gone, the pages of its text are freed, and no other note has changed.
  claim if succeeds and @is_intact {
    result == (old @shape).notes.has(key)
      and not @shape.notes.has(key)
      and has_freed_text((old @shape).notes.get(key))
      and @shape.has_other_notes_of(old @shape, key)
  }

  @check_finished()
  @is_unfinished = true
  (path, id) = @descend_to(key)
  was_there = @remove_entry(id, key)
  if was_there {
    @rebalance(path, id)

    // This comes last, since rebalancing can move the signpost to another branch, or drop it.
    @replace_signpost_at(key)
  }

  @is_unfinished = false
  was_there
}

// The keys on either side of an erased one have become neighbors. If they're in different leaves,
// the signpost between them was made from the erased key. No other signpost can have been.
fn Tree.replace_signpost_at(edit self, erased: [u8]) {
  proved require @is_unfinished
  proved require if @is_intact {
    @is_search_tree()
      and @shape.is_filled_but(none)
      and @shape.erased == erased
      and not @shape.notes.has(erased)
  }

  claim if succeeds and @is_intact {
    @matches_shape() and @shape.is_sound() and identical(@shape.notes, (old @shape).notes)
  }

  (path, id) = @descend_to(erased)
  position = node.position_of(@leaf(id), erased)
  is_at_end = position == @leaf(id).size
  spec leaf = @shape.at(id)
  spec stale = leaf.edge_beside(erased)
  proof if @is_intact {
    shape.only_one_is_stale(@shape, id, erased)
    shape.leaf_holds(@shape, id)
    shape.root_covers_all(@shape)
    prove @shape.is_filled_at(id)
    prove if position == 0 { stale == leaf.low }
    prove if is_at_end { stale == leaf.high }
    prove position == 0 or is_at_end or stale.is_empty()
  }

  for level, step in reverse path {
    invariant if @is_intact {
      reached = @shape.at(shape.node_on(path, id, level))
      (position != 0 or reached.low == stale) and (not is_at_end or reached.high == stale)
    }

    proof if @is_intact { shape.step_fits(@shape, @shape.root, path, id, level) }
    if position == 0 and step.index > 0 {
      return @replace_signpost(path[..level], step.branch, step.index - 1)
    }

    if is_at_end and step.index < @branch(step.branch).links.size {
      return @replace_signpost(path[..level], step.branch, step.index)
    }
  }

  proof if @is_intact { shape.nothing_is_stale(@shape) }
  @shape = proof_only(Shape { ..@shape, erased: none })
}

// Works out the signpost after a child again, in the branch that `path` leads to.
fn Tree.replace_signpost(edit self, path: [Step], id: PageId, index: Int) {
  proved require @is_unfinished
  proved require if @is_intact {
    @is_search_tree()
      and @shape.is_filled_but(none)
      and @shape.leads_to(path, id)
      and @shape.height() < max_levels
      and 0 <= index < @shape.at(id).node.links().size
      and @shape.is_fresh_but(@shape.at(id).edge(index + 1))
  }

  claim if succeeds and @is_intact {
    @matches_shape() and @shape.is_sound() and identical(@shape.notes, (old @shape).notes)
  }

  (left_leaf, right_leaf) = @leaves_beside(id, index)
  left = @leaf(left_leaf).last() else fail Damage { page: left_leaf, flaw: :malformed }
  right = @leaf(right_leaf).first() else fail Damage { page: right_leaf, flaw: :malformed }
  sign = signpost.between(left.key, right.key) else fail Damage { page: id, flaw: :out_of_order }
  spec replacement = Replacement {
    branch: id,
    index,
    stale: @shape.at(id).edge(index + 1),
    sign,
    left_leaf,
    right_leaf,
  }

  @branch(id).links[index].signpost = sign
  @changed.add(id)
  @shape = proof_only(@shape.after_replacement(replacement, node_in(@loaded, id)))
  prove if @is_intact {
    replacement.suits(old @shape)
      and replacement.turns((old @shape).at(id).node, node_in(@loaded, id))
  }

  @rebalance(path, id)
}

// Returns the leaves on either side of the signpost after a child.
fn Tree.leaves_beside(edit self, id: PageId, index: Int) -> (PageId, PageId) {
  proved require if @is_intact {
    @is_search_tree() and 0 <= index < @shape.at(id).node.links().size
  }

  claim if @is_intact { @matches_shape() }
  claim if succeeds and @is_intact {
    sign = @shape.at(id).edge(index + 1)
    @shape.has_leaf(result.0)
      and @shape.at(result.0).high == sign
      and @shape.has_leaf(result.1)
      and @shape.at(result.1).low == sign
  }

  proof if @is_intact { shape.children_beside(@shape, id, index) }
  (_left_path, left) = @descend(@branch(id).child(index), branch => branch.links.size)
  proof if @is_intact {
    shape.outer_path(@shape, @shape.at(id).node.child(index), _left_path, left)
  }

  (_right_path, right) = @descend(@branch(id).child(index + 1), _ => 0)
  proof if @is_intact {
    shape.outer_path(@shape, @shape.at(id).node.child(index + 1), _right_path, right)
  }

  (left, right)
}

spec fn node_in(loaded: Map<PageId, Node>, id: PageId) -> Node { loaded.get(id) else :leaf([]) }

// Removes a key from a leaf, and frees the pages of its text. Returns false if it isn't there.
fn Tree.remove_entry(edit self, id: PageId, key: [u8]) -> Bool {
  proved require @is_unfinished
  proved require if @is_intact {
    @is_search_tree()
      and @shape.has_leaf(id)
      and @shape.at(id).covers(key)
      and @shape.erased is none
  }

  claim if succeeds and @is_intact {
    @is_search_tree()
      and result == (old @shape).notes.has(key)
      and has_freed_text((old @shape).notes.get(key))
      and identical(
        @shape,
        if result { (old @shape).without_note(id, node_in(@loaded, id), key) } else { old @shape },
      )
  }

  claim before Pager.free(_, first, _) {
    if old @is_intact { (old @shape).notes.get(key) == Stored.chain(first) }
  }

  proof if @is_intact { shape.leaf_holds(@shape, id) }
  removed = node.remove(edit @leaf(id), key) else return false
  if removed.text is :chain(first) { @pages.free(first, :text) }
  @changed.add(id)
  @shape = proof_only(@shape.without_note(id, node_in(@loaded, id), key))
  proof if @is_intact { shape.edit_keeps_search_tree(old @shape, @shape, id, key) }
  true
}

fn Tree.insert_entry(edit self, id: PageId, take entry: Entry) {
  spec added = old entry
  proved require @is_unfinished
  proved require if @is_intact {
    @is_search_tree()
      and @shape.has_leaf(id)
      and @shape.at(id).covers(entry.key)
      and not @shape.notes.has(entry.key)
      and (@shape.erased is none or @shape.erased == entry.key)
  }

  claim if @is_intact {
    @is_search_tree() and identical(@shape, (old @shape).with_note(id, node_in(@loaded, id), added))
  }

  proof if @is_intact { shape.leaf_holds(@shape, id) }
  node.insert(edit @leaf(id), entry)
  @changed.add(id)
  @shape = proof_only(@shape.with_note(id, node_in(@loaded, id), added))
  proof if @is_intact {
    shape.edit_keeps_search_tree(old @shape, @shape, id, added.key)
  }
}

fn Tree.add_node(edit self, take contents: Node) -> PageId {
  proved require @is_unfinished

  id = @pages.add(:node, [])
  @chains = proof_only(@chains.with_key(id))
  @is_intact = proof_only(@is_intact and not @shape.has(id))
  @loaded[id] = contents
  @changed.add(id)
  id
}

fn Tree.remove_node(edit self, id: PageId) -> Node {
  proved require @is_unfinished
  claim if succeeds {
    Pager.free(first: id) returned _ and (old @loaded).get(id) == result
  }

  claim if succeeds {
    @pages.header.root == old @pages.header.root and every other: PageId {
      @loaded.get(other) == (if other == id { none } else { (old @loaded).get(other) })
        and @changed.has(other) == (other != id and (old @changed).has(other))
        and @chains.has(other) == (other != id and (old @chains).has(other))
    }
  }

  @pages.free(id, :node)
  @chains = proof_only(@chains.without(id))
  _ = @changed.swap_remove(id)
  @loaded.swap_remove(id) else panic("a node is loaded before it's removed")
}

// Brings each node on a path back to a proper size, starting with the one at its end.
fn Tree.rebalance(edit self, path: [Step], end: PageId) {
  proved require @is_unfinished
  proved require if @is_intact {
    @is_search_tree()
      and @shape.leads_to(path, end)
      and @shape.is_filled_but(end)
      and @shape.height() < max_levels
  }

  claim if succeeds and @is_intact {
    @is_search_tree() and @shape.is_filled_but(none) and @shape.has_notes_of(old @shape)
  }

  var id = end
  for level, step in reverse path {
    invariant if @is_intact {
      old @is_intact
        and @is_search_tree()
        and @shape.leads_to(path[..level], id)
        and @shape.is_filled_but(id)
        and @shape.has_notes_of(old @shape)
        and @shape.height() < max_levels
    }

    spec before = @shape
    proof if @is_intact {
      shape.step_fits(@shape, @shape.root, path[..level + 1], id, level)
    }

    if @node(id).should_split() {
      @split_child(step.branch, step.index)
    } else if @node(id).should_join() {
      @join_children(step.branch, max(step.index - 1, 0))
    } else {
      return
    }

    proof if @is_intact { shape.path_stays(before, @shape, path[..level], step.branch) }
    id = step.branch
  }

  @rebalance_root(id)
}

fn Tree.rebalance_root(edit self, id: PageId) {
  proved require @is_unfinished
  proved require if @is_intact {
    @is_search_tree()
      and id == @shape.root
      and @shape.is_filled_but(id)
      and @shape.height() < max_levels
  }

  claim if succeeds and @is_intact {
    @is_search_tree() and @shape.is_filled_but(none) and @shape.has_notes_of(old @shape)
  }

  if @node(id).should_split() {
    root = @add_node(:branch(Branch { first: id, links: [] }))
    @pages.set_root(root)
    proof if @is_intact {
      shape.root_covers_all(@shape)
      shape.node_in_order(@shape, id)
      shape.growing_keeps_search_tree(@shape, root, node_in(@loaded, root))
    }

    @shape = proof_only(
      if @is_intact { @shape.with_root_above(root, node_in(@loaded, root)) } else { @shape }
    )
    @split_child(root, 0)
  } else if @node(id) is :branch(branch) and branch.links.is_empty() {
    @pages.set_root(branch.first)
    _ = @remove_node(id)
    proof if @is_intact { shape.shrinking_keeps_search_tree(@shape) }
    @shape = proof_only(@shape.without_root())
  }

  proof if old @is_intact {
    shape.root_covers_all(old @shape)
    shape.node_in_order(old @shape, id)
  }
}

// Joins a child and the next. If that's too much for a page, they share it evenly instead.
fn Tree.join_children(edit self, parent: PageId, index: Int) {
  proved require @is_unfinished
  proved require if @is_intact { @is_search_tree() and @shape.can_join(parent, index) }
  claim if succeeds and @is_intact {
    @is_search_tree() and @shape.is_filled_but(parent) and @shape.is_same_above(old @shape, parent)
  }

  proof if @is_intact { shape.children_beside(@shape, parent, index) }
  id = @branch(parent).child(index)
  @load(id)
  @load(@branch(parent).child(index + 1))
  link = @branch(parent).links.remove(index)
  spec cut = Cut { parent, index, left: id, sign: link.signpost, right: link.child }
  right = @remove_node(link.child)
  @node(id).join(link.signpost, right) catch flaw { fail Damage { page: id, flaw } }
  @changed.extend([id, parent])
  @shape = proof_only(@shape.after_join(cut, node_in(@loaded, parent), node_in(@loaded, id)))
  proof if @is_intact { shape.join_keeps_search_tree(@shape, old @shape, cut) }
  prove if @is_intact { @matches_shape() }
  if @node(id).should_split() { @split_child(parent, index) }
}

fn Tree.split_child(edit self, parent: PageId, index: Int) {
  proved require @is_unfinished
  proved require if @is_intact {
    @is_search_tree() and @shape.at(parent).has_child(index) and @shape.is_filled_but(parent)
  }

  claim if succeeds and @is_intact {
    @is_search_tree() and @shape.is_filled_but(none) and @shape.is_same_above(old @shape, parent)
  }

  proof if @is_intact { shape.child_within(@shape, parent, index) }
  id = @branch(parent).child(index)
  (sign, right) = @node(id).split() catch flaw { fail Damage { page: id, flaw } }
  link = Link { signpost: sign, child: @add_node(right) }
  spec cut = Cut { parent, index, left: id, sign: link.signpost, right: link.child }
  @branch(parent).links.insert(index, link)
  @changed.extend([id, parent])
  @shape = proof_only(
    @shape.after_split(
      cut,
      node_in(@loaded, parent),
      node_in(@loaded, id),
      node_in(@loaded, cut.right),
    )
  )
  proof if @is_intact { shape.split_keeps_search_tree(old @shape, @shape, cut) }
}

// Visits the keys in order. It keeps only one path of the tree in memory.
pub fn Tree.each_key<E>(self, visit: fn([u8]) fails E) {
  @check_finished()
  var pending: List<(PageId, Int)> = [(@pages.header.root, 1)]
  while pending.pop() is some((id, level)) {
    if level > max_levels { fail Damage { page: id, flaw: :loops } }
    found = if @loaded.get(id) is some(contents) { copy contents } else { read_node(@pages, id) }
    match found {
      :leaf(entries) => for entry in entries { visit(entry.key) }
      :branch(branch) => for index in reverse 0..=branch.links.size {
        pending.push((branch.child(index), level + 1))
      }
    }
  }
}
