// The storage engine: a B+ tree of notes, whose keys and texts are any bytes.
//
// Each signpost is always `signpost.between` the two live keys beside it. That's stricter than a
// search needs, and it's why no branch remembers an erased key.
import ./node { Branch, Entry, Link, Node, Step, Stored }
import ./page { Damage, PageId }
import ./pager { Pager }
import ./shape { Shape }
import ./signpost
import ./storage { Refusal }

// A longer text gets pages of its own, so that it isn't rewritten whenever a neighbor changes.
const max_text_in_leaf = 1000

// Each branch has two children or more, so a deeper tree would need more pages than there can be.
pub const max_levels = 32

// It holds the store's lock until it's dropped.
pub type Tree {
  pages: Pager,
  loaded: Map<PageId, Node> = Map(),
  changed: Set<PageId> = Set(),
  // A put or an erasure has begun and not ended. It stays set if that fails.
  is_unfinished: Bool = false,
}

pub fn create(folder: Path) { pager.create(folder, Node.leaf([]).encode()) }

// Opens a store to read it.
pub fn open(folder: Path) -> Tree { Tree { pages: Pager(storage.open(folder)) } }

// Makes all of `work`'s changes or none. They're on the disk when this returns.
pub fn change<E>(folder: Path, work: fn(edit Tree) fails E) {
  var tree = open(folder)
  work(edit tree)
  tree.commit()
}

// A caller may catch a failure and carry on, but a tree that's half changed could lose other notes.
fn Tree.check_finished(self) {
  if @is_unfinished { fail Refusal.unfinished }
}

fn Tree.commit(take self) {
  claim before Pager.commit(_) { not @is_unfinished }

  @check_finished()
  for id, contents in take @loaded {
    if @changed.has(id) { @pages.rewrite(id, :node, contents.encode()) }
  }

  @pages.commit()
}

fn read_node(pages: Pager, id: PageId) -> Node {
  node.decode(pages.read(id, :node)) else fail Damage { page: id, flaw: :malformed }
}

fn read_text(pages: Pager, stored: Stored) -> List<u8> {
  match stored {
    :in_leaf(text) => text
    :chain(first) => pages.read(first, :text)
  }
}

fn Tree.load(edit self, id: PageId) {
  if not @loaded.has(id) { @loaded[id] = read_node(@pages, id) }
}

fn Tree.node(self, id: PageId) -> edit Node {
  @loaded.get(id) else panic("a node is loaded before it's used")
}

fn Tree.leaf(self, id: PageId) -> edit List<Entry> {
  :leaf(entries) = edit @node(id) else panic("a descent ends at a leaf")
  entries
}

fn Tree.branch(self, id: PageId) -> edit Branch {
  :branch(branch) = edit @node(id) else panic("each step of a descent is a branch")
  branch
}

// Goes down from `top` to a leaf, and returns the steps and the leaf.
fn Tree.descend(edit self, top: PageId, choose: fn(Branch) -> Int) -> (List<Step>, PageId) {
  var path = List<Step>(), id = top
  for _ in 0..max_levels {
    @load(id)
    :branch(branch) = @node(id) else return (path, id)
    index = choose(branch)
    path.push(Step { branch: id, index })
    id = branch.child(index)
  }

  fail Damage { page: top, flaw: :loops }
}

fn Tree.descend_to(edit self, key: [u8]) -> (List<Step>, PageId) {
  @descend(@pages.header.root, branch => branch.route(key))
}

pub fn Tree.get(edit self, key: [u8]) -> List<u8>? {
  @check_finished()
  (_, id) = @descend_to(key)
  entries = @leaf(id)
  read_text(@pages, entries[try node.find(entries, key)].text)
}

// Stores a note. If the key had one, its old text is erased.
pub fn Tree.put(edit self, key: [u8], text: [u8]) {
  @check_finished()
  @is_unfinished = true
  (path, id) = @descend_to(key)
  _ = @remove_entry(id, key)
  stored: Stored = if text.size <= max_text_in_leaf {
    :in_leaf(text)
  } else {
    :chain(@pages.add(:text, text))
  }

  node.insert(edit @leaf(id), Entry { key, text: stored })
  @changed.add(id)
  @rebalance(path, id)
  @is_unfinished = false
}

// Returns false if there's no such note.
pub fn Tree.erase(edit self, key: [u8]) -> Bool {
  @check_finished()
  @is_unfinished = true
  (path, id) = @descend_to(key)
  was_there = @remove_entry(id, key)
  if was_there {
    @rebalance(path, id)

    // This comes last, since rebalancing can move the signpost to another branch, or drop it.
    @replace_signpost_at(key)
  }

  @is_unfinished = false
  was_there
}

// The keys on either side of an erased one have become neighbors. If they're in different leaves,
// the signpost between them was made from the erased key. No other signpost can have been.
fn Tree.replace_signpost_at(edit self, erased: [u8]) {
  (path, id) = @descend_to(erased)
  place = node.place_of(@leaf(id), erased)
  is_at_end = place == @leaf(id).size
  for level, step in reverse path {
    if place == 0 and step.index > 0 {
      return @replace_signpost(path[..level], step.branch, step.index - 1)
    }

    if is_at_end and step.index < @branch(step.branch).links.size {
      return @replace_signpost(path[..level], step.branch, step.index)
    }
  }
}

// Works out the signpost after a child again, in the branch that `path` leads to.
fn Tree.replace_signpost(edit self, path: [Step], id: PageId, index: Int) {
  (_, left_leaf) = @descend(@branch(id).child(index), branch => branch.links.size)
  (_, right_leaf) = @descend(@branch(id).child(index + 1), _ => 0)
  left = @leaf(left_leaf).last() else fail Damage { page: left_leaf, flaw: :malformed }
  right = @leaf(right_leaf).first() else fail Damage { page: right_leaf, flaw: :malformed }
  sign = signpost.between(left.key, right.key) else fail Damage { page: id, flaw: :out_of_order }
  @branch(id).links[index].signpost = sign
  @changed.add(id)
  @rebalance(path, id)
}

// Removes a key from a leaf, and frees the pages of its text. Returns false if it isn't there.
fn Tree.remove_entry(edit self, id: PageId, key: [u8]) -> Bool {
  removed = node.remove(edit @leaf(id), key) else return false
  if removed.text is :chain(first) { @pages.free(first, :text) }
  @changed.add(id)
  true
}

fn Tree.add_node(edit self, take contents: Node) -> PageId {
  id = @pages.add(:node, [])
  @loaded[id] = contents
  @changed.add(id)
  id
}

fn Tree.remove_node(edit self, id: PageId) -> Node {
  @load(id)
  @pages.free(id, :node)
  _ = @changed.swap_remove(id)
  @loaded.swap_remove(id) else panic("the node has just been loaded")
}

// Brings each node on a path back to a proper size, starting with the one at its end.
fn Tree.rebalance(edit self, path: [Step], end: PageId) {
  var id = end
  for step in reverse path {
    if @node(id).should_split() {
      @split_child(step.branch, step.index)
    } else if @node(id).should_join() {
      @join_children(step.branch, max(step.index - 1, 0))
    } else {
      return
    }

    id = step.branch
  }

  if @node(id).should_split() {
    root = @add_node(:branch(Branch { first: id, links: [] }))
    @pages.set_root(root)
    @split_child(root, 0)
  } else if @node(id) is :branch(branch) and branch.links.is_empty() {
    @pages.set_root(branch.first)
    _ = @remove_node(id)
  }
}

// Joins a child and the next. If that's too much for a page, they share it evenly instead.
fn Tree.join_children(edit self, parent: PageId, index: Int) {
  id = @branch(parent).child(index)
  link = @branch(parent).links.remove(index)
  right = @remove_node(link.child)
  @load(id)
  @node(id).join(link.signpost, right) catch flaw { fail Damage { page: id, flaw } }
  @changed.extend([id, parent])
  if @node(id).should_split() { @split_child(parent, index) }
}

fn Tree.split_child(edit self, parent: PageId, index: Int) {
  id = @branch(parent).child(index)
  (sign, right) = @node(id).split() catch flaw { fail Damage { page: id, flaw } }
  link = Link { signpost: sign, child: @add_node(right) }
  @branch(parent).links.insert(index, link)
  @changed.extend([id, parent])
}

// Visits the keys in order. It keeps only one path of the tree in memory.
pub fn Tree.each_key<E>(self, visit: fn([u8]) fails E) {
  @check_finished()
  var pending: List<(PageId, Int)> = [(@pages.header.root, 1)]
  while pending.pop() is some((id, level)) {
    if level > max_levels { fail Damage { page: id, flaw: :loops } }
    found = if @loaded.get(id) is some(contents) { copy contents } else { read_node(@pages, id) }
    match found {
      :leaf(entries) => for entry in entries { visit(entry.key) }
      :branch(branch) => for index in reverse 0..=branch.links.size {
        pending.push((branch.child(index), level + 1))
      }
    }
  }
}
