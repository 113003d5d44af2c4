// The tree's nodes and their layout. Each key, signpost and inline text has its size before it.
//
//     leaf:    0 | for each entry: key | 0 and the text, or 1 and its chain's first page (4)
//     branch:  1 | child (4) | for each further child: signpost | child (4)
//
// A node normally fits one page. One with very long keys goes on in a chain, so keys have no limit.
//
// Page numbers are big-endian here. A low byte straight after a signpost could read as one more
// letter, and a search of the file would then seem to find an erased key.
import cursor
import leb128
import ./page { PageId, max_body_size }
import ./signpost

pub type Key = List<u8>
pub type Stored = in_leaf(List<u8>) | chain(PageId)
pub data Entry { key: Key, text: Stored }

// A child other than the first, and the signpost on its left.
pub data Link { signpost: Key, child: PageId }
pub data Branch { first: PageId, links: List<Link> }

pub type Node = leaf(List<Entry>) | branch(Branch)

// A branch on the way down to a leaf, and which of its children was taken.
pub data Step { branch: PageId, index: Int }

pub spec fn Node.entries(self) -> [Entry] {
  if self is :leaf(entries) { entries } else { [] }
}

pub spec fn Node.links(self) -> [Link] {
  if self is :branch(branch) { branch.links } else { [] }
}

pub spec fn Node.first(self) -> PageId {
  if self is :branch(branch) { branch.first } else { page.no_page }
}

pub spec fn Node.child(self, index: Int) -> PageId {
  if 0 < index <= @links().size { @links()[index - 1].child } else { @first() }
}

pub spec fn Node.is_empty(self) -> Bool { @entries().is_empty() and @links().is_empty() }

pub fn Branch.child(self, index: Int) -> PageId {
  if index == 0 { @first } else { @links[index - 1].child }
}

// Such a branch is only seen in the middle of a change.
pub spec fn Node.has_one_child(self) -> Bool { self is :branch(branch) and branch.links.is_empty() }

// Returns the index of the child that a key belongs under.
pub fn Branch.route(self, key: [u8]) -> Int {
  @links.partition_point(link => link.signpost[..] <= key)
}

pub spec fn is_in_order(entries: [Entry]) -> Bool {
  every later in 0..entries.size {
    every earlier in 0..later { entries[earlier].key[..] < entries[later].key[..] }
  }
}

// Returns where a key is in a leaf, or where it would go.
pub fn position_of(entries: [Entry], key: [u8]) -> Int {
  entries.partition_point(entry => entry.key[..] < key)
}

// Whether a key is at or before `last`. No key is, if there's no `last`.
pub fn is_up_to(key: [u8], last: Key?) -> Bool { last is some(limit) and key <= limit }

// Returns how many of a leaf's keys are at or before `last`.
pub fn count_up_to(entries: [Entry], last: Key?) -> Int {
  entries.partition_point(entry => is_up_to(entry.key, last))
}

pub fn Node.key_at(self, index: Int) -> Key? {
  :leaf(entries) = self else return none
  (try entries.get(index)).key
}

pub fn find(entries: [Entry], key: [u8]) -> Int? {
  claim if result is some(at) { 0 <= at < entries.size and entries[at].key == key }
  claim if result is none and is_in_order(entries) {
    every entry in entries { entry.key != key }
  }

  at = position_of(entries, key)
  if at < entries.size and entries[at].key == key { at } else { none }
}

// Adds an entry whose key isn't in the leaf.
pub fn insert(edit entries: List<Entry>, take entry: Entry) {
  claim is_permutation(entries, old entries + [old entry])
  claim if is_in_order(old entries) and (old entries).all(other => other.key != (old entry).key) {
    is_in_order(entries)
  }

  entries.insert(position_of(entries, entry.key), entry)
}

pub fn remove(edit entries: List<Entry>, key: [u8]) -> Entry? {
  // The key is gone, and no other entry is lost, changed or added.
  claim if is_in_order(old entries) {
    is_in_order(entries) and every entry in entries { entry.key != key }
  }

  claim if result is some(removed) {
    removed.key == key and is_permutation(entries + [removed], old entries)
  } else {
    entries == old entries
  }

  entries.remove(try find(entries, key))
}

// Cuts a leaf in two, and returns the signpost between the parts and the right part.
fn split_leaf(edit entries: List<Entry>) -> (Key, List<Entry>) {
  require entries.size >= 2

  // Each entry ends up in exactly one part, and neither part is empty.
  claim if succeeds {
    entries + result.1 == old entries and entries.size > 0 and result.1.size > 0
  }

  // The signpost is the one for the two keys at the cut, and guides a search for any of the keys.
  claim if succeeds {
    signpost.is_between(entries[entries.size - 1].key, result.0, result.1[0].key)
  }

  claim if is_in_order(old entries) {
    succeeds
      and (every entry in entries { entry.key[..] < result.0[..] })
      and every entry in result.1 { result.0[..] <= entry.key[..] }
  }

  at = middle(entries.map(entry => entry.size())).clamp(1, entries.size - 1)
  sign = signpost.between(entries[at - 1].key, entries[at].key) else fail page.Flaw.out_of_order
  (sign, entries.split_off(at))
}

// Like `split_leaf`. The signpost moves up out of the branch, so no copy of it stays behind.
fn Branch.split(edit self) -> (Key, Branch) {
  require @links.size >= 3

  claim @links + [Link { signpost: result.0, child: result.1.first }] + result.1.links == old @links
  claim @first == old @first and @links.size > 0 and result.1.links.size > 0

  at = middle(@links.map(link => link.size())).clamp(1, @links.size - 2)
  links = @links.split_off(at + 1)
  raised = @links.remove(at)
  (raised.signpost, Branch { first: raised.child, links })
}

// Returns how many of the first items fit in half of the total size.
fn middle(sizes: [Int]) -> Int {
  var room = sizes.sum() / 2
  for count, size in sizes {
    if size > room { return count }
    room -= size
  }

  sizes.size
}

pub fn Node.should_split(self) -> Bool {
  claim if result { not @is_empty() }

  can_split = match self {
    :leaf(entries) => entries.size >= 2
    :branch(branch) => branch.links.size >= 3
  }

  can_split and @size() > max_body_size
}

// Whether two nodes, and the signpost between them, have just what this one has.
pub spec fn Node.is_made_of(self, left: Node, sign: Key, right: Node) -> Bool {
  match self {
    :leaf(entries) =>
      left is :leaf(_) and right is :leaf(_) and entries == left.entries() + right.entries()
    :branch(branch) => left is :branch(_)
      and right is :branch(_)
      and branch.first == left.first()
      and branch.links
        == left.links() + [Link { signpost: sign, child: right.first() }] + right.links()
  }
}

// Whether neither part is empty, and two leaves have the signpost that their keys call for.
pub spec fn are_parts(left: Node, sign: Key, right: Node) -> Bool {
  not left.is_empty()
    and not right.is_empty()
    and if left is :leaf(entries) {
      right.entries().size > 0
        and signpost.is_between(entries[entries.size - 1].key, sign, right.entries()[0].key)
    }
}

pub fn Node.split(edit self) -> (Key, Node) {
  claim if succeeds {
    (old self).is_made_of(self, result.0, result.1) and are_parts(self, result.0, result.1)
  }

  match edit self {
    :leaf(entries) => {
      (sign, right) = split_leaf(edit entries)
      (sign, :leaf(right))
    }
    :branch(branch) => {
      (sign, right) = branch.split()
      (sign, :branch(right))
    }
  }
}

// This is true of an empty leaf and of a branch with one child, so neither stays below the root.
pub fn Node.should_join(self) -> Bool {
  claim if @is_empty() { result }

  @size() < max_body_size / 4
}

// Takes in the node on this one's right. `sign` is the signpost that was between them.
pub fn Node.join(edit self, take sign: Key, take right: Node) {
  claim if succeeds { @is_made_of(old self, old sign, old right) }

  match edit self {
    :leaf(entries) => {
      :leaf(more) = take right else fail page.Flaw.wrong_kind
      entries.append(more)
    }
    :branch(branch) => {
      :branch(more) = take right else fail page.Flaw.wrong_kind
      branch.links.push(Link { signpost: sign, child: more.first })
      branch.links.append(more.links)
    }
  }
}

// A size takes one byte for each seven bits.
fn size_with_prefix(bytes: [u8]) -> Int {
  bytes.size + max(Int(u64(bytes.size).bit_width()), 1).ceil_div(7)
}

fn Entry.size(self) -> Int {
  text_size = match @text {
    :in_leaf(text) => size_with_prefix(text)
    :chain(_) => 4
  }

  size_with_prefix(@key) + 1 + text_size
}

// How many of a leaf's entries lie wholly in its first `size` bytes.
pub fn count_within(entries: [Entry], size: Size) -> Int {
  var end = 1
  for count, entry in entries {
    end += entry.size()
    if end > size { return count }
  }

  entries.size
}

fn Link.size(self) -> Int { size_with_prefix(@signpost) + 4 }

fn Node.size(self) -> Int {
  match self {
    :leaf(entries) => 1 + entries.sum(entry => entry.size())
    :branch(branch) => 1 + 4 + branch.links.sum(link => link.size())
  }
}

spec fn sized(bytes: [u8]) -> [u8] { leb128.encoding(bytes.size) + bytes }

spec fn entry_bytes(entry: Entry) -> List<u8> {
  match entry.text {
    :in_leaf(text) => sized(entry.key) + [0] + sized(text)
    :chain(first) => sized(entry.key) + [1] + big_endian_bytes(first, 4)
  }
}

spec fn link_bytes(link: Link) -> List<u8> {
  sized(link.signpost) + big_endian_bytes(link.child, 4)
}

spec fn leaf_bytes(entries: [Entry]) -> [u8] { [0] + entries.flat_map(entry_bytes) }

spec fn branch_bytes(first: PageId, links: [Link]) -> [u8] {
  [1] + big_endian_bytes(first, 4) + links.flat_map(link_bytes)
}

// The layout at the top of this file. It has no room for anything but what the node now holds.
pub spec fn Node.bytes(self) -> [u8] {
  match self {
    :leaf(entries) => leaf_bytes(entries)
    :branch(branch) => branch_bytes(branch.first, branch.links)
  }
}

pub fn Node.encode(self) -> List<u8> {
  claim result == @bytes()

  var out = List<u8>()
  out.reserve(@size())
  match self {
    :leaf(entries) => {
      out.push(0)
      for entry in entries { put_entry(edit out, entry) }
    }
    :branch(branch) => {
      out.push(1)
      out.put_be32(branch.first)
      for done, link in branch.links {
        invariant out == branch_bytes(branch.first, branch.links[..done])

        cursor.put_length_prefixed(edit out, link.signpost)
        out.put_be32(link.child)
      }
    }
  }

  out
}

fn put_entry(edit out: List<u8>, entry: Entry) {
  claim out == old out + entry_bytes(entry)

  cursor.put_length_prefixed(edit out, entry.key)
  match entry.text {
    :in_leaf(text) => {
      out.push(0)
      cursor.put_length_prefixed(edit out, text)
    }
    :chain(first) => {
      out.push(1)
      out.put_be32(first)
    }
  }
}

// Returns none unless every byte is part of the node.
pub fn decode(bytes: [u8]) -> Node? {
  // A node reads back as it was written.
  claim every node: Node {
    if bytes == node.bytes() and not node.has_one_child() { result == node }
  }

  var input = cursor.new(bytes)
  read_node(edit input) catch cursor.Error(_) { none }
}

fn read_node(edit input: cursor.Cursor) -> Node? {
  match input.u8() {
    0 => :leaf(try read_entries(edit input))
    1 => :branch(Branch { first: input.be32(), links: read_links(edit input) })
    else => none
  }
}

fn read_entries(edit input: cursor.Cursor) -> List<Entry>? {
  claim every written: List<Entry> {
    if old input.rest == written.flat_map(entry_bytes) { succeeds and result == written }
  }

  var entries = List<Entry>()
  while not input.is_at_end() {
    invariant every written: List<Entry> {
      if old input.rest == written.flat_map(entry_bytes) {
        entries.is_prefix_of(written)
          and input.rest == written[entries.size..].flat_map(entry_bytes)
      }
    }

    entries.push(try read_entry(edit input))
  }

  entries
}

fn read_entry(edit input: cursor.Cursor) -> Entry? {
  claim every entry: Entry {
    if (old input.rest).starts_with(entry_bytes(entry)) {
      succeeds and result == entry and old input.rest == entry_bytes(entry) + input.rest
    }
  }

  key = read_sized(edit input)
  match input.u8() {
    0 => Entry { key, text: :in_leaf(read_sized(edit input)) }
    1 => Entry { key, text: :chain(input.be32()) }
    else => none
  }
}

// A branch has at least one link.
fn read_links(edit input: cursor.Cursor) -> List<Link> {
  claim every written: List<Link> {
    if written.size > 0 and old input.rest == written.flat_map(link_bytes) {
      succeeds and result == written
    }
  }

  var links = List<Link>()
  while links.is_empty() or not input.is_at_end() {
    invariant every written: List<Link> {
      if written.size > 0 and old input.rest == written.flat_map(link_bytes) {
        links.is_prefix_of(written) and input.rest == written[links.size..].flat_map(link_bytes)
      }
    }

    links.push(read_link(edit input))
  }

  links
}

fn read_link(edit input: cursor.Cursor) -> Link {
  claim every link: Link {
    if (old input.rest).starts_with(link_bytes(link)) {
      succeeds and result == link and old input.rest == link_bytes(link) + input.rest
    }
  }

  Link { signpost: read_sized(edit input), child: input.be32() }
}

fn read_sized(edit input: cursor.Cursor) -> List<u8> {
  claim every bytes: List<u8> {
    if (old input.rest).starts_with(sized(bytes)) {
      succeeds and result == bytes and old input.rest == sized(bytes) + input.rest
    }
  }

  input.length_prefixed()
}
