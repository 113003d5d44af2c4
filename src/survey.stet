// Finds every note that can still be read, whatever else in a store is damaged or cut off.
import ./header_page { Header, header_id }
import ./node { Entry, Key, Node, Stored }
import ./page { Damage, Kind, Page, PageId, max_body_size, no_page }
import ./pager
import ./storage { Storage }

pub type Finding = lost | certain(List<u8>) | doubtful(List<u8>)

pub spec fn Finding.text(self) -> List<u8>? {
  if self is :certain(text) | :doubtful(text) { text } else { none }
}

pub data Survey {
  notes: Map<Key, Finding>,
  // The header, the branches and the leaves were all read, and the store isn't stranded.
  is_whole: Bool,
}

pub fn run(files: Storage) -> Survey {
  claim never uses files except [files.read]
  claim if succeeds and files.is_stranded { not result.is_whole }

  // A stranded store's header and branches may be from before its change or from after it.
  var header = if files.is_stranded { none } else { read_header(files) }
  if header is some(found) and has_outgrown(files, found) { header = none }
  var leaves = Set<PageId>()
  is_whole = header is some(found) and walk_tree(files, found.root, edit leaves)
  if not is_whole { leaves.extend(scan_for_leaves(files, header)) }

  var notes = Map<Key, Finding>()
  for id in leaves {
    some(:leaf(entries)) = read_node(files, id) else fail Damage { page: id, flaw: :malformed }
    on_first_page = node.count_within(entries, max_body_size)
    for index, entry in entries {
      edit known = notes.get_or_insert(entry.key, :lost)
      known = merge(known, read_text(files, entry.text, index < on_first_page))
    }
  }

  Survey { notes, is_whole }
}

// Whether this header is out of date, and its root has since become part of a larger tree.
fn has_outgrown(files: Storage, header: Header) -> Bool {
  if not files.has_page_from(header.page_count) { return false }
  for id in header_id + 1..files.page_count() {
    some(:branch(branch)) = read_node(files, id) else continue
    if branch.first == header.root or branch.links.any(link => link.child == header.root) {
      return true
    }
  }

  false
}

// In a stranded store, bytes that come from several pages may be part old and part new.
fn read_text(files: Storage, stored: Stored, is_on_first_page: Bool) -> Finding {
  claim if succeeds and files.is_stranded and result is :certain(text) {
    is_on_first_page and stored == :in_leaf(text)
  }

  match stored {
    :in_leaf(text) => if files.is_stranded and not is_on_first_page {
      :doubtful(text)
    } else {
      :certain(text)
    }
    :chain(first) => {
      text = read_chain(files, first, :text) else return :lost
      if files.is_stranded { :doubtful(text) } else { :certain(text) }
    }
  }
}

// What's known of a key that's been found twice.
fn merge(first: Finding, second: Finding) -> Finding {
  // Its text is one that was found, and sorts first. It's only certain if nothing casts doubt on
  // it.
  claim result.text() == first.text() or result.text() == second.text()
  claim every given in [first, second] {
    if given.text() is some(text) { result.text() is some(kept) and kept <= text }
  }

  claim if result is :certain(_) {
    every given in [first, second] { given == :lost or given == result }
  }

  match (first, second) {
    (:lost, _) => second
    (_, :lost) => first
    (:certain(one), :certain(other)) if one == other => first
    (:certain(one) | :doubtful(one), :certain(other) | :doubtful(other)) =>
      :doubtful(if other < one { other } else { one })
  }
}

// Adds the leaves that the root leads to. Returns false if any node can't be read.
fn walk_tree(files: Storage, root: PageId, edit leaves: Set<PageId>) -> Bool {
  var pending: List<PageId> = [root], seen = Set<PageId>(), is_whole = true
  while pending.pop() is some(id) {
    found = if seen.has(id) { none } else { read_node(files, id) }
    seen.add(id)
    match found {
      none => is_whole = false
      some(:leaf(_)) => leaves.add(id)
      some(:branch(branch)) => for index in 0..=branch.links.size {
        pending.push(branch.child(index))
      }
    }
  }

  is_whole
}

// Returns each page that reads as a whole leaf, unless another shows that it's something else.
//
// The rest of a long node can read as a leaf by chance, and so can an old page that should have
// been written over. In a stranded store only the first is ruled out, since a page that's linked to
// as free or as text may be a leaf on the other side of the change.
fn scan_for_leaves(files: Storage, header: Header?) -> List<PageId> {
  var leaves = List<PageId>(), others = Set<PageId>()
  for id in header_id + 1..files.page_count() {
    found = read_page(files, id) else continue
    if found.kind == :node or not files.is_stranded { others.add(found.next) }
    if found.kind != :node or others.has(id) { continue }

    some(:leaf(entries)) = read_node(files, id) else continue
    if not are_keys_rising(entries) { continue }

    leaves.push(id)
    for entry in entries {
      if entry.text is :chain(first) and not files.is_stranded { others.add(first) }
    }
  }

  if header is some(found) {
    leaves.retain(id => id != found.first_free and id < found.page_count)
  }

  leaves.filter(id => not others.has(id))
}

// Without this, a run of zeros at the end of a long node would read as many empty notes.
fn are_keys_rising(entries: [Entry]) -> Bool {
  for at in 1..entries.size {
    if entries[at - 1].key >= entries[at].key { return false }
  }

  true
}

// These return none if there's damage. A read that fails isn't damage, since it may work next time.
fn read_header(files: Storage) -> Header? {
  pager.read_header(files) catch Damage(_) { none }
}

fn read_page(files: Storage, id: PageId) -> Page? {
  files.read(id) catch Damage(_) { none }
}

fn read_node(files: Storage, id: PageId) -> Node? { node.decode(try read_chain(files, id, :node)) }

// A Pager can't do this without a header, or in a file that's been cut short.
fn read_chain(files: Storage, first: PageId, kind: Kind) -> List<u8>? {
  var id = first, bytes = List<u8>(), seen = Set<PageId>()
  while not seen.has(id) {
    found = try read_page(files, id)
    if found.kind != kind { return none }
    bytes.extend(found.body)
    if found.next == no_page { return bytes }
    seen.add(id)
    id = found.next
  }

  none
}
