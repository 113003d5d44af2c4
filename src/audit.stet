// Accounts for every byte in a store's folder. Each has to be part of a live note, part of the
// structure that those notes call for, or a zero. So the audit needn't know what was erased, and
// the store keeps no list of that.
import ./header_page { header_id }
import ./node { Entry, Key }
import ./page { Damage, Flaw, Kind, PageId, no_page }
import ./pager { Pager }
import ./search { Search, Sighting }
import ./storage
import ./tree

pub data Report {
  notes: Size = 0,
  signposts: Size = 0,
  pages: Size = 0,
  free_pages: Size = 0,
  is_stranded: Bool = false,
  damage: List<Damage> = [],
  stray_files: List<Text> = [],
  sightings: List<Sighting> = [],
}

pub fn Report.is_clean(self) -> Bool {
  not @is_stranded and @damage.is_empty() and @stray_files.is_empty() and @sightings.is_empty()
}

// Goes through the tree from its first key to its last.
type Walk {
  pages: Pager,
  report: Report,
  search: Search,
  is_seen: List<Bool>,
  leaf_level: Int? = none,
  last_key: Key? = none,
  // The signpost that's been passed since the last key, and its branch.
  signpost: (Key, PageId)? = none,
  has_passed_place: Bool = false,
}

// It also looks for each of `phrases`, in the raw files and in the live notes.
pub fn run(store_path: Path, phrases: [List<u8>] = []) -> Report {
  phrase_search = Search(phrases)
  examine(storage.open_even_if_stranded(store_path), phrase_search)
}

// Unlike `run`, this doesn't finish a change or clear a journal.
pub fn is_healthy_and_empty(store_path: Path) -> Bool {
  files = storage.open_if_at_rest(store_path) catch storage.Refusal(:not_a_store) { none }
  report = examine(files else return false, Search([]))
  report.is_clean() and report.notes == 0
}

fn examine(take files: storage.Storage, take phrase_search: Search) -> Report {
  var report = Report {
    is_stranded: files.is_stranded,
    stray_files: files.folder.list_names()
      .filter(name => name != storage.pages_name and name != storage.journal_name),
  }

  for entry in files.folder.walk(enter: _ => true) {
    if entry.stat.kind == :file { phrase_search.scan_file(entry.name, files.folder) }
  }

  if not files.has_intact_label() { report.damage.push(Damage { page: 0, flaw: :malformed }) }
  pages = Pager(files) catch Damage(damage) {
    report.damage.push(damage)
    return Report { ..report, sightings: phrase_search.sightings }
  }

  report.pages = pages.header.page_count
  var walk = Walk {
    is_seen: List.filled(report.pages, false),
    pages,
    report,
    search: phrase_search,
  }

  walk.check_node(walk.pages.header.root, 1)
  walk.check_place()
  walk.check_free_pages()
  walk.check_other_pages()
  Report { ..walk.report, sightings: walk.search.sightings }
}

fn Walk.flag(edit self, id: PageId, flaw: Flaw) { @report.damage.push(Damage { page: id, flaw }) }

// Returns a chain's bytes, or none if it's damaged.
fn Walk.check_chain(edit self, first: PageId, kind: Kind) -> List<u8>? {
  var bytes = List<u8>()
  _ = @pages.each_page(first, kind, (id, body) => {
    if replace(edit @is_seen[id], true) { fail Damage { page: id, flaw: :used_twice } }
    if kind == :free {
      @report.free_pages += 1
      if not body.is_empty() {
        @report.damage.push(Damage { page: id, flaw: :bytes_in_free_page })
      }
    }

    bytes.extend(body)
  }) catch Damage(damage) {
    if damage.page < @is_seen.size { @is_seen[damage.page] = true }
    @report.damage.push(damage)
    return none
  }

  bytes
}

fn Walk.read_node(edit self, id: PageId) -> node.Node? {
  bytes = try @check_chain(id, :node)

  // A size can be padded and still be read, so this asks for just the bytes that the node needs.
  if node.decode(bytes) is some(found) and found.encode() == bytes { return found }
  @flag(id, :malformed)
  none
}

fn Walk.check_node(edit self, id: PageId, level: Int) {
  if level > tree.max_levels { return @flag(id, :wrong_level) }
  found = @read_node(id) else {
    // Without this node's keys, the signposts on either side of it can't be judged.
    @last_key = none
    @signpost = none
    return
  }

  match found {
    :leaf(entries) => {
      if entries.is_empty() and level > 1 { @flag(id, :malformed) }
      if @leaf_level is none { @leaf_level = level }
      if @leaf_level != level { @flag(id, :wrong_level) }
      for entry in entries { @check_entry(id, entry) }
      if @pages.header.place is some(kept) and kept.leaf == id and kept.index < entries.size {
        @has_passed_place = true
      }
    }
    :branch(branch) => {
      @check_node(branch.first, level + 1)
      for link in branch.links {
        @report.signposts += 1
        @signpost = (link.signpost, id)
        @check_node(link.child, level + 1)
      }
    }
  }
}

fn Walk.check_entry(edit self, leaf: PageId, entry: Entry) {
  @report.notes += 1
  passed = @signpost.take()
  if replace(edit @last_key, entry.key) is some(left) {
    if left >= entry.key {
      @flag(leaf, :out_of_order)
    } else if passed is some((sign, branch)) and not is_signpost_between(left, sign, entry.key) {
      @flag(branch, :stale_signpost)
    }
  }

  match entry.text {
    :in_leaf(text) => @search.scan_note(entry.key, text)
    :chain(first) => if @check_chain(first, :text) is some(text) {
      @search.scan_note(entry.key, text)
    }
  }
}

// This doesn't call `signpost.between`, so that a mistake there would show here.
fn is_signpost_between(left: [u8], sign: [u8], right: [u8]) -> Bool {
  left < sign and right.starts_with(sign) and left.starts_with(sign[..sign.size - 1])
}

fn Walk.check_place(edit self) {
  if @pages.header.place is not none and not @has_passed_place { @flag(header_id, :stale_place) }
}

fn Walk.check_free_pages(edit self) {
  first = @pages.header.first_free
  if first != no_page { _ = @check_chain(first, :free) }
}

fn Walk.check_other_pages(edit self) {
  end = @pages.header.page_count
  for id in header_id + 1..end {
    if not @is_seen[id] { @flag(id, :unreachable) }
  }

  if not @pages.files.has_only_zeros_from(end) { @flag(end, :bytes_past_end) }
}
