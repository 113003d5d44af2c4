import io
import random
import system { FakeDisk }
import ./helpers { damage_page, journal_path, pages_path, plant, plant_node, plant_page, put_note }
import ./mark
import ./node { Branch, Link }
import ./page { offset_of, page_size }
import ./pager { Pager }
import ./tree

with Fs, Disk, FileInfo, FileControl = FakeDisk.new()

fn survey() -> Survey { run(storage.open_to_salvage("s")) }

fn strand() { plant(edit Fs.files, mark.start, mark.encode(7)) }

fn leaf_of(key: Str, text: Str) -> Node {
  :leaf([Entry { key: key.bytes, text: :in_leaf(text.bytes) }])
}

type Notes = Map<Key, List<u8>>

// Stores, replaces and erases notes in one change. Some keys and some texts need several pages.
fn change_at_random(edit rng: random.Rng, edit model: Notes) {
  tree.change(
    "s",
    (edit notes) => for _ in 0..rng.between(1, 30) {
      number = rng.below(30)
      key = concat(["{number}", "-".repeat([0, 0, 0, 900, 3600, 9000][number % 6])])
      if rng.below(4) == 0 {
        expect notes.erase(key) == (model.swap_remove(key) is not none)
      } else {
        text = "<{rng.between(100, 999)}>".repeat([0, 100, 200, 201, 2000][number % 5])
        notes.put(key, text)
        model[key] = text.bytes
      }
    },
  )
}

fn create_at_random(edit rng: random.Rng) -> Notes {
  tree.create("s")
  var model = Notes()
  for _ in 0..3 { change_at_random(edit rng, edit model) }
  model
}

data NotePages { key: Key, leaf: List<PageId>, text: List<PageId> }
data Layout { nodes: List<PageId> = [], notes: List<NotePages> = [] }

// Records which pages each note of a healthy store needs.
fn Layout.add(edit self, pages: Pager, id: PageId) {
  ids = pages.each_page(id, :node, (_, _) => {})
  @nodes.extend(ids)
  match node.decode(pages.read(id, :node)) else panic("the store is healthy") {
    :branch(branch) => for index in 0..=branch.links.size { @add(pages, branch.child(index)) }
    :leaf(entries) => for entry in entries {
      var note = NotePages { key: entry.key, leaf: ids, text: [] }
      if entry.text is :chain(first) {
        note.text = pages.each_page(first, :text, (_, _) => {})
      }

      @notes.push(note)
    }
  }
}

fn read_layout() -> Layout {
  pages = Pager(storage.open("s"))
  var layout = Layout {}
  layout.add(pages, pages.header.root)
  layout
}

test "a note is found just if its leaf and its text's pages are undamaged" (seed: u32) {
  var rng = random.new(seed)
  model = create_at_random(edit rng)
  (layout, count) = (read_layout(), storage.open("s").page_count())
  end = if rng.below(3) == 0 { u32(rng.between(1, count)) } else { count }
  var damaged = Set<PageId>()
  for _ in 0..rng.below(5) {
    damaged.add(u32(rng.below(if rng.below(3) == 0 { 3 } else { count })))
  }

  for id in end..count { damaged.add(id) }
  for id in damaged { damage_page(edit Fs.files, id) }
  Fs.files[pages_path].truncate(offset_of(end) + 100)
  if damaged.size == count {
    expect survey() fails storage.Refusal.not_a_store
    return
  }

  var notes = Map<Key, Finding>()
  for note in layout.notes {
    if note.leaf.any(id => damaged.has(id)) { continue }
    is_lost = note.text.any(id => damaged.has(id))
    notes[note.key] = if is_lost { :lost } else { :certain(model[note.key]) }
  }

  is_whole = not damaged.has(1) and not layout.nodes.any(id => damaged.has(id))
  before = copy Fs.files
  expect survey() == Survey { notes, is_whole }
  expect Fs.files == before
}

test "whichever pages of a change were written, a certain note has its old text or its new one" (
  seed: u32,
) {
  var rng = random.new(seed)
  earlier = create_at_random(edit rng)
  var old_file = io.read(pages_path), later = copy earlier
  change_at_random(edit rng, edit later)
  old_file.grow_to(io.read(pages_path).size, 0)
  for at in page_size..old_file.size by page_size {
    if rng.below(2) == 0 { plant(edit Fs.files, at, old_file[at..at + page_size]) }
  }

  strand()
  found = survey()
  expect not found.is_whole
  for key, finding in found.notes {
    if finding is :certain(text) {
      expect text.size <= 1000 and (earlier.get(key) == text or later.get(key) == text)
    }
  }
}

test "in a stranded store, a long text is doubtful, and so are different texts for one key" {
  tree.create("s")
  put_note("short", "s".repeat(1000))
  put_note("long", "l".repeat(1001))
  put_note("twice", "b")
  plant_node(edit Fs.files, 4, leaf_of("short", "s".repeat(1000)))
  (other, first) = each(("a", "a"), ("c", "b"), ("", ""))
  plant_node(edit Fs.files, 5, leaf_of("twice", other))
  strand()
  notes = survey().notes
  expect notes.size == 3 and notes["short".bytes] == :certain("s".repeat(1000).bytes)
  expect notes["long".bytes] == :doubtful("l".repeat(1001).bytes)
  expect notes["twice".bytes] == :doubtful(first.bytes)
}

test "a short text that's half replaced, in a leaf of two pages, is doubtful" {
  tree.create("s")
  key = "k".repeat(3600)
  put_note(key, "o".repeat(900))
  old_file = io.read(pages_path)
  put_note(key, "n".repeat(900))
  plant(edit Fs.files, offset_of(3), old_file[offset_of(3)..])
  strand()
  expect survey().notes[key.bytes] is :doubtful(text) and text.contains("no")
}

test "the end of a long leaf isn't taken for a leaf, if the page before it is undamaged" {
  tree.create("s")
  key = "k".repeat(max_body_size - 5)
  put_note(key, leaf_of("forged", "text").encode())
  expect read_node(storage.open("s"), 3) == leaf_of("forged", "text")
  if each(true, false) { strand() } else { damage_page(edit Fs.files, 1) }
  expect survey().notes.keys() == [key.bytes]

  // This is the limit that README.md gives.
  damage_page(edit Fs.files, 2)
  expect survey().notes.keys() == ["forged".bytes]
}

test "zeros at the end of a long leaf aren't taken for notes" {
  tree.create("s")
  put_note("k".repeat(max_body_size - 5), List.filled(each(99..102), u8(0)))
  damage_page(edit Fs.files, 2)
  expect survey().notes.is_empty()
}

test "an old leaf doesn't count where a page is known to be text, free or past the end" {
  tree.create("s")
  put_note("kept", "k".repeat(5000))
  put_note("gone", "g".repeat(5000))
  tree.change("s", (edit notes) => { expect notes.erase("gone") })
  var pages = Pager(storage.open("s"))
  pages.set_root(if each(true, false) { 2 } else { 99 })
  pages.commit()
  plant_node(edit Fs.files, u32(each(3..=7)), leaf_of("gone", "secret"))
  expect survey().notes.keys() == ["kept".bytes]
}

test "a branch or a text that loops can't be read" {
  tree.create("s")
  plant_node(edit Fs.files, 2, :branch(Branch {
    first: 2,
    links: [Link { signpost: "a".bytes, child: 3 }],
  }))

  plant_node(edit Fs.files, 3, :leaf([Entry { key: "a".bytes, text: :chain(4) }]))
  plant_page(edit Fs.files, 4, Page { kind: :text, next: 4 })
  expect not survey().is_whole and survey().notes.values() == [Finding.lost]
}

test "a store whose label is lost is stranded if anything still shows a change" {
  tree.create("s")
  plant(edit Fs.files, 0, "x".repeat(page_size))
  expect not storage.open_to_salvage("s").is_stranded
  match each(0..3) {
    0 => strand()
    1 => plant(
      edit Fs.files,
      mark.start - 256,
      List.filled_by(512, at => u8(if at == 260 { 1 } else { 0 })),
    )
    else => io.save(journal_path, "part of a record")
  }

  before = copy Fs.files
  expect storage.open_to_salvage("s").is_stranded
  expect Fs.files == before
}
