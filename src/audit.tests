// Each test plants what an ordinary tree would have left behind.
import system { FakeDisk }
import ./header_page { SavedPlace }
import ./helpers { pages_path, plant_node, plant_page }
import ./node { Branch, Link, Node }
import ./page { Page, offset_of, page_size }

with Fs, Disk, FileInfo, FileControl = FakeDisk.new()

// The sample's pages, after the label and the header.
const left_leaf: PageId = 2
const root: PageId = 3
const right_leaf: PageId = 4
const long_text: PageId = 5
const free_page: PageId = 6

fn create_sample() {
  tree.create("s")
  tree.change("s", (edit notes) => {
    for key in ["a", "bank", "dating/rose", "dating/tulip", "mail", "shop"] {
      notes.put(key, "x".repeat(700))
    }

    for key in ["will", "work"] { notes.put(key, "y".repeat(2000)) }
    expect notes.erase("work")
  })
}

fn plant_root(sign: Str, right: PageId) {
  plant_node(edit Fs.files, root, :branch(Branch {
    first: left_leaf,
    links: [Link { signpost: sign.bytes, child: right }],
  }))
}

fn plant_left_leaf(keys: [Str]) {
  plant_node(edit Fs.files, left_leaf, :leaf(keys.map(key => Entry {
    key: key.bytes,
    text: :in_leaf([]),
  })))
}

fn flaws() -> List<(PageId, Flaw)> { run("s").damage.map(damage => (damage.page, damage.flaw)) }

test "a clean store is counted" {
  create_sample()
  expect run("s") == Report { notes: 7, signposts: 1, pages: 7, free_pages: 1 }
}

test "a signpost from an erased key is found, though it still guides every search" {
  create_sample()
  plant_root(each("dating/secret", "dating/s", "dating/tu"), right_leaf)
  expect flaws() == [(root, :stale_signpost)]
}

fn plant_place(leaf: PageId, index: u32) {
  var pages = Pager(storage.open("s"))
  pages.set_place(SavedPlace { leaf, index })
  pages.commit()
}

test "a place that isn't at a live note is found" {
  create_sample()
  plant_place(left_leaf, 2)
  expect flaws() == []
  (leaf, index) = each((left_leaf, 3), (root, 0), (long_text, 0), (free_page, 0), (7, 0), (0, 0))
  plant_place(leaf, u32(index))
  expect flaws() == [(1, :stale_place)]
}

test "text in a free page is found" {
  create_sample()
  plant_page(edit Fs.files, free_page, Page { kind: :free, body: "secret".bytes })
  expect flaws() == [(free_page, :bytes_in_free_page)]
}

test "the text of a note that's no longer in its leaf is found" {
  create_sample()
  plant_node(edit Fs.files, right_leaf, :leaf([
    Entry { key: "dating/tulip".bytes, text: :in_leaf([]) },
  ]))
  expect flaws() == [(long_text, :unreachable)]
}

test "text in any page's gap is found" {
  create_sample()
  id = u32(each(1..7))
  Fs.files[pages_path][offset_of(id) + 4000] = 's'
  expect flaws().first() == (id, Flaw.bytes_in_gap)
}

test "zeros may follow the last page, but nothing else" {
  create_sample()
  zeros = each(0, 10, 40 * page_size)
  Fs.files[pages_path].grow_by(zeros, 0)
  expect flaws() == []
  Fs.files[pages_path].push('s')
  expect flaws() == [(7, :bytes_past_end)]
}

test "a stray file is found" {
  create_sample()
  Fs.files["s/notes.pages.bak"] = "secret".bytes
  expect run("s").stray_files == ["notes.pages.bak"] and not run("s").is_clean()
}

test "a tree of the wrong shape is found" {
  create_sample()
  plant_left_leaf(["bank", "bank", "dating/rose"])
  expect flaws() == [(left_leaf, :out_of_order)]
  plant_left_leaf([])
  expect flaws() == [(left_leaf, :malformed)]
  plant_root("dating/t", root)
  expect flaws().has((root, :used_twice))
}

test "text after a node's last entry is found" {
  create_sample()
  body = storage.open("s").read(left_leaf).body
  plant_page(edit Fs.files, left_leaf, Page { kind: :node, body: body + "secret".bytes })
  expect flaws() == [(left_leaf, :malformed)]
}

test "a spare byte in a node's sizes is found, though the node reads the same" {
  create_sample()
  body = storage.open("s").read(left_leaf).body
  padded: List<u8> = [0, 0x81, 0] + body[2..]
  expect node.decode(padded) == node.decode(body)
  plant_page(edit Fs.files, left_leaf, Page { kind: :node, body: padded })
  expect flaws() == [(left_leaf, :malformed)]
}

test "text after the label or the header is found, even under a good checksum" {
  create_sample()
  id = u32(each(0, 1))
  found = storage.open("s").read(id)
  plant_page(edit Fs.files, id, Page { ..found, body: found.body + "secret".bytes })
  expect flaws() == [(id, :malformed)]
}

test "leaves at different depths are found" {
  create_sample()
  var pages = Pager(storage.open("s"))
  leaf = pages.add(:node, Node.leaf([Entry { key: "z".bytes, text: :in_leaf([]) }]).encode())
  top = Node.branch(Branch { first: root, links: [Link { signpost: "z".bytes, child: leaf }] })
  pages.set_root(pages.add(:node, top.encode()))
  pages.commit()
  expect flaws() == [(leaf, :wrong_level)]
}

test "two notes that share a text's pages are found" {
  create_sample()
  plant_node(edit Fs.files, left_leaf, :leaf([
    Entry { key: "dating/rose".bytes, text: :chain(long_text) },
  ]))
  expect flaws() == [(long_text, :used_twice)]
}

test "a link past the store's last page is found" {
  create_sample()
  plant_root("dating/t", 7)
  expect flaws() == [(7, :missing), (right_leaf, :unreachable), (long_text, :unreachable)]
}

test "a change to any byte of the page file is found" (position: u16, flipped_bits: u8) {
  create_sample()
  Fs.files[pages_path][Int(position) % offset_of(7)] ^= flipped_bits
  is_clean = run("s").is_clean() catch storage.Refusal(_) { false }
  expect is_clean == (flipped_bits == 0)
}
