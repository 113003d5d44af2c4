import system { FakeDisk }
import ./helpers { has_on_disk, pages_path, plant_page }
import ./tree

with Fs, Disk, FileInfo, FileControl = FakeDisk.new()

fn open_sample() -> Pager { Pager(storage.open("s")) }

fn new_sample() -> Pager {
  tree.create("s")
  open_sample()
}

test "a chain of any length reads back" {
  size = each(0, 1, max_body_size, max_body_size + 1, 3 * max_body_size)
  bytes = List.filled_by(size, at => u8(at % 251))
  var pager = new_sample()
  first = pager.add(:text, bytes)
  expect pager.read(first, :text) == bytes
  pager.commit()
  expect open_sample().read(first, :text) == bytes
  expect open_sample().read(first, :node) fails Damage { flaw: :wrong_kind, .. }
}

test "freed pages are blanked, and used again" {
  var pager = new_sample()
  first = pager.add(:text, "secret".repeat(2000))
  pager.commit()
  expect has_on_disk(Fs.files, "secret")

  pager = open_sample()
  pager.free(first, :text)
  pager.commit()
  expect not has_on_disk(Fs.files, "secret")

  pager = open_sample()
  page_count = pager.header.page_count
  expect pager.add(:text, "others".repeat(2000)) == first
  expect pager.header.page_count == page_count and pager.header.first_free == no_page
}

test "a chain that shrinks keeps none of its old bytes" {
  var pager = new_sample()
  first = pager.add(:text, "secret".repeat(2000))
  pager.commit()
  pager = open_sample()
  pager.rewrite(first, :text, "short")
  pager.commit()
  expect open_sample().read(first, :text) == "short".bytes
  expect not has_on_disk(Fs.files, "secret")
}

test "a chain that loops is damage" {
  var pager = new_sample()
  first = pager.add(:text, "")
  pager.changed[first] = Page { kind: :text, next: first }
  expect pager.read(first, :text) fails Damage { flaw: :loops, .. }
}

test "a free list that loops never gives one page out twice" {
  var pager = new_sample()
  first = pager.add(:text, "")
  pager.free(first, :text)
  pager.changed[first] = Page { kind: :free, next: first }
  expect pager.add(:text, "one") == first
  expect pager.add(:text, "two") fails Damage { flaw: :wrong_kind, .. }
}

test "a page file that's been cut short is damage" {
  tree.create("s")
  Fs.files[pages_path].truncate(offset_of(3) - 1)
  expect open_sample() fails Damage { page: 2, flaw: :missing }
}

test "a new root is saved, even if no other page changes" {
  var pager = new_sample()
  root = pager.add(:node, "")
  pager.commit()
  pager = open_sample()
  pager.set_root(root)
  pager.commit()
  expect open_sample().header.root == root
}

test "a header that leaves no room for itself is damage" {
  tree.create("s")
  header = Header { root: 2, page_count: each(0, 1), first_free: no_page }
  plant_page(edit Fs.files, 1, header.page())
  expect open_sample() fails Damage { page: 1, flaw: :malformed }
}

test "a place is saved, and leaves nothing once it's removed" (saved_place: SavedPlace) {
  var pager = new_sample()
  before = copy Fs.files
  pager.set_place(saved_place)
  pager.commit()
  pager = open_sample()
  expect pager.header.place == saved_place
  pager.set_place(none)
  pager.commit()
  expect Fs.files == before
}
