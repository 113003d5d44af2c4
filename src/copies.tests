// Uses stores whose pages are of different ages, as after a copy that was made while they changed.
import io
import random
import system { FakeDisk }
import ./helpers { format_1_record, journal_path, pages_path, plant, plant_page, record_of }
import ./journal
import ./mark
import ./page { Image, Page, PageId, offset_of, page_size }
import ./storage
import ./survey
import ./tree

with Fs, Disk, FileInfo, FileControl = FakeDisk.new()

// The page file before each of a store's changes and after the last, and each change's record.
data History { files: List<List<u8>>, records: List<List<u8>> = [] }

fn History.create(edit rng: random.Rng) -> History {
  tree.create("s")
  var history = History { files: [io.read(pages_path)] }
  for round in 0..4 {
    record = record_of(() => tree.change("s", (edit notes) => {
      notes.put("round", "{round}")
      for _ in 0..rng.below(12) {
        key = "key{rng.below(12)}"
        text = "{round}".repeat([900, 900, 5000][rng.below(3)])
        if rng.below(3) == 0 { _ = notes.erase(key) } else { notes.put(key, text) }
      }
    }))

    history.records.push(record)
    history.files.push(io.read(pages_path))
  }

  history
}

fn page_in(file: [u8], id: PageId) -> List<u8>? {
  copy try file.slice(offset_of(id), offset_of(id + 1))
}

fn undamaged_pages_past_end() -> List<Image> {
  file = io.read(pages_path)
  var found = List<Image>()
  for id in file.load_le32(page_size + 11)..u32(file.size / page_size) {
    found.push(Image.checked(id, page_in(file, id) else panic("it's in the file")) catch _ {
      continue
    })
  }

  found
}

fn try_put() -> Bool {
  tree.change("s", (edit notes) => notes.put("diary", "new".repeat(3000))) catch _ { return false }
  true
}

test "whatever the ages of its pages and its journal, no page past a store's end is harmed" (
  seed: u32,
) {
  var rng = random.new(seed)
  history = History.create(edit rng)
  for _ in 0..10 {
    // A copy reads the pages in order, so the later ones are newer.
    var age = rng.below(4)
    io.save(pages_path, history.files[age])
    for id in 2..u32(history.files[4].size / page_size) {
      if rng.below(3) == 0 { age = rng.between(age, 4) }
      if page_in(history.files[age], id) is some(bytes) {
        plant(edit Fs.files, offset_of(id), bytes)
      }
    }

    change = rng.below(4)
    whole = history.records[change]
    in_format_1 = format_1_record(journal.decode(whole) else panic("it's whole"))
    record = [[], whole, whole, whole[..5000], in_format_1][rng.below(5)]
    io.save(journal_path, record)
    is_marked = record == whole and rng.below(2) == 0
    if is_marked {
      plant(edit Fs.files, mark.start, mark.encode(journal.checksum_of(record)))
    }

    // Only the store's own interrupted change may replace one, if it's as that change found it.
    kept = undamaged_pages_past_end()
      .filter(image => not is_marked or page_in(history.files[change], image.id) != image.bytes)
    expect_put_to_spare(kept)
  }
}

fn expect_put_to_spare(kept: [Image]) {
  before = copy Fs.files
  _ = storage.open_even_if_stranded("s")
  for image in kept { expect page_in(io.read(pages_path), image.id) == image.bytes }

  // Finishing a change may have brought the header up to date.
  if undamaged_pages_past_end().is_empty() { return }
  for path in [pages_path, journal_path] { Fs.files[path] = before[path] }
  expect not try_put() and Fs.files == before
}

test "zeroed or garbled room doesn't stop a change, and doesn't hide a page beyond it" {
  tree.create("s")
  room = List.filled(each(1, page_size, 5 * page_size + 1), u8(each(0, 0xa5)))
  plant(edit Fs.files, offset_of(3), room)
  if each(true, false) {
    expect try_put()
  } else {
    id = u32(each(3, 4, 9))
    plant_page(edit Fs.files, id, Page { kind: each(page.Kind.all) })
    before = copy Fs.files
    expect not try_put() and Fs.files == before

    // Nor can code that goes round the tree.
    storage.open("s").commit([], 3, 3) catch _ {}
    expect io.read(pages_path) == before[pages_path]
  }
}

test "with an old header and a page past its end, a whole survey has every note" (seed: u32) {
  var rng = random.new(seed)
  history = History.create(edit rng)
  notes = survey.run(storage.open("s")).notes
  for file in history.files {
    plant(edit Fs.files, page_size, file[page_size..2 * page_size])
    found = survey.run(storage.open("s"))
    expect found.notes == notes or not found.is_whole or undamaged_pages_past_end().is_empty()
  }
}
