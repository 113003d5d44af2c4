// What the tests share. Their store is always in the folder s, on a fake disk.
import io
import xxh
import ./journal
import ./node { Node }
import ./page { Image, Page, PageId, offset_of }
import ./tree

pub const pages_path = "s/notes.pages"
pub const journal_path = "s/notes.journal"

// A fake disk's files, by their paths. Changing them directly doesn't count as a write.
pub type Files = Map<Text, List<u8>>

pub fn page_file() -> List<u8> { io.read(pages_path) }

pub fn has_on_disk(files: Files, text: [u8]) -> Bool {
  files.any((_, bytes) => bytes.contains(text))
}

// Puts bytes in the page file, which grows if it has to.
pub fn plant(edit files: Files, at: Size, bytes: [u8]) {
  files[pages_path].grow_to(at + bytes.size, 0)
  files[pages_path][at..at + bytes.size].copy_from(bytes)
}

pub fn plant_page(edit files: Files, id: PageId, contents: Page) {
  plant(edit files, offset_of(id), contents.image(id).bytes)
}

pub fn plant_node(edit files: Files, id: PageId, contents: Node) {
  plant_page(edit files, id, Page { kind: :node, body: contents.encode() })
}

// Flips one bit, so doing it again repairs the page.
pub fn damage_page(edit files: Files, id: PageId, at: Size = 10) {
  files[pages_path][offset_of(id) + at] ^= 1
}

// A record as the program wrote it before there were marks.
pub fn format_1_record(images: [Image]) -> List<u8> {
  entries = images.flat_map(image => concat([image.id.le_bytes(), image.bytes]))
  concat([entries, xxh.xxh64(entries).le_bytes()])
}

pub fn put_note(key: [u8], text: [u8]) { tree.change("s", (edit notes) => notes.put(key, text)) }

// Makes a change, and returns its record.
pub fn record_of<E>(work: fn() fails E) -> List<u8> {
  start = Disk.write_at.calls.size
  work()
  written = Disk.write_at.calls[start..].map(call => copy call.args.data)
  written.first_where(bytes => journal.decode(bytes) is not none) else panic("it wrote no record")
}
