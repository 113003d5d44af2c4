// Finds, locks and reads a store's files. Nothing here changes a byte of them.
part of storage

const zero_page_checksum = xxh.xxh64(List.filled(page_size, u8(0)))

// A path may lead to another store each time that it's followed. So it's followed once, here, and
// both files are opened through the result, which stays the same folder wherever that's moved.
pub fn open_folder(store_path: Path) -> io.Folder {
  io.Folder.open_to_edit(store_path) catch io.Error { reason: :missing, .. } {
    fail Refusal.not_a_store
  }
}

fn lock_pages(folder: io.Folder, wait: Duration = forever, should_create: Bool = false) -> io.File {
  pages = open_own_file(folder, pages_name, should_create) catch io.Error { reason: :missing, .. } {
    fail Refusal.not_a_store
  }

  pages.lock(wait)
  pages
}

fn open_journal(folder: io.Folder, should_create: Bool) -> io.File? {
  open_own_file(folder, journal_name, should_create) catch io.Error(cause) {
    if cause.reason is :missing and not should_create { return none }
    fail cause
  }
}

// Through a link, clearing the journal could wipe some other file, and one store could finish
// another's change. A Folder follows no symbolic link.
fn open_own_file(folder: io.Folder, name: Str, should_create: Bool) -> io.File {
  file = folder.open_to_write(name, should_create)
  if file_details.metadata_of(file).links > 1 { fail Refusal.hard_linked }
  file
}

fn read_journal(folder: io.Folder) -> List<u8> {
  (open_journal(folder, should_create: false) else return []).read_all()
}

fn read_page(pages: io.File, id: PageId) -> Page {
  bytes = pages.read_exact(offset_of(id), page_size) else fail Damage { page: id, flaw: :missing }
  Image.checked(id, bytes).page()
}

// This leaves out any that no page number could reach.
fn whole_page_count(pages: io.File) -> PageId {
  u32(min(pages.size() / page_size, Int(u32.max_value())))
}

// A page past the end counts as the zeros that will reserve it.
fn checksum_at(pages: io.File, id: PageId) -> u64 {
  xxh.xxh64(pages.read_exact(offset_of(id), page_size) else return zero_page_checksum)
}

fn is_undamaged(pages: io.File, id: PageId) -> Bool {
  _ = read_page(pages, id) catch Damage(_) { return false }
  true
}

fn first_undamaged_page(pages: io.File, start: PageId) -> PageId? {
  claim if succeeds and result is none { has_only_room_from(pages.name, start) }

  for id in start..whole_page_count(pages) {
    invariant every seen in start..id {
      any read_page(tried, number) failed Damage(_) { tried.name == pages.name and number == seen }
    }

    if is_undamaged(pages, id) { return id }
  }

  none
}

// A page's checksum depends on its number, so one is enough to show that this is a page file.
fn has_undamaged_page(pages: io.File) -> Bool {
  is_label_intact(pages) or first_undamaged_page(pages, 1) is not none
}

// This leaves out the mark, which only a stranded store still has once it's open.
fn is_label_intact(pages: io.File) -> Bool {
  var bytes = pages.read_exact(0, page_size) else return false
  bytes[mark.start..mark.start + mark.size].fill(0)
  bytes == label_bytes
}

fn has_mark(pages: io.File) -> Bool {
  mark.find(pages.read_exact(0, page_size) else return true) != :absent
}

fn saved_end(pages: io.File) -> PageId? {
  end_in(try pages.read_exact(offset_of(header_id), page_size))
}

// The number of pages that a header gives, unless it's damaged.
fn end_in(header: [u8]) -> PageId? {
  parse_header(Image.checked(header_id, header).page()).page_count catch _ { none }
}

fn has_only_zeros_from(pages: io.File, id: PageId) -> Bool {
  var has_other = false
  pages.read_with(at: offset_of(id), chunk => if chunk.any(byte => byte != 0) { has_other = true })
  not has_other
}
