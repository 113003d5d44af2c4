// The ways to open a store.
part of storage

// Waits for its turn, and then finishes any change that was interrupted.
pub fn open(path: Path) -> Storage {
  claim if succeeds { not result.is_stranded and Writer.recover returned _ }
  claim keeps_to_one_folder()

  open_in(open_folder(path), is_for_change: false)
}

// For a change, it also refuses a store whose header is out of date.
pub fn open_in(take folder: io.Folder, is_for_change: Bool) -> Storage {
  claim if succeeds { not result.is_stranded and Writer.recover returned _ }

  storage = lock_and_recover(folder, :label, is_for_change)
  if storage.is_stranded { fail Stranded {} }
  storage
}

// What has to be left of a page file for it to be taken as a store's.
pub type KnownBy = label | any_page

// This is for an audit or a salvage. A stranded store's pages may not fit together.
pub fn open_even_if_stranded(path: Path, known_by: KnownBy = :label) -> Storage {
  claim if succeeds and known_by == :label { result.is_stranded or Writer.recover returned _ }
  claim if succeeds { result.journal is none or Writer.recover returned _ }
  claim keeps_to_one_folder()

  lock_and_recover(open_folder(path), known_by, is_for_change: false)
}

fn lock_and_recover(take folder: io.Folder, known_by: KnownBy, is_for_change: Bool) -> Storage {
  claim if succeeds and known_by == :label { result.is_stranded or Writer.recover returned _ }
  claim if succeeds { result.journal is none or Writer.recover returned _ }
  claim before Writer.recover(opened, _) { has_locked(opened.pages.name) }
  claim before Writer.wipe(opened, _) { has_locked(opened.pages.name) }
  claim if succeeds { finish_any_wipe returned _ }
  claim never uses io.Folder.open_to_edit

  // Recovery goes by the mark that's in the page file. Zeros in place of that page show nothing.
  claim before Writer.recover(opened, given) {
    any io.File.read_exact(file, at, _) returned some(bytes) {
      file.name == opened.pages.name
        and at == 0
        and bytes.size == 4096
        and given == if is_blank(bytes) { Mark.unreadable } else { mark.decode(bytes[3328..3344]) }
    }
  }

  claim never uses io.File.write_at except [Writer.recover, finish_any_wipe]
  claim never uses io.File.resize except [Writer.recover, finish_any_wipe]

  pages = lock_pages(folder)
  finish_any_wipe(folder, pages)

  // Recovery clears the journal, so first be sure that these files are ours.
  first_page = pages.read_exact(0, page_size) else fail Refusal.not_a_store
  found_mark = mark.find(first_page)
  is_labeled =
    first_page.contains(label.body) or found_mark is :of_record(_) or has_own_record(folder, pages)
  is_ours = match known_by {
    :label => is_labeled
    :any_page => has_undamaged_page(pages)
  }

  if not is_ours { fail Refusal.not_a_store }
  if is_for_change { check_header_is_current(folder, pages, found_mark) }

  // If the whole page is lost, only a journal can show that a change was interrupted.
  is_marked = found_mark != :absent and (is_labeled or mark.stands_alone(first_page))
  journal_file = open_journal(folder, should_create: is_labeled and not is_marked)
    else return Storage { folder, pages, journal: none, is_stranded: is_marked }
  Writer { pages, journal: journal_file }.recover(found_mark) catch Stranded(_) {
    return Storage {
      folder,
      pages,
      journal: none,
      is_stranded: is_marked or journal_file.size() > 0,
    }
  }

  Storage { folder, pages, journal: journal_file, is_stranded: false }
}

// Opens a store to be read, and leaves its journal as it is, unless there's a wipe to finish.
// Returns none if it has a mark or a whole record, since its pages may be about to change.
pub fn open_if_at_rest(path: Path) -> Storage? {
  claim before Writer.wipe(opened, _) { has_locked(opened.pages.name) }
  claim if succeeds { finish_any_wipe returned _ }
  claim keeps_to_one_folder()
  claim never uses io.File.write_at except [finish_any_wipe]
  claim never uses io.File.resize except [finish_any_wipe]

  folder = open_folder(path)
  pages = lock_pages(folder)
  finish_any_wipe(folder, pages)
  if has_mark(pages) or journal.decode(read_journal(folder)) is not none { return none }
  Storage { folder, pages, journal: none, is_stranded: false }
}

// Whether there's a store here, and other commands keep it locked for this long.
pub fn stays_locked(path: Path, wait: Duration) -> Bool {
  claim never uses io.File.write_at
  claim never uses io.File.resize

  _ = lock_pages(open_folder(path), wait) catch failure {
    match failure {
      Refusal(:not_a_store) => return false
      io.Error { reason: :busy, .. } => return true
      else => fail failure
    }
  }

  false
}

// This comes before recovery, so that a refusal changes neither file. It goes by the header that
// recovery will leave, and lets a stranded store be refused as that.
fn check_header_is_current(folder: io.Folder, pages: io.File, found_mark: Mark) {
  record = read_journal(folder)
  var end = saved_end(pages)
  if journal.decode(record) is some(images) and fits(pages, found_mark, record, images) {
    for image in images {
      if image.id == header_id { end = end_in(image.bytes) }
    }
  } else if found_mark != :absent {
    return
  }

  check_nothing_past(pages, end else return)
}

fn fits(pages: io.File, found_mark: Mark, record: [u8], images: [Image]) -> Bool {
  progress = progress_of(pages, record, images)
  recovery.first_step(found_mark, journal.checksum_of(record), progress) is not none
}

// On a disk with 4 KB sectors, a power cut that garbles the mark takes the label with it. The
// record's checksums then show whose page file this is.
fn has_own_record(folder: io.Folder, pages: io.File) -> Bool {
  record = read_journal(folder)
  images = journal.decode(record) else return false
  journal.replaced_checksums(record) is not none
    and not progress_of(pages, record, images).has_other
}
