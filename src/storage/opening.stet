// The ways to open a store. Each waits for its turn, and first finishes any wipe that had begun.
//
//                             needs                 also refuses                  recovers
//     open                    a recognized store    a stranded one                yes
//     open_to_change          a recognized store    that, or an outdated header   yes
//     open_even_if_stranded   a recognized store                                  if it can
//     open_to_salvage         any undamaged page                                  if it can
//     open_if_at_rest         a page file           a mark or a whole record      no
//
// Recovery clears the journal, so it comes after the checks that these files are a store's.
part of storage

pub fn open(store_path: Path) -> Storage {
  claim if succeeds { not result.is_stranded and Writer.recover returned _ }
  claim keeps_to_one_folder()

  refuse_if_stranded(open_even_if_stranded(store_path))
}

pub fn open_to_change(take folder: io.Folder) -> Storage {
  claim if succeeds { not result.is_stranded and Writer.recover returned _ }
  claim before Inspection.recover(found) { was_inspected_in_turn(found) }
  claim never uses io.Folder.open_to_edit
  claim never uses files except [files.read, take_turn, inspect, Inspection.recover]

  pages = take_turn(folder)
  found = inspect(folder, pages)
  if not found.is_recognized() { fail Refusal.not_a_store }

  // This comes before recovery, so that a refusal changes neither file. A stranded store's header
  // can't be trusted, so it's refused as stranded instead.
  if found.is_recoverable() and found.end_after_recovery() is some(end) {
    check_nothing_past(found.pages, end)
  }

  refuse_if_stranded(found.recover())
}

// This is for an audit. A stranded store's pages may not fit together.
pub fn open_even_if_stranded(store_path: Path) -> Storage {
  claim if succeeds { result.is_stranded or Writer.recover returned _ }
  claim if succeeds { result.journal is none or Writer.recover returned _ }
  claim before Inspection.recover(found) { was_inspected_in_turn(found) }
  claim keeps_to_one_folder()
  claim never uses files except [files.read, open_folder, take_turn, inspect, Inspection.recover]

  folder = open_folder(store_path)
  pages = take_turn(folder)
  found = inspect(folder, pages)
  if not found.is_recognized() { fail Refusal.not_a_store }
  found.recover()
}

// The store may be stranded, and may have lost its whole first page.
pub fn open_to_salvage(store_path: Path) -> Storage {
  claim if succeeds { result.journal is none or Writer.recover returned _ }
  claim if succeeds { Inspection.recover returned _ }
  claim before Inspection.recover(found) { was_inspected_in_turn(found) }
  claim keeps_to_one_folder()
  claim never uses files except [files.read, open_folder, take_turn, inspect, Inspection.recover]

  folder = open_folder(store_path)
  pages = take_turn(folder)
  if not has_undamaged_page(pages) { fail Refusal.not_a_store }
  inspect(folder, pages).recover()
}

// Opens a store to be read, and leaves its journal as it is, unless there's a wipe to finish.
// Returns none if it has a mark or a whole record, since its pages may be about to change.
pub fn open_if_at_rest(store_path: Path) -> Storage? {
  claim before Writer.wipe(opened, _) { has_locked(opened.pages.name) }
  claim if succeeds { finish_any_wipe returned _ }
  claim keeps_to_one_folder()
  claim never uses io.File.write_at except [finish_any_wipe]
  claim never uses io.File.resize except [finish_any_wipe]

  folder = open_folder(store_path)
  pages = take_turn(folder)
  if has_mark(pages) or journal.decode(read_journal(folder)) is not none { return none }
  Storage { folder, pages, journal: none, is_stranded: false }
}

// Returns the locked page file, which no wipe is under way in.
fn take_turn(folder: io.Folder) -> io.File {
  claim before Writer.wipe(opened, _) { has_locked(opened.pages.name) }
  claim if succeeds { has_locked(result.name) and finish_any_wipe returned _ }
  claim never uses io.Folder.open_to_edit
  claim never uses io.File.write_at except [finish_any_wipe]
  claim never uses io.File.resize except [finish_any_wipe]

  pages = lock_pages(folder)
  finish_any_wipe(folder, pages)
  pages
}

fn refuse_if_stranded(take storage: Storage) -> Storage {
  if storage.is_stranded { fail Stranded {} }
  storage
}

// Whether there's a store here, and other commands keep it locked for this long.
pub fn stays_locked(store_path: Path, wait: Duration) -> Bool {
  claim never uses io.File.write_at
  claim never uses io.File.resize

  _ = lock_pages(open_folder(store_path), wait) catch failure {
    match failure {
      Refusal(:not_a_store) => return false
      io.Error { reason: :busy, .. } => return true
      else => fail failure
    }
  }

  false
}
