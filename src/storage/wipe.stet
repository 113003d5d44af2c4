// A wipe turns any store into a new one. It doesn't depend on what the pages or the journal hold.
//
// Each of its steps is synced before the next begins:
// 1. If only the journal shows that this is a store, make the page file if it's missing, since that
//    holds the lock. Reserve its first page with zeros if it has nothing else, to hold the marks.
// 2. Write a wipe's record to the journal, unless an interrupted change may need the journal.
// 3. Put a wipe's mark in the page file. From here on, the wipe is finished by whoever opens the
//    store next, with or without a journal.
// 4. Put the same mark where a change's goes, to show that the first has reached the disk.
// 5. Write a new store's pages. This is the first step that erases any.
// 6. Write zeros over the rest of the page file, and then cut it off.
// 7. Write the record again, over whatever the journal had.
// 8. Write the label's page with both marks, in case it was damaged.
// 9. Write it without them.
// 10. Clear the journal.
//
// The record only matters if step 3, 8 or 9 is torn, and leaves neither a mark nor a good label.
part of storage

// A wipe's record is this tag, and a checksum of each of the two pages after the label.
const wipe_tag = "wipe"
const wipe_record_size = wipe_tag.size + 16

// Waits for its turn, and erases everything, even in a damaged or stranded store.
pub fn wipe(store_path: Path) {
  claim if succeeds { Writer.wipe returned _ }
  claim keeps_to_one_folder()

  // A wipe that's refused has erased no note, since only `finish_wipe` destroys any.
  claim succeeds or fails Unconfirmed(_) or not Writer.write_mark returned _
  claim succeeds or fails Unconfirmed(_) or not Writer.finish_wipe called

  claim before Writer.wipe(opened, _) { has_locked(opened.pages.name) }
  claim before Writer.wipe(_, _) {
    is_being_wiped returned true
      or has_undamaged_page returned true
      or has_page_in_journal returned true
  }

  folder = open_folder(store_path)
  pages = lock_or_make_pages(folder)
  if not is_being_wiped(folder, pages) and not has_undamaged_page(pages) {
    // Even if the journal was scanned to make the page file, that was before there was a lock, and
    // another command may have had its turn since.
    if not has_page_in_journal(folder) { fail Refusal.not_a_store }
    reserve_first_page(pages)
  }

  wipe_files(folder, pages)
}

// The first try makes nothing, so that a folder which isn't a store's is left as it is. The second
// is made even if the journal has no page, since another wipe may just have made the page file and
// cleared the journal.
fn lock_or_make_pages(folder: io.Folder) -> io.File {
  lock_pages(folder) catch Refusal(:not_a_store) {
    lock_pages(folder, should_create: has_page_in_journal(folder))
  }
}

fn has_page_in_journal(folder: io.Folder) -> Bool {
  journal_file = open_journal(folder, should_create: false) else return false
  var at = 0
  while journal_file.read_exact(at, journal.entry_size) is some(entry) {
    if journal.is_undamaged_entry(entry) { return true }
    at += journal.entry_size
  }

  false
}

// The marks need a block that's safely on the disk. One with only zeros may have been gained in a
// sync that failed, so it's given back and taken again.
fn reserve_first_page(pages: io.File) {
  claim before io.File.write_at(_, _, bytes) {
    has_only_zeros_from returned true and has_only_zeros(bytes)
  }

  claim never uses io.File.resize except [zero_and_cut]

  if pages.size() > page_size or not has_only_zeros_from(pages, 0) { return }
  zero_and_cut(pages, 0)
  write_zeros(pages, 0, page_size)
  pages.sync()
}

fn finish_any_wipe(folder: io.Folder, pages: io.File) {
  claim before Writer.wipe(_, _) { is_being_wiped returned true }
  claim if succeeds { is_being_wiped returned false or Writer.wipe returned _ }

  if not is_being_wiped(folder, pages) { return }

  wipe_files(folder, pages)
  Log.line("settled: finished a wipe that had been interrupted")
}

fn is_being_wiped(folder: io.Folder, pages: io.File) -> Bool {
  has_wipe_mark(pages, mark.wipe_start)
    or has_wipe_mark(pages, mark.start)
    or does_record_show_wipe(folder, pages)
}

fn has_wipe_mark(pages: io.File, at: Size) -> Bool {
  pages.read_exact(at, mark.size) == mark.of_wipe
}

// A wipe's record could have strayed from a copy of this store, so by itself it never erases a
// note. It only counts in two cases, and not if the page file has the mark of a change.
fn does_record_show_wipe(folder: io.Folder, pages: io.File) -> Bool {
  first_page = pages.read_exact(0, page_size) else return false
  if mark.find(first_page) is :of_record(_) { return false }
  journal_file = open_journal(folder, should_create: false) else return false
  record = read_wipe_record(journal_file) else return false

  // The wipe got past step 5, or there's no note to lose.
  if has_new_store_pages(pages) { return true }

  // The label was torn as the first mark was written, and the record is of these very pages.
  first_page != label_bytes and record == wipe_record_for(pages)
}

fn has_new_store_pages(pages: io.File) -> Bool {
  pages.read_exact(page_size, new_store_bytes.size - page_size) == new_store_bytes[page_size..]
}

fn wipe_record_for(pages: io.File) -> List<u8> {
  concat([wipe_tag, checksum_at(pages, 1).le_bytes(), checksum_at(pages, 2).le_bytes()])
}

fn read_wipe_record(journal_file: io.File) -> List<u8>? {
  if journal_file.size() != wipe_record_size { return none }
  record = try journal_file.read_exact(0, wipe_record_size)
  if record.starts_with(wipe_tag) { record } else { none }
}

fn wipe_files(folder: io.Folder, pages: io.File) {
  journal_file = open_own_file(folder, journal_name, should_create: true) catch io.Error(cause) {
    fail_wipe(:opening_journal, cause, folder, pages)
  }

  Writer { pages, journal: journal_file }.wipe(folder)
}

type WipeStage = opening_journal | marking | erasing

// A refusal, which is exit 2, promises that no note has been erased. Any other failure is
// `Unconfirmed`, which says that the next command may finish the wipe.
fn fail_wipe(stage: WipeStage, cause: io.Error, folder: io.Folder, pages: io.File) -> never {
  is_unconfirmed = match (stage, cause.reason) {
    // Nothing has been written yet, but the disk may have failed in an earlier command's wipe.
    (:opening_journal, :full | :other) => may_have_begun(folder, pages)

    // A link or a permission is no failure of the disk, and would stop the next command too.
    (:opening_journal, _) => false

    // A full disk usually stops the record, which comes before any mark. The files show if it did.
    (:marking, :full) => may_have_begun(folder, pages)

    // On a disk that's failing, what reads back doesn't show whether a mark has reached it.
    (:marking, _) => true

    // The files aren't asked, since they can't tell a wipe that has just ended from none at all.
    (:erasing, _) => true
  }

  if is_unconfirmed { fail Unconfirmed { cause } }
  fail cause
}

fn may_have_begun(folder: io.Folder, pages: io.File) -> Bool {
  is_being_wiped(folder, pages) catch _ { true }
}

fn Writer.wipe(self, folder: io.Folder) {
  claim never uses io.File.resize except [zero_and_cut]

  // Nothing in the page file is destroyed until it has a wipe's mark.
  claim before io.File.write_at(file, at, bytes) {
    if file.name == @pages.name and not is_wipe_mark(at, bytes) {
      has_wipe_mark returned true
        or any Writer.write_mark(_, written) returned _ { written == mark.of_wipe }
    }
  }

  claim if succeeds { Writer.finish_wipe returned _ }

  @begin_wipe() catch cause { fail_wipe(:marking, cause, folder, @pages) }
  @finish_wipe() catch cause { fail_wipe(:erasing, cause, folder, @pages) }
}

// Steps 2 to 4.
fn Writer.begin_wipe(self) {
  claim before io.File.write_at(file, at, bytes) {
    if file.name == @pages.name { is_wipe_mark(at, bytes) }
  }

  claim before io.File.resize(file, _) { file.name == @journal.name }

  // A command that was killed may have left writes, and one power cut mustn't tear two steps.
  @pages.sync()
  @journal.sync()
  if not has_wipe_mark(@pages, mark.start) {
    if @is_journal_unused() { @write_wipe_record() }
    @pages.write_at(mark.wipe_start, mark.of_wipe)
    @pages.sync()
    @write_mark(mark.of_wipe)
  }
}

// Steps 5 to 10.
fn Writer.finish_wipe(self) {
  // The marks stay until a new store's pages have been synced, and the rest has been cut off.
  claim before Writer.restore_label(_) {
    is_synced(@pages.name)
      and (any io.File.write_at(file, at, bytes) returned _ {
        file.name == @pages.name and at == 4096 and bytes == new_store_bytes[4096..]
      })
      and any io.File.resize(file, size) returned _ { file.name == @pages.name and size == 12288 }
  }

  claim if succeeds {
    Writer.restore_label returned _ and is_synced(@pages.name) and is_synced(@journal.name)
  }

  claim if succeeds {
    after Writer.write_wipe_record(_) returned _ { Writer.clear_journal returned _ }
  }

  // A file this short may have gained its blocks in a wipe whose sync failed. They can't be trusted
  // to be on disk, however often they're written again.
  if page_size <= @pages.size() <= new_store_bytes.size { zero_and_cut(@pages, page_size) }
  @pages.write_at(page_size, new_store_bytes[page_size..])
  @pages.sync()

  zero_and_cut(@pages, new_store_bytes.size)
  @write_wipe_record()
  @pages.write_at(0, marked_label())
  @pages.sync()
  @restore_label()
  @clear_journal()
}

fn marked_label() -> List<u8> {
  var bytes = copy label_bytes
  for at in [mark.wipe_start, mark.start] { bytes[at..at + mark.size].copy_from(mark.of_wipe) }
  bytes
}

// A change's record has at least one page.
fn Writer.is_journal_unused(self) -> Bool { not has_mark(@pages) and @journal.size() < page_size }

fn Writer.write_wipe_record(self) {
  if read_wipe_record(@journal) is none {
    if @journal.size() > 0 { @clear_journal() }
    write_zeros(@journal, 0, wipe_record_size)
    @journal.sync()
  }

  @journal.write_at(0, wipe_record_for(@pages))
  @journal.sync()
}
