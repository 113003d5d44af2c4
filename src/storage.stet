// A store's two files, and the order in which they change. Nothing else writes to them.
//
// A change takes seven steps, each of which is synced before the next begins:
// 1. Reserve room in both files, with zeros.
// 2. Write the new pages to the journal. From here on, the change is finished by whoever opens the
//    store next.
// 3. Mark the page file. From here on, it's refused unless the journal has this very record.
// 4. Write the new pages over the old ones, in place. That's what destroys erased text.
// 5. Write zeros over the mark.
// 6. Write zeros over the journal, since it has copies of notes that may be erased one day.
// 7. Cut the journal to nothing.
import file_details
import file_trees
import io
import xxh
import ./journal
import ./mark { Mark }
import ./page { Damage, Image, Page, PageId, offset_of, page_size }
import ./pager
import ./recovery { Progress, Step }
import ./tree

part wipe

pub const pages_name = "notes.pages"
pub const journal_name = "notes.journal"

// A change only writes its mark in page 0, so the label identifies a store at any time.
const label = Page { kind: :label, body: "settled page tree, format 1".bytes }
const label_bytes: List<u8> = label.image(0).bytes

const max_zeros_per_write = 1 << 20
const blank_page_checksum = xxh.xxh64(List.filled(page_size, u8(0)))

pub table Refusal  | message: LogLine {
  not_a_store      | "there's no store in that folder"
  folder_not_empty | "a new store needs an empty folder"
  hard_linked      | "a file of this store has another name, by a hard link"
  out_of_pages     | "the store has run out of page numbers"
  unfinished       | "an earlier part of this change failed"
  target_in_store  | "a salvage needs a folder outside the old store"
  target_in_use    | "a salvage needs a new or empty folder, or a healthy store with no notes"
}

pub Refusal is Shown {
  fn text(self) -> LogLine { @message }
}

// The disk failed once a change may have reached the journal, or once a wipe may have begun.
pub type Unconfirmed { cause: io.Error }

pub Unconfirmed is Shown {
  fn text(self) -> LogLine {
    "the change isn't confirmed, but the next command may finish it: {@cause}"
  }
}

// A change may be only partly in the page file, and the journal doesn't hold its whole record.
pub data Stranded {}

pub Stranded is Shown {
  fn text(self) -> LogLine {
    "a change was interrupted, and its journal is missing or damaged"
  }
}

// Holds the store's lock until it's dropped. A store that hasn't been recovered, such as a stranded
// one, has no journal here, so nothing can write to it.
pub type Storage {
  pub readonly folder: io.Folder,
  pages: io.File,
  journal: io.File?,
  pub readonly is_stranded: Bool,
} where if journal is some(file) { pages.name != file.name and not is_stranded }

type Writer { pages: read io.File, journal: read io.File } where pages.name != journal.name

// Makes a store whose pages after the label are these.
pub fn create(path: Path, pages: [Page]) { create_in(io.Folder.open_or_create(path), pages) }

pub fn create_in(folder: io.Folder, pages: [Page]) {
  if not folder.list_names().all(name => file_trees.is_unfinished(name)) {
    fail Refusal.folder_not_empty
  }

  folder.save_new(pages_name, page_file_of(pages))
}

fn page_file_of(pages: [Page]) -> List<u8> {
  var contents = copy label_bytes
  for index, each_page in pages { contents.extend(each_page.image(u32(index + 1)).bytes) }
  contents
}

// A path may lead to another store each time that it's followed. So it's followed once, here, and
// both files are opened through the result, which stays the same folder wherever that's moved.
pub fn open_folder(path: Path) -> io.Folder {
  io.Folder.open_to_edit(path) catch io.Error { reason: :missing, .. } { fail Refusal.not_a_store }
}

// Waits for its turn, and then finishes any change that was interrupted.
pub fn open(path: Path) -> Storage {
  claim if succeeds { not result.is_stranded and Writer.recover returned _ }
  claim keeps_to_one_folder()

  open_in(open_folder(path), is_for_change: false)
}

// For a change, it also refuses a store whose header is out of date.
pub fn open_in(take folder: io.Folder, is_for_change: Bool) -> Storage {
  claim if succeeds { not result.is_stranded and Writer.recover returned _ }

  storage = lock_and_recover(folder, :label, is_for_change)
  if storage.is_stranded { fail Stranded {} }
  storage
}

// What has to be left of a page file for it to be taken as a store's.
pub type KnownBy = label | any_page

// This is for an audit or a salvage. A stranded store's pages may not fit together.
pub fn open_even_if_stranded(path: Path, known_by: KnownBy = :label) -> Storage {
  claim if succeeds and known_by == :label { result.is_stranded or Writer.recover returned _ }
  claim if succeeds { result.journal is none or Writer.recover returned _ }
  claim keeps_to_one_folder()

  lock_and_recover(open_folder(path), known_by, is_for_change: false)
}

fn lock_and_recover(take folder: io.Folder, known_by: KnownBy, is_for_change: Bool) -> Storage {
  claim if succeeds and known_by == :label { result.is_stranded or Writer.recover returned _ }
  claim if succeeds { result.journal is none or Writer.recover returned _ }
  claim before Writer.recover(opened, _) { has_locked(opened.pages.name) }
  claim before Writer.wipe(opened, _) { has_locked(opened.pages.name) }
  claim if succeeds { finish_any_wipe returned _ }
  claim never uses io.Folder.open_to_edit

  // Recovery goes by the mark that's in the page file. Zeros in place of that page show nothing.
  claim before Writer.recover(opened, given) {
    any io.File.read_exact(file, at, _) returned some(bytes) {
      file.name == opened.pages.name
        and at == 0
        and bytes.size == 4096
        and given == if is_blank(bytes) { Mark.unreadable } else { mark.decode(bytes[3328..3344]) }
    }
  }

  claim never uses io.File.write_at except [Writer.recover, finish_any_wipe]
  claim never uses io.File.resize except [Writer.recover, finish_any_wipe]

  pages = lock_pages(folder)
  finish_any_wipe(folder, pages)

  // Recovery clears the journal, so first be sure that these files are ours.
  first_page = pages.read_exact(0, page_size) else fail Refusal.not_a_store
  found_mark = mark.find(first_page)
  is_labeled =
    first_page.contains(label.body) or found_mark is :of_record(_) or has_own_record(folder, pages)
  is_ours = match known_by {
    :label => is_labeled
    :any_page => has_undamaged_page(pages)
  }

  if not is_ours { fail Refusal.not_a_store }
  if is_for_change { check_header_is_current(folder, pages, found_mark) }

  // If the whole page is lost, only a journal can show that a change was interrupted.
  is_marked = found_mark != :absent and (is_labeled or mark.stands_alone(first_page))
  journal_file = open_journal(folder, should_create: is_labeled and not is_marked)
    else return Storage { folder, pages, journal: none, is_stranded: is_marked }
  Writer { pages, journal: journal_file }.recover(found_mark) catch Stranded(_) {
    return Storage {
      folder,
      pages,
      journal: none,
      is_stranded: is_marked or journal_file.size() > 0,
    }
  }

  Storage { folder, pages, journal: journal_file, is_stranded: false }
}

// Opens a store to be read, and leaves its journal as it is, unless there's a wipe to finish.
// Returns none if it has a mark or a whole record, since its pages may be about to change.
pub fn open_if_at_rest(path: Path) -> Storage? {
  claim before Writer.wipe(opened, _) { has_locked(opened.pages.name) }
  claim if succeeds { finish_any_wipe returned _ }
  claim keeps_to_one_folder()
  claim never uses io.File.write_at except [finish_any_wipe]
  claim never uses io.File.resize except [finish_any_wipe]

  folder = open_folder(path)
  pages = lock_pages(folder)
  finish_any_wipe(folder, pages)
  if has_mark(pages) or journal.decode(read_journal(folder)) is not none { return none }
  Storage { folder, pages, journal: none, is_stranded: false }
}

fn has_mark(pages: io.File) -> Bool {
  mark.find(pages.read_exact(0, page_size) else return true) != :absent
}

// Whether there's a store here, and other commands keep it locked for this long.
pub fn stays_locked(path: Path, wait: Duration) -> Bool {
  claim never uses io.File.write_at
  claim never uses io.File.resize

  _ = lock_pages(open_folder(path), wait) catch failure {
    match failure {
      Refusal(:not_a_store) => return false
      io.Error { reason: :busy, .. } => return true
      else => fail failure
    }
  }

  false
}

spec fn keeps_to_one_folder() -> Bool { io.Folder.open_to_edit.calls.size <= 1 }

spec fn has_locked(name: Str) -> Bool {
  any io.File.lock(file, _, is_shared) returned _ { file.name == name and not is_shared }
}

fn lock_pages(folder: io.Folder, wait: Duration = forever, should_create: Bool = false) -> io.File {
  pages = open_own_file(folder, pages_name, should_create) catch io.Error { reason: :missing, .. } {
    fail Refusal.not_a_store
  }

  pages.lock(wait)
  pages
}

// A page's checksum depends on its place, so one is enough to show that this is a page file.
fn has_undamaged_page(pages: io.File) -> Bool {
  is_label_intact(pages) or first_undamaged_page(pages, 1) is not none
}

fn first_undamaged_page(pages: io.File, start: PageId) -> PageId? {
  claim if succeeds and result is none { has_only_room_from(pages.name, start) }

  for id in start..whole_page_count(pages) {
    invariant every seen in start..id {
      any read_page(tried, place) failed Damage(_) { tried.name == pages.name and place == seen }
    }

    if is_undamaged(pages, id) { return id }
  }

  none
}

fn is_undamaged(pages: io.File, id: PageId) -> Bool {
  _ = read_page(pages, id) catch Damage(_) { return false }
  true
}

// Past the end, an interrupted change leaves only blank or garbled room. A page may hold notes.
fn check_nothing_past(pages: io.File, end: PageId) {
  if first_undamaged_page(pages, end) is some(id) { fail Damage { page: id, flaw: :page_past_end } }
}

// This comes before recovery, so that a refusal changes neither file. It goes by the header that
// recovery will leave, and lets a stranded store be refused as that.
fn check_header_is_current(folder: io.Folder, pages: io.File, found_mark: Mark) {
  record = read_journal(folder)
  var end = saved_end(pages)
  if journal.decode(record) is some(images) and fits(pages, found_mark, record, images) {
    for image in images {
      if image.id == pager.header_id { end = end_in(image.bytes) }
    }
  } else if found_mark != :absent {
    return
  }

  check_nothing_past(pages, end else return)
}

fn fits(pages: io.File, found_mark: Mark, record: [u8], images: [Image]) -> Bool {
  progress = progress_of(pages, record, images)
  recovery.first_step(found_mark, journal.checksum_of(record), progress) is not none
}

fn saved_end(pages: io.File) -> PageId? {
  end_in(try pages.read_exact(offset_of(pager.header_id), page_size))
}

// The number of pages that a header gives, unless it's damaged.
fn end_in(header: [u8]) -> PageId? {
  pager.parse_header(Image.checked(pager.header_id, header).page()).page_count catch _ { none }
}

// This leaves out any that no page number could reach.
fn whole_page_count(pages: io.File) -> PageId {
  u32(min(pages.size() / page_size, Int(u32.max_value())))
}

// On a disk with 4 KB sectors, a power cut that garbles the mark takes the label with it. The
// record's checksums then show whose page file this is.
fn has_own_record(folder: io.Folder, pages: io.File) -> Bool {
  record = read_journal(folder)
  images = journal.decode(record) else return false
  journal.replaced_checksums(record) is not none
    and not progress_of(pages, record, images).has_other
}

fn read_journal(folder: io.Folder) -> List<u8> {
  (open_journal(folder, should_create: false) else return []).read_all()
}

fn open_journal(folder: io.Folder, should_create: Bool) -> io.File? {
  open_own_file(folder, journal_name, should_create) catch io.Error(cause) {
    if cause.reason is :missing and not should_create { return none }
    fail cause
  }
}

// Through a link, clearing the journal could wipe some other file, and one store could finish
// another's change. A Folder follows no symbolic link.
fn open_own_file(folder: io.Folder, name: Str, should_create: Bool) -> io.File {
  file = folder.open_to_write(name, should_create)
  if file_details.metadata_of(file).links > 1 { fail Refusal.hard_linked }
  file
}

// Whether this file was read, and held a whole record of these pages.
spec fn has_found(name: Str, images: [Image]) -> Bool {
  any io.File.read_all(file, _) returned record {
    file.name == name and journal.holds(record, images)
  }
}

// Whether this file was read, and held a whole record: the one that the mark names, if it names
// one.
spec fn has_found_record_for(name: Str, found_mark: Mark) -> Bool {
  any io.File.read_all(file, _) returned record {
    file.name == name
      and (any images: List<Image> { journal.holds(record, images) })
      and if found_mark is :of_record(named) { named == xxh.xxh64(record[..record.size - 8]) }
  }
}

fn Writer.recover(self, found_mark: Mark) {
  // A record that fits is never thrown away unfinished, and none is left lying in the journal.
  claim before Writer.clear_journal(_) {
    journal.decode returned none or recovery.first_step returned none or Writer.apply returned _
  }

  claim if succeeds {
    Writer.clear_journal returned _
      or any io.File.read_all(_, _) returned found { found.is_empty() }
  }

  // It's only silent if there was nothing to find.
  claim if succeeds {
    Log.line called or every io.File.read_all(_, _) returned found { found.is_empty() }
  }

  // If the journal holds a change that has pages left to write, all of its pages are written and
  // synced before it's cleared.
  claim before Writer.clear_journal(_) {
    is_synced(@pages.name) and every images: List<Image> {
      if has_found(@journal.name, images) {
        has_written(@pages.name, images)
          or recovery.first_step returned none
          or recovery.first_step returned some(:remove_mark)
      }
    }
  }

  // A marked store keeps its journal until the mark is safely gone.
  claim before Writer.clear_journal(_) {
    found_mark == :absent or has_set_mark(@pages.name, :absent)
  }

  // A marked store is only opened, or written to, with the whole record that its mark names.
  claim if succeeds {
    found_mark == :absent or has_found_record_for(@journal.name, found_mark)
  }

  claim before io.File.write_at(_, _, _) {
    found_mark == :absent or has_found_record_for(@journal.name, found_mark)
  }

  // Only a marked store is called stranded, and it's left as it is.
  claim if fails Stranded(_) {
    found_mark != :absent and io.File.write_at never called and io.File.resize never called
  }

  // The record is only taken as written if there's a mark, and the mark only if it's a good one.
  claim before Writer.apply(_, _, _, step) {
    (step != :write_mark or found_mark != :absent)
      and (step != :write_pages or found_mark is :of_record(_))
  }

  // No other page is touched but the label's, and none at all if the record isn't whole.
  claim before io.File.write_at(file, at, bytes) {
    if file.name == @pages.name {
      any images: List<Image> {
        has_found(@journal.name, images)
          and (is_one_of(images, at, bytes) or is_mark(at, bytes) or is_label(at, bytes))
      }
    }
  }

  claim never uses files except [
    files.read,
    io.File.sync,
    Writer.apply,
    Writer.restore_label,
    Writer.clear_journal,
  ]
  claim before io.File.resize(file, _) { file.name == @journal.name }
  claim before io.File.read_all(file, _) { file.name == @journal.name }

  record = @journal.read_all()
  images = journal.decode(record) else {
    if found_mark != :absent { fail Stranded {} }
    if record.is_empty() { return }

    // With no mark, either no page has been touched or they've all been synced.
    @clear_journal()
    Log.line("settled: cleared an incomplete journal, so check whether the last change was made")
    return
  }

  progress = progress_of(@pages, record, images)
  step = recovery.first_step(found_mark, journal.checksum_of(record), progress) else {
    if found_mark != :absent { fail Stranded {} }
    @clear_journal()
    Log.line("settled: cleared a journal whose change doesn't fit this store")
    return
  }

  // A command that was killed may have left writes, and one power cut mustn't tear two steps.
  @pages.sync()
  @apply(record, images, step)
  if not is_label_intact(@pages) { @restore_label() }
  @clear_journal()
  Log.line("settled: finished a change that had been interrupted")
}

fn progress_of(pages: io.File, record: [u8], images: [Image]) -> Progress {
  (replaced, end) = (journal.replaced_checksums(record), saved_end(pages))
  var progress = Progress {}
  for index, image in images {
    found = checksum_at(pages, image.id)
    is_old = replaced is some(checksums) and found == checksums[index]
    match (is_old, found == xxh.xxh64(image.bytes)) {
      (true, true) => {}
      (true, false) => progress.has_old = true
      (false, true) => progress.has_new = true
      (false, false) => {
        progress.has_other = true
        if end is some(count) and image.id >= count and is_undamaged(pages, image.id) {
          progress.has_later = true
        }
      }
    }
  }

  // A record in format 1 doesn't say what it replaces, so it's trusted, and all of it is written.
  if replaced is none {
    Progress { has_old: true, has_later: progress.has_later }
  } else {
    progress
  }
}

// A page past the end counts as the zeros that will reserve it.
fn checksum_at(pages: io.File, id: PageId) -> u64 {
  xxh.xxh64(pages.read_exact(offset_of(id), page_size) else return blank_page_checksum)
}

pub fn Storage.size(self) -> Size { @pages.size() }

pub fn Storage.page_count(self) -> PageId { whole_page_count(@pages) }

pub fn Storage.has_page_from(self, id: PageId) -> Bool {
  first_undamaged_page(@pages, id) is not none
}

// What the page file holds. A proof can't see the disk, so a claim about it is made for every
// `Saved` that the reads agree with.
pub type Saved = Map<PageId, Page>

pub spec fn reads_agree(saved: Saved) -> Bool {
  every Storage.read(_, id) returned found { saved.get(id) == found }
}

pub fn Storage.read(self, id: PageId) -> Page {
  // It reads the place that `apply` writes.
  claim if succeeds {
    any io.File.read_exact(file, at, _) returned bytes {
      file.name == @pages.name and at == id * 4096 and any image: Image {
        image.id == id and bytes == image.bytes and image.is_of(result)
      }
    }
  }

  read_page(@pages, id)
}

fn read_page(pages: io.File, id: PageId) -> Page {
  bytes = pages.read_exact(offset_of(id), page_size) else fail Damage { page: id, flaw: :missing }
  Image.checked(id, bytes).page()
}

pub fn Storage.has_intact_label(self) -> Bool { is_label_intact(@pages) }

// This leaves out the mark, which only a stranded store still has once it's open.
fn is_label_intact(pages: io.File) -> Bool {
  var bytes = pages.read_exact(0, page_size) else return false
  bytes[mark.start..mark.start + mark.size].fill(0)
  bytes == label_bytes
}

// Whether the page file has only zeros from this page to its end.
pub fn Storage.is_blank_from(self, id: PageId) -> Bool { has_only_zeros_from(@pages, id) }

fn has_only_zeros_from(pages: io.File, id: PageId) -> Bool {
  var is_blank = true
  pages.read_with(at: offset_of(id), chunk => if chunk.any(byte => byte != 0) { is_blank = false })
  is_blank
}

// Writes all of these pages or none. The counts are of the store's pages, before and after.
pub fn Storage.commit(self, images: [Image], old_count: PageId, new_count: PageId) {
  claim before Writer.apply(_, _, _, _) { Writer.reserve returned _ }
  claim before Writer.clear_journal(_) { Writer.apply returned _ }
  claim if succeeds { Writer.clear_journal returned _ }
  claim if succeeds { has_written(@pages.name, images) and is_synced(@pages.name) }

  // It skips no step, and leaves no mark.
  claim before Writer.apply(_, _, _, step) { step == :write_record }
  claim before Writer.clear_journal(_) { has_set_mark(@pages.name, :absent) }

  // Once a record may have been written, only `clear_journal` can zero it or cut it.
  claim never uses files except [
    files.read,
    Writer.reserve,
    Writer.give_back,
    Writer.apply,
    Writer.clear_journal,
  ]
  claim before Writer.reserve(_, _, _, _) { not Writer.apply called }
  claim before Writer.give_back(_, _) { not Writer.apply called }

  // Whatever fails, no other page that the store had is written over or cut off, but for the mark.
  claim before io.File.write_at(file, at, bytes) {
    if file.name == @pages.name {
      is_one_of(images, at, bytes)
        or is_mark(at, bytes)
        or (at >= old_count * 4096 and is_blank(bytes))
    }
  }

  claim before io.File.resize(file, size) {
    if file.name == @pages.name { size == old_count * 4096 and not Writer.apply called }
  }

  // Nor is an undamaged page past its end.
  claim before io.File.write_at(_, _, _) { has_only_room_from(@pages.name, old_count) }
  claim before io.File.resize(_, _) { has_only_room_from(@pages.name, old_count) }

  writer = Writer { pages: @pages, journal: @journal else fail Stranded {} }
  check_nothing_past(@pages, old_count)
  replaced = images.map(image => if image.id < old_count {
    checksum_at(@pages, image.id)
  } else {
    blank_page_checksum
  })

  record = journal.encode(images, replaced)
  writer.reserve(offset_of(old_count), offset_of(new_count), record.size) catch cause {
    if cause.reason is :full { writer.give_back(offset_of(old_count)) }
    fail cause
  }

  writer.apply(record, images, :write_record) catch cause { fail Unconfirmed { cause } }
  writer.clear_journal() catch cause { fail Unconfirmed { cause } }
}

// Whether each whole page from this one to a file's end has been read, and wasn't undamaged.
spec fn has_only_room_from(name: Str, first: PageId) -> Bool {
  any io.File.size(file) returned size {
    file.name == name and every id in Int(first)..min(size / 4096, 0xffff_ffff) {
      any read_page(tried, place) failed Damage(_) { tried.name == name and place == id }
    }
  }
}

// A full disk then stops a change before it counts. And if a later sync fails, writing the same
// bytes again repairs it, which isn't so for blocks that a file has only just gained.
fn Writer.reserve(self, old_size: Size, new_size: Size, record_size: Size) {
  claim before io.File.write_at(_, _, bytes) { is_blank(bytes) }
  claim if succeeds {
    has_zeroed(@pages.name, old_size, new_size) and is_synced(@pages.name)
  }

  claim if succeeds {
    has_zeroed(@journal.name, 0, record_size) and is_synced(@journal.name)
  }

  // A change that stopped in this step may have left zeros, which can't be trusted to be on disk.
  if @pages.size() > old_size { @pages.resize(old_size) }
  if new_size > old_size {
    write_zeros(@pages, old_size, new_size)
    @pages.sync()
  }

  write_zeros(@journal, 0, record_size)
  @journal.sync()
}

// `reserve` wrote only zeros, so their room can be given back as it is.
fn Writer.give_back(self, old_size: Size) {
  claim never uses files except [io.File.resize]

  @journal.resize(0)
  @pages.resize(old_size)
}

// Whether everything that's been written to this file so far has been synced.
spec fn is_synced(name: Str) -> Bool {
  after io.File.write_at(written, _, _) returned _ {
    written.name != name or any io.File.sync(synced) returned _ { synced.name == name }
  }
}

spec fn is_one_of(images: [Image], at: Int, bytes: [u8]) -> Bool {
  any image in images { at == image.id * 4096 and bytes == image.bytes }
}

spec fn is_mark(at: Int, bytes: [u8]) -> Bool { at == 3328 and bytes.size == 16 }

// Whether this mark has been written to a file, and then synced and not written over.
spec fn has_set_mark(name: Str, expected: Mark) -> Bool {
  (any io.File.write_at(file, at, bytes) returned _ { file.name == name and is_mark(at, bytes) })
    and after io.File.write_at(file, at, bytes) returned _ {
      file.name != name
        or not is_mark(at, bytes)
        or (mark.decode(bytes) == expected
          and any io.File.sync(synced) returned _ { synced.name == name })
        or any io.File.write_at(later, place, written) returned _ {
          later.name == name and is_mark(place, written)
        }
    }
}

spec fn is_label(at: Int, bytes: [u8]) -> Bool { at == 0 and bytes == label_bytes }

// Whether each of these images has been written to its place in a file.
spec fn has_written(name: Str, images: [Image]) -> Bool {
  every image in images {
    any io.File.write_at(file, at, bytes) returned _ {
      file.name == name and at == image.id * 4096 and bytes == image.bytes
    }
  }
}

fn Writer.apply(self, record: [u8], images: [Image], first_step: Step) {
  proved require journal.holds(record, images)
  claim never uses files except [io.File.write_at, io.File.sync]

  // No page is touched until the record is safely in the journal.
  claim before io.File.write_at(file, _, _) {
    if file.name == @pages.name {
      is_synced(@journal.name)
        and (first_step != :write_record or any io.File.write_at(written, at, bytes) returned _ {
          written.name == @journal.name and at == 0 and bytes == record
        })
    }
  }

  // No page is touched until this record's mark has been synced, or once it's being removed.
  claim before io.File.write_at(file, at, bytes) {
    if file.name == @pages.name and not is_mark(at, bytes) {
      (first_step == :write_pages
          or has_set_mark(@pages.name, :of_record(journal.checksum_of(record))))
        and not any io.File.write_at(_, place, written) returned _ {
          is_mark(place, written) and mark.decode(written) == :absent
        }
    }
  }

  // The mark is only removed once every page has been written and synced.
  claim before io.File.write_at(_, at, bytes) {
    if is_mark(at, bytes) and mark.decode(bytes) != :of_record(journal.checksum_of(record)) {
      is_synced(@pages.name) and (first_step == :remove_mark or has_written(@pages.name, images))
    }
  }

  claim if succeeds { has_set_mark(@pages.name, :absent) }
  claim if succeeds { is_synced(@pages.name) and io.File.write_at never failed }

  // Each page is written whole, in its own place, and nothing else but the record and the mark.
  claim if succeeds and first_step != :remove_mark { has_written(@pages.name, images) }
  claim before io.File.write_at(file, at, bytes) {
    if file.name == @pages.name {
      is_one_of(images, at, bytes) or is_mark(at, bytes)
    } else {
      file.name == @journal.name and at == 0 and bytes == record
    }
  }

  if first_step == :write_record { @journal.write_at(0, record) }
  @journal.sync()  // A journal that's been put back needs this too.
  if first_step is :write_record | :write_mark {
    @write_mark(mark.encode(journal.checksum_of(record)))
  }

  if first_step != :remove_mark {
    for image in images { @pages.write_at(offset_of(image.id), image.bytes) }
    @pages.sync()
  }

  @write_mark(mark.blank())
}

fn Writer.write_mark(self, bytes: [u8]) {
  @pages.write_at(mark.start, bytes)
  @pages.sync()
}

fn Writer.restore_label(self) {
  @pages.write_at(0, label_bytes)
  @pages.sync()
}

fn Writer.clear_journal(self) {
  claim before io.File.resize(_, _) {
    is_synced(@journal.name) and any io.File.size(file) returned size {
      file.name == @journal.name and has_zeroed(@journal.name, 0, size)
    }
  }

  claim before io.File.write_at(file, _, bytes) { file.name == @journal.name and is_blank(bytes) }

  claim if succeeds {
    any io.File.resize(file, size) returned _ { file.name == @journal.name and size == 0 }
  }

  zero_and_cut(@journal, 0)
}

// Only cutting a file would hand its blocks back to the file system with the text still in them.
fn zero_and_cut(file: io.File, new_size: Size) {
  claim before io.File.resize(cut, size) {
    cut.name == file.name and is_synced(file.name) and any io.File.size(measured) returned end {
      measured.name == file.name and has_zeroed(file.name, size, end)
    }
  }

  write_zeros(file, new_size, file.size())
  file.sync()
  file.resize(new_size)
  file.sync()
}

spec fn is_blank(bytes: [u8]) -> Bool {
  every byte in bytes { byte == 0 }
}

// Whether a zero has been written at each position in this range of a file.
spec fn has_zeroed(name: Str, start: Int, end: Int) -> Bool {
  every position in start..end {
    any io.File.write_at(file, at, bytes) returned _ {
      file.name == name and at <= position < at + bytes.size and bytes[position - at] == 0
    }
  }
}

fn write_zeros(file: io.File, start: Size, end: Size) {
  require start <= end

  // It writes only zeros, and only in this range of this file.
  claim before io.File.write_at(written, at, bytes) {
    written.name == file.name and start <= at and at + bytes.size <= end and is_blank(bytes)
  }

  // It leaves out no byte of the range.
  claim if succeeds { has_zeroed(file.name, start, end) }

  zeros = List.filled(min(end - start, max_zeros_per_write), u8(0))
  for at in start..end by max_zeros_per_write { file.write_at(at, zeros.first_items(end - at)) }
}
