// Reads a locked store's first page and its journal, once, and judges them. Whether it's a store,
// whether it's stranded and what recovery will do all follow from that. Nothing here changes it.
part of storage

// What the journal has, as judged against the page file.
type Verdict =
  | empty       // or there's no journal
  | incomplete  // part of a record, or rubbish
  | misfit      // a whole record that isn't for this page file
  | fits(images: List<Image>, first_step: Step)

type Inspection {
  folder: io.Folder,
  pages: io.File,
  journal: io.File?,
  first_page: List<u8>,
  found_mark: Mark,
  // The journal's bytes, whether or not they're a whole record.
  record: List<u8>,
  verdict: Verdict,
} where first_page.size == page_size
  claim @verdict.is_true_of(@record, @found_mark)
  claim if @journal is none { @verdict is :empty }

fn inspect(take folder: io.Folder, take pages: io.File) -> Inspection {
  // It goes by the mark that's in the page file. Zeros in place of that page show nothing.
  claim if succeeds {
    any io.File.read_exact(file, at, _) returned some(bytes) {
      file.name == result.pages.name
        and at == 0
        and bytes.size == 4096
        and result.found_mark
          == if has_only_zeros(bytes) { Mark.unreadable } else { mark.decode(bytes[3328..3344]) }
    }
  }

  // It reads the journal once, and has just what was there.
  claim io.File.read_all.calls.size <= 1
  claim if succeeds {
    match result.journal {
      none => open_journal returned none and result.record.is_empty()
      some(opened) => any io.File.read_all(file, _) returned bytes {
        file.name == opened.name and bytes == result.record
      }
    }
  }

  // It takes `first_step`'s word on whether a whole record fits, and on where to go on from.
  claim if succeeds and result.verdict is :misfit { recovery.first_step returned none }
  claim if succeeds and result.verdict is :fits(_, step) {
    any recovery.first_step(_, _, _) returned given { given == step }
  }

  claim never uses files except [files.read, io.Folder.open_to_write]

  first_page = pages.read_exact(0, page_size) else fail Refusal.not_a_store
  found_mark = mark.find(first_page)
  journal_file = open_journal(folder, should_create: false)
  record: List<u8> = if journal_file is some(file) { file.read_all() } else { [] }
  verdict = judge(record, pages, found_mark)
  Inspection { folder, pages, journal: journal_file, first_page, found_mark, record, verdict }
}

fn judge(record: [u8], pages: io.File, found_mark: Mark) -> Verdict {
  claim if succeeds { result.is_true_of(record, found_mark) }

  if record.is_empty() { return :empty }
  images = journal.decode(record) else return :incomplete
  progress = progress_of(pages, record, images)
  step = recovery.first_step(found_mark, journal.checksum_of(record), progress) else return :misfit
  :fits(images, step)
}

fn progress_of(pages: io.File, record: [u8], images: [Image]) -> Progress {
  (replaced, end) = (journal.replaced_checksums(record), saved_end(pages))
  var progress = Progress {}
  for index, image in images {
    found = checksum_at(pages, image.id)
    is_old = replaced is some(checksums) and found == checksums[index]
    match (is_old, found == xxh.xxh64(image.bytes)) {
      (true, true) => {}
      (true, false) => progress.has_old = true
      (false, true) => progress.has_new = true
      (false, false) => {
        progress.has_other = true
        if end is some(count) and image.id >= count and is_undamaged(pages, image.id) {
          progress.has_later = true
        }
      }
    }
  }

  // A record in format 1 doesn't say what it replaces, so it's trusted, and all of it is written.
  if replaced is none {
    Progress { has_old: true, has_later: progress.has_later }
  } else {
    progress
  }
}

// Whether anything in the first page or the journal shows that these files are a store's.
fn Inspection.is_recognized(self) -> Bool {
  if @first_page.contains(label.body) or @found_mark is :of_record(_) { return true }

  // On a disk with 4 KB sectors, a power cut that garbles the mark takes the label with it. The
  // record's checksums then show whose page file this is. One in format 1 has none.
  @verdict is :fits(_, _) and journal.replaced_checksums(@record) is not none
}

// Whether the pages are whole, or the journal can make them so.
fn Inspection.is_recoverable(self) -> Bool { @found_mark == :absent or @verdict is :fits(_, _) }

fn Inspection.is_stranded(self) -> Bool {
  if @is_recoverable() { return false }

  // If the whole first page is lost, the mark's bytes are only rubbish too. Then only a journal can
  // show that a change was interrupted.
  @is_recognized() or mark.stands_alone(@first_page) or @verdict is not :empty
}

// The number of pages that the header gives once the store is recovered, unless it's damaged.
fn Inspection.end_after_recovery(self) -> PageId? {
  if @verdict is :fits(images, _)
      and images.last_where(image => image.id == header_id) is some(header) {
    return end_in(header.bytes)
  }

  saved_end(@pages)
}
