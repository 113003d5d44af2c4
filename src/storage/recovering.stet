// Finishes a change that was interrupted, or clears a journal that has none to finish.
part of storage

fn Writer.recover(self, found_mark: Mark) {
  // A record that fits is never thrown away unfinished, and none is left lying in the journal.
  claim before Writer.clear_journal(_) {
    journal.decode returned none or recovery.first_step returned none or Writer.apply returned _
  }

  claim if succeeds {
    Writer.clear_journal returned _
      or any io.File.read_all(_, _) returned found { found.is_empty() }
  }

  // It's only silent if there was nothing to find.
  claim if succeeds {
    Log.line called or every io.File.read_all(_, _) returned found { found.is_empty() }
  }

  // If the journal holds a change that has pages left to write, all of its pages are written and
  // synced before it's cleared.
  claim before Writer.clear_journal(_) {
    is_synced(@pages.name) and every images: List<Image> {
      if has_found(@journal.name, images) {
        has_written(@pages.name, images)
          or recovery.first_step returned none
          or recovery.first_step returned some(:remove_mark)
      }
    }
  }

  // A marked store keeps its journal until the mark is safely gone.
  claim before Writer.clear_journal(_) {
    found_mark == :absent or has_set_mark(@pages.name, :absent)
  }

  // A marked store is only opened, or written to, with the whole record that its mark names.
  claim if succeeds {
    found_mark == :absent or has_found_record_for(@journal.name, found_mark)
  }

  claim before io.File.write_at(_, _, _) {
    found_mark == :absent or has_found_record_for(@journal.name, found_mark)
  }

  // Only a marked store is called stranded, and it's left as it is.
  claim if fails Stranded(_) {
    found_mark != :absent and io.File.write_at never called and io.File.resize never called
  }

  // The record is only taken as written if there's a mark, and the mark only if it's a good one.
  claim before Writer.apply(_, _, _, step) {
    (step != :write_mark or found_mark != :absent)
      and (step != :write_pages or found_mark is :of_record(_))
  }

  // No other page is touched but the label's, and none at all if the record isn't whole.
  claim before io.File.write_at(file, at, bytes) {
    if file.name == @pages.name {
      any images: List<Image> {
        has_found(@journal.name, images)
          and (is_one_of(images, at, bytes) or is_mark(at, bytes) or is_label(at, bytes))
      }
    }
  }

  claim never uses files except [
    files.read,
    io.File.sync,
    Writer.apply,
    Writer.restore_label,
    Writer.clear_journal,
  ]
  claim before io.File.resize(file, _) { file.name == @journal.name }
  claim before io.File.read_all(file, _) { file.name == @journal.name }

  record = @journal.read_all()
  images = journal.decode(record) else {
    if found_mark != :absent { fail Stranded {} }
    if record.is_empty() { return }

    // With no mark, either no page has been touched or they've all been synced.
    @clear_journal()
    Log.line("settled: cleared an incomplete journal, so check whether the last change was made")
    return
  }

  progress = progress_of(@pages, record, images)
  step = recovery.first_step(found_mark, journal.checksum_of(record), progress) else {
    if found_mark != :absent { fail Stranded {} }
    @clear_journal()
    Log.line("settled: cleared a journal whose change doesn't fit this store")
    return
  }

  // A command that was killed may have left writes, and one power cut mustn't tear two steps.
  @pages.sync()
  @apply(record, images, step)
  if not is_label_intact(@pages) { @restore_label() }
  @clear_journal()
  Log.line("settled: finished a change that had been interrupted")
}

fn progress_of(pages: io.File, record: [u8], images: [Image]) -> Progress {
  (replaced, end) = (journal.replaced_checksums(record), saved_end(pages))
  var progress = Progress {}
  for index, image in images {
    found = checksum_at(pages, image.id)
    is_old = replaced is some(checksums) and found == checksums[index]
    match (is_old, found == xxh.xxh64(image.bytes)) {
      (true, true) => {}
      (true, false) => progress.has_old = true
      (false, true) => progress.has_new = true
      (false, false) => {
        progress.has_other = true
        if end is some(count) and image.id >= count and is_undamaged(pages, image.id) {
          progress.has_later = true
        }
      }
    }
  }

  // A record in format 1 doesn't say what it replaces, so it's trusted, and all of it is written.
  if replaced is none {
    Progress { has_old: true, has_later: progress.has_later }
  } else {
    progress
  }
}
