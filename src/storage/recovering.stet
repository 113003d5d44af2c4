// Acts on an inspection. It finishes a change that was interrupted, or clears a journal that has
// none to finish, or leaves a store that it can't recover as it is.
part of storage

fn Inspection.recover(take self) -> Storage {
  spec found = old self
  claim before Writer.recover(opened, found_mark, record, verdict) {
    opened.pages.name == found.pages.name
      and (if found.journal is some(file) { opened.journal.name == file.name })
      and found_mark == found.found_mark
      and record == found.record
      and verdict == found.verdict
  }

  // A marked store is only opened, or written to, with the whole record that its mark names.
  claim before Writer.recover(_, found_mark, record, _) {
    found_mark == :absent or is_record_for(record, found_mark)
  }

  claim never uses io.File.write_at except [Writer.recover]
  claim never uses io.File.resize except [Writer.recover]
  claim never uses io.Folder.open_to_edit

  // Only a marked store is called stranded, and it's left as it is.
  claim if succeeds and result.is_stranded {
    found.found_mark != :absent and Writer.recover never called
  }

  claim if succeeds and found.is_recognized() { result.is_stranded or Writer.recover returned _ }

  if not @is_recoverable() {
    is_stranded = @is_stranded()
    return Storage { folder: take @folder, pages: take @pages, journal: none, is_stranded }
  }

  // A store that's whole is given a journal. That's done even if it has one, since it also syncs
  // the journal's name, which a command that was killed may not have done.
  should_have_journal = @found_mark == :absent and @is_recognized()
  created = if should_have_journal { open_journal(@folder, should_create: true) } else { none }
  journal_file = take @journal else created
  if journal_file is some(file) {
    Writer { pages: @pages, journal: file }.recover(@found_mark, @record, @verdict)
  }

  Storage { folder: take @folder, pages: take @pages, journal: journal_file, is_stranded: false }
}

fn Writer.recover(self, found_mark: Mark, record: [u8], verdict: Verdict) {
  proved require verdict.is_true_of(record, found_mark)
  proved require found_mark == :absent or verdict is :fits(_, _)

  // A record that fits is never thrown away unfinished, and none is left lying in the journal.
  claim before Writer.clear_journal(_) {
    verdict is :incomplete | :misfit or Writer.apply returned _
  }

  claim if succeeds { Writer.clear_journal returned _ or record.is_empty() }

  // It's only silent if there was nothing to find.
  claim if succeeds { Log.line called or record.is_empty() }

  // If the journal holds a change that has pages left to write, all of its pages are written and
  // synced before it's cleared.
  claim before Writer.clear_journal(_) {
    is_synced(@pages.name) and every images: List<Image> {
      if journal.holds(record, images) {
        has_written(@pages.name, images) or verdict is :misfit | :fits(_, :remove_mark)
      }
    }
  }

  // A marked store keeps its journal until the mark is safely gone.
  claim before Writer.clear_journal(_) {
    found_mark == :absent or has_set_mark(@pages.name, :absent)
  }

  // The record is only taken as written if there's a mark, and the mark only if it's a good one.
  claim before Writer.apply(_, _, _, step) {
    (step != :write_mark or found_mark != :absent)
      and (step != :write_pages or found_mark is :of_record(_))
  }

  // No other page is touched but the label's, and none at all if the record isn't whole.
  claim before io.File.write_at(file, at, bytes) {
    if file.name == @pages.name {
      any images: List<Image> {
        journal.holds(record, images)
          and (is_one_of(images, at, bytes) or is_mark(at, bytes) or is_label(at, bytes))
      }
    }
  }

  claim never uses files except [
    files.read,
    io.File.sync,
    Writer.apply,
    Writer.restore_label,
    Writer.clear_journal,
  ]
  claim before io.File.resize(file, _) { file.name == @journal.name }
  claim never uses io.File.read_all

  match verdict {
    :empty => {}

    // With no mark, either no page has been touched or they've all been synced.
    :incomplete => {
      @clear_journal()
      Log.line("settled: cleared an incomplete journal, so check whether the last change was made")
    }
    :misfit => {
      @clear_journal()
      Log.line("settled: cleared a journal whose change doesn't fit this store")
    }
    :fits(images, first_step) => {
      // A command that was killed may have left writes, and one power cut mustn't tear two steps.
      @pages.sync()
      @apply(record, images, first_step)
      if not is_label_intact(@pages) { @restore_label() }
      @clear_journal()
      Log.line("settled: finished a change that had been interrupted")
    }
  }
}
