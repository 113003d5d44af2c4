// A change takes seven steps, each of which is synced before the next begins:
// 1. Reserve room in both files, with zeros.
// 2. Write the new pages to the journal. From here on, the change is finished by whoever opens the
//    store next.
// 3. Mark the page file. From here on, it's refused unless the journal has this very record.
// 4. Write the new pages over the old ones, in place. That's what destroys erased text.
// 5. Write zeros over the mark.
// 6. Write zeros over the journal, since it has copies of notes that may be erased one day.
// 7. Cut the journal to nothing.
part of storage

// Writes all of these pages or none. The counts are of the store's pages, before and after.
pub fn Storage.commit(self, images: [Image], old_count: PageId, new_count: PageId) {
  claim before Writer.apply(_, _, _, _) { Writer.reserve returned _ }
  claim before Writer.clear_journal(_) { Writer.apply returned _ }
  claim if succeeds { Writer.clear_journal returned _ }
  claim if succeeds { has_written(@pages.name, images) and is_synced(@pages.name) }

  // It skips no step, and leaves no mark.
  claim before Writer.apply(_, _, _, step) { step == :write_record }
  claim before Writer.clear_journal(_) { has_set_mark(@pages.name, :absent) }

  // Once a record may have been written, only `clear_journal` can zero it or cut it.
  claim never uses files except [
    files.read,
    Writer.reserve,
    Writer.give_back,
    Writer.apply,
    Writer.clear_journal,
  ]
  claim before Writer.reserve(_, _, _, _) { not Writer.apply called }
  claim before Writer.give_back(_, _) { not Writer.apply called }

  // Whatever fails, no other page that the store had is written over or cut off, but for the mark.
  claim before io.File.write_at(file, at, bytes) {
    if file.name == @pages.name {
      is_one_of(images, at, bytes)
        or is_mark(at, bytes)
        or (at >= old_count * 4096 and has_only_zeros(bytes))
    }
  }

  claim before io.File.resize(file, size) {
    if file.name == @pages.name { size == old_count * 4096 and not Writer.apply called }
  }

  // Nor is an undamaged page past its end.
  claim before io.File.write_at(_, _, _) { has_only_room_from(@pages.name, old_count) }
  claim before io.File.resize(_, _) { has_only_room_from(@pages.name, old_count) }

  writer = Writer { pages: @pages, journal: @journal else fail Stranded {} }
  check_nothing_past(@pages, old_count)
  replaced = images.map(image => if image.id < old_count {
    checksum_at(@pages, image.id)
  } else {
    zero_page_checksum
  })

  record = journal.encode(images, replaced)
  writer.reserve(offset_of(old_count), offset_of(new_count), record.size) catch cause {
    if cause.reason is :full { writer.give_back(offset_of(old_count)) }
    fail cause
  }

  writer.apply(record, images, :write_record) catch cause { fail Unconfirmed { cause } }
  writer.clear_journal() catch cause { fail Unconfirmed { cause } }
}

// Past the end, an interrupted change leaves only zeroed or garbled room. A page may hold notes.
fn check_nothing_past(pages: io.File, end: PageId) {
  if first_undamaged_page(pages, end) is some(id) { fail Damage { page: id, flaw: :page_past_end } }
}

// A full disk then stops a change before it counts. And if a later sync fails, writing the same
// bytes again repairs it, which isn't so for blocks that a file has only just gained.
fn Writer.reserve(self, old_size: Size, new_size: Size, record_size: Size) {
  claim before io.File.write_at(_, _, bytes) { has_only_zeros(bytes) }
  claim if succeeds {
    has_written_zeros(@pages.name, old_size, new_size) and is_synced(@pages.name)
  }

  claim if succeeds {
    has_written_zeros(@journal.name, 0, record_size) and is_synced(@journal.name)
  }

  // A change that stopped in this step may have left zeros, which can't be trusted to be on disk.
  if @pages.size() > old_size { @pages.resize(old_size) }
  if new_size > old_size {
    write_zeros(@pages, old_size, new_size)
    @pages.sync()
  }

  write_zeros(@journal, 0, record_size)
  @journal.sync()
}

// `reserve` wrote only zeros, so their room can be given back as it is.
fn Writer.give_back(self, old_size: Size) {
  claim never uses files except [io.File.resize]

  @journal.resize(0)
  @pages.resize(old_size)
}

fn Writer.apply(self, record: [u8], images: [Image], first_step: Step) {
  proved require journal.holds(record, images)
  claim never uses files except [io.File.write_at, io.File.sync]

  // No page is touched until the record is safely in the journal.
  claim before io.File.write_at(file, _, _) {
    if file.name == @pages.name {
      is_synced(@journal.name)
        and (first_step != :write_record or any io.File.write_at(written, at, bytes) returned _ {
          written.name == @journal.name and at == 0 and bytes == record
        })
    }
  }

  // No page is touched until this record's mark has been synced, or once it's being removed.
  claim before io.File.write_at(file, at, bytes) {
    if file.name == @pages.name and not is_mark(at, bytes) {
      (first_step == :write_pages
          or has_set_mark(@pages.name, :of_record(journal.checksum_of(record))))
        and not any io.File.write_at(_, offset, written) returned _ {
          is_mark(offset, written) and mark.decode(written) == :absent
        }
    }
  }

  // The mark is only removed once every page has been written and synced.
  claim before io.File.write_at(_, at, bytes) {
    if is_mark(at, bytes) and mark.decode(bytes) != :of_record(journal.checksum_of(record)) {
      is_synced(@pages.name) and (first_step == :remove_mark or has_written(@pages.name, images))
    }
  }

  claim if succeeds { has_set_mark(@pages.name, :absent) }
  claim if succeeds { is_synced(@pages.name) and io.File.write_at never failed }

  // Each page is written whole, at its own offset, and nothing else but the record and the mark.
  claim if succeeds and first_step != :remove_mark { has_written(@pages.name, images) }
  claim before io.File.write_at(file, at, bytes) {
    if file.name == @pages.name {
      is_one_of(images, at, bytes) or is_mark(at, bytes)
    } else {
      file.name == @journal.name and at == 0 and bytes == record
    }
  }

  if first_step == :write_record { @journal.write_at(0, record) }
  @journal.sync()  // A journal that's been put back needs this too.
  if first_step is :write_record | :write_mark {
    @write_mark(mark.encode(journal.checksum_of(record)))
  }

  if first_step != :remove_mark {
    for image in images { @pages.write_at(offset_of(image.id), image.bytes) }
    @pages.sync()
  }

  @write_mark(mark.zeros())
}

fn Writer.write_mark(self, bytes: [u8]) {
  @pages.write_at(mark.start, bytes)
  @pages.sync()
}

fn Writer.restore_label(self) {
  @pages.write_at(0, label_bytes)
  @pages.sync()
}
