// The terms that the claims about a store's files are written in. None of this runs.
part of storage

spec fn keeps_to_one_folder() -> Bool { io.Folder.open_to_edit.calls.size <= 1 }

spec fn has_locked(name: Str) -> Bool {
  any io.File.lock(file, _, is_shared) returned _ { file.name == name and not is_shared }
}

// Whether this is just what `inspect` found, in a page file that's locked and isn't being wiped.
spec fn was_inspected_in_turn(found: Inspection) -> Bool {
  has_locked(found.pages.name)
    and finish_any_wipe returned _
    and any inspect(_, _) returned inspected { identical(inspected, found) }
}

// Whether this is a whole record: the one that the mark names, if it names one.
spec fn is_record_for(record: [u8], found_mark: Mark) -> Bool {
  (any images: List<Image> { journal.holds(record, images) })
    and if found_mark is :of_record(named) { named == xxh.xxh64(record[..record.size - 8]) }
}

// All that recovery takes on trust from an inspection.
spec fn Verdict.is_true_of(self, record: [u8], found_mark: Mark) -> Bool {
  match self {
    :empty => record.is_empty()
    :incomplete => every images: List<Image> { not journal.holds(record, images) }
    :misfit => true
    :fits(images, step) => journal.holds(record, images)
      and (every other: List<Image> {
        if journal.holds(record, other) { other == images }
      })
      and is_record_for(record, found_mark)
      and (step != :write_mark or found_mark != :absent)
      and (step != :write_pages or found_mark is :of_record(_))
  }
}

// Whether each whole page from this one to a file's end has been read, and wasn't undamaged.
spec fn has_only_room_from(name: Str, first: PageId) -> Bool {
  any io.File.size(file) returned size {
    file.name == name and every id in Int(first)..min(size / 4096, 0xffff_ffff) {
      any read_page(tried, number) failed Damage(_) { tried.name == name and number == id }
    }
  }
}

// Whether everything that's been written to this file so far has been synced.
spec fn is_synced(name: Str) -> Bool {
  after io.File.write_at(written, _, _) returned _ {
    written.name != name or any io.File.sync(synced) returned _ { synced.name == name }
  }
}

spec fn is_one_of(images: [Image], at: Int, bytes: [u8]) -> Bool {
  any image in images { at == image.id * 4096 and bytes == image.bytes }
}

spec fn is_mark(at: Int, bytes: [u8]) -> Bool { at == 3328 and bytes.size == 16 }

spec fn is_wipe_mark(at: Int, bytes: [u8]) -> Bool {
  (at == 2816 or at == 3328) and bytes == mark.of_wipe
}

// Whether this mark has been written to a file, and then synced and not written over.
spec fn has_set_mark(name: Str, expected: Mark) -> Bool {
  (any io.File.write_at(file, at, bytes) returned _ { file.name == name and is_mark(at, bytes) })
    and after io.File.write_at(file, at, bytes) returned _ {
      file.name != name
        or not is_mark(at, bytes)
        or (mark.decode(bytes) == expected
          and any io.File.sync(synced) returned _ { synced.name == name })
        or any io.File.write_at(later, offset, written) returned _ {
          later.name == name and is_mark(offset, written)
        }
    }
}

spec fn is_label(at: Int, bytes: [u8]) -> Bool { at == 0 and bytes == label_bytes }

// Whether each of these images has been written at its offset in a file.
spec fn has_written(name: Str, images: [Image]) -> Bool {
  every image in images {
    any io.File.write_at(file, at, bytes) returned _ {
      file.name == name and at == image.id * 4096 and bytes == image.bytes
    }
  }
}

spec fn has_only_zeros(bytes: [u8]) -> Bool {
  every byte in bytes { byte == 0 }
}

// Whether a zero has been written at each position in this range of a file.
spec fn has_written_zeros(name: Str, start: Int, end: Int) -> Bool {
  every position in start..end {
    any io.File.write_at(file, at, bytes) returned _ {
      file.name == name and at <= position < at + bytes.size and bytes[position - at] == 0
    }
  }
}
