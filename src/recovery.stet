// Decides whether a whole record is finished, and from which step.
//
// Each step of a change is synced before the next begins. So the last one that shows in the files
// is done again, since what reads back may never have reached the disk. The earlier ones aren't,
// since a power cut could garble a record or a mark that the pages now depend on.
import ./mark { Mark }

pub type Step = write_record | write_mark | write_pages | remove_mark

// What the page file has where a record's pages go. One that the change leaves the same
// counts as neither old nor new.
pub data Progress {
  has_old: Bool = false,
  has_new: Bool = false,
  has_other: Bool = false,
  // An undamaged page past the header's end is neither old nor new, so a later change wrote it.
  has_later: Bool = false,
}

// Returns none if the record with this checksum isn't for this page file.
pub fn first_step(found_mark: Mark, checksum: u64, pages: Progress) -> Step? {
  // The right record finishes a marked change, and no other does. None undoes a later change.
  claim if found_mark is :of_record(named) {
    (result is not none) == (named == checksum and not pages.has_later)
  }

  claim if found_mark is not :of_record(_) {
    (result is none) == (pages.has_other or pages.has_later)
  }

  // A store that's half changed is never left without its mark or its record.
  claim if result == :write_record { found_mark == :absent }
  claim if result == :write_pages { found_mark == :of_record(checksum) }
  claim if result == :remove_mark {
    found_mark is not :of_record(_) and not pages.has_old and not pages.has_other
  }

  if pages.has_later { return none }
  if found_mark is :of_record(named) {
    if named != checksum { return none }
    return if pages.has_new or pages.has_other { :write_pages } else { :write_mark }
  }

  if pages.has_other { return none }
  if not pages.has_old { return :remove_mark }
  if found_mark == :absent { :write_record } else { :write_mark }
}
