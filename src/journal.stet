// The layout of the journal, which holds one change:
//
//     page number (4) | page image, for each page that changes
//     a checksum of the page that it replaces (8), for each of them
//     the format (1) | a checksum of all this (8)
//
// These are the pages as they will be. A journal of the old pages would make one more copy of the
// very note that's being erased.
//
// Format 1 had only the first line and the last checksum. Its size is even, and format 2's is odd.
import xxh
import ./page { Image, page_size }

const id_size = 4
pub const entry_size = id_size + page_size
const checksum_size = 8
const format: u8 = 2

// Whether a record has exactly these pages, in this order, and their checksum.
pub spec fn holds(record: [u8], images: [Image]) -> Bool {
  end = record.size - 8
  (end == images.size * 4108 + 1 or end == images.size * 4100)
    and little_endian(record[end..]) == xxh.xxh64(record[..end])
    and has_entries(record, images)
}

spec fn has_entries(record: [u8], images: [Image]) -> Bool {
  every index, image in images { has_entry(record, index * 4100, image) }
}

spec fn has_entry(record: [u8], start: Int, image: Image) -> Bool {
  0 <= start <= record.size - 4100
    and little_endian(record[start..start + 4]) == image.id
    and record[start + 4..start + 4100] == image.bytes
}

pub proof fn reads_back(images: [Image], replaced: [u64]) {
  require replaced.size == images.size
  claim decode(encode(images, replaced)) is some(found) and found == images
}

pub fn encode(images: [Image], replaced: [u64]) -> List<u8> {
  require replaced.size == images.size
  claim holds(result, images)

  var record = List<u8>()
  record.reserve(images.size * (entry_size + checksum_size) + 1 + checksum_size)
  for done, image in images {
    invariant record.size == done * 4100 and has_entries(record, images[..done])

    record.put_le32(image.id)
    record.extend(image.bytes)
  }

  for done, checksum in replaced {
    invariant record.size == images.size * 4100 + done * 8 and has_entries(record, images)

    record.put_le64(checksum)
  }

  record.push(format)
  record.put_le64(xxh.xxh64(record))
  record
}

// This tells one whole record from another.
pub fn checksum_of(record: [u8]) -> u64 { record.load_le64(record.size - checksum_size) }

fn is_format_1(record: [u8]) -> Bool { record.size % 2 == 0 }

// Returns none if no whole record has this size.
fn page_count(record: [u8]) -> Size? {
  (size_per_page, end_size) = if is_format_1(record) {
    (entry_size, checksum_size)
  } else {
    (entry_size + checksum_size, 1 + checksum_size)
  }

  if record.size % size_per_page == end_size { record.size / size_per_page } else { none }
}

// The checksums of the pages that a whole record replaces, unless it's in format 1.
pub fn replaced_checksums(record: [u8]) -> List<u64>? {
  if is_format_1(record) { return none }
  count = try page_count(record)
  List.filled_by(count, index => record.load_le64(count * entry_size + index * checksum_size))
}

// Returns none unless the record is whole, as when it was only partly written or partly cleared.
pub fn decode(record: [u8]) -> List<Image>? {
  claim if succeeds and result is some(found) { holds(record, found) }
  claim every written: List<Image> {
    if holds(record, written) { succeeds and result == written }
  }

  count = try page_count(record)
  if checksum_of(record) != xxh.xxh64(record[..record.size - checksum_size]) { return none }

  var images = List<Image>()
  for index in 0..count {
    invariant images.size == index and has_entries(record, images)

    prove every written: List<Image> {
      if holds(record, written) {
        index < written.size and has_entry(record, index * 4100, written[index])
      }
    }

    images.push(read_entry(record, index * entry_size))
  }

  images
}

// A page has its own checksum, so this needs no more of its record.
pub fn is_undamaged_entry(entry: [u8]) -> Bool {
  _ = read_entry(entry, 0).page() catch _ { return false }
  true
}

fn read_entry(record: [u8], start: Size) -> Image {
  require start + entry_size <= record.size
  claim if succeeds { has_entry(record, start, result) }
  claim every image: Image {
    if has_entry(record, start, image) { succeeds and result == image }
  }

  Image.checked(record.load_le32(start), record[start + id_size..start + entry_size])
}
