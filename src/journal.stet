// The layout of the journal, which holds one change:
//
//     page number (4) | page image, for each page that changes, and then a checksum (8)
//
// These are the pages as they will be. A journal of the old pages would make one more copy of the
// very note that's being erased.
import xxh
import ./page { Image, page_size }

const id_size = 4
const entry_size = id_size + page_size
const checksum_size = 8

pub fn encode(images: [Image]) -> List<u8> {
  var record = List<u8>()
  record.reserve(images.size * entry_size + checksum_size)
  for image in images {
    record.put_le32(image.id)
    record.extend(image.bytes)
  }

  record.put_le64(xxh.xxh64(record))
  record
}

// Returns none unless the record is whole, as when it was only partly written or partly cleared.
pub fn decode(record: [u8]) -> List<Image>? {
  if record.size % entry_size != checksum_size { return none }
  entries = record[..record.size - checksum_size]
  if record.load_le64(entries.size) != xxh.xxh64(entries) { return none }
  entries.chunks(entry_size).map(entry => Image.checked(entry.load_le32(0), entry[id_size..]))
}
