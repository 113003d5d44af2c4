// While a change's pages are being written, the page file has a mark that names the change:
//
//     the checksum of its record (8) | the same, with each bit flipped (8)
//
// So the page file can say by itself that it needs a journal, and which. At other times these bytes
// are zeros, like the rest of the label's gap.
import ./page { page_size }

// This is in the label's page, in a 512-byte sector that holds nothing else.
pub const start = 3328
pub const size = 16

// A wipe's mark is made of bytes that neither damage nor another kind of file is likely to have. It
// goes in a sector of its own first, so that garbling it can't harm the mark of a change.
pub const wipe_start = 2816

pub const of_wipe: List<u8> =
  concat(["wipe", [0xc1, 0x5e, 0x09, 0xf7, 0x83, 0x2a, 0xd4, 0x6b, 0x1c, 0xb8, 0xe0, 0x95]])

// Only `absent` shows that the pages are whole, since an unreadable mark may once have been good.
pub type Mark = absent | of_record(checksum: u64) | unreadable

pub fn encode(checksum: u64) -> List<u8> {
  claim result.size == 16 and decode(result) == :of_record(checksum)

  var bytes = List<u8>()
  bytes.put_le64(checksum)
  bytes.put_le64(~checksum)
  bytes
}

pub fn zeros() -> List<u8> {
  claim result.size == 16 and decode(result) == :absent

  List.filled(size, u8(0))
}

pub fn decode(bytes: [u8]) -> Mark {
  require bytes.size == size

  (checksum, flipped) = (bytes.load_le64(0), bytes.load_le64(8))
  if checksum == 0 and flipped == 0 { return :absent }
  if flipped == ~checksum { :of_record(checksum) } else { :unreadable }
}

pub fn find(first_page: [u8]) -> Mark {
  require first_page.size == page_size

  // A rescue copy has zeros in place of a page that it couldn't read, whatever mark that had.
  if has_only_zeros(first_page) { :unreadable } else { decode(first_page[start..start + size]) }
}

fn has_only_zeros(bytes: [u8]) -> Bool { bytes.all(byte => byte == 0) }

// Whether there's something where the mark goes, and the rest of its sector is zeros. If it
// isn't, the mark's bytes may be rubbish too.
pub fn stands_alone(first_page: [u8]) -> Bool {
  not has_only_zeros(first_page[start..start + size])
    and has_only_zeros(first_page[start - 256..start])
    and has_only_zeros(first_page[start + size..start + 256])
}

test "a damaged mark isn't taken for another, or for none" (checksum: u64) {
  var bytes = encode(checksum)
  bytes[each(0..size)] ^= 0x40
  expect decode(bytes) == :unreadable
}
