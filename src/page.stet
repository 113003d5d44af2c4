// The layout of a page:
//
//     kind (1) | body size (2) | next page (4) | body | the gap, all zeros | checksum (4)
//
// A page is never patched. Each change builds its image again from what's still live, so text that
// has moved or gone has nowhere to stay.
import xxh

pub const page_size = 4096
const body_start = 7
const checksum_start = page_size - 4
pub const max_body_size = checksum_start - body_start

pub type PageId = u32
pub type Body = List<u8> where it.size <= max_body_size

// A case's position is its code in the file.
pub type Kind = label | header | node | text | free

pub data Page { kind: Kind, body: Body = [], next: PageId = no_page }

// Ends a list of pages. Page 0 is the store's label, which nothing links to.
pub const no_page: PageId = 0

pub table Flaw       | message: LogLine {
  bytes_in_gap       | "has leftover bytes in its gap"
  bad_checksum       | "doesn't match its checksum"
  malformed          | "is malformed"
  missing            | "is past the end of the file"
  wrong_kind         | "isn't the kind of page that its link expects"
  loops              | "leads into a loop"
  out_of_order       | "has keys that are out of order"
  wrong_level        | "is at the wrong level of the tree"
  used_twice         | "is linked to twice"
  stale_signpost     | "has a signpost that doesn't come from the live keys beside it"
  stale_place        | "has a bookmark that isn't at a live note"
  bytes_in_free_page | "is free, but has leftover bytes"
  unreachable        | "is neither in the tree nor on the free list"
  bytes_past_end     | "is past the store's end, and there are leftover bytes from there on"
  page_past_end      | "is past the store's end, so the header is out of date"
}

pub data Damage { page: PageId, flaw: Flaw }

pub Damage is Shown {
  fn text(self) -> LogLine { "page {@page} {@flaw.message}" }
}

// The bytes of a page, and where they belong. Pages only reach the disk as one of these.
pub type Image { pub readonly id: PageId, pub readonly bytes: List<u8> }
  claim @bytes.size == 4096
  // Nothing lingers between the body and the checksum.
  claim 7 + @bytes.load_le16(1) <= 4092
  claim every at in 7 + @bytes.load_le16(1)..4092 { @bytes[at] == 0 }
  claim @bytes.load_le32(4092) == xxh.xxh32(@bytes[..4092], @id)

pub fn offset_of(id: PageId) -> Size { Int(id) * page_size }

// The page's number is the seed, so that a page at the wrong offset is noticed too.
fn checksum(id: PageId, bytes: [u8]) -> u32 { xxh.xxh32(bytes[..checksum_start], id) }

pub spec fn Image.is_of(self, page: Page) -> Bool {
  @bytes[0] == Int(page.kind)
    and @bytes.load_le32(3) == page.next
    and @bytes[7..7 + @bytes.load_le16(1)] == page.body
}

pub fn Page.image(self, id: PageId) -> Image {
  // The image holds the body and no other text.
  claim result.id == id and result.bytes.load_le16(1) == @body.size
  claim result.bytes[7..7 + @body.size] == @body
  claim result.is_of(self) and result.page() == self

  var bytes = List.filled(page_size, u8(0))
  bytes[0] = u8(Int(@kind))
  bytes.store_le16(1, u16(@body.size))
  bytes.store_le32(3, @next)
  bytes[body_start..body_start + @body.size].copy_from(@body)
  bytes.store_le32(checksum_start, checksum(id, bytes))
  Image { id, bytes }
}

// Checks bytes that were read from a file.
pub fn Image.checked(id: PageId, take bytes: List<u8>) -> Image {
  require bytes.size == page_size
  claim if succeeds { result.id == id and result.bytes == old bytes }
  claim every image: Image {
    if image.id == id and image.bytes == old bytes { succeeds }
  }

  gap_start = body_start + Int(bytes.load_le16(1))
  if gap_start > checksum_start { fail Damage { page: id, flaw: :malformed } }
  if bytes[gap_start..checksum_start].any(byte => byte != 0) {
    fail Damage { page: id, flaw: :bytes_in_gap }
  }

  if bytes.load_le32(checksum_start) != checksum(id, bytes) {
    fail Damage { page: id, flaw: :bad_checksum }
  }

  Image { id, bytes }
}

pub fn Image.page(self) -> Page {
  claim if succeeds { @is_of(result) }

  kind = Kind.all.get(@bytes[0]) else fail Damage { page: @id, flaw: :malformed }
  body = @bytes[body_start..body_start + Int(@bytes.load_le16(1))]
  Page { kind, body, next: @bytes.load_le32(3) }
}
