// The layout of the header's body:
//
//     root (4) | page count (4) | first free page (4) | if there's a place: leaf (4) | index (4)
import ./page { Damage, Page, PageId, no_page }

pub const header_id: PageId = 1

// The place in a round, as the header keeps it. It points at the note that `next` showed last, by
// its leaf and its position there, so it holds nothing of the note's key.
pub data SavedPlace { leaf: PageId, index: u32 }

pub data Header { root: PageId, page_count: PageId, first_free: PageId, place: SavedPlace? = none }

// A header only has room for a place while there is one.
const header_size = 12
const place_size = 8

pub spec fn Header.is_in(self, contents: Page) -> Bool {
  contents.kind == :header
    and contents.next == no_page
    and contents.body.le32(0) == @root
    and contents.body.le32(4) == @page_count
    and contents.body.le32(8) == @first_free
    and match @place {
      none => contents.body.size == 12
      some(kept) => contents.body.size == 20
        and contents.body.le32(12) == kept.leaf
        and contents.body.le32(16) == kept.index
    }
}

pub fn Header.page(self) -> Page {
  claim @is_in(result)

  var body = List<u8>()
  body.put_le32(@root)
  body.put_le32(@page_count)
  body.put_le32(@first_free)
  if @place is some(kept) {
    body.put_le32(kept.leaf)
    body.put_le32(kept.index)
  }

  Page { kind: :header, body }
}

pub fn parse_header(contents: Page) -> Header {
  Page { kind, body, next } = contents
  has_place = body.size == header_size + place_size
  if kind != :header or (body.size != header_size and not has_place) or next != no_page {
    fail Damage { page: header_id, flaw: :malformed }
  }

  Header {
    root: body.load_le32(0),
    page_count: body.load_le32(4),
    first_free: body.load_le32(8),
    place: if has_place {
      SavedPlace { leaf: body.load_le32(12), index: body.load_le32(16) }
    } else {
      none
    },
  }
}
