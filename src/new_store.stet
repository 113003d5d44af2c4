// What every store begins as, whether `init`, a salvage or a wipe makes it.
//
// This isn't in tree.stet, since storage.stet needs it to finish a wipe before there's a tree to
// open. It only uses the layouts of pages.
import ./header_page { Header, header_id }
import ./node { Node }
import ./page { Page, no_page }

// The pages after the label.
pub fn pages() -> List<Page> {
  // They're a header, and the empty leaf that it gives as the root.
  claim result.size == 2 and Header { root: 2, page_count: 3, first_free: 0 }.is_in(result[0])
  claim result[1].kind == :node and result[1].next == 0 and result[1].body == Node.leaf([]).bytes()

  header = Header { root: header_id + 1, page_count: header_id + 2, first_free: no_page }
  [header.page(), Page { kind: :node, body: Node.leaf([]).encode() }]
}
