// Lemmas about chains of pages.
part of pager

proof fn keeps_bytes(before: Pager, after: Pager, ids: [PageId]) {
  claim every saved: Saved {
    if every id in ids { before.changed.get(id) == after.changed.get(id) } {
      before.bytes_in(saved, ids) == after.bytes_in(saved, ids)
    }
  }
}

// A page begins only one chain.
proof fn only_chain(
  pages: Pager,
  saved: Saved,
  first: PageId,
  kind: Kind,
  one: [PageId],
  other: [PageId],
) {
  require pages.is_chain(saved, first, kind, one), pages.is_chain(saved, first, kind, other)
  claim one == other

  prove every at in 0..one.size { at < other.size and one[at] == other[at] }
}

// The chain that a page links to is the rest of its own, and doesn't lead back to it.
proof fn rest_of_chain(pages: Pager, first: PageId, kind: Kind, next: PageId) {
  claim every saved: Saved {
    every rest: List<PageId> {
      if next != no_page
          and pages.links(saved, first, kind, next)
          and pages.is_chain(saved, next, kind, rest) {
        not rest.has(first) and every whole: List<PageId> {
          if pages.is_chain(saved, first, kind, whole) { whole[1..] == rest }
        }
      }
    }
  } by {
    if rest.find(first) is some(at) { only_chain(pages, saved, next, kind, rest, rest[at + 1..]) }
    prove every whole: List<PageId> {
      if pages.is_chain(saved, first, kind, whole) { whole[1..] == rest }
    } by {
      only_chain(pages, saved, next, kind, rest, whole[1..])
    }
  }
}
