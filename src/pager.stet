// Hands out a store's pages as chains, each of which holds one run of bytes of any length. Changes
// stay in memory until `commit`.
import ./header_page { SavedPlace, Header, header_id, parse_header }
import ./page { Damage, Image, Kind, Page, PageId, max_body_size, no_page, offset_of }
import ./storage { Refusal, Saved, Storage, reads_agree }

part proofs/pager

pub fn read_header(files: Storage) -> Header {
  claim if succeeds {
    any Storage.read(_, id) returned found { id == header_id and result.is_in(found) }
  }

  parse_header(files.read(header_id))
}

pub type Pager {
  pub readonly files: Storage,
  pub readonly header: Header,
  saved_header: Header,
  changed: Map<PageId, Page> = Map(),
}
  // A page that's written as free has nothing in it but its link to the next one.
  claim every _, contents in @changed { contents.kind != :free or contents.body.is_empty() }
  // A page that's added at the end is never the label or the header.
  claim @header.page_count > header_id
  // A commit may cut the file back to the saved count, so that has to stay the one that was read.
  claim every method { @saved_header == old @saved_header }

// A page as it will be once this change is committed.
spec fn Pager.page(self, saved: Saved, id: PageId) -> Page? {
  if @changed.has(id) { @changed.get(id) } else { saved.get(id) }
}

spec fn Pager.links(self, saved: Saved, id: PageId, kind: Kind, next: PageId) -> Bool {
  @page(saved, id) is some(found) and found.kind == kind and found.next == next
}

// Whether each of these pages is of this kind, and links to the one after it, or at last to `end`.
spec fn Pager.leads_to(self, saved: Saved, ids: [PageId], kind: Kind, end: PageId) -> Bool {
  every at, id in ids {
    @links(saved, id, kind, if at + 1 < ids.size { ids[at + 1] } else { end })
      and (at == 0 or id != no_page)
  }
}

// Whether these are all of the pages of the chain that begins at `first`.
spec fn Pager.is_chain(self, saved: Saved, first: PageId, kind: Kind, ids: [PageId]) -> Bool {
  ids.first() == first and @leads_to(saved, ids, kind, no_page)
}

spec fn Pager.body(self, saved: Saved, id: PageId) -> [u8] {
  if @page(saved, id) is some(found) { found.body } else { [] }
}

spec fn Pager.bytes_in(self, saved: Saved, ids: [PageId]) -> [u8] {
  ids.flat_map(id => @body(saved, id))
}

// Whether the chain that begins at `first` holds these bytes and no others.
pub spec fn Pager.holds(self, saved: Saved, first: PageId, kind: Kind, bytes: [u8]) -> Bool {
  any ids: List<PageId> {
    @is_chain(saved, first, kind, ids) and @bytes_in(saved, ids) == bytes
  }
}

spec fn Pager.is_in_use(self, saved: Saved, id: PageId) -> Bool {
  id < @header.page_count and not (@page(saved, id) is some(found) and found.kind == :free)
}

spec fn Pager.has_blanked(self, id: PageId) -> Bool {
  @changed.get(id) is some(found) and found.kind == :free and found.body.is_empty()
}

spec fn Pager.has_blanked_only(self, before: Pager, ids: [PageId]) -> Bool {
  every id: PageId {
    if ids.has(id) { @has_blanked(id) } else { @changed.get(id) == before.changed.get(id) }
  }
}

pub fn Pager.new(take files: Storage) -> Pager {
  claim if succeeds {
    any read_header(_) returned found { result.header == found and result.saved_header == found }
  }

  header = read_header(files)
  if header.page_count <= header_id { fail Damage { page: header_id, flaw: :malformed } }
  if files.size() < offset_of(header.page_count) {
    fail Damage { page: header.page_count - 1, flaw: :missing }
  }

  Pager { files, header, saved_header: header }
}

pub fn Pager.set_root(edit self, id: PageId) { @header.root = id }

pub fn Pager.set_place(edit self, saved_place: SavedPlace?) { @header.place = saved_place }

fn Pager.read_page(self, id: PageId, kind: Kind) -> Page {
  if id >= @header.page_count { fail Damage { page: id, flaw: :missing } }
  found = if @changed.get(id) is some(unsaved) { copy unsaved } else { @files.read(id) }
  if found.kind != kind { fail Damage { page: id, flaw: :wrong_kind } }
  found
}

// Visits each page of a chain, and returns their numbers. The free pages are a chain too.
pub fn Pager.each_page<E>(
  self,
  first: PageId,
  kind: Kind,
  visit: fn(PageId, [u8]) fails E | Damage,
) -> List<PageId> {
  claim every saved: Saved {
    if succeeds and reads_agree(saved) { @is_chain(saved, first, kind, result) }
  }

  var id = first, ids = List<PageId>()
  for _ in 0..@header.page_count {
    invariant every saved: Saved {
      if reads_agree(saved) { @leads_to(saved, ids, kind, id) }
    }

    invariant if ids.is_empty() { id == first } else { ids[0] == first and id != no_page }

    found = @read_page(id, kind)
    visit(id, found.body)
    ids.push(id)
    if found.next == no_page { return ids }
    id = found.next
  }

  fail Damage { page: first, flaw: :loops }
}

pub fn Pager.read(self, first: PageId, kind: Kind) -> List<u8> {
  claim every saved: Saved {
    if succeeds and reads_agree(saved) { @holds(saved, first, kind, result) }
  }

  var id = first, bytes = List<u8>()
  spec var ids: [PageId] = []
  for count in 0..@header.page_count {
    invariant ids.size == count
    invariant every saved: Saved {
      if reads_agree(saved) {
        @leads_to(saved, ids, kind, id) and @bytes_in(saved, ids) == bytes
      }
    }

    invariant if ids.is_empty() { id == first } else { ids[0] == first and id != no_page }

    found = @read_page(id, kind)
    bytes.extend(found.body)
    spec ids = ids + [id]
    if found.next == no_page {
      prove every saved: Saved {
        if reads_agree(saved) {
          @is_chain(saved, first, kind, ids) and @bytes_in(saved, ids) == bytes
        }
      }

      return bytes
    }

    id = found.next
  }

  fail Damage { page: first, flaw: :loops }
}

// Returns the first page of a new chain.
pub fn Pager.add(edit self, kind: Kind, bytes: [u8]) -> PageId {
  require kind != :free

  // The chain holds the bytes, and takes no page that was in use.
  claim every saved: Saved {
    if succeeds and reads_agree(saved) {
      @holds(saved, result, kind, bytes)
        and not (old self).is_in_use(saved, result)
        and every id: PageId {
          if (old self).is_in_use(saved, id) { @changed.get(id) == (old @changed).get(id) }
        }
    }
  }

  first = @allocate(kind)
  @fill(first, kind, bytes)
  first
}

// Whether each page that was in a chain is still in it or blanked, and no other in use has changed.
spec fn Pager.has_replaced(
  self,
  before: Pager,
  saved: Saved,
  was: [PageId],
  chain: [PageId],
) -> Bool {
  opaque
  every id: PageId {
    if was.has(id) {
      chain.has(id) or @has_blanked(id)
    } else {
      not before.is_in_use(saved, id) or @changed.get(id) == before.changed.get(id)
    }
  }
}

// Replaces what a chain holds. Its first page stays the same.
pub fn Pager.rewrite(edit self, first: PageId, kind: Kind, bytes: [u8]) {
  require kind != :free
  claim every saved: Saved {
    if succeeds and reads_agree(saved) { @holds(saved, first, kind, bytes) }
  }

  claim every saved: Saved {
    every was: List<PageId> {
      if succeeds and reads_agree(saved) and (old self).is_chain(saved, first, kind, was) {
        any chain: List<PageId> {
          @is_chain(saved, first, kind, chain) and @has_replaced(old self, saved, was, chain)
        }
      }
    }
  }

  @free_rest(first, kind)
  spec freed = self
  @fill(first, kind, bytes)
  prove every saved: Saved {
    every was: List<PageId> {
      every chain: List<PageId> {
        if was.first() == first
            and freed.has_blanked_only(old self, was[1..])
            and @has_filled(freed, saved, first, kind, chain, bytes) {
          @has_replaced(old self, saved, was, chain)
        }
      }
    }
  }
}

// Frees all of a chain but its first page.
fn Pager.free_rest(edit self, first: PageId, kind: Kind) {
  require kind != :free
  claim @header.page_count == old @header.page_count
  claim every saved: Saved {
    if succeeds and reads_agree(saved) { @is_in_use(saved, first) }
  }

  claim every saved: Saved {
    every was: List<PageId> {
      if succeeds and reads_agree(saved) and (old self).is_chain(saved, first, kind, was) {
        @has_blanked_only(old self, was[1..])
      }
    }
  }

  rest = @read_page(first, kind).next
  proof rest_of_chain(self, first, kind, rest)
  if rest != no_page { @free(rest, kind) }
}

// Blanks each page of a chain now, and doesn't wait for it to be used again.
pub fn Pager.free(edit self, first: PageId, kind: Kind) {
  // Every page of the chain is blanked, and no other page changes.
  claim every saved: Saved {
    if succeeds and reads_agree(saved) {
      any chain: List<PageId> {
        (old self).is_chain(saved, first, kind, chain) and @has_blanked_only(old self, chain)
      }
    }
  }

  ids = @each_page(first, kind, (_, _) => {})
  for at, id in reverse ids {
    invariant @has_blanked_only(old self, ids[at..])

    @changed[id] = Page { kind: :free, next: @header.first_free }
    @header.first_free = id
  }
}

fn Pager.allocate(edit self, kind: Kind) -> PageId {
  claim every saved: Saved {
    if succeeds and reads_agree(saved) { not (old self).is_in_use(saved, result) }
  }

  var id = @header.first_free
  if id != no_page {
    @header.first_free = @read_page(id, :free).next
  } else {
    id = @header.page_count
    @header.page_count = id.checked_add(1) else fail Refusal.out_of_pages
  }

  @changed[id] = Page { kind }
  id
}

// Whether only this chain's pages have changed, and it took none that was in use but its first.
spec fn Pager.has_filled(
  self,
  before: Pager,
  saved: Saved,
  first: PageId,
  kind: Kind,
  chain: [PageId],
  bytes: [u8],
) -> Bool {
  @is_chain(saved, first, kind, chain) and @bytes_in(saved, chain) == bytes and every id: PageId {
    if chain.has(id) {
      id == first or not before.is_in_use(saved, id)
    } else {
      @changed.get(id) == before.changed.get(id)
    }
  }
}

fn Pager.fill(edit self, first: PageId, kind: Kind, bytes: [u8]) {
  require kind != :free
  claim every saved: Saved {
    if succeeds and reads_agree(saved) and (old self).is_in_use(saved, first) {
      any chain: List<PageId> { @has_filled(old self, saved, first, kind, chain, bytes) }
    }
  }

  var id = first, rest = bytes
  spec var ids: [PageId] = []
  while rest.size > max_body_size {
    invariant ids.size + rest.size <= bytes.size and (ids.is_empty() or rest.size > 0)
    invariant if ids.is_empty() { id == first } else { ids[0] == first and id != no_page }
    invariant @header.page_count >= old @header.page_count
    invariant every other: PageId {
      other == id or ids.has(other) or @changed.get(other) == (old @changed).get(other)
    }

    invariant every saved: Saved {
      if reads_agree(saved) and (old self).is_in_use(saved, first) {
        @leads_to(saved, ids, kind, id) and not ids.has(id) and every other in ids + [id] {
          @is_in_use(saved, other) and (other == first or not (old self).is_in_use(saved, other))
        }
      }
    }

    invariant every saved: Saved {
      if reads_agree(saved) and (old self).is_in_use(saved, first) {
        @bytes_in(saved, ids) + rest == bytes
      }
    }

    spec earlier = self
    next = @allocate(kind)
    @changed[id] = Page { kind, body: rest[..max_body_size], next }
    proof keeps_bytes(earlier, self, ids)
    spec ids = ids + [id]
    id = next
    rest = rest[max_body_size..]
  }

  spec unfinished = self
  @changed[id] = Page { kind, body: rest }
  proof keeps_bytes(unfinished, self, ids)
  prove every saved: Saved {
    if reads_agree(saved) and (old self).is_in_use(saved, first) {
      @has_filled(old self, saved, first, kind, ids + [id], bytes)
    }
  }
}

pub fn Pager.commit(take self) {
  // Every page that changed is handed on as it now is, with the header and no other page.
  claim if succeeds and (not @changed.is_empty() or @header != @saved_header) {
    Storage.commit returned _
  }

  claim before Storage.commit(_, images, old_count, new_count) {
    pages = SpecMap.of(@changed).with_entry(header_id, @header.page())
    (every id, _ in pages {
      any image in images { image.id == id }
    })
      and (every image in images {
        pages.get(image.id) is some(contents) and image.is_of(contents)
      })
      and old_count == @saved_header.page_count
      and new_count == @header.page_count
  }

  if @changed.is_empty() and @header == @saved_header { return }
  @changed[header_id] = @header.page()

  // Each page is let go as its image is made, since a large change is most of a program's memory.
  spec pages = @changed
  ids = @changed.keys().sorted()
  var images = List<Image>()
  for done, id in ids {
    invariant images.size == done and every at, image in images {
      image.id == ids[at] and pages.get(image.id) is some(contents) and image.is_of(contents)
    }

    invariant every other: PageId {
      if @changed.has(other) { @changed.get(other) == pages.get(other) }
    }

    contents = @changed.swap_remove(id) else panic("the id is one of the map's keys")
    images.push(contents.image(id))
  }

  @files.commit(images, @saved_header.page_count, @header.page_count)
}
