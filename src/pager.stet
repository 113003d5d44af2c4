// Hands out a store's pages as chains, each of which holds one run of bytes of any length. Changes
// stay in memory until `commit`.
import ./page { Damage, Image, Kind, Page, PageId, max_body_size, no_page, offset_of }
import ./storage { Refusal, Saved, Storage, reads_agree }

pub const header_id: PageId = 1

pub data Header { root: PageId, page_count: PageId, first_free: PageId }

const header_size = 12

spec fn Header.is_in(self, contents: Page) -> Bool {
  contents.kind == :header
    and contents.next == no_page
    and contents.body.size == 12
    and contents.body.le32(0) == @root
    and contents.body.le32(4) == @page_count
    and contents.body.le32(8) == @first_free
}

fn Header.page(self) -> Page {
  claim @is_in(result)

  var body = List<u8>()
  body.put_le32(@root)
  body.put_le32(@page_count)
  body.put_le32(@first_free)
  Page { kind: :header, body }
}

fn read_header(files: Storage) -> Header {
  claim if succeeds {
    any Storage.read(_, id) returned found { id == header_id and result.is_in(found) }
  }

  Page { kind, body, next } = files.read(header_id)
  if kind != :header or body.size != header_size or next != no_page {
    fail Damage { page: header_id, flaw: :malformed }
  }

  Header { root: body.load_le32(0), page_count: body.load_le32(4), first_free: body.load_le32(8) }
}

pub type Pager {
  pub readonly files: Storage,
  pub readonly header: Header,
  saved_header: Header,
  changed: Map<PageId, Page> = Map(),
}
  // A page that's written as free has nothing in it but its link to the next one.
  claim every _, contents in @changed { contents.kind != :free or contents.body.is_empty() }

// A page as it will be once this change is committed.
spec fn Pager.page(self, saved: Saved, id: PageId) -> Page? {
  if @changed.has(id) { @changed.get(id) } else { saved.get(id) }
}

spec fn Pager.links(self, saved: Saved, id: PageId, kind: Kind, next: PageId) -> Bool {
  @page(saved, id) is some(found) and found.kind == kind and found.next == next
}

// Whether each of these pages is of this kind, and links to the one after it, or at last to `end`.
spec fn Pager.leads_to(self, saved: Saved, ids: [PageId], kind: Kind, end: PageId) -> Bool {
  every at, id in ids {
    @links(saved, id, kind, if at + 1 < ids.size { ids[at + 1] } else { end })
      and (at == 0 or id != no_page)
  }
}

// Whether these are all of the pages of the chain that begins at `first`.
spec fn Pager.is_chain(self, saved: Saved, first: PageId, kind: Kind, ids: [PageId]) -> Bool {
  ids.first() == first and @leads_to(saved, ids, kind, no_page)
}

spec fn Pager.has_blanked(self, id: PageId) -> Bool {
  @changed.get(id) is some(found) and found.kind == :free and found.body.is_empty()
}

// Makes a store whose only node has these bytes.
pub fn create(folder: Path, root: page.Body) {
  header = Header { root: header_id + 1, page_count: header_id + 2, first_free: no_page }
  storage.create(folder, [header.page(), Page { kind: :node, body: root }])
}

pub fn Pager.new(take files: Storage) -> Pager {
  header = read_header(files)
  if files.size() < offset_of(header.page_count) {
    fail Damage { page: header.page_count - 1, flaw: :missing }
  }

  Pager { files, header, saved_header: header }
}

pub fn Pager.set_root(edit self, id: PageId) { @header.root = id }

fn Pager.read_page(self, id: PageId, kind: Kind) -> Page {
  if id >= @header.page_count { fail Damage { page: id, flaw: :missing } }
  found = if @changed.get(id) is some(unsaved) { copy unsaved } else { @files.read(id) }
  if found.kind != kind { fail Damage { page: id, flaw: :wrong_kind } }
  found
}

// Visits each page of a chain, and returns their numbers. The free pages are a chain too.
pub fn Pager.each_page<E>(
  self,
  first: PageId,
  kind: Kind,
  visit: fn(PageId, [u8]) fails E | Damage,
) -> List<PageId> {
  claim every saved: Saved {
    if succeeds and reads_agree(saved) { @is_chain(saved, first, kind, result) }
  }

  var id = first, ids = List<PageId>()
  for _ in 0..@header.page_count {
    invariant every saved: Saved {
      if reads_agree(saved) { @leads_to(saved, ids, kind, id) }
    }

    invariant if ids.is_empty() { id == first } else { ids[0] == first and id != no_page }

    found = @read_page(id, kind)
    visit(id, found.body)
    ids.push(id)
    if found.next == no_page { return ids }
    id = found.next
  }

  fail Damage { page: first, flaw: :loops }
}

pub fn Pager.read(self, first: PageId, kind: Kind) -> List<u8> {
  var bytes = List<u8>()
  _ = @each_page(first, kind, (_, body) => bytes.extend(body))
  bytes
}

// Returns the first page of a new chain.
pub fn Pager.add(edit self, kind: Kind, bytes: [u8]) -> PageId {
  require kind != :free

  first = @allocate(kind)
  @fill(first, kind, bytes)
  first
}

// Replaces what a chain holds. Its first page stays the same.
pub fn Pager.rewrite(edit self, first: PageId, kind: Kind, bytes: [u8]) {
  require kind != :free

  rest = @read_page(first, kind).next
  if rest != no_page { @free(rest, kind) }
  @fill(first, kind, bytes)
}

// Blanks each page of a chain now, and doesn't wait for it to be used again.
pub fn Pager.free(edit self, first: PageId, kind: Kind) {
  // Every page of the chain is blanked, and no other page changes.
  claim every saved: Saved {
    if succeeds and reads_agree(saved) {
      any chain: List<PageId> {
        (old self).is_chain(saved, first, kind, chain) and every id: PageId {
          if chain.has(id) { @has_blanked(id) } else { @changed.get(id) == (old @changed).get(id) }
        }
      }
    }
  }

  ids = @each_page(first, kind, (_, _) => {})
  for at, id in reverse ids {
    invariant every other: PageId {
      if ids[at..].has(other) {
        @has_blanked(other)
      } else {
        @changed.get(other) == (old @changed).get(other)
      }
    }

    @changed[id] = Page { kind: :free, next: @header.first_free }
    @header.first_free = id
  }
}

fn Pager.allocate(edit self, kind: Kind) -> PageId {
  var id = @header.first_free
  if id != no_page {
    @header.first_free = @read_page(id, :free).next
  } else {
    id = @header.page_count
    @header.page_count = id.checked_add(1) else fail Refusal.out_of_pages
  }

  @changed[id] = Page { kind }
  id
}

fn Pager.fill(edit self, first: PageId, kind: Kind, bytes: [u8]) {
  require kind != :free

  var id = first, rest = bytes
  while rest.size > max_body_size {
    next = @allocate(kind)
    @changed[id] = Page { kind, body: rest[..max_body_size], next }
    id = next
    rest = rest[max_body_size..]
  }

  @changed[id] = Page { kind, body: rest }
}

pub fn Pager.commit(take self) {
  // Every page that changed is handed on as it now is, with the header and no other page.
  claim if succeeds and (not @changed.is_empty() or @header != @saved_header) {
    Storage.commit returned _
  }

  claim before Storage.commit(_, images, old_count, new_count) {
    pages = SpecMap.of(@changed).with_entry(header_id, @header.page())
    (every id, _ in pages {
      any image in images { image.id == id }
    })
      and (every image in images {
        pages.get(image.id) is some(contents) and image.is_of(contents)
      })
      and old_count == @saved_header.page_count
      and new_count == @header.page_count
  }

  if @changed.is_empty() and @header == @saved_header { return }
  @changed[header_id] = @header.page()

  // Each page is let go as its image is made, since a large change is most of a program's memory.
  spec pages = @changed
  ids = @changed.keys().sorted()
  var images = List<Image>()
  for done, id in ids {
    invariant images.size == done and every at, image in images {
      image.id == ids[at] and pages.get(image.id) is some(contents) and image.is_of(contents)
    }

    invariant every other: PageId {
      if @changed.has(other) { @changed.get(other) == pages.get(other) }
    }

    contents = @changed.swap_remove(id) else panic("the id is one of the map's keys")
    images.push(contents.image(id))
  }

  @files.commit(images, @saved_header.page_count, @header.page_count)
}
