// Hands out a store's pages as chains, each of which holds one run of bytes of any length. Changes
// stay in memory until `commit`.
import ./page { Damage, Kind, Page, PageId, max_body_size, no_page, offset_of }
import ./storage { Refusal, Storage }

pub const header_id: PageId = 1

pub data Header { root: PageId, page_count: PageId, first_free: PageId }

const header_size = 12

fn Header.page(self) -> Page {
  var body = List<u8>()
  for field in [@root, @page_count, @first_free] { body.put_le32(field) }
  Page { kind: :header, body }
}

fn read_header(files: Storage) -> Header {
  Page { kind, body, next } = files.read(header_id)
  if kind != :header or body.size != header_size or next != no_page {
    fail Damage { page: header_id, flaw: :malformed }
  }

  Header { root: body.load_le32(0), page_count: body.load_le32(4), first_free: body.load_le32(8) }
}

pub type Pager {
  pub readonly files: Storage,
  pub readonly header: Header,
  saved_page_count: PageId,
  changed: Map<PageId, Page> = Map(),
}
  // A page that's written as free has nothing in it but its link to the next one.
  claim every _, contents in @changed { contents.kind != :free or contents.body.is_empty() }

// Makes a store whose only node has these bytes.
pub fn create(folder: Path, root: page.Body) {
  header = Header { root: header_id + 1, page_count: header_id + 2, first_free: no_page }
  storage.create(folder, [header.page(), Page { kind: :node, body: root }])
}

pub fn Pager.new(take files: Storage) -> Pager {
  header = read_header(files)
  if files.size() < offset_of(header.page_count) {
    fail Damage { page: header.page_count - 1, flaw: :missing }
  }

  Pager { files, header, saved_page_count: header.page_count }
}

pub fn Pager.set_root(edit self, id: PageId) { @header.root = id }

fn Pager.read_page(self, id: PageId, kind: Kind) -> Page {
  if id >= @header.page_count { fail Damage { page: id, flaw: :missing } }
  found = if @changed.get(id) is some(unsaved) { copy unsaved } else { @files.read(id) }
  if found.kind != kind { fail Damage { page: id, flaw: :wrong_kind } }
  found
}

// Visits each page of a chain. The free pages are a chain too.
pub fn Pager.each_page<E>(
  self,
  first: PageId,
  kind: Kind,
  visit: fn(PageId, [u8]) fails E | Damage,
) {
  var id = first
  for _ in 0..@header.page_count {
    found = @read_page(id, kind)
    visit(id, found.body)
    if found.next == no_page { return }
    id = found.next
  }

  fail Damage { page: first, flaw: :loops }
}

pub fn Pager.read(self, first: PageId, kind: Kind) -> List<u8> {
  var bytes = List<u8>()
  @each_page(first, kind, (_, body) => bytes.extend(body))
  bytes
}

// Returns the first page of a new chain.
pub fn Pager.add(edit self, kind: Kind, bytes: [u8]) -> PageId {
  require kind != :free

  first = @allocate(kind)
  @fill(first, kind, bytes)
  first
}

// Replaces what a chain holds. Its first page stays the same.
pub fn Pager.rewrite(edit self, first: PageId, kind: Kind, bytes: [u8]) {
  require kind != :free

  rest = @read_page(first, kind).next
  if rest != no_page { @free(rest, kind) }
  @fill(first, kind, bytes)
}

// Blanks each page of a chain now, and doesn't wait for it to be used again.
pub fn Pager.free(edit self, first: PageId, kind: Kind) {
  var ids = List<PageId>()
  @each_page(first, kind, (id, _) => ids.push(id))
  for id in reverse ids {
    @changed[id] = Page { kind: :free, next: @header.first_free }
    @header.first_free = id
  }
}

fn Pager.allocate(edit self, kind: Kind) -> PageId {
  var id = @header.first_free
  if id != no_page {
    @header.first_free = @read_page(id, :free).next
  } else {
    id = @header.page_count
    @header.page_count = id.checked_add(1) else fail Refusal.out_of_pages
  }

  @changed[id] = Page { kind }
  id
}

fn Pager.fill(edit self, first: PageId, kind: Kind, bytes: [u8]) {
  require kind != :free

  var id = first, rest = bytes
  while rest.size > max_body_size {
    next = @allocate(kind)
    @changed[id] = Page { kind, body: rest[..max_body_size], next }
    id = next
    rest = rest[max_body_size..]
  }

  @changed[id] = Page { kind, body: rest }
}

pub fn Pager.commit(take self) {
  if @changed.is_empty() { return }
  @changed[header_id] = @header.page()

  // Each page is let go as its image is made, since a large change is most of a program's memory.
  images = @changed.keys().sorted().map(id => {
    contents = @changed.swap_remove(id) else panic("the id is one of the map's keys")
    contents.image(id)
  })

  @files.commit(images, @saved_page_count, @header.page_count)
}
