test "a page reads back as it was written" (page: Page, id: PageId) {
  expect Image.checked(id, page.image(id).bytes).page() == page
}

test "a full page reads back" {
  page = Page { kind: :text, body: List.filled(max_body_size, u8(255)), next: 9 }
  expect Image.checked(3, page.image(3).bytes).page() == page
}

fn sample_bytes() -> List<u8> { Page { kind: :text, body: "hello".bytes }.image(3).bytes }

test "a change to any byte is noticed" {
  for at in 0..page_size {
    var bytes = sample_bytes()
    bytes[at] ^= 0x40
    expect Image.checked(3, bytes) fails Damage { page: 3, .. }
  }
}

test "a byte in the gap is refused, even under a good checksum" {
  var bytes = sample_bytes()
  bytes[each(body_start + 5, checksum_start - 1)] = 'x'
  bytes.store_le32(checksum_start, checksum(3, bytes))
  expect Image.checked(3, bytes) fails Damage { page: 3, flaw: :bytes_in_gap }
}

test "a page at the wrong offset is refused" {
  expect Image.checked(4, sample_bytes()) fails Damage { page: 4, flaw: :bad_checksum }
}

// Stores that people already have depend on these bytes.
test "the layout stays as it is" {
  expect Kind.all.map(kind => kind.name) == ["label", "header", "node", "text", "free"]
  bytes = Page { kind: :text, body: "hi".bytes, next: 258 }.image(9).bytes
  expect bytes[..10] == [3, 2, 0, 2, 1, 0, 0, 'h', 'i', 0]
  expect bytes.load_le32(4092) == xxh.xxh32(bytes[..4092], 9)
}
