import ./page { Page, PageId }

test "a record reads back as it was written" (pages: List<(PageId, Page)>) {
  images = decode(encode(pages.map(((id, contents)) => contents.image(id)))) else panic("not whole")
  expect images.map(image => (image.id, image.page())) == pages
}

fn sample_record() -> List<u8> {
  full = Page { kind: :text, body: "x".repeat(page.max_body_size).bytes }
  encode([full.image(3), full.image(4)])
}

test "a record that's cut short anywhere isn't whole" {
  record = sample_record()
  for size in 0..record.size { expect decode(record[..size]) is none }
}

test "a record with any sector missing or cleared isn't whole" {
  var record = sample_record()
  start = 512 * each(0..17)
  record[start..min(start + 512, record.size)].fill(0)
  expect decode(record) is none
}

test "zeros aren't a record" {
  expect decode(List.filled(each(0..3) * entry_size + checksum_size, u8(0))) is none
}
