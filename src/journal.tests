import ./page { Page, PageId }

test "a record reads back as it was written" (pages: List<(PageId, Page, u64)>) {
  replaced = pages.map(entry => entry.2)
  record = encode(pages.map(((id, contents, _)) => contents.image(id)), replaced)
  images = decode(record) else panic("not whole")
  expect images.map(image => (image.id, image.page())) == pages.map(entry => (entry.0, entry.1))
  expect replaced_checksums(record) == replaced
}

fn sample_record() -> List<u8> {
  full = Page { kind: :text, body: "x".repeat(page.max_body_size).bytes }
  encode([full.image(3), full.image(4)], [5, 6])
}

test "a record that's cut short anywhere isn't whole" {
  record = sample_record()
  for size in 0..record.size { expect decode(record[..size]) is none }
}

test "a record with any sector missing or cleared isn't whole" {
  var record = sample_record()
  start = 512 * each(0..17)
  record[start..min(start + 512, record.size)].fill(0)
  expect decode(record) is none
}

test "zeros aren't a record" {
  count = each(0..3)
  expect decode(List.filled(each(count * 4100 + 8, count * 4108 + 9), u8(0))) is none
}
