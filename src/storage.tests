import file_details
import random
import system { FakeDisk }
import ./helpers { format_1_record, journal_path, pages_path, plant }

with Fs, Disk, FileInfo, FileControl = FakeDisk.new()

fn page_of(word: Str) -> Page { Page { kind: :text, body: word.repeat(1000).bytes } }

// Makes a store whose pages after the label are these.
fn create_with_pages(store_path: Path, pages: [Page]) {
  create(io.Folder.open_or_create(store_path))
  io.save("{store_path}/notes.pages", page_file_of(pages))
}

fn create_sample() { create_with_pages("s", [page_of("old"), page_of("same")]) }

// The sample's change replaces one page and adds another.
fn changed_pages() -> List<Image> { [page_of("new").image(1), page_of("more").image(3)] }

fn change_sample() { open("s").commit(changed_pages(), 3, 4) }

// Opens the sample, which has to have all of the change or none of it.
fn is_changed() -> Bool {
  storage = open("s")
  expect Fs.files[journal_path].is_empty()
  expect storage.read(2) == page_of("same")
  if storage.read(1) == page_of("old") {
    expect not Fs.files[pages_path].contains("more")
    return false
  }

  expect storage.read(1) == page_of("new") and storage.read(3) == page_of("more")
  expect not Fs.files[pages_path].contains("old")
  true
}

fn try_change() -> Bool {
  change_sample() catch _ { return false }
  true
}

// How many writes and syncs these take, so that the tests below can stop at each.
const change_steps = 20
const recovery_steps = 15

test "the steps of a change and of its recovery are all counted" {
  create_sample()
  var start = Disk.changes_tried
  Fs.failing_changes = [each(0..=change_steps)]
  _ = try_change()
  expect Disk.changes_tried - start <= change_steps

  Fs.failing_changes = []
  start = Disk.changes_tried
  _ = open("s")
  expect Disk.changes_tried - start <= recovery_steps
}

test "a change is made in place, and lasts" {
  create_sample()
  expect not is_changed()
  change_sample()
  Disk.restart(0)
  expect Fs.files[journal_path].is_empty()
  expect is_changed()
  expect open("s").read(4) fails Damage { page: 4, flaw: :missing }
}

test "a power cut in a change, and another in its recovery, leave all of it or none" {
  create_sample()
  Disk.power_loss_after = each(0..=change_steps)
  is_confirmed = try_change()
  Disk.restart(each(0..4))
  Disk.power_loss_after = each(0..=recovery_steps)
  _ = open("s") catch _ {}
  Disk.restart(each(0..3))
  expect is_changed() or not is_confirmed
}

test "a failed write or sync, and then a power cut in the recovery, leave all of it or none" {
  create_sample()
  Fs.failing_changes = [each(0..=change_steps)]
  is_confirmed = try_change()
  Fs.failing_changes = []
  Disk.power_loss_after = each(0..=recovery_steps)
  _ = open("s") catch _ {}
  Disk.restart(each(0..4))
  expect is_changed() or not is_confirmed
}

test "a change that's made again after a failed write or sync lasts" {
  create_sample()
  Fs.failing_changes = [each(0..=change_steps)]
  _ = try_change()
  Fs.failing_changes = []
  if not is_changed() { change_sample() }
  Disk.restart(0)
  expect is_changed()
}

test "one power cut leaves all of a change or none, even if it garbles what was being written" {
  create_sample()
  Disk.garbles_torn_writes = true
  Disk.power_loss_after = each(0..=change_steps)
  is_confirmed = try_change()
  Disk.restart(each(0..30))
  expect is_changed() or not is_confirmed
}

test "a power cut that garbles a recovery strands no store, if it's the first power cut" {
  create_sample()
  step = each(0..=change_steps)
  if each(true, false) { Fs.failing_changes = [step] } else { Disk.power_loss_after = step }
  is_confirmed = try_change()

  // With no restart, the disk keeps what wasn't synced, as it does after a kill.
  Fs.failing_changes = []
  Disk.garbles_torn_writes = true
  Disk.power_loss_after = each(0..=recovery_steps)
  _ = open("s") catch _ {}
  Disk.restart(each(0..12))
  expect is_changed() or not is_confirmed
}

// The fake disk only garbles the bytes that were being written, and a real one has larger sectors.
test "a power cut that garbles the mark's whole sector loses nothing" {
  create_sample()
  Disk.power_loss_after = each(0..change_steps)
  _ = try_change()
  if Disk.write_at.calls.last()?.args.at != mark.start { return }

  Disk.restart(0)
  ((start, end), garbage) = (each((3072, 3584), (0, 4096)), u8(each(0, 0xa5)))
  Fs.files[pages_path][start..end].fill(garbage)
  Disk.power_loss_after = each(0..=recovery_steps)
  _ = open("s") catch _ {}
  Disk.restart(each(0..4))
  expect is_changed() and Fs.files[pages_path].starts_with(label_bytes)
}

test "after two faults, a store has all of a change or none, or is refused" {
  set_time_limit(120s)
  create_sample()
  Disk.garbles_torn_writes = true
  (step, is_cut, seed) = (each(0..=change_steps), each(true, false), each(0..12))
  if is_cut { Disk.power_loss_after = step } else { Fs.failing_changes = [step] }
  is_confirmed = try_change()
  Fs.failing_changes = []
  if is_cut { Disk.restart(seed) }

  Disk.power_loss_after = each(0..=recovery_steps)
  _ = open("s") catch _ {}
  Disk.restart(seed + 1)
  if each(true, false) { io.remove(journal_path) }
  was_changed = is_changed() catch Stranded(_) { false }
  expect was_changed or not is_confirmed
}

test "any run of failed calls and power cuts leaves all of a change or none" (seed: u32) {
  create_sample()
  Disk.shows_freed_blocks = true
  var rng = random.new(seed), is_confirmed = false
  for _ in 0..5 {
    is_cut = rng.below(4) == 0
    if is_cut { Disk.power_loss_after = rng.below(40) } else { Fs.failing_calls = [rng.below(110)] }
    is_old = (open("s").read(1) == page_of("old")) catch _ { false }
    expect not (is_old and is_confirmed)
    if is_old { is_confirmed = try_change() }
    Fs.failing_calls = []
    if is_cut { Disk.restart(rng.below(20)) } else if rng.below(2) == 0 { Disk.drop_cache() }
  }

  was_changed = is_changed()
  expect was_changed or not is_confirmed
  Disk.restart(0)
  expect is_changed() == was_changed
}

fn interrupt_in_format_1(first_page: Page) {
  create_with_pages("s", [first_page, page_of("same")])
  io.save(pages_path, io.read(pages_path) + List.filled(page_size, u8(0)))
  io.save(journal_path, format_1_record(changed_pages()))
}

test "a change that was interrupted in format 1 is finished, even after another power cut" {
  interrupt_in_format_1(page_of(each("old", "new")))
  Disk.power_loss_after = each(0..=recovery_steps)
  _ = open("s") catch _ {}
  Disk.restart(each(0..4))
  expect is_changed()
}

test "finishing a change in format 1 marks the store too" {
  interrupt_in_format_1(page_of("old"))
  Disk.power_loss_after = each(0..=recovery_steps)
  _ = open("s") catch _ {}
  Disk.restart(each(0..4))
  io.remove(journal_path)
  _ = is_changed() catch Stranded(_) {}
}

test "a record is finished if only some of its pages were written, whatever became of the mark" {
  create_with_pages("s", [page_of("new"), page_of("same")])
  rest_of_mark = u8(each(0, 1))
  Fs.files[pages_path][mark.start] = rest_of_mark
  Fs.files[journal_path] =
    journal.encode(changed_pages(), [xxh.xxh64(page_of("old").image(1).bytes), zero_page_checksum])

  expect is_changed()
}

test "after any run of faults, a store without its journal is whole or is refused" (seed: u32) {
  create_sample()
  var rng = random.new(seed)
  for round in 0..rng.between(1, 5) {
    (step, is_failure) = (rng.below(recovery_steps), rng.below(2) == 0)
    if is_failure { Fs.failing_changes = [step] } else { Disk.power_loss_after = step }
    if round == 0 {
      _ = try_change()
    } else {
      _ = open("s") catch _ {}
    }

    Fs.failing_changes = []
    Disk.power_loss_after = -1
    if rng.below(3) == 0 { Disk.restart(rng.below(20)) }
    if rng.below(3) == 0 { Disk.drop_cache() }
  }

  // The first fault may have come before the journal was made.
  if io.exists(journal_path) { io.rename(journal_path, "elsewhere") }
  _ = is_changed() catch Stranded(_) {
    io.rename_new("elsewhere", journal_path)
    expect is_changed()
  }
}

test "a full disk refuses a change, and gets back the room that it had" {
  create_sample()
  before = copy Fs.files[pages_path]
  Fs.free_bytes = each(0, 100, 4096, 9000)
  expect change_sample() fails io.Error { reason: :full, .. }
  expect Fs.files[pages_path] == before and Fs.files[journal_path].is_empty()
  expect not is_changed()
}

test "zeros cover just the range that's asked for" {
  size = each(0, 1, max_zeros_per_write, 2 * max_zeros_per_write + 1)
  Fs.files["f"] = List.filled(size + 2, u8(1))
  write_zeros(io.open_to_write("f"), 1, size + 1)
  expect Fs.files["f"] == [1] + List.filled(size, u8(0)) + [1]
}

test "files that aren't a store's are left alone" {
  expect open("s") fails Refusal.not_a_store
  Fs.files[pages_path] = "a letter".repeat(each(1, 1000)).bytes
  record = journal.encode([page_of("new").image(1)], [7])
  Fs.files[journal_path] = each(copy "dear diary".bytes, format_1_record(changed_pages()), record)
  before = copy Fs.files
  expect open("s") fails Refusal.not_a_store
  expect create_sample() fails Refusal.folder_not_empty
  expect Fs.files == before
}

test "text in a journal that isn't a record is cleared, and changes no page" {
  create_sample()
  before = copy Fs.files[pages_path]
  Fs.files[journal_path] = "secret".repeat(each(1, 1000, 200_000)).bytes
  expect not is_changed()
  Disk.restart(0)
  expect Fs.files[journal_path].is_empty() and Fs.files[pages_path] == before
}

test "a journal that's a link to the page file isn't cleared" {
  create_sample()
  before = io.read(pages_path)
  file_details.make_symlink(pages_name, journal_path)
  _ = open("s") catch _ {}
  expect io.read(pages_path) == before
}

// A tool that saves space may link any two files that have the same bytes.
test "a store never changes a file that has another name, or is reached by a link" {
  create_sample()
  create_with_pages("s/other", [page_of("else")])
  Fs.files[journal_path] = format_1_record(changed_pages())
  Fs.files["s/other/notes.journal"] = []
  Fs.files["s/diary"] = "dear diary".bytes

  link: Path = each(pages_path, journal_path)
  target = each("notes.pages", "other/notes.pages", "other/notes.journal", "diary")
  target_path = system.any_path("s/{target}")
  if io.is_same_file(link, target_path) { return }
  io.remove(link)
  if each(true, false) {
    file_details.make_symlink(system.any_path(target), link)
  } else {
    file_details.make_hard_link(target_path, link)
  }

  before = copy Fs.files
  expect not try_change()
  expect Fs.files == before
}

test "a stranded store can be read by the audit, but not changed" {
  create_sample()
  planted = each(mark.encode(7), List.filled(mark.size, u8(1)))
  plant(edit Fs.files, mark.start, planted)
  before = copy Fs.files
  expect open("s") fails Stranded {}
  expect open_even_if_stranded("s").read(1) == page_of("old")
  expect open_even_if_stranded("s").commit([page_of("new").image(1)], 3, 3) fails Stranded {}
  expect Fs.files == before
}
