// Wipes each kind of store, and stops the wipe at each of its steps.
import file_details
import io
import system { FakeDisk }
import ./audit
import ./helpers { damage_page, journal_path, page_file, pages_path }
import ./mark
import ./page { page_size }
import ./steps { ChangeCall }
import ./storage { Refusal }
import ./tree

with Fs, Disk, FileInfo, FileControl = FakeDisk.new()

type Sample = healthy | unlabeled | cut_short | recorded | half_changed | stranded | journal_only

fn put_notes(text: Str) {
  tree.change("s", (edit notes) => for n in 1..=3 { notes.put("key{n}", text.repeat(n * 90)) })
}

fn Sample.create(self) {
  io.remove_tree("s")
  tree.create("s")
  put_notes("secret")
  match self {
    :healthy => {}
    :unlabeled => io.save(pages_path, List.filled(page_size, u8(7)) + page_file()[page_size..])
    :cut_short => io.save(pages_path, page_file()[..page_size + 100])
    :recorded | :half_changed | :stranded | :journal_only => {
      stop: ChangeCall = if self == :recorded { :write_mark } else { :write_fourth_page }
      Fs.failing_changes = [Int(stop)]
      expect put_notes("hidden") fails storage.Unconfirmed { .. }
      expect io.read(journal_path).contains("hidden")
      expect page_file().contains("hidden") == (self != :recorded)
      io.sync(pages_path)
      if self == :stranded { io.save(journal_path, io.read(journal_path)[1..]) }
      if self == :journal_only { io.save(pages_path, "") }
    }
  }
}

// A page file of zeros counts as empty, since a wipe that never began may have reserved it.
fn both_files() -> (List<u8>, List<u8>) {
  pages = page_file()
  (if pages.all(byte => byte == 0) { [] } else { pages }, io.read(journal_path))
}

fn after_first_page(file: [u8]) -> List<u8> { file[min(file.size, page_size)..] }

fn is_wiped() -> Bool {
  if not io.exists("new") { tree.create("new") }
  page_file() == io.read("new/notes.pages") and io.read(journal_path).is_empty()
}

fn try_wipe() -> Bool {
  storage.wipe("s") catch _ { return false }
  true
}

fn try_open() {
  _ = storage.open_even_if_stranded("s") catch _ {}
}

// What the next command leaves if a wipe never began, and how many writes and syncs a wipe takes.
data Trial { unwiped: (List<u8>, List<u8>), steps: Int }

// Leaves a new sample, which hasn't been wiped.
fn Sample.try_out(self) -> Trial {
  @create()
  files = both_files()
  try_open()
  unwiped = both_files()
  restore(files)
  start = Disk.changes_tried
  storage.wipe("s")
  trial = Trial { unwiped, steps: Disk.changes_tried - start }
  restore(files)
  trial
}

fn restore(files: (List<u8>, List<u8>)) {
  io.save(pages_path, files.0)
  io.save(journal_path, files.1)
}

fn Trial.expect_all_or_none(self) {
  try_open()
  expect is_wiped() or both_files() == @unwiped
}

test "a wipe leaves a new store, which lasts, and other files as they were" {
  each(Sample.all).create()
  io.save("s/letter", "Dear bank")
  storage.wipe("s")
  Disk.restart(0)
  expect is_wiped() and io.read("s/letter") == "Dear bank".bytes
  put_notes("later")
  expect audit.run("s").damage == []
}

test "a power cut in a wipe, and another as it's finished, leave all of it or none" {
  set_time_limit(120s)
  trial = each(Sample.all).try_out()
  Disk.power_loss_after = each(0..trial.steps)
  expect not try_wipe()
  seed = each(0..3)
  Disk.restart(seed)
  Disk.power_loss_after = each(0..=trial.steps)
  try_open()
  Disk.restart(seed + 1)
  trial.expect_all_or_none()
}

test "after a failed write or sync, a wipe that's made again is whole or lasts" {
  set_time_limit(120s)
  trial = each(Sample.all).try_out()
  Fs.failing_changes = [each(0..trial.steps)]
  expect not try_wipe()
  Disk.power_loss_after = each(-1..=trial.steps)
  is_confirmed = try_wipe()
  Disk.restart(each(0..2))
  if is_confirmed { expect is_wiped() } else { trial.expect_all_or_none() }
}

test "a wipe that has touched a page is finished without its journal, or one of its marks" {
  trial = each(Sample.all).try_out()
  before = page_file()
  Disk.power_loss_after = each(0..trial.steps)
  expect not try_wipe()
  Disk.restart(each(0..8))
  if after_first_page(page_file()) == after_first_page(before) { return }

  match each(0..3) {
    0 => io.remove(journal_path)
    1 => { Fs.files[pages_path][mark.start] = 0 }
    else => { Fs.files[pages_path][mark.wipe_start] = 0 }
  }

  try_open()
  expect is_wiped()
}

test "one garbling power cut leaves all of a wipe or none, even after a kill or a failed call" {
  set_time_limit(120s)
  trial = each(Sample.healthy, Sample.half_changed).try_out()
  step = each(0..trial.steps)
  if each(true, false) { Fs.failing_changes = [step] } else { Disk.power_loss_after = step }
  expect not try_wipe()

  // With no restart, the disk keeps what wasn't synced, as it does after a kill.
  Disk.garbles_torn_writes = true
  cut = each(0..trial.steps)
  Disk.power_loss_after = cut
  _ = try_wipe()
  Disk.restart(1 + step * trial.steps + cut)
  trial.expect_all_or_none()
}

// The fake disk only garbles the bytes that were being written, and a real one has larger sectors.
test "a wipe is finished if a power cut garbles the whole of the label's page" {
  trial = Sample.healthy.try_out()
  Disk.power_loss_after = each(0..trial.steps)
  start = Disk.write_at.calls.size
  _ = try_wipe()
  written = copy (Disk.write_at.calls[start..].last() else return).args.data
  if written != mark.of_wipe and not written.contains("settled page tree") { return }

  Disk.restart(0)
  garbage = u8(each(0, 0xa5))
  Fs.files[pages_path][..page_size].fill(garbage)
  try_open()
  expect is_wiped()
}

test "a wipe's journal by itself erases no note, even in a copy of its store" {
  trial = Sample.healthy.try_out()
  Fs.failing_changes = [each(0..trial.steps)]
  _ = try_wipe()
  record = io.read(journal_path)

  each(Sample.healthy, Sample.stranded).create()
  before = page_file()
  io.save(journal_path, record)
  try_open()
  expect page_file() == before
}

test "a wipe is refused on a full disk, and needs only a few free bytes" {
  trial = Sample.healthy.try_out()
  tree.create("new")
  Fs.free_bytes = 0
  expect storage.wipe("s") fails io.Error { reason: :full, .. }
  expect both_files() == trial.unwiped
  Fs.free_bytes = 20
  expect try_wipe() and is_wiped()
}

test "a page file is wiped if any one page is undamaged, and otherwise left alone" {
  Sample.healthy.create()
  io.remove(journal_path)
  count = u32(page_file().size / page_size)
  spared = each(0..=Int(count))
  for id in 0..count {
    if id != spared { damage_page(edit Fs.files, id, at: 100) }
  }

  before = copy Fs.files
  if spared < count {
    expect try_wipe() and is_wiped()
  } else {
    expect storage.wipe("s") fails Refusal.not_a_store
    expect Fs.files == before
  }
}

test "whatever is left of the page file, a folder is wiped just if its journal has a whole page" {
  Sample.journal_only.create()
  match each(none, 0, 100, mark.start + 1, page_size, 5 * page_size) {
    none => io.remove(pages_path)
    some(size) => io.save(pages_path, List.filled(size, u8(each(0, 7))))
  }

  // An entry is a page's number and then the page. All but one are damaged, or all of them.
  var record = io.read(journal_path)
  (count, entry_size) = (record.size / (page_size + 12), page_size + 4)
  spared = each(0..=count)
  for index in 0..count {
    if index != spared { record[index * entry_size + 100] ^= 1 }
  }

  end = (spared + 1) * entry_size
  record.truncate(each(record.size, end, end - 1))
  io.save(journal_path, record)
  before = copy Fs.files
  if record.size >= end {
    expect try_wipe()
    Disk.restart(0)
    expect is_wiped()
  } else {
    expect storage.wipe("s") fails Refusal.not_a_store
    expect Fs.files == before
  }
}

test "a wipe refuses linked files" {
  Sample.healthy.create()
  link: Path = each(pages_path, journal_path)
  io.rename(link, "s/other")
  if each(true, false) {
    file_details.make_symlink("other", link)
  } else {
    file_details.make_hard_link("s/other", link)
  }

  before = copy Fs.files
  expect not try_wipe() and Fs.files == before
}

// Lets this many syncs pass, and has the next one say that the disk is full.
fn fill_disk_after(syncs: Int) {
  for _ in 0..syncs { Disk.sync_yielding.answer_next(:done) }
  Disk.sync_yielding.answer_next(:failed(:full))
}

fn count_syncs<E>(work: fn() fails E) -> Int {
  (files, start) = (both_files(), Disk.sync_yielding.calls.size)
  work()
  count = Disk.sync_yielding.calls.size - start
  restore(files)
  count
}

test "a wipe that meets a full disk at its last sync isn't confirmed, and isn't refused" {
  Sample.healthy.create()
  fill_disk_after(count_syncs(() => storage.wipe("s")) - 1)
  expect storage.wipe("s") fails storage.Unconfirmed { .. }
  expect not page_file().contains("secret")
}

// Whether a wipe fails in a way that the command reports with exit 2.
fn is_wipe_refused() -> Bool {
  storage.wipe("s") catch failure { return failure is not storage.Unconfirmed(_) }
  false
}

test "whichever call fails, a wipe that's refused leaves every note" {
  trial = each(Sample.all).try_out()
  if each(true, false) {
    fill_disk_after(each(0..count_syncs(() => storage.wipe("s"))))
  } else {
    Fs.failing_calls = [each(0..100)]
  }

  if not is_wipe_refused() { return }
  try_open()
  expect both_files() == trial.unwiped
}

test "once a wipe has begun, a full disk leaves it unconfirmed, whichever command goes on with it" {
  trial = Sample.healthy.try_out()
  Fs.failing_changes = [each(0..trial.steps)]
  expect not try_wipe()
  files = both_files()
  try_open()
  if not is_wiped() or not files.1.starts_with("wipe") { return }

  restore(files)
  fill_disk_after(each(0..count_syncs(() => storage.wipe("s"))))
  if each(true, false) {
    expect storage.wipe("s") fails storage.Unconfirmed { .. }
  } else {
    message = {
      _ = storage.open("s")
      ""
    } catch failure {
      "{failure}"
    }

    expect message.contains("isn't confirmed")
  }
}
