// Stops each kind of change at each of its steps, and then does harm to its journal.
import io
import system { FakeDisk }
import ./audit
import ./helpers { journal_path, pages_path, put_note, record_of }
import ./page { page_size }
import ./storage
import ./survey
import ./tree

with Fs, Disk, FileInfo, FileControl = FakeDisk.new()

type Change = erasure | replacement | growth

// Each of these writes several leaves. None touches the first.
fn Change.make(self) {
  tree.change(
    "s",
    (edit notes) => for number in 16..24 {
      match self {
        :erasure => { expect notes.erase("key{number}") }
        :replacement => notes.put("key{number}", "new".repeat(300))
        :growth => notes.put("key{number}+", "more".repeat(number * 12))
      }
    },
  )
}

fn create_sample() {
  io.remove_tree("s")
  tree.create("s")
  tree.change("s", (edit notes) => for n in 10..26 { notes.put("key{n}", "old".repeat(300)) })
}

// The page file without a change and with it, and how many writes and syncs it takes.
data Trial { before: List<u8>, after: List<u8>, steps: Int }

// Leaves a new sample, which hasn't had the change.
fn Change.try_out(self) -> Trial {
  create_sample()
  (before, start) = (io.read(pages_path), Disk.changes_tried)
  @make()
  trial = Trial { before, after: io.read(pages_path), steps: Disk.changes_tried - start }
  create_sample()
  trial
}

type Fault = failed_call | power_cut | garbling_power_cut

fn Change.interrupt(self, step: Int, fault: Fault) {
  Disk.garbles_torn_writes = fault == :garbling_power_cut
  if fault == :failed_call { Fs.failing_changes = [step] } else { Disk.power_loss_after = step }
  @make() catch _ {}
  if fault != :failed_call { Disk.restart(each(0..4)) }
}

fn is_stranded() -> Bool {
  _ = tree.open("s") catch storage.Stranded(_) { return true }
  false
}

// `record` is what the interrupted change left in the journal.
fn expect_all_or_none_or_refusal(trial: Trial, record: [u8]) {
  files = copy Fs.files
  if is_stranded() {
    expect files.get(journal_path) != record
    expect not audit.run("s").is_clean()
    expect Fs.files == files

    io.save(journal_path, record)
    expect not is_stranded() and io.read(pages_path) == trial.after
  }

  (pages, report) = (io.read(pages_path), audit.run("s"))
  expect pages == trial.after or pages.starts_with(trial.before)

  // A change that never began may have reserved room. That's zeros, unless the disk garbled them.
  if pages != trial.after and pages[trial.before.size..].any(byte => byte != 0) {
    expect Disk.garbles_torn_writes
    expect report.damage.map(damage => damage.flaw) == [:bytes_past_end]
  } else {
    expect report.is_clean()
  }
}

type Harm = spared | deleted | emptied | cut_short | flipped_bit

fn Harm.befall(self, record: [u8]) {
  match self {
    :spared => {}
    :deleted => io.remove(journal_path)
    :emptied => io.save(journal_path, "")
    :cut_short => io.save(journal_path, record[..record.size / 2])
    :flipped_bit => if not record.is_empty() { Fs.files[journal_path][record.size / 2] ^= 1 }
  }
}

test "whatever becomes of the journal, a store has all of a change or none, or is refused" {
  set_time_limit(120s)
  change = each(Change.all)
  trial = change.try_out()
  change.interrupt(each(0..trial.steps), each(Fault.all))
  record = io.read(journal_path)
  each(Harm.all).befall(record)
  expect_all_or_none_or_refusal(trial, record)
}

// What a salvage finds, and the files that it leaves, once the first pages are filled with a byte.
fn salvage_after_losing(count: Int, filler: u8) -> (survey.Survey, Bool, List<u8>, List<u8>?) {
  Fs.files[pages_path][..count * page_size].fill(filler)
  before = io.read(pages_path)
  files = storage.open_to_salvage("s")
  written = io.read(pages_path)
  (
    survey.run(files),
    files.is_stranded,
    if written == before { [] } else { written },
    if io.exists(journal_path) { io.read(journal_path) } else { none },
  )
}

test "first pages of zeros are as lost as ones of rubbish, whatever change they hide" {
  set_time_limit(120s)
  change = each(Change.all)
  change.interrupt(each(0..change.try_out().steps), :failed_call)
  each(Harm.all).befall(io.read(journal_path))
  (files, count) = (copy Fs.files, each(1, 2))
  with_rubbish = salvage_after_losing(count, 0xa5)
  for path, bytes in files { Fs.files[path] = bytes }
  expect salvage_after_losing(count, 0) == with_rubbish
}

test "the record of an earlier change doesn't bring back part of an erasure" {
  create_sample()
  earlier = record_of(() => put_note("key16", "secret"))
  Change.erasure.make()
  erased = io.read(pages_path)
  io.save(journal_path, earlier)
  expect not is_stranded() and io.read(pages_path) == erased
  expect io.read(journal_path).is_empty()
}

type OtherChange = earlier | in_another_store | in_a_copy

fn OtherChange.record(self) -> List<u8> {
  match self {
    :earlier => record_of(create_sample)
    :in_another_store => {
      tree.create("s")
      record_of(() => put_note("key16", "other"))
    }
    :in_a_copy => {
      create_sample()
      record_of(() => put_note("key10", "own".repeat(300)))
    }
  }
}

test "the whole record of some other change never leaves part of an interrupted one" {
  set_time_limit(120s)
  other = each(OtherChange.all)
  other_record = other.record()
  change = each(Change.all)
  trial = change.try_out()
  change.interrupt(each(0..trial.steps), each(Fault.all))
  record = io.read(journal_path)
  io.save(journal_path, other_record)

  if other == :in_a_copy and not is_stranded() {
    // This record fits the store, so it may be made too, and is undone here.
    put_note("key10", "old".repeat(300))
  }

  expect_all_or_none_or_refusal(trial, record)
}
