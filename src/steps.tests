// Names the calls at which the tests stop a change or a wipe. The fake disk counts writes, syncs
// and cuts, and a row's position is how many come before it. Making a missing journal is one more.
import system { FakeDisk }
import ./helpers { put_note }
import ./mark
import ./page { offset_of }
import ./storage
import ./tree

// These are for a change that doesn't make the page file grow.
pub table ChangeCall | writes_at: Int? {
  sync_journal_name  | none
  reserve_record     | 0
  sync_room          | none
  write_record       | 0
  sync_record        | none
  write_mark         | mark.start
  sync_mark          | none
  write_first_page   | offset_of(1)
  write_second_page  | offset_of(2)
  write_third_page   | offset_of(3)
  write_fourth_page  | offset_of(4)
}

// These are for a healthy store of three pages.
pub table WipeCall  | writes_at: Int? {
  sync_journal_name | none
  sync_pages        | none
  sync_journal      | none
  reserve_record    | 0
  sync_room         | none
  write_record      | 0
  sync_record       | none
  write_first_mark  | mark.wipe_start
  sync_first_mark   | none
  write_second_mark | mark.start
  sync_second_mark  | none
  zero_old_pages    | offset_of(1)
  sync_zeros        | none
  cut_old_pages     | none
  sync_cut          | none
}

with Fs, Disk, FileInfo, FileControl = FakeDisk.new()

fn failed_write_at() -> Int? {
  (try Disk.write_at.calls.first_where(call => call.result is some(:failed(_)))).args.at
}

test "a change's calls come in the order of their names" {
  tree.create("s")
  put_note("will", "old".repeat(2000))
  call = each(ChangeCall.all)
  Fs.failing_changes = [Int(call)]
  expect put_note("will", "new".repeat(2000)) fails _
  expect failed_write_at() == call.writes_at
}

test "a wipe's calls come in the order of their names" {
  tree.create("s")
  put_note("will", "old")
  call = each(WipeCall.all)
  Fs.failing_changes = [Int(call)]
  expect storage.wipe("s") fails _
  expect failed_write_at() == call.writes_at
}
