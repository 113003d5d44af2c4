// Copies the notes that can still be read into a new store, in one change.
import file_details
import file_trees
import io
import ./audit
import ./node { Key }
import ./storage { Refusal, Storage, pages_name }
import ./survey
import ./tree

pub type Trouble = doubtful | lost

pub data Report {
  copied: Size = 0,
  troubles: List<(Trouble, Key)> = [],  // These are in key order.
  may_miss_notes: Bool,
  is_stranded: Bool,
}

pub fn Report.is_complete(self) -> Bool {
  @troubles.is_empty() and not @may_miss_notes and not @is_stranded
}

pub fn run(store: Path, target: Path) -> Report {
  // The store stays locked until the copy is confirmed, so that a wipe can't come in between.
  files = open_source(store, target)
  var found = survey.run(files)
  var report = Report { may_miss_notes: not found.is_whole, is_stranded: files.is_stranded }
  if is_vacant(target) { tree.create(target) }
  tree.change(target, (edit notes) => {
    // Another command may have had its turn since the target was checked.
    notes.each_key(_ => { fail Refusal.target_in_use })
    for key in found.notes.keys().sorted() {
      finding = found.notes.swap_remove(key) else panic("the key is one of the map's")
      if finding is :certain(text) | :doubtful(text) {
        notes.put(key, text)
        report.copied += 1
      }

      match finding {
        :certain(_) => {}
        :doubtful(_) => report.troubles.push((:doubtful, key))
        :lost => report.troubles.push((:lost, key))
      }
    }
  })

  report
}

// The target is checked first, since opening the store may change it.
fn open_source(store: Path, target: Path) -> Storage {
  if io.is_within(target, store) or io.is_same_file(target, store) { fail Refusal.target_in_store }

  loop {
    if not is_vacant(target) and not audit.is_healthy_and_empty(target) {
      fail Refusal.target_in_use
    }

    files = storage.open_even_if_stranded(store, :any_page)

    // Whoever has the target may be waiting for this store, so then let go of it and start again.
    // The wait is random, or two salvages could keep giving way to each other.
    wait = Duration.from_ms(Random.below(1000))
    if not storage.stays_locked(target, wait) { return files }
  }
}

// Making a store replaces an unfinished page file, and any other file would fail its audit.
fn is_vacant(folder: Path) -> Bool {
  names = io.list_names(folder) catch io.Error { reason: :missing, .. } {
    // This could be a link to a missing folder, even one inside the store.
    return file_details.metadata(folder, follow: false) is none
  }

  names.all(name => file_trees.is_unfinished(name) and name.contains(pages_name))
}
