// Copies the notes that can still be read into a new store, in one change.
import file_details
import file_trees
import io
import ./audit
import ./node { Key }
import ./storage { Refusal, Storage, pages_name }
import ./survey { Finding, Survey }
import ./tree { Tree }

pub type Trouble = doubtful | lost

pub data Report {
  copied: Size = 0,
  troubles: List<(Trouble, Key)> = [],  // These are in key order.
  may_miss_notes: Bool = false,
  is_stranded: Bool = false,
}

pub fn Report.is_complete(self) -> Bool {
  @troubles.is_empty() and not @may_miss_notes and not @is_stranded
}

pub fn run(store_path: Path, target_path: Path) -> Report {
  claim Tree.commit.calls.size <= 1
  claim if succeeds { Tree.commit returned _ and Storage.commit never failed }
  claim if succeeds and not result.may_miss_notes {
    any survey.run(_) returned found { found.is_whole }
  }

  claim if succeeds {
    any copy_notes(_, _) returned copied { result.troubles == copied.troubles }
  }

  // The store stays locked until the copy is confirmed, so that a wipe can't come in between.
  files = open_source(store_path, target_path)
  var report = Report {}
  tree.change_in(open_target(target_path, files), (edit notes) => {
    // Another command may have had its turn since the target was checked.
    notes.each_key(_ => { fail Refusal.target_in_use })
    report = copy_notes(survey.run(files), edit notes)
  })

  Report { ..report, is_stranded: files.is_stranded }
}

spec fn Report.has_dealt_with(self, key: Key, finding: Finding) -> Bool {
  (if finding is :doubtful(_) { @troubles.has((:doubtful, key)) }) and match finding.text() {
    none => @troubles.has((:lost, key))
    some(found) => any Tree.put(_, put_key, text) returned _ { put_key == key and text == found }
  }
}

fn copy_notes(found: Survey, edit notes: Tree) -> Report {
  // Each text that was found is put under its key, and nothing else is. Each doubt is reported.
  claim before Tree.put(_, key, text) {
    found.notes.get(key) is some(finding) and finding.text() == text
  }

  claim if succeeds {
    every key, finding in found.notes { result.has_dealt_with(key, finding) }
  }

  var report = Report { may_miss_notes: not found.is_whole }
  keys = found.notes.keys().sorted()
  for done, key in keys {
    invariant every seen in keys[..done] { report.has_dealt_with(seen, found.notes[seen]) }

    finding = found.notes[key]
    if finding is :certain(text) | :doubtful(text) {
      notes.put(key, text)
      report.copied += 1
    }

    match finding {
      :certain(_) => {}
      :doubtful(_) => report.troubles.push((:doubtful, key))
      :lost => report.troubles.push((:lost, key))
    }
  }

  report
}

// The target is checked first, since opening the store may change it.
fn open_source(store_path: Path, target_path: Path) -> Storage {
  if io.is_within(target_path, store_path) or io.is_same_file(target_path, store_path) {
    fail Refusal.target_in_store
  }

  loop {
    if not is_vacant(target_path) and not audit.is_healthy_and_empty(target_path) {
      fail Refusal.target_in_use
    }

    files = storage.open_to_salvage(store_path)

    // Whoever has the target may be waiting for this store, so then let go of it and start again.
    // The wait is random, or two salvages could keep giving way to each other.
    wait = Duration.from_ms(Random.below(1000))
    if not storage.stays_locked(target_path, wait) { return files }
  }
}

// Returns a folder that has a store, unless it has changed since it was checked.
fn open_target(target_path: Path, source: Storage) -> io.Folder {
  folder = io.Folder.open_or_create(target_path)

  // If the old store has been moved here, its lock would never come free.
  if is_same_folder(folder, source.folder) { fail Refusal.target_in_store }
  storage.create(folder) catch Refusal(:folder_not_empty) {}
  folder
}

fn is_same_folder(first: io.Folder, second: io.Folder) -> Bool {
  first.stat() is some(one) and second.stat() is some(other) and one.is_same_file(other)
}

// Making a store replaces an unfinished page file, and any other file would fail its audit.
fn is_vacant(target_path: Path) -> Bool {
  names = io.list_names(target_path) catch io.Error { reason: :missing, .. } {
    // This could be a link to a missing folder, even one inside the store.
    return file_details.metadata(target_path, follow: false) is none
  }

  names.all(name => file_trees.is_unfinished(name) and name.contains(pages_name))
}
