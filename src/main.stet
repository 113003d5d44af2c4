// The command that drives the engine in tree.stet.
import cli
import io
import printf
import system
import ./audit
import ./page
import ./pager
import ./salvage
import ./samples
import ./search
import ./shape { Shape }
import ./storage
import ./tree

// Every change to a store, other than a wipe, goes through its journal.
claim never uses files except [
  files.read,
  io.Folder.open_or_create,
  storage.create,
  storage.open_folder,
  storage.take_turn,
  storage.inspect,
  storage.Inspection.recover,
  storage.open_if_at_rest,
  storage.stays_locked,
  storage.Storage.commit,
  storage.wipe,
]

// A store's files only change in place. They're never renamed, removed or unlocked early.
claim never uses io.File.unlock

claim never uses files except [
  files.read,
  storage.create,
  io.Folder.open_or_create,
  io.Folder.open_to_edit,
  io.Folder.open_to_write,
  io.File.lock,
  io.File.write_at,
  io.File.resize,
  io.File.sync,
]

claim never uses io.File.write_at except [
  storage.create,
  storage.Writer.apply,
  storage.Writer.restore_label,
  storage.Writer.wipe,
  storage.write_zeros,
]

// Only the command that asks for --yes begins a wipe.
claim never uses storage.wipe except [wipe]

// A tree is either only read, or committed when its work succeeds.
claim never uses tree.open_tree except [tree.open, tree.change_in]

// Pages are only taken, changed and freed where the tree's claims account for them.
claim never uses pager.Pager.add except [tree.Tree.add_node, tree.store_text]
claim never uses pager.Pager.rewrite except [tree.Tree.commit]

claim never uses pager.Pager.free except [
  tree.Tree.remove_node,
  tree.Tree.remove_entry,
  pager.Pager.rewrite,
]

// Keeps notes in the folder STORE, and erases them without leaving a copy in its files.
type Command =
  | init(store: cli.File)  // make a store, in a new or empty folder
  | seed(store: cli.File, count: u32)  // store the first COUNT made-up notes
  | put(store: cli.File, key: Key)  // store standard input as a note, and erase any older text
  | get(store: cli.File, key: Key)  // print a note
  | list(store: cli.File)  // print the keys, in order
  | next(store: cli.File)  // print the key and the text of the note after the one shown last
  | erase(store: cli.File, keys: List<Text>, Source)  // erase all of these notes, or none
  | audit(store: cli.File, phrases: List<Phrase>, Source)  // search the raw files for leftovers
  | salvage(store: cli.File, Target)  // copy every readable note into a new store
  | wipe(store: cli.File, Consent)  // erase everything, even in a damaged store

data Target {
  into: cli.File,  // a new or empty folder, or a healthy store with no notes
}

data Consent {
  yes: Bool,  // confirm that every note is to be erased
}

data Source {
  stdin: Bool,  // read more from standard input, one to a line, out of the shell's history
}

Command is cli.Cli

// This is an option, so that the limits in package.stet can tell it from a key or a phrase.
Target is cli.Cli { into as "--into NEW" }

// Keys are printed one to a line, and have to read back the same. A byte-order mark wouldn't, so
// erasing a key that began with one could erase another note.
type Key = Text where is_printable_line(it), "has to be one line of printable text"

fn is_printable_line(text: Str) -> Bool {
  not text.is_empty()
    and not text.chars.any(c => c is '\n' | '\t' | '\u{feff}' or c.is_unsafe_to_print())
}

type Phrase = Text where not it.is_empty(), "can't be empty"

type NoSuchNote { key: List<u8> }

spec fn is_committed() -> Bool {
  tree.Tree.commit returned _ and storage.Storage.commit never failed
}

fn seed(store_path: Path, count: u32) {
  claim before Console.print(_) { is_committed() }

  var stored = 0
  tree.change(
    store_path,
    (edit notes) => for number in 0..count {
      sample = samples.note(number + 1)
      if notes.get(sample.key) is none {
        notes.put(sample.key, sample.text)
        stored += 1
      }
    },
  )

  Console.print("stored {stored.with_noun("note", "notes")}")
}

fn put(store_path: Path, key: Key, saved: ProofOnly<Shape> = shape.unknown()) {
  claim before Console.print(_) { is_committed() }

  // What's committed has the input under this key, and every other note as it was.
  claim before tree.Tree.put(_, put_key, put_text) {
    put_key == key.bytes and any io.read_stdin(_) returned input { put_text == input }
  }

  claim before tree.Tree.commit(notes) {
    tree.Tree.put returned _
      and not tree.Tree.erase called
      and if notes.is_intact { notes.shape.has_other_notes_of(saved, key) }
  }

  // This comes before the lock, so that a slow typist doesn't hold up other commands.
  text = io.read_stdin()
  tree.change(store_path, (edit notes) => notes.put(key, text), saved)
  Console.print("stored 1 note")
}

fn get(store_path: Path, key: Key) -> List<u8> {
  var notes = tree.open(store_path)
  notes.get(key) else fail NoSuchNote { key: key.bytes }
}

// The keys are gathered first, so that the lock is free by the time that a pipe's reader needs it.
fn list(store_path: Path) -> List<u8> {
  var lines = List<u8>()
  tree.open(store_path).each_key(key => {
    lines.extend(key)
    lines.push('\n')
  })

  lines
}

// Returns false at the end of a round. It prints once the lock is free, as `list` does.
fn next(store_path: Path, saved: ProofOnly<Shape> = shape.unknown()) -> Bool {
  claim before Stdout.write(_) { is_committed() }
  claim if succeeds { is_committed() }

  // What's committed is the same tree, with the place one step on.
  claim tree.Tree.next.calls.size <= 1
  claim before tree.Tree.commit(notes) {
    tree.Tree.next returned _ and identical(notes.shape, saved)
  }

  var found: (List<u8>, List<u8>)? = none
  tree.change(store_path, (edit notes) => { found = notes.next() }, saved)
  (key, text) = found else return false
  Stdout.write(concat([key, "\n"]))
  Stdout.write(text)
  true
}

fn Source.gather(self, operands: [Text]) -> List<List<u8>> {
  // Nothing that was given is left out.
  claim if succeeds {
    every operand in operands { result.has(system.raw_name_bytes(operand)) }
  }

  claim if succeeds and @stdin {
    any io.read_stdin(_) returned given {
      given.utf8() is some(text)
        and every line in text.lines() { line.is_empty() or result.has(line.bytes) }
    }
  }

  // An argument's bytes are escaped if they aren't UTF-8.
  var lines = operands.map(operand => system.raw_name_bytes(operand))
  if @stdin {
    input = io.read_stdin().into_text() else fail cli.invalid("settled", "the input isn't UTF-8")
    for done, line in input.lines() {
      invariant lines.size >= operands.size
        and every at, operand in operands { lines[at] == system.raw_name_bytes(operand) }
      invariant every seen in input.lines()[..done] { seen.is_empty() or lines.has(seen.bytes) }

      if not line.is_empty() { lines.push(line.bytes) }
    }
  }

  Set.of(lines).keys()
}

spec fn has_erased(before: Shape, after: Shape, keys: [List<u8>]) -> Bool {
  every key: List<u8> {
    after.notes.get(key) == if keys.has(key) { none } else { before.notes.get(key) }
  }
}

// A mistyped key stops the whole erasure, so that nobody takes a note for gone when it isn't.
fn erase(store_path: Path, keys: [List<u8>], saved: ProofOnly<Shape> = shape.unknown()) {
  claim before Console.print(_) { is_committed() }
  claim before tree.Tree.commit(_) { not tree.Tree.erase returned false }

  // Whatever tree the store had, what's committed has none of these notes, and all of the others.
  claim before tree.Tree.commit(notes) {
    if notes.is_intact { has_erased(saved, notes.shape, keys) }
  }

  if keys.is_empty() { fail cli.invalid("settled", "erase needs a key") }
  tree.change(
    store_path,
    (edit notes) => for done, key in keys {
      // Each erasure takes away its own note, and no other.
      invariant if notes.is_intact { has_erased(saved, notes.shape, keys[..done]) }

      if not notes.erase(key) { fail NoSuchNote { key } }
    },
    saved,
  )

  Console.print("erased {keys.size.with_noun("note", "notes")}")
}

fn wipe(store_path: Path, consent: Consent) {
  claim before storage.wipe(_) { consent.yes }
  claim before Console.print(_) { storage.wipe returned _ }

  if not consent.yes {
    fail cli.invalid("settled", "wipe erases every note, so it needs --yes")
  }

  storage.wipe(store_path)
  Console.print("wiped")
}

fn quoted(bytes: [u8]) -> Text { "\"{printf.replace_control_chars(bytes.utf8_lossy())}\"" }

fn print_audit(report: audit.Report) {
  notes = report.notes.with_noun("note", "notes")
  signposts = report.signposts.with_noun("signpost", "signposts")
  pages = report.pages.with_noun("page", "pages")
  Console.print("{notes}, {signposts}, {pages} ({report.free_pages.with_commas()} free)")
  if report.is_stranded { Console.print("{storage.Stranded {}}") }
  for damage in report.damage { Console.print("{damage}") }
  for name in report.stray_files {
    Console.print("{quoted(name)} isn't one of the store's files")
  }

  for sighting in report.sightings {
    location = match sighting.location {
      :file(name, offset) => "the file {quoted(name)}, first at byte {offset}"
      :live_note(key) => "the live note {quoted(key)}"
    }

    Console.print("{quoted(sighting.phrase)} is in {location}")
  }

  Console.print(if report.is_clean() { "clean" } else { "not clean" })
}

fn print_salvage(report: salvage.Report) {
  Console.print("salvaged {report.copied.with_noun("note", "notes")}")
  for (trouble, key) in report.troubles { Stdout.write(concat([trouble.name, ": ", key, "\n"])) }
  if report.may_miss_notes { Console.print("other notes may be missing") }
  if report.is_stranded { Console.print("a change was interrupted, so make it again") }
}

fn print(bytes: [u8]) { io.with_stdout(add => add(bytes)) }

fn run(command: Command) -> u8 {
  // An audit that found anything never exits with 0.
  claim if succeeds and result == 0 {
    every audit.run(_, _) returned found {
      not found.is_stranded
        and found.damage.size + found.stray_files.size + found.sightings.size == 0
    }
  }

  // Nor does a salvage that couldn't read the whole tree, or had trouble with a note.
  claim if succeeds and result == 0 {
    every salvage.run(_, _) returned found {
      not found.is_stranded and not found.may_miss_notes and found.troubles.size == 0
    }
  }

  match command {
    :init(store) => tree.create(store.path())
    :seed(store, count) => seed(store.path(), count)
    :put(store, key) => put(store.path(), key)
    :get(store, key) => print(get(store.path(), key))
    :list(store) => print(list(store.path()))
    :next(store) => if not next(store.path()) { return io.report(1, "no more notes") }
    :erase(store, keys, source) => erase(store.path(), source.gather(keys))
    :audit(store, phrases, source) => {
      report = audit.run(store.path(), source.gather(phrases))
      print_audit(report)
      if not report.is_clean() { return 1 }
    }
    :salvage(store, target) => {
      report = salvage.run(store.path(), target.into.path())
      print_salvage(report)
      if not report.is_complete() { return 1 }
    }
    :wipe(store, consent) => wipe(store.path(), consent)
  }

  0
}

fn main() -> u8 {
  system.private_file_modes()
  command = cli.read<Command>("settled") catch e { return cli.report(e) }
  run(command) catch failure {
    match failure {
      NoSuchNote(missing) =>
        io.report(1, "settled: there's no note with the key {system.decode_file_name(missing.key)}")
      cli.Error(misuse) => cli.report(misuse)
      storage.Refusal(refusal) => io.report(2, "settled: {refusal}")
      search.TooMuchToFind(_) => io.report(2, "settled: that's too much text to search for at once")
      io.Error(cause) => io.report(2, "settled: {cause}")
      page.Damage(damage) => io.report(3, "settled: the store is damaged: {damage}")
      storage.Stranded(cause) => io.report(3, "settled: the store is damaged: {cause}")
      storage.Unconfirmed(change) => io.report(4, "settled: {change}")
    }
  }
}
