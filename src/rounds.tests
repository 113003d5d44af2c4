// Goes through a store's notes with `next`, while they're stored and erased.
import io
import random
import system { FakeDisk }
import ./audit
import ./header_page { SavedPlace }
import ./helpers { damage_page, pages_path }
import ./page { Damage, page_size }
import ./pager { Pager }
import ./storage
import ./tree

with Fs, Disk, FileInfo, FileControl = FakeDisk.new()

fn next_note() -> (Text, Text)? {
  var found: (List<u8>, List<u8>)? = none
  tree.change("s", (edit notes) => { found = notes.next() })
  (key, text) = try found
  (key.utf8_lossy(), text.utf8_lossy())
}

fn next_key() -> Text? { (try next_note()).0 }

fn put(keys: [Text]) {
  tree.change("s", (edit notes) => for key in keys { notes.put(key, "") })
}

fn erase(keys: [Text]) {
  tree.change("s", (edit notes) => for key in keys { expect notes.erase(key) })
}

fn create_with(keys: [Text]) {
  io.remove_tree("s")
  tree.create("s")
  put(keys)
}

fn go_to(key: Str) {
  while (next_key() else panic("the key is ahead")) != key {}
}

// These make a tree of three levels.
fn long_keys() -> List<Text> { List.filled_by(24, n => "{"-".repeat(900)}key{n + 10}") }

test "each round shows every note in order, and changes only the header" {
  keys: List<Text> = each([], [""], ["", "a", "a\u{0}", "b"], long_keys(), ["x".repeat(9000), "y"])
  create_with(keys)
  before = io.read(pages_path)
  for _ in 0..2 {
    for key in keys {
      expect next_key() == key and audit.run("s").is_clean()
      expect io.read(pages_path)[2 * page_size..] == before[2 * page_size..]
    }

    expect next_key() is none and io.read(pages_path) == before
  }
}

test "a round goes on after the note that was shown last is erased" {
  keys = long_keys()
  create_with(keys)
  at = each(0..keys.size)
  go_to(keys[at])
  erase(keys[max(at - each(0, 1, 9), 0)..=at])
  expect audit.run("s", [keys[at].last_bytes(5).bytes]).is_clean()
  expect next_key() == keys.get(at + 1)
}

// This would notice a trace in any form, even a checksum.
test "the files don't show that an erased note was ever the place" {
  keys = long_keys()
  at = each(0..keys.size)
  create_with(keys)
  go_to(keys[at])
  erase([keys[at]])
  files = copy Fs.files

  create_with(keys)
  erase([keys[at]])
  for _ in 0..at { _ = next_key() }
  expect Fs.files == files
}

test "a note that's stored in the gap that an erased place left comes up in this round" {
  create_with(["a", "m", "z"])
  go_to("m")
  put(["c"])
  erase(["m"])
  put(["b", "d", "n"])
  expect List.filled_by(4, _ => next_key() else "no more") == ["d", "n", "z", "no more"]
}

fn saved_place() -> SavedPlace {
  Pager(storage.open("s")).header.place else panic("there's a place")
}

test "damage to the place's leaf stops only next, and the notes that are there" {
  keys = long_keys()
  create_with(keys)
  go_to(keys[0])
  leaf = saved_place().leaf
  damage_page(edit Fs.files, leaf)
  expect next_key() fails Damage { flaw: :bad_checksum, .. }
  erase([keys[23]])
  put([keys[22]])

  damage_page(edit Fs.files, leaf)
  expect next_key() == keys[1]
}

test "a place that isn't at a note is damage, which stops only next" {
  create_with(["a", "b"])
  var pages = Pager(storage.open("s"))
  pages.set_place(SavedPlace { leaf: 2, index: 2 })
  pages.commit()
  expect next_key() fails Damage { page: 1, flaw: :stale_place }
  erase(["a"])
}

// The rules, with a plain map and the key that was shown last.
type Model { notes: Map<Text, Text> = Map(), place: Text? = none }

fn Model.next(edit self) -> (Text, Text)? {
  @place = @notes.keys().sorted().first_where(key => @place is not some(last) or key > last)
  key = try @place
  (key, @notes[key])
}

fn Model.erase(edit self, key: Text) {
  _ = @notes.swap_remove(key)
  if @place == key {
    @place = @notes.keys().sorted().last_where(other => other < key)
  }
}

// Keys of very different sizes, so that leaves often split and join.
fn random_key(edit rng: random.Rng) -> Text {
  "{rng.below(3)}{"-".repeat([0, 900, 1300, 4500][rng.below(4)])}{rng.below(9)}"
}

test "any mix of puts, erasures and nexts matches a plain model, and passes the audit" (seed: u32) {
  set_time_limit(120s)
  tree.create("s")
  var rng = random.new(seed), model = Model {}
  for erase_percent in [0, 10, 30, 60] {
    for _ in 0..12 {
      if rng.below(100) < erase_percent {
        var keys = model.notes.keys().filter(_ => rng.below(5) == 0)
        if model.place is some(place) and rng.below(2) == 0 { keys.push_unique(place) }
        erase(keys)
        for key in keys { model.erase(key) }
      } else {
        tree.change(
          "s",
          (edit notes) => for _ in 0..rng.below(5) {
            key = random_key(edit rng)
            text = "{rng.below(10)}".repeat([1, 700, 5000][rng.below(3)])
            notes.put(key, text)
            model.notes[key] = text
          },
        )
      }

      expect audit.run("s").is_clean()
      for _ in 0..rng.below(4) { expect next_note() == model.next() }
    }
  }
}
