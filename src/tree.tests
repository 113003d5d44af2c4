import random
import system { FakeDisk }

with Fs, Disk, FileInfo, FileControl = FakeDisk.new()

fn has_on_disk(text: [u8]) -> Bool { Fs.files.any((_, bytes) => bytes.contains(text)) }

type Notes = Map<Text, Text>

fn stored_notes() -> Notes {
  var tree = open("s"), keys = List<Text>()
  tree.each_key(key => keys.push(key.utf8_lossy()))
  expect keys.is_sorted() and Set.of(keys).size == keys.size
  Map.of(keys, key => (key, (tree.get(key) else panic("a listed key isn't found")).utf8_lossy()))
}

fn level_count() -> Int {
  var tree = open("s")
  tree.descend_to("").0.size + 1
}

// The padding comes first so that it's in the signposts too, and few notes make a deep tree.
fn key_of(number: Int, padding: Size) -> Text { "{"-".repeat(padding)}key{number.zero_pad(4)}" }

fn create_with(count: Size, padding: Size) -> Notes {
  var notes = List.filled_by(count, n => (key_of(n, padding), "<text {n}>".repeat(1 + n % 7 * 30)))
  var rng = random.new(1)
  rng.shuffle(edit notes)
  create("s")
  change("s", (edit tree) => for (key, text) in notes { tree.put(key, text) })
  Map.of_pairs(notes)
}

test "notes read back from a tree of several levels" {
  notes = create_with(200, padding: 600)
  expect level_count() >= 4
  expect stored_notes() == notes
  var tree = open("s")
  expect tree.get(key_of(200, 600)) is none and tree.get("") is none
}

test "keys may be empty, or longer than a page" {
  var notes = create_with(20, padding: 9000)
  change("s", (edit tree) => tree.put("", ""))
  notes[""] = ""
  expect stored_notes() == notes
}

test "replacing a note leaves none of its old text" {
  create("s")
  old_text = "old".repeat(each(1, 333, 334, 5000))
  new_text = "new".repeat(each(0, 1, 334, 5000))
  change("s", (edit tree) => tree.put("bank", old_text))
  expect has_on_disk("old")
  change("s", (edit tree) => tree.put("bank", new_text))
  expect not has_on_disk("old")
  expect stored_notes() == Map.of_pairs([("bank", new_text)])
}

type GaveUp {}

test "a change that fails writes nothing" {
  _ = create_with(5, padding: 0)
  before = copy Fs.files
  expect change("s", (edit tree) => {
    tree.put("bank", "text")
    fail GaveUp {}
  }) fails GaveUp {}

  expect Fs.files == before
}

test "a branch that leads back to itself is damage" {
  _ = create_with(20, padding: 600)
  var tree = open("s")
  root = tree.pages.header.root
  tree.load(root)
  tree.branch(root).first = root
  expect tree.get("") fails Damage { flaw: :loops, .. }
  expect tree.each_key(_ => {}) fails Damage { flaw: :loops, .. }
}
