import io
import random
import system { FakeDisk }
import ./audit
import ./helpers { damage_page, has_on_disk, journal_path, page_file, pages_path }
import ./journal

with Fs, Disk, FileInfo, FileControl = FakeDisk.new()

type Notes = Map<Text, Text>

fn stored_notes() -> Notes {
  expect audit.run("s").damage == []
  var tree = open("s"), keys = List<Text>()
  tree.each_key(key => keys.push(key.utf8_lossy()))
  expect keys.is_sorted() and Set.of(keys).size == keys.size
  Map.of(keys, key => (key, (tree.get(key) else panic("a listed key isn't found")).utf8_lossy()))
}

fn level_count() -> Int {
  var tree = open_tree(storage.open("s"))
  tree.descend_to("").0.size + 1
}

// The padding comes first so that it's in the signposts too, and few notes make a deep tree.
fn key_of(number: Int, padding: Size) -> Text { "{"-".repeat(padding)}key{number.zero_pad(4)}" }

fn create_with(count: Size, padding: Size) -> Notes {
  var notes = List.filled_by(count, n => (key_of(n, padding), "<text {n}>".repeat(1 + n % 7 * 30)))
  var rng = random.new(1)
  rng.shuffle(edit notes)
  create("s")
  change("s", (edit tree) => for (key, text) in notes { tree.put(key, text) })
  Map.of_pairs(notes)
}

test "notes read back from a tree of several levels" {
  notes = create_with(200, padding: 600)
  expect level_count() >= 4
  expect stored_notes() == notes
  var tree = open("s")
  expect tree.get(key_of(200, 600)) is none and tree.get("") is none
}

test "keys may be empty, or longer than a page" {
  var notes = create_with(20, padding: 9000)
  change("s", (edit tree) => tree.put("", ""))
  notes[""] = ""
  expect stored_notes() == notes
}

test "replacing a note leaves none of its old text" {
  create("s")
  old_text = "old".repeat(each(1, 333, 334, 5000))
  new_text = "new".repeat(each(0, 1, 334, 5000))
  change("s", (edit tree) => tree.put("bank", old_text))
  expect has_on_disk(Fs.files, "old")
  change("s", (edit tree) => tree.put("bank", new_text))
  expect not has_on_disk(Fs.files, "old")
  expect stored_notes() == Map.of_pairs([("bank", new_text)])
}

type GaveUp {}

test "a change that fails writes nothing" {
  _ = create_with(5, padding: 0)
  before = copy Fs.files
  expect change("s", (edit tree) => {
    tree.put("bank", "text")
    fail GaveUp {}
  }) fails GaveUp {}

  expect Fs.files == before
}

test "a change that failed partway is never committed, even if its caller carries on" {
  notes = create_with(12, padding: 900)
  damaged = u32(each(2..9))
  damage_page(edit Fs.files, damaged)
  writes = Disk.write_at.calls.size
  should_erase = each(true, false)
  expect change(
    "s",
    (edit tree) => for key, _ in notes {
      (if should_erase { _ = tree.erase(key) } else { tree.put(key, "") }) catch _ {}
    },
  ) fails Refusal.unfinished

  expect Disk.write_at.calls.size == writes
}

test "a branch that leads back to itself is damage" {
  _ = create_with(20, padding: 600)
  var tree = open_tree(storage.open("s"))
  root = tree.pages.header.root
  tree.load(root)
  tree.branch(root).first = root
  expect tree.get("") fails Damage { flaw: :loops, .. }
  expect tree.each_key(_ => {}) fails Damage { flaw: :loops, .. }
}

fn erase_notes(keys: [Text]) {
  change("s", (edit tree) => for key in keys { expect tree.erase(key) })
}

fn root_signposts() -> List<Text> {
  tree = open_tree(storage.open("s"))
  :branch(branch) = read_node(tree.pages, tree.pages.header.root) else return []
  branch.links.map(link => link.signpost.utf8_lossy())
}

test "erasing the key on either side of a signpost replaces it" {
  create("s")
  change(
    "s",
    (edit tree) => for key in ["a", "bank", "dating/rose", "dating/tulip", "mail", "shop"] {
      tree.put(key, "x".repeat(700))
    },
  )

  expect root_signposts() == ["dating/t"]
  (key, expected) = each(("dating/tulip", "m"), ("dating/rose", "d"))
  erase_notes([key])
  expect root_signposts() == [expected]
}

// With "!", erasing the key on a signpost's left always changes it. With "z", the one on its right.
test "a signpost is replaced however far above its keys it is" {
  ending = each("!", "z")
  keys = List.filled_by(60, n => "{"a".repeat(900 + n)}{ending}")
  create("s")
  change("s", (edit tree) => for key in keys { tree.put(key, "") })
  expect level_count() >= 4
  erase_notes([keys[each(0..60)]])
  expect stored_notes().size == 59
}

type Order = ascending | descending | shuffled

test "a deep tree is emptied one note at a time, and each leaves nothing" {
  var notes = create_with(80, padding: each(900, 5000))
  expect level_count() >= 4
  var keys = notes.keys()
  match each(Order.all) {
    :ascending => keys.sort()
    :descending => keys = keys.sorted().reversed()
    :shuffled => {}
  }

  for key in keys {
    text = notes.swap_remove(key) else panic("it's one of the keys")
    traces = [key.last_bytes(7), text.first_bytes(9)]
    erase_notes([key])
    expect not traces.any(trace => has_on_disk(Fs.files, trace))
    expect stored_notes() == notes
  }

  expect level_count() == 1 and not has_on_disk(Fs.files, "-----")
}

test "erasing a key that isn't there writes nothing" {
  _ = create_with(5, padding: 0)
  writes = Disk.write_at.calls.size
  change("s", (edit tree) => { expect not tree.erase("key") })
  expect Disk.write_at.calls.size == writes
}

// Returns the store's files once a note has been stored beside this key, and erased.
fn files_after_erasing(number: Int, secret: Str) -> Map<Text, List<u8>> {
  io.remove_tree("s")
  create("s")
  key = "{key_of(number, 900)}{secret}"
  change("s", (edit tree) => {
    tree.put(key, secret.repeat(1 + number % 3 * 500))
    for other in 0..30 { tree.put("{key_of(other, 900)}a", "text") }
  })

  erase_notes([key])
  Fs.files
}

// This would notice a trace in any form, even a checksum.
test "the files are the same, byte for byte, whatever the erased note said" {
  number = each(0..30)
  expect files_after_erasing(number, "secret") == files_after_erasing(number, "hidden")
}

// Returns the keys to erase. They empty some leaves, and one has a text of several pages.
fn create_deep_sample() -> List<Text> {
  io.remove_tree("s")
  _ = create_with(24, padding: 900)
  change("s", (edit tree) => tree.put(key_of(9, 900), "secret".repeat(1500)))
  expect level_count() >= 3
  List.filled_by(9, n => key_of(7 + n, 900))
}

// The number of steps is measured, so that a step that's added later is tried too.
test "after a power cut at any step, a deep tree is as it was or as it would have been" {
  keys = create_deep_sample()
  (before, start) = (page_file(), Disk.changes_tried)
  erase_notes(keys)
  (after, steps) = (page_file(), Disk.changes_tried - start)
  expect not keys.any(key => after.contains(key)) and not after.contains("secret")

  _ = create_deep_sample()
  step = each(0..=steps)
  Disk.power_loss_after = step
  var is_confirmed = true
  erase_notes(keys) catch _ { is_confirmed = false }
  expect is_confirmed == (step == steps)

  Disk.restart(each(0..3))
  is_recorded = journal.decode(Fs.files[journal_path]) is not none
  has_begun = is_confirmed or is_recorded or page_file() != before
  expect audit.run("s").is_clean()
  expect page_file() == if has_begun { after } else { before }
  expect Fs.files[journal_path].is_empty()
}

// Keys of very different sizes that share prefixes, so that a new signpost may be much longer or
// shorter than the one that it replaces.
fn random_key(edit rng: random.Rng) -> Text {
  padding = [0, 1, 2, 300, 900, 1300, 2100, 4500][rng.below(8)]
  "{rng.below(3)}{"-".repeat(padding)}<key {padding} {rng.below(1_000_000_000)}>"
}

fn random_text(edit rng: random.Rng) -> Text {
  "<text {rng.below(1_000_000_000)}>".repeat([1, 2, 30, 60, 70, 600][rng.below(6)])
}

// The part of a key or a text that no other has.
fn marker_of(text: Str) -> Text { "<{text.cut_last('<').1 else panic("it has a marker")}" }

test "any mix of changes matches a plain map, passes the audit and leaves nothing" (seed: u32) {
  set_time_limit(120s)
  create("s")
  var rng = random.new(seed), model = Notes()
  for erase_percent in [0, 20, 50, 80, 95] {
    var gone = List<Text>()
    change(
      "s",
      (edit tree) => for _ in 0..rng.between(1, 40) {
        picked = rng.choice(model.entry_list())
        if picked is some(note) and rng.below(100) < erase_percent {
          expect tree.erase(note.key) and not tree.erase(note.key)
          _ = model.swap_remove(note.key)
          gone.extend([note.key, note.value])
        } else {
          key = if picked is some(note) and rng.below(5) == 0 {
            copy note.key
          } else {
            random_key(edit rng)
          }

          text = random_text(edit rng)
          if model.get(key) is some(replaced) { gone.push(replaced) }
          tree.put(key, text)
          model[key] = text
        }
      },
    )

    expect not gone.any(text => has_on_disk(Fs.files, marker_of(text)))
    expect stored_notes() == model
  }
}
