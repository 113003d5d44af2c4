// These tests run the real main on a simulated machine. So do those in commands/, which has a file
// for each larger subject, and imports the helpers here.
import sim
import server/scenarios {
  CommandResult, check_all_or_nothing, check_concurrent, main_host, run_command,
}
import ./helpers { Files, damage_page, has_on_disk, journal_path, pages_path, plant, plant_node }
import ./mark
import ./node
import ./steps { ChangeCall, WipeCall }

// ## Shared helpers

pub fn with_machine(scene: fn()) { scenarios.run(main, autostart: false, scene) }

// Runs a test's commands on a machine whose store, s, has two notes.
pub fn with_store(scene: fn()) {
  with_machine(() => {
    expect run_command("init s") == CommandResult {}
    store_note("mail/fern", "Write to the cousins first.")
    store_note("bank/harbor", "The PIN is in the teapot.")
    scene()
  })
}

pub fn store_note(key: Str, text: Str) {
  expect run_command("put s {key}", input: text) == CommandResult { stdout: "stored 1 note\n" }
}

pub fn refusal(exit_code: Int, message: Str) -> CommandResult {
  CommandResult { exit_code, stderr: "settled: {message}\n" }
}

pub const reads: List<Text> = ["list s", "get s bank/harbor", "get s mail/fern"]

pub const stranded_message = "a change was interrupted, and its journal is missing or damaged"

pub fn store_files() -> Files { main_host().edit_disk(disk => copy disk.files) }

pub fn stop_next_change(store: Str, at: ChangeCall) { fail_call(store, Int(at)) }

pub fn stop_next_wipe(store: Str, at: WipeCall) { fail_call(store, Int(at)) }

fn fail_call(store: Str, position: Int) {
  main_host().edit_disk(disk => {
    has_journal = disk.files.has("{store}/notes.journal")
    disk.failing_changes = [if has_journal { position } else { position + 1 }]
  })
}

// Runs a test's commands on a store of 500 notes. An erasure of the 69 under forum/ has stopped
// with two of its six pages written.
pub fn with_half_changed_store(scene: fn()) {
  with_machine(() => {
    _ = run_command("init s")
    _ = run_command("seed s 500")
    (before, keys) = (store_files(), forum_keys())
    var step = 0
    while changed_page_count(before[pages_path], store_files()[pages_path]) < 2 {
      for path, bytes in before { main_host().write_file(path, bytes) }
      main_host().edit_disk(disk => { disk.failing_changes = [step] })
      expect run_command("erase s --stdin", input: keys).exit_code != 0
      step += 1
    }

    scene()
  })
}

pub fn forum_keys() -> Text {
  run_command("list s").stdout.lines().filter(key => key.starts_with("forum/")).join("\n")
}

// This leaves out the label.
fn changed_page_count(before: [u8], after: [u8]) -> Int {
  var count = 0
  for at in page.page_size..before.size by page.page_size {
    if before[at..at + page.page_size] != after[at..at + page.page_size] { count += 1 }
  }

  count
}

// Puts back the label and the header that the store had before `change`.
pub fn outdate_header(change: fn()) {
  start = copy store_files()[pages_path][..page.offset_of(2)]
  change()
  main_host().edit_disk(disk => plant(edit disk.files, 0, start))
}

// ## Making, storing and reading, and the commands together

test "notes are stored, replaced, printed and listed" with scenarios {
  with_store(() => {
    expect run_command("get s bank/harbor") == CommandResult { stdout: "The PIN is in the teapot." }
    store_note("bank/harbor", "Closed.\n")
    store_note("'café club'", "")
    expect run_command("get s bank/harbor") == CommandResult { stdout: "Closed.\n" }
    expect run_command("get s 'café club'") == CommandResult {}
    expect run_command("list s") == CommandResult { stdout: "bank/harbor\ncafé club\nmail/fern\n" }
  })
}

test "each refusal has its message and exit code" with scenarios {
  with_store(() => {
    expect run_command("get s bank") == refusal(1, "there's no note with the key bank")
    expect run_command("list other") == refusal(2, "there's no store in that folder")
    expect run_command("next other") == refusal(2, "there's no store in that folder")
    expect run_command("init s") == refusal(2, "a new store needs an empty folder")
    for key in ["", "a\nb", "a\rb", "\u{feff}a"] {
      expect run_command("put s '{key}'").exit_code == 2
    }

    main_host().edit_disk(disk => damage_page(edit disk.files, 2))
    expect run_command("list s")
      == refusal(3, "the store is damaged: page 2 doesn't match its checksum")
  })
}

test "whatever fails, a store is made or it isn't" with scenarios {
  with_machine(() => check_all_or_nothing("init s", reads: ["list s"]))
}

test "whatever fails, a note has its old text or its new one" with scenarios {
  with_store(
    () => check_all_or_nothing("put s bank/harbor", input: "long".repeat(2000), reads: reads)
  )
}

test "an erased note is gone from the files, and the others stay" with scenarios {
  with_store(() => {
    expect has_on_disk(store_files(), "harbor") and has_on_disk(store_files(), "teapot")
    expect run_command("erase s bank/harbor") == CommandResult { stdout: "erased 1 note\n" }
    expect not has_on_disk(store_files(), "harbor") and not has_on_disk(store_files(), "teapot")
    expect run_command("list s").stdout == "mail/fern\n"
  })
}

test "keys may come from standard input, and may be repeated" with scenarios {
  with_store(() => {
    expect run_command("erase s --stdin").exit_code == 2
    expect run_command("erase s --stdin", input: [0xff]).exit_code == 2
    expect run_command("erase s mail/fern --stdin", input: "bank/harbor\r\n\nmail/fern")
      == CommandResult { stdout: "erased 2 notes\n" }
    expect run_command("list s") == CommandResult {}
  })
}

test "any key reads back from a list of keys" (key: Key) { expect "{key}\n".lines() == [key[..]] }

test "one wrong key stops the whole erasure" with scenarios {
  with_store(() => {
    expect run_command("erase s bank/harbor mail")
      == refusal(1, "there's no note with the key mail")
    expect run_command("list s").stdout == "bank/harbor\nmail/fern\n"
  })
}

test "a session with made-up notes, wrong keys and a stray file" with scenarios {
  with_machine(() => {
    mine = "cloud/amberpoint/maud2@mail.example"
    (cloud, mail) = ("cloud/harbornest/maud3@mail.example", "mail/harbornest/maud1@mail.example")
    expect run_command("init s") == CommandResult {}
    store_note(mine, "The PIN is in the teapot.\n")
    expect run_command("seed s 3") == CommandResult { stdout: "stored 2 notes\n" }
    expect run_command("erase s {mail} bank/nothing")
      == refusal(1, "there's no note with the key bank/nothing")

    tabbed = run_command("put s 'bank\trosewood'", input: "x")
    expect tabbed.exit_code == 2 and tabbed.stdout == "" and tabbed.stderr.contains("printable")
    expect run_command("list s") == CommandResult { stdout: "{mine}\n{cloud}\n{mail}\n" }
    expect run_command("erase s {mail} --stdin", input: "{cloud}\r\n\n{mail}")
      == CommandResult { stdout: "erased 2 notes\n" }

    main_host().write_file("s/letter.txt", "Dear bank\n")
    expect run_command("audit s teapot harbornest") == CommandResult {
      exit_code: 1,
      stdout: """
        1 note, 0 signposts, 3 pages (0 free)
        "letter.txt" isn't one of the store's files
        "teapot" is in the file "notes.pages", first at byte 8256
        "teapot" is in the live note "cloud/amberpoint/maud2@mail.example"
        not clean

        """,
    }
  })
}

test "whatever fails, all of the notes are erased or none" with scenarios {
  with_store(() => {
    store_note("dating/rose", "secret".repeat(1000))
    check_all_or_nothing("erase s bank/harbor dating/rose", reads: reads + ["get s dating/rose"])
  })
}

test "whatever fails, a note that's gone is gone from the disk too" with scenarios {
  with_store(() => {
    store_note("dating/rose", "secret".repeat(1000))

    // The first erasure copies the second one's key into the journal.
    erasure = simulate(() => {
      _ = run_command("erase s bank/harbor")
      run_command("erase s dating/rose")
    })

    main_host().power_loss()
    main_host().start()
    if erasure.stdout != "" or run_command("get s dating/rose").exit_code == 1 {
      expect not has_on_disk(store_files(), "rose") and not has_on_disk(store_files(), "secret")
    } else {
      expect run_command("get s dating/rose").stdout == "secret".repeat(1000)
    }

    expect run_command("get s mail/fern").stdout == "Write to the cousins first."
    expect run_command("audit s").exit_code == 0
  })
}

test "an erasure that the disk cuts short says so, and the next command finishes it"
    with scenarios {
  with_store(() => {
    stop_next_change("s", at: :write_mark)
    erasure = run_command("erase s bank/harbor")
    expect erasure.exit_code == 4 and erasure.stdout == ""
    expect erasure.stderr.contains("isn't confirmed")
    expect run_command("list s") == CommandResult {
      stdout: "mail/fern\n",
      stderr: "settled: finished a change that had been interrupted\n",
    }

    expect not has_on_disk(store_files(), "teapot")
  })
}

test "the audit finds a phrase until its note is erased" with scenarios {
  with_store(() => {
    expect run_command("audit s teapot") == CommandResult {
      exit_code: 1,
      stdout: """
        2 notes, 0 signposts, 3 pages (0 free)
        "teapot" is in the file "notes.pages", first at byte 8232
        "teapot" is in the live note "bank/harbor"
        not clean

        """,
    }

    _ = run_command("erase s bank/harbor")
    expect run_command("audit s harbor --stdin", input: "teapot\n")
      == CommandResult { stdout: "1 note, 0 signposts, 3 pages (0 free)\nclean\n" }
    expect run_command("audit s ''").exit_code == 2
  })
}

test "the audit finds a phrase that's split between pages, or in a stray file" with scenarios {
  with_store(() => {
    store_note("will", "{"x".repeat(page.max_body_size - 3)}secret")
    main_host().write_file("s/old/copy", "a secret")
    expect run_command("audit s secret").stdout.lines()[1..] == [
      `"old" isn't one of the store's files`,
      `"secret" is in the file "old/copy", first at byte 2`,
      `"secret" is in the live note "will"`,
      "not clean",
    ]
  })
}

test "made-up notes never replace a note that's there" with scenarios {
  with_store(() => {
    store_note(samples.note(2).key, "mine")
    expect run_command("seed s 100") == CommandResult { stdout: "stored 99 notes\n" }
    expect run_command("get s {samples.note(2).key}").stdout == "mine"
    expect run_command("get s {samples.note(100).key}").stdout == samples.note(100).text
    expect run_command("audit s").exit_code == 0
  })
}

test "whatever fails, an erasure that joins leaves is whole and harms no other note"
    with scenarios {
  set_time_limit(120s)
  with_store(() => {
    _ = run_command("seed s 80")
    keys = List.filled_by(65, number => samples.note(number + 1).key)
    check_all_or_nothing("erase s {keys.join(" ")}", reads: reads + ["audit s"])
  })
}

table Concurrent | arguments: Str {
  add            | "put s shop/quill"
  replace        | "put s bank/harbor"
  list           | "list s"
  next           | "next s"
  audit          | "audit s teapot"
  erase          | "erase s bank/harbor"
  wipe           | "wipe s --yes"
}

test "two commands at once act as if one ran after the other" (
  first: Concurrent,
  second: Concurrent,
) with scenarios {
  with_store(
    () => check_concurrent(
      first.arguments,
      second.arguments,
      reads: reads,
      first_input: "one",
      second_input: "two".repeat(2000),
    )
  )
}

test "the audit finds a phrase that isn't UTF-8, or that looks like an escape" with scenarios {
  with_store(() => {
    phrase: List<u8> = each(concat(["caf", [0xe9]]), concat(["caf\u{10fee9}"]))
    expect run_command("put s letter", input: phrase).exit_code == 0
    found = run_command("audit s {system.decode_file_name(phrase)}")
    expect found.exit_code == 1
    expect found.stdout.contains(`is in the file "notes.pages"`)
    expect found.stdout.contains(`is in the live note "letter"`)

    // Standard input has no escapes, and is refused unless it's UTF-8.
    expect run_command("audit s --stdin", input: phrase).exit_code
      == if phrase.utf8() is none { 2 } else { 1 }
  })
}

test "a key that code stored can be erased, though it isn't UTF-8" with scenarios {
  with_store(() => {
    key = concat(["caf", [0xe9]])
    leaf = node.Node.leaf([node.Entry { key, text: :in_leaf([]) }])
    main_host().edit_disk(disk => plant_node(edit disk.files, 2, leaf))
    expect run_command("erase s {system.decode_file_name(key)}")
      == CommandResult { stdout: "erased 1 note\n" }
  })
}

const cleared_message =
  "settled: cleared an incomplete journal, so check whether the last change was made\n"

test "a command that clears an incomplete journal says so, once" with scenarios {
  with_store(() => {
    // Zeros are what an erasure leaves if it's killed just before it writes its record.
    main_host().write_file(journal_path, each("secret", "\u{0}".repeat(8208)))
    command = each("audit s secret", "list s")
    expect run_command(command).stderr == cleared_message
    expect not has_on_disk(store_files(), "secret")
    expect run_command(command).stderr == ""
  })
}

test "a half-changed store is refused until its journal is put back" with scenarios {
  with_half_changed_store(() => {
    record = store_files()[journal_path]
    harm = each(0..3)
    main_host().edit_disk(disk => match harm {
      0 => { _ = disk.files.swap_remove(journal_path) }
      1 => disk.files[journal_path].clear()
      else => { disk.files[journal_path][5000] ^= 1 }
    })

    stranded = store_files()
    key = "mail/amberbox/maud165@mail.example"
    for command in [
      "list s",
      "next s",
      "get s {key}",
      "put s {key}",
      "seed s 501",
      "erase s {key}",
    ] {
      expect run_command(command) == refusal(3, "the store is damaged: {stranded_message}")
      expect store_files() == stranded
    }

    main_host().write_file(journal_path, record)
    expect run_command("audit s forum/") == CommandResult {
      stdout: "431 notes, 19 signposts, 27 pages (3 free)\nclean\n",
      stderr: "settled: finished a change that had been interrupted\n",
    }
  })
}

test "the audit of a stranded store says so, reports what it can and changes nothing"
    with scenarios {
  with_half_changed_store(() => {
    main_host().write_file(journal_path, "rubbish")
    stranded = store_files()
    found = run_command("audit s rubbish forum/")
    lines = found.stdout.lines()
    expect found.exit_code == 1 and found.stderr == ""
    expect lines[0].contains("27 pages") and lines[1] == stranded_message
    expect not found.stdout.contains("page 0 ")
    expect found.stdout.contains(`"forum/" is in the file "notes.pages"`)
    expect lines.has(`"rubbish" is in the file "notes.journal", first at byte 0`)
    expect lines.last() == "not clean"
    expect store_files() == stranded
  })
}

test "a store that isn't stranded works with no journal, or with rubbish in it" with scenarios {
  with_machine(() => {
    expect run_command("init s") == CommandResult {}
    expect run_command("seed s 500") == CommandResult { stdout: "stored 500 notes\n" }
    main_host().edit_disk(disk => { _ = disk.files.swap_remove(journal_path) })
    keys = forum_keys()
    main_host().write_file(journal_path, "rubbish")
    expect run_command("erase s --stdin", input: keys)
      == CommandResult { stdout: "erased 69 notes\n", stderr: cleared_message }

    main_host().write_file(journal_path, "more rubbish")
    expect run_command("get s mail/amberbox/maud165@mail.example") == CommandResult {
      stdout: "Reference EST-165-7916. The password is in the sewing box. "
        + "Cancel the monthly payment.\n",
      stderr: cleared_message,
    }

    erased = run_command("get s forum/ambergate/maud175@mail.example")
    expect erased.exit_code == 1 and erased.stdout == "" and erased.stderr.contains("no note")
    expect run_command("audit s forum/ rubbish")
      == CommandResult { stdout: "431 notes, 19 signposts, 27 pages (3 free)\nclean\n" }
  })
}

test "another store's journal is cleared, and changes no note" with scenarios {
  with_half_changed_store(() => {
    _ = run_command("init other")
    _ = run_command("put other will")
    main_host().write_file("other/notes.journal", store_files()[journal_path])
    expect run_command("list other") == CommandResult {
      stdout: "will\n",
      stderr: "settled: cleared a journal whose change doesn't fit this store\n",
    }

    expect run_command("audit other maud").exit_code == 0
  })
}

fn shown(key: Str, text: Str) -> CommandResult { CommandResult { stdout: "{key}\n{text}" } }

fn no_more() -> CommandResult { CommandResult { exit_code: 1, stderr: "no more notes\n" } }

test "a note that's stored behind my place waits for the next round" with scenarios {
  with_machine(() => {
    expect run_command("init s") == CommandResult {}
    expect run_command("seed s 3") == CommandResult { stdout: "stored 3 notes\n" }
    expect run_command("next s") == shown(
      "cloud/amberpoint/maud2@mail.example",
      "Reference EST-2-7730. The password is in the piano stool. "
        + "Save the photos before closing it.\n",
    )

    store_note("bank/rosewood", "The PIN is in the teapot.")
    expect run_command("next s") == shown(
      "cloud/harbornest/maud3@mail.example",
      "Reference EST-3-5805. The password is in the glovebox. Cancel the monthly payment.\n",
    )

    expect run_command("next s") == shown(
      "mail/harbornest/maud1@mail.example",
      "Reference EST-1-4521. The password is in the piano stool. "
        + "Send them the death certificate.\n",
    )

    expect run_command("next s") == no_more()
    expect run_command("next s") == shown("bank/rosewood", "The PIN is in the teapot.")
  })
}

fn next_key(store: Str) -> Text { run_command("next {store}").stdout.cut('\n').0 }

test "other commands don't move my place, and a note ahead of it comes up" with scenarios {
  with_store(() => {
    expect next_key("s") == "bank/harbor"
    store_note("bank/harbor", "Closed.")
    store_note("bank/harbor2", "")
    for command in ["get s mail/fern", "list s", "audit s", "salvage s --into new"] {
      expect run_command(command).exit_code == 0
    }

    expect run_command("next s") == shown("bank/harbor2", "")
  })
}

test "erasing the note at my place leaves nothing of it, and the round goes on" with scenarios {
  with_store(() => {
    store_note("dating/rose", "secret")
    expect next_key("s") == "bank/harbor" and next_key("s") == "dating/rose"
    expect run_command("erase s dating/rose").exit_code == 0
    expect run_command("audit s dating rose secret")
      == CommandResult { stdout: "2 notes, 0 signposts, 3 pages (0 free)\nclean\n" }
    expect next_key("s") == "mail/fern"
    expect run_command("erase s mail/fern").exit_code == 0
    expect run_command("next s") == no_more()
  })
}

test "a copy has my place, and a salvaged or wiped store begins a new round" with scenarios {
  with_store(() => {
    _ = run_command("init new")
    _ = run_command("put new car")
    expect next_key("new") == "car" and next_key("s") == "bank/harbor"
    main_host().write_file("copy/notes.pages", store_files()[pages_path])
    expect next_key("copy") == "mail/fern"

    _ = run_command("erase new car")
    expect run_command("salvage s --into new").exit_code == 0
    expect next_key("new") == "bank/harbor"

    _ = run_command("wipe s --yes")
    store_note("aunt", "")
    expect next_key("s") == "aunt"
  })
}

test "a note that can't be read doesn't move my place" with scenarios {
  with_store(() => {
    store_note("aunt", "long".repeat(300))
    main_host().edit_disk(disk => damage_page(edit disk.files, 3))
    before = store_files()
    expect run_command("next s")
      == refusal(3, "the store is damaged: page 3 doesn't match its checksum")
    expect store_files() == before
  })
}

test "whatever fails, my place is where it was or one step on" with scenarios {
  with_store(() => {
    keys: List<Text> = ["bank/harbor", "mail/fern", "", "bank/harbor"]
    at = each(0..3)
    for _ in 0..at { _ = run_command("next s") }
    first = simulate(() => run_command("next s"))
    main_host().power_loss()
    main_host().start()

    following = next_key("s")
    has_answered = first.stdout != "" or first == no_more()
    expect following == keys[at + 1] or (following == keys[at] and not has_answered)
    expect run_command("get s bank/harbor").stdout == "The PIN is in the teapot."
    expect run_command("get s mail/fern").stdout == "Write to the cousins first."
    expect run_command("audit s").exit_code == 0
  })
}

test "whatever fails, a change to the notes doesn't lose my place" with scenarios {
  with_store(() => {
    store_note("dating/rose", "secret")
    expect next_key("s") == "bank/harbor" and next_key("s") == "dating/rose"
    command = each("erase s dating/rose", "erase s bank/harbor", "put s aunt")
    _ = simulate(() => run_command(command))
    main_host().power_loss()
    main_host().start()
    expect next_key("s") == "mail/fern" and run_command("audit s").exit_code == 0
  })
}

// A command, and two folders that swap their names as it runs. `other` has an interrupted change.
table Move     | arguments: Str             | first: Str | second: Str {
  init         | "init @/new"               | "new"      | "other"
  seed         | "seed @/s 1"               | "s"        | "other"
  put          | "put @/s shop/quill"       | "s"        | "other"
  get          | "get @/s bank/harbor"      | "s"        | "other"
  list         | "list @/s"                 | "s"        | "other"
  next         | "next @/s"                 | "s"        | "other"
  erase        | "erase @/s bank/harbor"    | "s"        | "other"
  audit        | "audit @/s teapot"         | "s"        | "other"
  wipe         | "wipe @/s --yes"           | "s"        | "other"
  salvage_from | "salvage @/s --into @/new" | "s"        | "other"
  salvage_into | "salvage @/s --into @/new" | "new"      | "other"
  salvage_both | "salvage @/s --into @/new" | "s"        | "new"
}

fn Move.swap_folders(self, top: Str) {
  expect main_host().run_function(() => io.Folder.open_to_edit("./{top}").swap(@first, @second))
}

// Runs a command on copies of the stores, in the folder `top`. Returns what it printed, and what
// each folder then holds.
fn Move.try_out(
  self,
  files: Files,
  top: Str,
  play: fn(Str) -> CommandResult,
) -> (Int, Text, List<Text>) {
  for path, bytes in files { main_host().write_file("{top}/{path}", bytes) }
  main_host().edit_disk(disk => { disk.folders["{top}/new"] = true })
  found = play(@arguments.replace("@", top))
  stores = ["s", "other", "new"].map(name => {
    run_command("list {top}/{name}").stdout + run_command("audit {top}/{name}").stdout
  })

  (found.exit_code, found.stdout, stores)
}

test "whenever folders are moved, a command keeps to one store or is refused" with scenarios {
  set_time_limit(120s)
  with_store(() => {
    _ = run_command("init other")
    _ = run_command("put other bank/harbor")
    stop_next_change("other", at: :write_second_page)
    expect run_command("put other will").exit_code == 4
    files = store_files()
    expect mark.find(files["other/notes.pages"][..page.page_size]) is :of_record(_)

    move = each(Move.all)
    before = move.try_out(files, "before", command => {
      move.swap_folders("before")
      run_command(command)
    })

    after = move.try_out(files, "after", command => {
      found = run_command(command)
      move.swap_folders("after")
      found
    })

    refused = move.try_out(files, "refused", _ => {
      move.swap_folders("refused")
      CommandResult { exit_code: 2 }
    })

    var operation = 0, has_ended = false
    while not has_ended {
      operation += 1
      top = "at{operation}"
      outcome = move.try_out(files, top, command => {
        (found, swapped) = sim.pause_at_file_operation(
          operation,
          1m,
          () => run_command(command),
          _ => move.swap_folders(top),
        )

        has_ended = swapped is none
        if has_ended { move.swap_folders(top) }
        found
      })

      expect outcome == before or outcome == after or outcome == refused
    }
  })
}

test "a store whose header is out of date isn't changed, but can be salvaged and wiped"
    with scenarios {
  with_store(() => {
    will = "The house goes to the twins.\n".repeat(40)
    outdate_header(() => store_note("will", will))
    journal: Text? = each(none, "", "rubbish")
    main_host().edit_disk(disk => match journal {
      none => { _ = disk.files.swap_remove(journal_path) }
      some(text) => disk.write_file(journal_path, text)
    })

    before = store_files()
    message = "the store is damaged: page 3 is past the store's end, so the header is out of date"
    for command in [
      "put s diary",
      "next s",
      "seed s 1",
      "seed s 0",
      "erase s bank/harbor",
      "erase s nothing",
    ] {
      expect run_command(command, input: "diary\n".repeat(200)) == refusal(3, message)
      expect store_files() == before
    }

    expect run_command("get s bank/harbor").stdout == "The PIN is in the teapot."
    salvaged = run_command("salvage s --into new")
    expect salvaged.exit_code == 0 and salvaged.stdout == "salvaged 3 notes\n"
    expect run_command("get new will") == CommandResult { stdout: will }
    expect run_command("wipe s --yes") == CommandResult { stdout: "wiped\n" }
    expect not store_files()[pages_path].contains("twins")
  })
}
