// These tests run the real main on a simulated machine. So do those in commands/, which has a file
// for each larger subject, and imports the helpers here.
import server/scenarios {
  CommandResult, check_all_or_nothing, check_concurrent, main_host, run_command,
}
import ./helpers { Files, damage_page, pages_path, plant }
import ./steps { ChangeCall, WipeCall }

// ## Shared helpers

pub fn with_machine(scene: fn()) { scenarios.run(main, autostart: false, scene) }

// Runs a test's commands on a machine whose store, s, has two notes.
pub fn with_store(scene: fn()) {
  with_machine(() => {
    expect run_command("init s") == CommandResult {}
    store_note("mail/fern", "Write to the cousins first.")
    store_note("bank/harbor", "The PIN is in the teapot.")
    scene()
  })
}

pub fn store_note(key: Str, text: Str) {
  expect run_command("put s {key}", input: text) == CommandResult { stdout: "stored 1 note\n" }
}

pub fn refusal(exit_code: Int, message: Str) -> CommandResult {
  CommandResult { exit_code, stderr: "settled: {message}\n" }
}

pub const reads: List<Text> = ["list s", "get s bank/harbor", "get s mail/fern"]

pub const stranded_message = "a change was interrupted, and its journal is missing or damaged"

pub fn store_files() -> Files { main_host().edit_disk(disk => copy disk.files) }

pub fn stop_next_change(store: Str, at: ChangeCall) { fail_call(store, Int(at)) }

pub fn stop_next_wipe(store: Str, at: WipeCall) { fail_call(store, Int(at)) }

fn fail_call(store: Str, position: Int) {
  main_host().edit_disk(disk => {
    has_journal = disk.files.has("{store}/notes.journal")
    disk.failing_changes = [if has_journal { position } else { position + 1 }]
  })
}

// Runs a test's commands on a store of 500 notes. An erasure of the 69 under forum/ has stopped
// with two of its six pages written.
pub fn with_half_changed_store(scene: fn()) {
  with_machine(() => {
    _ = run_command("init s")
    _ = run_command("seed s 500")
    (before, keys) = (store_files(), forum_keys())
    var step = 0
    while changed_page_count(before[pages_path], store_files()[pages_path]) < 2 {
      for path, bytes in before { main_host().write_file(path, bytes) }
      main_host().edit_disk(disk => { disk.failing_changes = [step] })
      expect run_command("erase s --stdin", input: keys).exit_code != 0
      step += 1
    }

    scene()
  })
}

pub fn forum_keys() -> Text {
  run_command("list s").stdout.lines().filter(key => key.starts_with("forum/")).join("\n")
}

// This leaves out the label.
fn changed_page_count(before: [u8], after: [u8]) -> Int {
  var count = 0
  for at in page.page_size..before.size by page.page_size {
    if before[at..at + page.page_size] != after[at..at + page.page_size] { count += 1 }
  }

  count
}

// Puts back the label and the header that the store had before `change`.
pub fn outdate_header(change: fn()) {
  start = copy store_files()[pages_path][..page.offset_of(2)]
  change()
  main_host().edit_disk(disk => plant(edit disk.files, 0, start))
}

// ## Making, storing and reading, and the commands together

test "notes are stored, replaced, printed and listed" with scenarios {
  with_store(() => {
    expect run_command("get s bank/harbor") == CommandResult { stdout: "The PIN is in the teapot." }
    store_note("bank/harbor", "Closed.\n")
    store_note("'café club'", "")
    expect run_command("get s bank/harbor") == CommandResult { stdout: "Closed.\n" }
    expect run_command("get s 'café club'") == CommandResult {}
    expect run_command("list s") == CommandResult { stdout: "bank/harbor\ncafé club\nmail/fern\n" }
  })
}

test "each refusal has its message and exit code" with scenarios {
  with_store(() => {
    expect run_command("get s bank") == refusal(1, "there's no note with the key bank")
    expect run_command("list other") == refusal(2, "there's no store in that folder")
    expect run_command("next other") == refusal(2, "there's no store in that folder")
    expect run_command("init s") == refusal(2, "a new store needs an empty folder")
    for key in ["", "a\nb", "a\rb", "\u{feff}a"] {
      expect run_command("put s '{key}'").exit_code == 2
    }

    main_host().edit_disk(disk => damage_page(edit disk.files, 2))
    expect run_command("list s")
      == refusal(3, "the store is damaged: page 2 doesn't match its checksum")
  })
}

test "whatever fails, a store is made or it isn't" with scenarios {
  with_machine(() => check_all_or_nothing("init s", reads: ["list s"]))
}

test "whatever fails, a note has its old text or its new one" with scenarios {
  with_store(
    () => check_all_or_nothing("put s bank/harbor", input: "long".repeat(2000), reads: reads)
  )
}

test "any key reads back from a list of keys" (key: Key) { expect "{key}\n".lines() == [key[..]] }

test "a session with made-up notes, wrong keys and a stray file" with scenarios {
  with_machine(() => {
    mine = "cloud/amberpoint/maud2@mail.example"
    (cloud, mail) = ("cloud/harbornest/maud3@mail.example", "mail/harbornest/maud1@mail.example")
    expect run_command("init s") == CommandResult {}
    store_note(mine, "The PIN is in the teapot.\n")
    expect run_command("seed s 3") == CommandResult { stdout: "stored 2 notes\n" }
    expect run_command("erase s {mail} bank/nothing")
      == refusal(1, "there's no note with the key bank/nothing")

    tabbed = run_command("put s 'bank\trosewood'", input: "x")
    expect tabbed.exit_code == 2 and tabbed.stdout == "" and tabbed.stderr.contains("printable")
    expect run_command("list s") == CommandResult { stdout: "{mine}\n{cloud}\n{mail}\n" }
    expect run_command("erase s {mail} --stdin", input: "{cloud}\r\n\n{mail}")
      == CommandResult { stdout: "erased 2 notes\n" }

    main_host().write_file("s/letter.txt", "Dear bank\n")
    expect run_command("audit s teapot harbornest") == CommandResult {
      exit_code: 1,
      stdout: """
        1 note, 0 signposts, 3 pages (0 free)
        "letter.txt" isn't one of the store's files
        "teapot" is in the file "notes.pages", first at byte 8256
        "teapot" is in the live note "cloud/amberpoint/maud2@mail.example"
        not clean

        """,
    }
  })
}

test "made-up notes never replace a note that's there" with scenarios {
  with_store(() => {
    store_note(samples.note(2).key, "mine")
    expect run_command("seed s 100") == CommandResult { stdout: "stored 99 notes\n" }
    expect run_command("get s {samples.note(2).key}").stdout == "mine"
    expect run_command("get s {samples.note(100).key}").stdout == samples.note(100).text
    expect run_command("audit s").exit_code == 0
  })
}

table Concurrent | arguments: Str {
  add            | "put s shop/quill"
  replace        | "put s bank/harbor"
  list           | "list s"
  next           | "next s"
  audit          | "audit s teapot"
  erase          | "erase s bank/harbor"
  wipe           | "wipe s --yes"
}

test "two commands at once act as if one ran after the other" (
  first: Concurrent,
  second: Concurrent,
) with scenarios {
  with_store(
    () => check_concurrent(
      first.arguments,
      second.arguments,
      reads: reads,
      first_input: "one",
      second_input: "two".repeat(2000),
    )
  )
}
