// These tests run the real main on a simulated machine.
import server/scenarios {
  CommandResult, check_all_or_nothing, check_concurrent, main_host, run_command,
}

// Runs a test's commands on a machine whose store, s, has two notes.
fn with_store(scene: fn()) {
  scenarios.run(main, autostart: false, () => {
    expect run_command("init s") == CommandResult {}
    store_note("mail/fern", "Write to the cousins first.")
    store_note("bank/harbor", "The PIN is in the teapot.")
    scene()
  })
}

fn store_note(key: Str, text: Str) {
  expect run_command("put s {key}", input: text) == CommandResult { stdout: "stored 1 note\n" }
}

fn refusal(exit_code: Int, message: Str) -> CommandResult {
  CommandResult { exit_code, stderr: "settled: {message}\n" }
}

test "notes are stored, replaced, printed and listed" with scenarios {
  with_store(() => {
    expect run_command("get s bank/harbor") == CommandResult { stdout: "The PIN is in the teapot." }
    store_note("bank/harbor", "Closed.\n")
    store_note("'café club'", "")
    expect run_command("get s bank/harbor") == CommandResult { stdout: "Closed.\n" }
    expect run_command("get s 'café club'") == CommandResult {}
    expect run_command("list s") == CommandResult { stdout: "bank/harbor\ncafé club\nmail/fern\n" }
  })
}

test "each refusal has its message and exit code" with scenarios {
  with_store(() => {
    expect run_command("get s bank") == refusal(1, "there's no note with the key bank")
    expect run_command("list other") == refusal(2, "there's no store in that folder")
    expect run_command("init s") == refusal(2, "a new store needs an empty folder")
    for key in ["", "a\nb", "a\rb"] { expect run_command("put s '{key}'").exit_code == 2 }

    main_host().edit_disk(disk => { disk.files["s/notes.pages"][page.offset_of(2) + 10] ^= 1 })
    expect run_command("list s")
      == refusal(3, "the store is damaged: page 2 doesn't match its checksum")
  })
}

test "whatever fails, a store is made or it isn't" with scenarios {
  scenarios.run(main, autostart: false, () => check_all_or_nothing("init s", reads: ["list s"]))
}

const reads: List<Text> = ["list s", "get s bank/harbor", "get s mail/fern"]

test "whatever fails, a note has its old text or its new one" with scenarios {
  with_store(
    () => check_all_or_nothing("put s bank/harbor", input: "long".repeat(2000), reads: reads)
  )
}

table Concurrent | arguments: Str {
  add            | "put s shop/quill"
  replace        | "put s bank/harbor"
  list           | "list s"
}

test "two commands at once act as if one ran after the other" (
  first: Concurrent,
  second: Concurrent,
) with scenarios {
  with_store(
    () => check_concurrent(
      first.arguments,
      second.arguments,
      reads: reads,
      first_input: "one",
      second_input: "two".repeat(2000),
    )
  )
}
