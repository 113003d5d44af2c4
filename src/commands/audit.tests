// The audit command. src/audit.tests has each kind of leftover that it finds.
import system
import server/scenarios { CommandResult, main_host, run_command }
import ../helpers { journal_path }
import ../main { store_files, store_note, stranded_message, with_half_changed_store, with_store }
import ../page

test "the audit finds a phrase until its note is erased" with scenarios {
  with_store(() => {
    expect run_command("audit s teapot") == CommandResult {
      exit_code: 1,
      stdout: """
        2 notes, 0 signposts, 3 pages (0 free)
        "teapot" is in the file "notes.pages", first at byte 8232
        "teapot" is in the live note "bank/harbor"
        not clean

        """,
    }

    _ = run_command("erase s bank/harbor")
    expect run_command("audit s harbor --stdin", input: "teapot\n")
      == CommandResult { stdout: "1 note, 0 signposts, 3 pages (0 free)\nclean\n" }
    expect run_command("audit s ''").exit_code == 2
  })
}

test "the audit finds a phrase that's split between pages, or in a stray file" with scenarios {
  with_store(() => {
    store_note("will", "{"x".repeat(page.max_body_size - 3)}secret")
    main_host().write_file("s/old/copy", "a secret")
    expect run_command("audit s secret").stdout.lines()[1..] == [
      `"old" isn't one of the store's files`,
      `"secret" is in the file "old/copy", first at byte 2`,
      `"secret" is in the live note "will"`,
      "not clean",
    ]
  })
}

test "the audit finds a phrase that isn't UTF-8, or that looks like an escape" with scenarios {
  with_store(() => {
    phrase: List<u8> = each(concat(["caf", [0xe9]]), concat(["caf\u{10fee9}"]))
    expect run_command("put s letter", input: phrase).exit_code == 0
    found = run_command("audit s {system.decode_file_name(phrase)}")
    expect found.exit_code == 1
    expect found.stdout.contains(`is in the file "notes.pages"`)
    expect found.stdout.contains(`is in the live note "letter"`)

    // Standard input has no escapes, and is refused unless it's UTF-8.
    expect run_command("audit s --stdin", input: phrase).exit_code
      == if phrase.utf8() is none { 2 } else { 1 }
  })
}

test "the audit of a stranded store says so, reports what it can and changes nothing"
    with scenarios {
  with_half_changed_store(() => {
    main_host().write_file(journal_path, "rubbish")
    stranded = store_files()
    found = run_command("audit s rubbish forum/")
    lines = found.stdout.lines()
    expect found.exit_code == 1 and found.stderr == ""
    expect lines[0].contains("27 pages") and lines[1] == stranded_message
    expect not found.stdout.contains("page 0 ")
    expect found.stdout.contains(`"forum/" is in the file "notes.pages"`)
    expect lines.has(`"rubbish" is in the file "notes.journal", first at byte 0`)
    expect lines.last() == "not clean"
    expect store_files() == stranded
  })
}
