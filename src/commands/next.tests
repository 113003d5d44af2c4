// The next command, and my place in a round.
import server/scenarios { CommandResult, main_host, run_command }
import ../helpers { damage_page, pages_path }
import ../main { refusal, store_files, store_note, with_machine, with_store }

fn shown(key: Str, text: Str) -> CommandResult { CommandResult { stdout: "{key}\n{text}" } }

fn no_more() -> CommandResult { CommandResult { exit_code: 1, stderr: "no more notes\n" } }

fn next_key(store: Str) -> Text { run_command("next {store}").stdout.cut('\n').0 }

test "a note that's stored behind my place waits for the next round" with scenarios {
  with_machine(() => {
    expect run_command("init s") == CommandResult {}
    expect run_command("seed s 3") == CommandResult { stdout: "stored 3 notes\n" }
    expect run_command("next s") == shown(
      "cloud/amberpoint/maud2@mail.example",
      "Reference EST-2-7730. The password is in the piano stool. "
        + "Save the photos before closing it.\n",
    )

    store_note("bank/rosewood", "The PIN is in the teapot.")
    expect run_command("next s") == shown(
      "cloud/harbornest/maud3@mail.example",
      "Reference EST-3-5805. The password is in the glovebox. Cancel the monthly payment.\n",
    )

    expect run_command("next s") == shown(
      "mail/harbornest/maud1@mail.example",
      "Reference EST-1-4521. The password is in the piano stool. "
        + "Send them the death certificate.\n",
    )

    expect run_command("next s") == no_more()
    expect run_command("next s") == shown("bank/rosewood", "The PIN is in the teapot.")
  })
}

test "other commands don't move my place, and a note ahead of it comes up" with scenarios {
  with_store(() => {
    expect next_key("s") == "bank/harbor"
    store_note("bank/harbor", "Closed.")
    store_note("bank/harbor2", "")
    for command in ["get s mail/fern", "list s", "audit s", "salvage s --into new"] {
      expect run_command(command).exit_code == 0
    }

    expect run_command("next s") == shown("bank/harbor2", "")
  })
}

test "erasing the note at my place leaves nothing of it, and the round goes on" with scenarios {
  with_store(() => {
    store_note("dating/rose", "secret")
    expect next_key("s") == "bank/harbor" and next_key("s") == "dating/rose"
    expect run_command("erase s dating/rose").exit_code == 0
    expect run_command("audit s dating rose secret")
      == CommandResult { stdout: "2 notes, 0 signposts, 3 pages (0 free)\nclean\n" }
    expect next_key("s") == "mail/fern"
    expect run_command("erase s mail/fern").exit_code == 0
    expect run_command("next s") == no_more()
  })
}

test "a copy has my place, and a salvaged or wiped store begins a new round" with scenarios {
  with_store(() => {
    _ = run_command("init new")
    _ = run_command("put new car")
    expect next_key("new") == "car" and next_key("s") == "bank/harbor"
    main_host().write_file("copy/notes.pages", store_files()[pages_path])
    expect next_key("copy") == "mail/fern"

    _ = run_command("erase new car")
    expect run_command("salvage s --into new").exit_code == 0
    expect next_key("new") == "bank/harbor"

    _ = run_command("wipe s --yes")
    store_note("aunt", "")
    expect next_key("s") == "aunt"
  })
}

test "a note that can't be read doesn't move my place" with scenarios {
  with_store(() => {
    store_note("aunt", "long".repeat(300))
    main_host().edit_disk(disk => damage_page(edit disk.files, 3))
    before = store_files()
    expect run_command("next s")
      == refusal(3, "the store is damaged: page 3 doesn't match its checksum")
    expect store_files() == before
  })
}

test "whatever fails, my place is where it was or one step on" with scenarios {
  with_store(() => {
    keys: List<Text> = ["bank/harbor", "mail/fern", "", "bank/harbor"]
    at = each(0..3)
    for _ in 0..at { _ = run_command("next s") }
    first = simulate(() => run_command("next s"))
    main_host().power_loss()
    main_host().start()

    following = next_key("s")
    has_answered = first.stdout != "" or first == no_more()
    expect following == keys[at + 1] or (following == keys[at] and not has_answered)
    expect run_command("get s bank/harbor").stdout == "The PIN is in the teapot."
    expect run_command("get s mail/fern").stdout == "Write to the cousins first."
    expect run_command("audit s").exit_code == 0
  })
}

test "whatever fails, a change to the notes doesn't lose my place" with scenarios {
  with_store(() => {
    store_note("dating/rose", "secret")
    expect next_key("s") == "bank/harbor" and next_key("s") == "dating/rose"
    command = each("erase s dating/rose", "erase s bank/harbor", "put s aunt")
    _ = simulate(() => run_command(command))
    main_host().power_loss()
    main_host().start()
    expect next_key("s") == "mail/fern" and run_command("audit s").exit_code == 0
  })
}
