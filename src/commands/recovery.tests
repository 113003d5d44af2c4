// What commands do with an interrupted change, a stray journal or a header that's out of date.
import server/scenarios { CommandResult, main_host, run_command }
import ../helpers { has_on_disk, journal_path, pages_path }
import ../main {
  forum_keys, outdate_header, refusal, stop_next_change, store_files, store_note, stranded_message,
  with_half_changed_store, with_machine, with_store,
}

const cleared_message =
  "settled: cleared an incomplete journal, so check whether the last change was made\n"

test "an erasure that the disk cuts short says so, and the next command finishes it"
    with scenarios {
  with_store(() => {
    stop_next_change("s", at: :write_mark)
    erasure = run_command("erase s bank/harbor")
    expect erasure.exit_code == 4 and erasure.stdout == ""
    expect erasure.stderr.contains("isn't confirmed")
    expect run_command("list s") == CommandResult {
      stdout: "mail/fern\n",
      stderr: "settled: finished a change that had been interrupted\n",
    }

    expect not has_on_disk(store_files(), "teapot")
  })
}

test "a command that clears an incomplete journal says so, once" with scenarios {
  with_store(() => {
    // Zeros are what an erasure leaves if it's killed just before it writes its record.
    main_host().write_file(journal_path, each("secret", "\u{0}".repeat(8208)))
    command = each("audit s secret", "list s")
    expect run_command(command).stderr == cleared_message
    expect not has_on_disk(store_files(), "secret")
    expect run_command(command).stderr == ""
  })
}

test "a store that isn't stranded works with no journal, or with rubbish in it" with scenarios {
  with_machine(() => {
    expect run_command("init s") == CommandResult {}
    expect run_command("seed s 500") == CommandResult { stdout: "stored 500 notes\n" }
    main_host().edit_disk(disk => { _ = disk.files.swap_remove(journal_path) })
    keys = forum_keys()
    main_host().write_file(journal_path, "rubbish")
    expect run_command("erase s --stdin", input: keys)
      == CommandResult { stdout: "erased 69 notes\n", stderr: cleared_message }

    main_host().write_file(journal_path, "more rubbish")
    expect run_command("get s mail/amberbox/maud165@mail.example") == CommandResult {
      stdout: "Reference EST-165-7916. The password is in the sewing box. "
        + "Cancel the monthly payment.\n",
      stderr: cleared_message,
    }

    erased = run_command("get s forum/ambergate/maud175@mail.example")
    expect erased.exit_code == 1 and erased.stdout == "" and erased.stderr.contains("no note")
    expect run_command("audit s forum/ rubbish")
      == CommandResult { stdout: "431 notes, 19 signposts, 27 pages (3 free)\nclean\n" }
  })
}

test "another store's journal is cleared, and changes no note" with scenarios {
  with_half_changed_store(() => {
    _ = run_command("init other")
    _ = run_command("put other will")
    main_host().write_file("other/notes.journal", store_files()[journal_path])
    expect run_command("list other") == CommandResult {
      stdout: "will\n",
      stderr: "settled: cleared a journal whose change doesn't fit this store\n",
    }

    expect run_command("audit other maud").exit_code == 0
  })
}

test "a half-changed store is refused until its journal is put back" with scenarios {
  with_half_changed_store(() => {
    record = store_files()[journal_path]
    harm = each(0..3)
    main_host().edit_disk(disk => match harm {
      0 => { _ = disk.files.swap_remove(journal_path) }
      1 => disk.files[journal_path].clear()
      else => { disk.files[journal_path][5000] ^= 1 }
    })

    stranded = store_files()
    key = "mail/amberbox/maud165@mail.example"
    for command in [
      "list s",
      "next s",
      "get s {key}",
      "put s {key}",
      "seed s 501",
      "erase s {key}",
    ] {
      expect run_command(command) == refusal(3, "the store is damaged: {stranded_message}")
      expect store_files() == stranded
    }

    main_host().write_file(journal_path, record)
    expect run_command("audit s forum/") == CommandResult {
      stdout: "431 notes, 19 signposts, 27 pages (3 free)\nclean\n",
      stderr: "settled: finished a change that had been interrupted\n",
    }
  })
}

test "a store whose header is out of date isn't changed, but can be salvaged and wiped"
    with scenarios {
  with_store(() => {
    will = "The house goes to the twins.\n".repeat(40)
    outdate_header(() => store_note("will", will))
    journal: Text? = each(none, "", "rubbish")
    main_host().edit_disk(disk => match journal {
      none => { _ = disk.files.swap_remove(journal_path) }
      some(text) => disk.write_file(journal_path, text)
    })

    before = store_files()
    message = "the store is damaged: page 3 is past the store's end, so the header is out of date"
    for command in [
      "put s diary",
      "next s",
      "seed s 1",
      "seed s 0",
      "erase s bank/harbor",
      "erase s nothing",
    ] {
      expect run_command(command, input: "diary\n".repeat(200)) == refusal(3, message)
      expect store_files() == before
    }

    expect run_command("get s bank/harbor").stdout == "The PIN is in the teapot."
    salvaged = run_command("salvage s --into new")
    expect salvaged.exit_code == 0 and salvaged.stdout == "salvaged 3 notes\n"
    expect run_command("get new will") == CommandResult { stdout: will }
    expect run_command("wipe s --yes") == CommandResult { stdout: "wiped\n" }
    expect not store_files()[pages_path].contains("twins")
  })
}
