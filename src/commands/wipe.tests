// The wipe command. src/wiping.tests stops a wipe at each of its steps.
import server/scenarios {
  CommandResult, check_all_or_nothing, check_concurrent, main_host, run_command,
}
import ../helpers { has_on_disk, journal_path, pages_path }
import ../main {
  reads, refusal, stop_next_change, stop_next_wipe, store_files, store_note, with_machine,
  with_store,
}

test "a wipe needs --yes, and a store" with scenarios {
  with_store(() => {
    letter = "A letter to the bank, from a word processor.\n".repeat(300)
    main_host().write_file("letters/notes.pages", letter)
    before = store_files()
    unsure = run_command("wipe s")
    expect unsure.exit_code == 2 and unsure.stdout == "" and unsure.stderr.contains("--yes")
    expect run_command("wipe letters --yes") == refusal(2, "there's no store in that folder")
    expect store_files() == before

    expect run_command("wipe s --yes") == CommandResult { stdout: "wiped\n" }
    expect not has_on_disk(store_files(), "harbor") and not has_on_disk(store_files(), "teapot")
  })
}

test "a wipe leaves a diary that has the journal's name" with scenarios {
  with_machine(() => {
    diary = "Monday. I rang the bank again, and nobody answered.\n".repeat(170)
    main_host().write_file("diary/notes.journal", diary)
    if each(true, false) { main_host().write_file("diary/notes.pages", "") }
    before = store_files()
    expect run_command("wipe diary --yes") == refusal(2, "there's no store in that folder")
    expect store_files() == before
  })
}

test "whatever fails, a store is wiped or it isn't" with scenarios {
  with_store(() => {
    store_note("dating/rose", "secret".repeat(1000))
    check_all_or_nothing("wipe s --yes", reads: reads + ["audit s"])
  })
}

test "a wipe that the disk cuts short says so, and the next command finishes it" with scenarios {
  with_store(() => {
    stop_next_wipe("s", at: :sync_cut)
    wipe = run_command("wipe s --yes")
    expect wipe.exit_code == 4 and wipe.stdout == ""
    expect run_command("list s")
      == CommandResult { stderr: "settled: finished a wipe that had been interrupted\n" }
    expect not has_on_disk(store_files(), "teapot")
  })
}

test "a wipe reaches a note that's only in the journal" with scenarios {
  with_store(() => {
    stop_next_change("s", at: :write_mark)
    expect run_command("put s will", input: "The twins have it.").exit_code == 4
    (is_missing, cut) = (each(false, true), each(0, 14))
    main_host().edit_disk(disk => {
      disk.files[pages_path].clear()
      if is_missing { _ = disk.files.swap_remove(pages_path) }
      edit record = disk.files[journal_path]
      record.truncate(record.size - cut)
    })

    before = store_files()
    for command in ["list s", "put s will", "audit s", "salvage s --into new"] {
      expect run_command(command) == refusal(2, "there's no store in that folder")
    }

    expect store_files() == before and has_on_disk(store_files(), "twins")
    expect run_command("wipe s --yes") == CommandResult { stdout: "wiped\n" }
    expect not has_on_disk(store_files(), "twins")
    expect run_command("audit s teapot twins")
      == CommandResult { stdout: "0 notes, 0 signposts, 3 pages (0 free)\nclean\n" }
  })
}

test "a wipe that has to make the page file takes turns with other commands" with scenarios {
  with_store(() => {
    stop_next_change("s", at: :write_mark)
    expect run_command("put s will").exit_code == 4
    main_host().edit_disk(disk => { _ = disk.files.swap_remove(pages_path) })
    other = each("wipe s --yes", "put s will", "list s", "init s")
    check_concurrent("wipe s --yes", other, reads: ["list s", "audit s teapot"])
  })
}
