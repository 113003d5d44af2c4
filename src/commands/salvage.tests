// The salvage command. src/survey.tests has the rules on which notes it finds.
import server/scenarios { CommandResult, check_concurrent, main_host, run_command }
import ../helpers { damage_page, journal_path, pages_path, plant_node }
import ../main {
  outdate_header, reads, refusal, stop_next_change, stop_next_wipe, store_files, store_note,
  with_half_changed_store, with_machine, with_store,
}
import ../mark
import ../node
import ../page

const in_use_message = "a salvage needs a new or empty folder, or a healthy store with no notes"

test "a salvage without --into is a wrong command" with scenarios {
  with_store(() => {
    before = store_files()
    found = run_command(each("salvage s new", "salvage s", "salvage s new --into other"))
    expect found.exit_code == 2 and found.stdout == "" and store_files() == before
  })
}

test "a salvage that's refused changes nothing, not even a journal" with scenarios {
  with_store(() => {
    for store in ["used", "pending", "damaged", "stranded", "cluttered"] {
      _ = run_command("init {store}")
    }

    _ = run_command("put used will")
    stop_next_change("pending", at: :write_mark)
    expect run_command("put pending will").exit_code == 4
    for path in [
      journal_path,
      "used/notes.journal",
      "cluttered/letter",
      "letters/notes.pages",
      "folder/letter",
      "partial/.partial-tree-of-site",
      "file",
    ] {
      main_host().write_file(path, "rubbish")
    }

    main_host().edit_disk(disk => {
      disk.files["damaged/notes.pages"][100] = 1
      disk.files["stranded/notes.pages"][mark.start] = 1
    })

    before = store_files()
    for target in "used pending damaged stranded cluttered letters folder partial .".words() {
      expect run_command("salvage s --into {target}") == refusal(2, in_use_message)
    }

    for target in ["s", "./s/", "s/inner", "s/a/b", "used/../s/inner"] {
      expect run_command("salvage s --into {target}")
        == refusal(2, "a salvage needs a folder outside the old store")
    }

    expect run_command("salvage s --into file").exit_code == 2
    expect run_command("salvage letters --into new")
      == refusal(2, "there's no store in that folder")
    expect store_files() == before and not main_host().edit_disk(disk => disk.is_folder("new"))
  })
}

test "a store whose notes have all been erased can take a salvage" with scenarios {
  with_store(() => {
    _ = run_command("init new")
    _ = run_command("put new will", input: "long".repeat(3000))
    _ = run_command("erase new will")
    _ = run_command("erase s mail/fern")
    expect run_command("salvage s --into new") == CommandResult { stdout: "salvaged 1 note\n" }
    expect run_command("audit new").exit_code == 0
  })
}

test "a store with only one leaf left is salvaged, and then wiped" with scenarios {
  with_machine(() => {
    leaf = node.Node.leaf([
      node.Entry { key: "bank/harbor".bytes, text: :in_leaf("The PIN is in the teapot.\n".bytes) },
      node.Entry { key: "mail/postbox".bytes, text: :in_leaf("Case number 107.\n".bytes) },
      node.Entry { key: "pension/oakfield".bytes, text: :chain(3) },
    ])

    main_host().write_file(pages_path, "x".repeat(8192))
    main_host().edit_disk(disk => plant_node(edit disk.files, 2, leaf))
    expect run_command("salvage s --into new") == CommandResult {
      exit_code: 1,
      stdout: "salvaged 2 notes\nlost: pension/oakfield\nother notes may be missing\n",
    }

    expect run_command("get new bank/harbor")
      == CommandResult { stdout: "The PIN is in the teapot.\n" }
    expect run_command("salvage s --into new") == refusal(2, in_use_message)
    expect run_command("wipe new").exit_code == 2
    expect run_command("salvage new --into third") == CommandResult { stdout: "salvaged 2 notes\n" }
    expect run_command("wipe s --yes") == CommandResult { stdout: "wiped\n" }
    expect run_command("audit s teapot oakfield")
      == CommandResult { stdout: "0 notes, 0 signposts, 3 pages (0 free)\nclean\n" }
  })
}

test "a stranded store is salvaged with its doubts, and is left as it was" with scenarios {
  with_store(() => {
    for key in ["will", "diary", "deeds"] { store_note(key, "long".repeat(300)) }
    main_host().edit_disk(disk => {
      disk.files[pages_path][mark.start] = 1
      damage_page(edit disk.files, 4)
    })

    before = store_files()
    found = run_command("salvage s --into new")
    expect found.exit_code == 1
      and found.stdout.lines() == [
        "salvaged 4 notes",
        "doubtful: deeds",
        "lost: diary",
        "doubtful: will",
        "other notes may be missing",
        "a change was interrupted, so make it again",
      ]

    expect before.all((path, bytes) => store_files()[path] == bytes)
    expect run_command("get new will").stdout == "long".repeat(300)
    expect run_command("audit new").exit_code == 0
  })
}

test "with zeros for a first page, a salvage finds the store stranded and leaves it"
    with scenarios {
  with_half_changed_store(() => {
    main_host().edit_disk(disk => {
      _ = disk.files[journal_path].pop()
      disk.files[pages_path][..page.page_size].fill(0)
    })

    before = store_files()
    found = run_command("salvage s --into new")
    expect found.exit_code == 1
      and found.stdout.lines() == [
        "salvaged 500 notes",
        "doubtful: dating/amberpoint/maud437@mail.example",
        "other notes may be missing",
        "a change was interrupted, so make it again",
      ]

    expect before.all((path, bytes) => store_files()[path] == bytes)
  })
}

test "a salvage finds the notes that are outside an old header's tree" with scenarios {
  with_store(() => {
    outdate_header(() => { _ = run_command("seed s 100") })
    expect run_command("salvage s --into new")
      == CommandResult { exit_code: 1, stdout: "salvaged 102 notes\nother notes may be missing\n" }
  })
}

test "a salvage first finishes an interrupted erasure" with scenarios {
  with_half_changed_store(() => {
    expect run_command("salvage s --into new") == CommandResult {
      stdout: "salvaged 431 notes\n",
      stderr: "settled: finished a change that had been interrupted\n",
    }

    expect run_command("audit new forum/").exit_code == 0
  })
}

test "a salvage finishes an interrupted wipe of either store" with scenarios {
  with_store(() => {
    _ = run_command("init new")
    (wiped, count) = each(("s", 0), ("new", 2))
    stop_next_wipe(wiped, at: each(:cut_old_pages, :sync_cut))
    expect run_command("wipe {wiped} --yes").exit_code == 4
    expect run_command("salvage s --into new") == CommandResult {
      stdout: "salvaged {count} notes\n",
      stderr: "settled: finished a wipe that had been interrupted\n",
    }
  })
}

test "whatever fails, a salvage copies every note or can be run again" with scenarios {
  with_store(() => {
    store_note("will", "long".repeat(2000))
    first = simulate(() => run_command("salvage s --into new"))
    main_host().power_loss()
    main_host().start()
    for path, bytes in store_files() {
      if bytes.contains("teapot") {
        expect path is "s/notes.pages" | "new/notes.pages" | "new/notes.journal"
      }
    }

    second = run_command("salvage s --into new")
    if second != refusal(2, in_use_message) {
      expect first.stdout == "" and second.stdout == "salvaged 3 notes\n"
    }

    expect run_command("list new").stdout == "bank/harbor\nmail/fern\nwill\n"
    expect run_command("get new will").stdout == "long".repeat(2000)
    expect run_command("audit new").exit_code == 0
  })
}

test "a salvage takes turns with commands on either store" with scenarios {
  with_store(() => {
    _ = run_command("init new")
    other = each("wipe s --yes", "erase s bank/harbor", "put new will", "salvage s --into new")
    check_concurrent("salvage s --into new", other, reads: ["list s", "list new"])
  })
}

test "two salvages in opposite directions don't wait for each other forever" with scenarios {
  with_machine(() => {
    _ = run_command("init a")
    _ = run_command("init b")
    check_concurrent("salvage a --into b", "salvage b --into a", reads: ["audit a", "audit b"])
  })
}
