// Moves a store's folder while a command is running on it.
import io
import sim
import server/scenarios { CommandResult, main_host, run_command }
import ../helpers { Files }
import ../main { stop_next_change, store_files, with_store }
import ../mark
import ../page

// A command, and two folders that swap their names as it runs. `other` has an interrupted change.
table Move     | arguments: Str             | first: Str | second: Str {
  init         | "init @/new"               | "new"      | "other"
  seed         | "seed @/s 1"               | "s"        | "other"
  put          | "put @/s shop/quill"       | "s"        | "other"
  get          | "get @/s bank/harbor"      | "s"        | "other"
  list         | "list @/s"                 | "s"        | "other"
  next         | "next @/s"                 | "s"        | "other"
  erase        | "erase @/s bank/harbor"    | "s"        | "other"
  audit        | "audit @/s teapot"         | "s"        | "other"
  wipe         | "wipe @/s --yes"           | "s"        | "other"
  salvage_from | "salvage @/s --into @/new" | "s"        | "other"
  salvage_into | "salvage @/s --into @/new" | "new"      | "other"
  salvage_both | "salvage @/s --into @/new" | "s"        | "new"
}

fn Move.swap_folders(self, top: Str) {
  expect main_host().run_function(() => io.Folder.open_to_edit("./{top}").swap(@first, @second))
}

// Runs a command on copies of the stores, in the folder `top`. Returns what it printed, and what
// each folder then holds.
fn Move.try_out(
  self,
  files: Files,
  top: Str,
  play: fn(Str) -> CommandResult,
) -> (Int, Text, List<Text>) {
  for path, bytes in files { main_host().write_file("{top}/{path}", bytes) }
  main_host().edit_disk(disk => { disk.folders["{top}/new"] = true })
  found = play(@arguments.replace("@", top))
  stores = ["s", "other", "new"].map(name => {
    run_command("list {top}/{name}").stdout + run_command("audit {top}/{name}").stdout
  })

  (found.exit_code, found.stdout, stores)
}

test "whenever folders are moved, a command keeps to one store or is refused" with scenarios {
  set_time_limit(120s)
  with_store(() => {
    _ = run_command("init other")
    _ = run_command("put other bank/harbor")
    stop_next_change("other", at: :write_second_page)
    expect run_command("put other will").exit_code == 4
    files = store_files()
    expect mark.find(files["other/notes.pages"][..page.page_size]) is :of_record(_)

    move = each(Move.all)
    before = move.try_out(files, "before", command => {
      move.swap_folders("before")
      run_command(command)
    })

    after = move.try_out(files, "after", command => {
      found = run_command(command)
      move.swap_folders("after")
      found
    })

    refused = move.try_out(files, "refused", _ => {
      move.swap_folders("refused")
      CommandResult { exit_code: 2 }
    })

    var operation = 0, has_ended = false
    while not has_ended {
      operation += 1
      top = "at{operation}"
      outcome = move.try_out(files, top, command => {
        (found, swapped) = sim.pause_at_file_operation(
          operation,
          1m,
          () => run_command(command),
          _ => move.swap_folders(top),
        )

        has_ended = swapped is none
        if has_ended { move.swap_folders(top) }
        found
      })

      expect outcome == before or outcome == after or outcome == refused
    }
  })
}
