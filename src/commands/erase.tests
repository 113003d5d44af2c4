// The erase command.
import system
import server/scenarios { CommandResult, check_all_or_nothing, main_host, run_command }
import ../helpers { has_on_disk, plant_node }
import ../main { reads, refusal, store_files, store_note, with_store }
import ../node
import ../samples

test "an erased note is gone from the files, and the others stay" with scenarios {
  with_store(() => {
    expect has_on_disk(store_files(), "harbor") and has_on_disk(store_files(), "teapot")
    expect run_command("erase s bank/harbor") == CommandResult { stdout: "erased 1 note\n" }
    expect not has_on_disk(store_files(), "harbor") and not has_on_disk(store_files(), "teapot")
    expect run_command("list s").stdout == "mail/fern\n"
  })
}

test "keys may come from standard input, and may be repeated" with scenarios {
  with_store(() => {
    expect run_command("erase s --stdin").exit_code == 2
    expect run_command("erase s --stdin", input: [0xff]).exit_code == 2
    expect run_command("erase s mail/fern --stdin", input: "bank/harbor\r\n\nmail/fern")
      == CommandResult { stdout: "erased 2 notes\n" }
    expect run_command("list s") == CommandResult {}
  })
}

test "one wrong key stops the whole erasure" with scenarios {
  with_store(() => {
    expect run_command("erase s bank/harbor mail")
      == refusal(1, "there's no note with the key mail")
    expect run_command("list s").stdout == "bank/harbor\nmail/fern\n"
  })
}

test "a key that code stored can be erased, though it isn't UTF-8" with scenarios {
  with_store(() => {
    key = concat(["caf", [0xe9]])
    leaf = node.Node.leaf([node.Entry { key, text: :in_leaf([]) }])
    main_host().edit_disk(disk => plant_node(edit disk.files, 2, leaf))
    expect run_command("erase s {system.decode_file_name(key)}")
      == CommandResult { stdout: "erased 1 note\n" }
  })
}

test "whatever fails, all of the notes are erased or none" with scenarios {
  with_store(() => {
    store_note("dating/rose", "secret".repeat(1000))
    check_all_or_nothing("erase s bank/harbor dating/rose", reads: reads + ["get s dating/rose"])
  })
}

test "whatever fails, a note that's gone is gone from the disk too" with scenarios {
  with_store(() => {
    store_note("dating/rose", "secret".repeat(1000))

    // The first erasure copies the second one's key into the journal.
    erasure = simulate(() => {
      _ = run_command("erase s bank/harbor")
      run_command("erase s dating/rose")
    })

    main_host().power_loss()
    main_host().start()
    if erasure.stdout != "" or run_command("get s dating/rose").exit_code == 1 {
      expect not has_on_disk(store_files(), "rose") and not has_on_disk(store_files(), "secret")
    } else {
      expect run_command("get s dating/rose").stdout == "secret".repeat(1000)
    }

    expect run_command("get s mail/fern").stdout == "Write to the cousins first."
    expect run_command("audit s").exit_code == 0
  })
}

test "whatever fails, an erasure that joins leaves is whole and harms no other note"
    with scenarios {
  set_time_limit(120s)
  with_store(() => {
    _ = run_command("seed s 80")
    keys = List.filled_by(65, number => samples.note(number + 1).key)
    check_all_or_nothing("erase s {keys.join(" ")}", reads: reads + ["audit s"])
  })
}
