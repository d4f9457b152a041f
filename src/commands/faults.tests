// Kills, power cuts and failing disks.
import file_details
import io
import server/scenarios { check_all_or_nothing, run_command }
import ./lounge {
  kill_at_each_operation, link_copy, output_of, submit_script, whole_state, with_ann_waiting,
  with_lounge, with_machine,
}
import ./old_databases { with_table_wanted }
import ./scripts { bob_falls_ill, bob_raid, gift, setup }

// ## A command is saved whole or not at all

test "whatever fails, the first script is saved whole or not at all" with scenarios {
  with_machine(() => check_all_or_nothing("db submit", setup, reads: ["db status", "db values"]))
}

test "whatever fails, a group commits whole or goes on waiting" with scenarios {
  with_ann_waiting(() => check_all_or_nothing("db submit", bob_raid, reads: whole_state))
}

test "whatever fails, a group aborts whole or goes on waiting" with scenarios {
  with_ann_waiting(() => check_all_or_nothing("db submit", bob_falls_ill, reads: whole_state))
}

test "whatever fails, a request is canceled or goes on waiting" with scenarios {
  with_ann_waiting(() => check_all_or_nothing("db cancel ann-raid", reads: whole_state))
}

test "whatever fails, a team is called off and its table passed on, or neither" with scenarios {
  with_table_wanted(() => check_all_or_nothing("db call-off 1", reads: whole_state))
}

test "whatever fails, a write to one of two linked folders is whole, and the other is untouched"
    with scenarios {
  with_table_wanted(() => {
    link_copy("db", "copy")
    check_all_or_nothing("db call-off 1", reads: whole_state + ["copy status"])
  })
}

// ## Nothing that was reported is taken back

test "a team that was listed after its submit was killed survives a power cut" with scenarios {
  with_ann_waiting(() => {
    kill_at_each_operation("db submit", bob_raid)

    listed = output_of("teams")
    scenarios.power_loss()
    expect output_of("teams") == listed
  })
}

test "no answer is taken back by a power cut, whenever the last writer was killed" with scenarios {
  question = each("status", "values", "cancel ann-raid")
  with_ann_waiting(() => {
    (command, input) =
      each(("submit", bob_raid), ("submit", bob_falls_ill), ("cancel ann-raid", ""))

    kill_at_each_operation("db {command}", input)

    // A refusal is an answer too, as when a cancel is told that it's too late.
    answer = run_command("db {question}")
    scenarios.power_loss()
    expect run_command("db {question}") == answer
  })
}

test "a team that was seen to be called off isn't brought back by a power cut" with scenarios {
  question = each("status", "call-off 1")
  with_table_wanted(() => {
    first_head = scenarios.read_file_bytes("db/head")
    kill_at_each_operation("db call-off 1")

    // The head is looked at directly, since a command would sync it.
    was_saved = scenarios.read_file_bytes("db/head") != first_head
    answer = output_of(question)
    scenarios.power_loss()
    if question == "status" {
      expect output_of("status") == answer
    } else {
      // Only the run that calls off the team reports the group that got its table.
      members = output_of("status ann-raid bob-raid")
      expect answer == members + if was_saved { "" } else { output_of("status fay-go gus-go") }
    }
  })
}

test "a write to an older linked copy, and then a power cut, take nothing from the original"
    with scenarios {
  with_lounge(() => {
    io.make_folders("copy")
    file_details.make_hard_link("db/head", "copy/head")
    _ = submit_script(gift("kept", 1))
    file_details.make_hard_link("db/journal", "copy/journal")
    io.sync("copy")

    kill_at_each_operation("db submit", gift("late", 1))

    expect run_command("copy submit", input: gift("own", 2)).exit_code == 0
    scenarios.power_loss()
    expect output_of("status kept") == "kept: committed\n"
    expect run_command("copy status").stdout == "setup: committed\nown: committed\n"
  })
}
