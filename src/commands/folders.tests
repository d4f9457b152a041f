// A database's folder, when it's replaced or copied.
import file_details
import io
import server/scenarios { CommandResult, run_command }
import ./lounge {
  link_copy, output_of, pause_at_each_operation, submit_script, with_lounge, with_machine,
  with_three_teams,
}
import ./scripts { ann_raid, bob_raid, gift, raid_called_off, setup, sign_up }

// ## A folder that's replaced while it's in use

test "a database that's moved into place during a submit isn't written over" with scenarios {
  with_lounge(() => {
    expect run_command("next submit", input: gift("spring", 0)).exit_code == 0
    _ = pause_at_each_operation("db submit", gift("late", 1), _ => {
      io.rename("db", "last")
      io.rename("next", "db")
    })

    folder = if io.exists("next") { "next" } else { "db" }
    expect run_command("{folder} status spring") == CommandResult { stdout: "spring: committed\n" }
  })
}

fn state_of(folder: Str) -> List<CommandResult> {
  ["status", "values"].map(command => run_command("{folder} {command}"))
}

test "each command works wholly on one database, whenever another takes its name" with scenarios {
  (command, input) = each(("submit", bob_raid), ("cancel ann-raid", ""), ("status", ""))

  is_linked = each(false, true)
  with_machine(() => {
    // Each has a twin, which shows what the command does when it's left alone.
    script = "{setup}\n{ann_raid}"
    for folder in ["one", "one-twin"] { _ = run_command("{folder} submit", input: script) }
    for folder in ["two", "two-twin"] {
      _ = run_command("{folder} submit", input: script.replace("Play on", "Spring") + gift("a", 1))
    }

    on_one = (run_command("one-twin {command}", input), state_of("one-twin"), state_of("two"))
    on_two = (run_command("two-twin {command}", input), state_of("one"), state_of("two-twin"))

    if is_linked { file_details.make_symlink("one", "db") } else { io.rename("one", "db") }
    (ran, _) = pause_at_each_operation("db {command}", input, _ => if is_linked {
      io.remove("db")
      file_details.make_symlink("two", "db")
    } else {
      io.rename("db", "one")
      io.rename("two", "db")
    })

    states = ["one", "two"].map(name => state_of(if io.exists("./{name}") { name } else { "db" }))
    expect [on_one, on_two].has((ran, states[0], states[1]))
  })
}

// ## Hard-linked copies

test "calling off a team in a hard-linked copy leaves the original's new team" with scenarios {
  with_three_teams(() => {
    link_copy("db", "copy")
    _ = submit_script(
      sign_up("fay", "go", "gus", "black", at: "12:00")
        + sign_up("gus", "go", "fay", "white", at: "12:00")
    )
    teams = output_of("teams")
    expect teams.lines().size == 4
    expect run_command("copy call-off 1") == CommandResult { stdout: raid_called_off }
    expect output_of("teams") == teams
    expect run_command("copy teams").stdout.lines() == teams.lines()[1..3]
  })
}

// The hidden file of a save that's under way is linked too.
test "a copy that's linked and written to during a submit is a database of its own" with scenarios {
  with_lounge(() => {
    if each(false, true) { link_copy("db", "earlier") }
    (ran, copied) = pause_at_each_operation("db submit", gift("late", 1), _ => {
      link_copy("db", "copy")
      before = run_command("copy status").stdout
      expect run_command("copy submit", input: gift("own", 2)).exit_code == 0
      before + "own: committed\n"
    })

    expect ran == CommandResult { stdout: "late: committed\n" }
    expect output_of("status") == "setup: committed\nlate: committed\n"
    if copied is some(stdout) {
      expect run_command("copy status") == CommandResult { stdout }
    }
  })
}
