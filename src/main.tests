// These tests run the real main on a simulated machine. They cover the commands as a whole, and
// commands/ has a file for each narrower subject.
import io
import server/scenarios { run_command }
import ./commands/lounge { complaint, output_of, submit_script, with_lounge, with_machine }
import ./commands/scripts { gift }
import ./model

const week_of_requests = """
  begin opening
    set motto "Play on"
    set credits/bob 0
    set credits/ann 10
  commit
  begin ann-raid
    add credits/ann -5
    add credits/bob 5
    request raid for ann
      with bob
      on 2027-01-11..2027-01-17 at 19:00
      as tank healer
  commit
  begin bob-early
    add credits/bob -5
    check credits/bob >= 0
    request raid for bob
      with ann
      on 2027-01-13 at 19:00
      as tank
  commit
  begin bob-raid
    request raid for bob
      with ann
      on 2027-01-13 at 19:00
      as tank
    add credits/bob -5
    check credits/bob >= 0
  commit
  begin cy-chess
    request chess for cy
      with dee
      on 2027-01-12 at 18:00
      as white
  commit
  begin dee-chess
    request chess for dee
      with cy
      on 2027-01-14 at 18:00
      as white
  commit
  begin eve-chess
    request chess for eve
      with cy
      on 2027-01-12 at 18:00
      as black
  commit

  """

test "a script is run from a file, and each command then reports on it" with scenarios {
  with_machine(() => {
    scenarios.write_file("week.txt", week_of_requests)

    // Ann pays for Bob, which only works if his payment comes after his request.
    expect output_of("submit week.txt") == """
      opening: committed
      ann-raid: committed on team 1, as healer at 2027-01-13T19:00
      bob-early: aborted: credits/bob is -5, which isn't >= 0
      bob-raid: committed on team 1, as tank at 2027-01-13T19:00
      cy-chess: waiting
        cy and dee have no free time in common
        cy and dee need a role each, but offer only white
      dee-chess: waiting
        cy and dee have no free time in common
        cy and dee need a role each, but offer only white
      eve-chess: waiting
        eve isn't asked for by cy or dee
        cy, dee and eve have no free time in common
        cy and dee need a role each, but offer only white

      """
    expect output_of("cancel dee-chess") == "dee-chess: canceled\n"
    expect output_of("waiting") == """
      cy-chess: waiting
        no request for chess is waiting from dee
      eve-chess: waiting
        no request for chess is waiting from dee

      """
    expect output_of("status dee-chess bob-early")
      == "dee-chess: canceled\nbob-early: aborted: credits/bob is -5, which isn't >= 0\n"
    expect output_of("teams")
      == "team 1 plays raid at 2027-01-13T19:00: ann as healer, bob as tank\n"
    expect output_of("values credits/") == "credits/ann = 5\ncredits/bob = 0\n"
    expect output_of("get motto") == "Play on\n"
    expect run_command("elsewhere teams") == complaint(3, "there's no database in elsewhere")
  })
}

test "later commands see what was committed, and why a transaction aborted" with scenarios {
  with_lounge(() => {
    expect submit_script(gift("small", 3) + gift("large", 8))
      == "small: committed\nlarge: aborted: credits/ann is -1, which isn't >= 0\n"
    expect output_of("values credits/") == "credits/ann = 7\ncredits/bob = 13\n"
    expect output_of("values") == "credits/ann = 7\ncredits/bob = 13\nmotto = Play on\n"
    expect output_of("values ann") == ""
    expect output_of("get motto") == "Play on\n"
    expect output_of("status large") == "large: aborted: credits/ann is -1, which isn't >= 0\n"
    expect output_of("status").lines().size == 3
  })
}

// ## Exit codes

test "what's missing or damaged is reported" with scenarios {
  with_lounge(() => {
    expect run_command("db get x") == complaint(1, "x has no value")
    expect run_command("db status x") == complaint(1, "no transaction is named x")
    expect run_command("db").exit_code == 2
    expect run_command("other status") == complaint(3, "there's no database in other")
    expect run_command("db submit x") == complaint(3, `"x": no such file or folder`)
    scenarios.write_file("db/journal", "x")
    expect run_command("db status")
      == complaint(3, "the database in db is damaged: its journal has been cut short")
  })
}

test "a bad date is a wrong command line, whether or not there's a database" with scenarios {
  with_lounge(() => {
    folder = each("db", "other")
    for day in [
      "", "2027-02-29", "2027-1-14", "today", "2027-01-14T19:00", "2027-01-14..2027-01-15",
    ] {
      ran = run_command("{folder} schedule {day}")
      expect (ran.exit_code, ran.stdout) == (2, "")
    }
  })
}

// ## Whether there's a database

test "a first script with no transactions makes an empty database" with scenarios {
  with_machine(() => {
    expect submit_script("# Nobody has signed up yet.") == ""
    expect output_of("teams") == ""
  })
}

test "every command agrees that there's a database just if a submit has succeeded" with scenarios {
  with_machine(() => {
    if each(false, true) { io.make_folders("db") }
    script: Text? = each(none, "", "oops", gift("a", 0), gift("a", 0) + gift("a", 1))
    is_made = script is some(text) and run_command("db submit", input: text).exit_code == 0
    for command in [
      "cancel x",
      "call-off 1",
      "teams",
      "schedule 2027-01-14",
      "waiting",
      "status",
      "status x",
      "get x",
      "values",
    ] {
      ran = run_command("db {command}")
      if is_made {
        expect ran.exit_code
          == if command.ends_with(" x") or command == "call-off 1" { 1 } else { 0 }
      } else {
        expect ran == complaint(3, "there's no database in db")
      }
    }
  })
}

// ## The model's weeks, run through the commands

fn repeats_in(calls: [model.Call]) -> List<Text> { calls.filter_map(call => call.repeat) }

test "a week that's saved and replayed at each command is the week that the model saw"
    with scenarios {
  week = model.compare_with_model(u64(each(0..4)))
  with_machine(() => {
    if each(true, false) {
      for call in week.calls {
        expect output_of(call.command, call.input, repeats_in([call])) == call.printed
      }
    } else {
      // It makes no difference if transactions come in one script.
      for calls in week.calls.chunks_by(call => call.command) {
        input = calls.map(call => call.input).join("\n")
        _ = output_of(calls[0].command, input, repeats_in(calls))
      }
    }

    expect output_of("status") == report.statuses(week.db, week.db.entries.keys())
    expect output_of("teams") == report.teams(week.db)
    expect output_of("waiting") == report.waiting(week.db)
    expect output_of("values") == report.values(week.db, "")
  })
}

fn endings() -> List<Text> {
  lines = run_command("db status").stdout.lines().map(line => Text(line))
  lines.filter(line => line.contains(": committed") or line.contains(": aborted"))
}

test "every command names all that it commits or aborts, in the model's order" with scenarios {
  (week, _) = model.compare_call_offs(u64(each(0..30)))
  with_machine(
    () => for call in week.calls {
      before = endings()
      output = output_of(call.command, call.input)
      for line in endings() { expect before.has(line) or output.lines().has(line) }
      expect output == call.printed
    }
  )
}
