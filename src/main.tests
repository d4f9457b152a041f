// These tests run the real main on a simulated machine.
import io
import server/scenarios { CommandResult, run_command }
import ./commands/lounge {
  already_arrived, complaint, output_of, submit_script, with_lounge, with_machine, with_three_teams,
}
import ./commands/scripts { all_week, ann_raid, gift, january, sign_up }
import ./model

const week_of_requests = """
  begin opening
    set motto "Play on"
    set credits/bob 0
    set credits/ann 10
  commit
  begin ann-raid
    add credits/ann -5
    add credits/bob 5
    request raid for ann
      with bob
      on 2027-01-11..2027-01-17 at 19:00
      as tank healer
  commit
  begin bob-early
    add credits/bob -5
    check credits/bob >= 0
    request raid for bob
      with ann
      on 2027-01-13 at 19:00
      as tank
  commit
  begin bob-raid
    request raid for bob
      with ann
      on 2027-01-13 at 19:00
      as tank
    add credits/bob -5
    check credits/bob >= 0
  commit
  begin cy-chess
    request chess for cy
      with dee
      on 2027-01-12 at 18:00
      as white
  commit
  begin dee-chess
    request chess for dee
      with cy
      on 2027-01-14 at 18:00
      as white
  commit
  begin eve-chess
    request chess for eve
      with cy
      on 2027-01-12 at 18:00
      as black
  commit

  """

test "a script is run from a file, and each command then reports on it" with scenarios {
  with_machine(() => {
    scenarios.write_file("week.txt", week_of_requests)

    // Ann pays for Bob, which only works if his payment comes after his request.
    expect output_of("submit week.txt") == """
      opening: committed
      ann-raid: committed on team 1, as healer at 2027-01-13T19:00
      bob-early: aborted: credits/bob is -5, which isn't >= 0
      bob-raid: committed on team 1, as tank at 2027-01-13T19:00
      cy-chess: waiting
        cy and dee have no free time in common
        cy and dee need a role each, but offer only white
      dee-chess: waiting
        cy and dee have no free time in common
        cy and dee need a role each, but offer only white
      eve-chess: waiting
        eve isn't asked for by cy or dee
        cy, dee and eve have no free time in common
        cy and dee need a role each, but offer only white

      """
    expect output_of("cancel dee-chess") == "dee-chess: canceled\n"
    expect output_of("waiting") == """
      cy-chess: waiting
        no request for chess is waiting from dee
      eve-chess: waiting
        no request for chess is waiting from dee

      """
    expect output_of("status dee-chess bob-early")
      == "dee-chess: canceled\nbob-early: aborted: credits/bob is -5, which isn't >= 0\n"
    expect output_of("teams")
      == "team 1 plays raid at 2027-01-13T19:00: ann as healer, bob as tank\n"
    expect output_of("values credits/") == "credits/ann = 5\ncredits/bob = 0\n"
    expect output_of("get motto") == "Play on\n"
    expect run_command("elsewhere teams") == complaint(3, "there's no database in elsewhere")
  })
}

test "later commands see what was committed, and why a transaction aborted" with scenarios {
  with_lounge(() => {
    expect submit_script(gift("small", 3) + gift("large", 8))
      == "small: committed\nlarge: aborted: credits/ann is -1, which isn't >= 0\n"
    expect output_of("values credits/") == "credits/ann = 7\ncredits/bob = 13\n"
    expect output_of("values") == "credits/ann = 7\ncredits/bob = 13\nmotto = Play on\n"
    expect output_of("values ann") == ""
    expect output_of("get motto") == "Play on\n"
    expect output_of("status large") == "large: aborted: credits/ann is -1, which isn't >= 0\n"
    expect output_of("status").lines().size == 3
  })
}

fn repeats_in(calls: [model.Call]) -> List<Text> { calls.filter_map(call => call.repeat) }

test "a week that's saved and replayed at each command is the week that the model saw"
    with scenarios {
  week = model.compare_with_model(u64(each(0..4)))
  with_machine(() => {
    if each(true, false) {
      for call in week.calls {
        expect output_of(call.command, call.input, repeats_in([call])) == call.output
      }
    } else {
      // It makes no difference if transactions come in one script.
      for calls in week.calls.chunks_by(call => call.command) {
        input = calls.map(call => call.input).join("\n")
        _ = output_of(calls[0].command, input, repeats_in(calls))
      }
    }

    expect output_of("status") == report.statuses(week.db, week.db.entries.keys())
    expect output_of("teams") == report.teams(week.db)
    expect output_of("waiting") == report.waiting(week.db)
    expect output_of("values") == report.values(week.db, "")
  })
}

test "no part of a refused script runs" with scenarios {
  with_lounge(() => {
    expect run_command("db submit", input: gift("a", 1) + "oops")
      == complaint(1, "line 6: expected `begin NAME`")
    expect run_command("db submit", input: gift("a", 1) + gift("setup", 1))
      == complaint(1, "setup is already the name of a different transaction")
    expect output_of("status") == "setup: committed\n"
  })
}

test "what's missing or damaged is reported" with scenarios {
  with_lounge(() => {
    expect run_command("db get x") == complaint(1, "x has no value")
    expect run_command("db status x") == complaint(1, "no transaction is named x")
    expect run_command("db").exit_code == 2
    expect run_command("other status") == complaint(3, "there's no database in other")
    expect run_command("db submit x") == complaint(3, `"x": no such file or folder`)
    scenarios.write_file("db/journal", "x")
    expect run_command("db status")
      == complaint(3, "the database in db is damaged: its journal has been cut short")
  })
}

test "a bad date is a wrong command line, whether or not there's a database" with scenarios {
  with_lounge(() => {
    folder = each("db", "other")
    for day in [
      "", "2027-02-29", "2027-1-14", "today", "2027-01-14T19:00", "2027-01-14..2027-01-15",
    ] {
      ran = run_command("{folder} schedule {day}")
      expect (ran.exit_code, ran.stdout) == (2, "")
    }
  })
}

test "only a member who named tables may use $table" with scenarios {
  with_machine(() => {
    script = sign_up("ann", "raid", "bob", "tank", using: "big")
      + sign_up("bob", "raid", "ann", "healer", lasting: 60, after: "set sign/$table bob")
    expect run_command("db submit", input: script)
      == complaint(1, "line 14: $table only has a value after a request with `using`")
  })
}

// ## Whether there's a database

test "a first script with no transactions makes an empty database" with scenarios {
  with_machine(() => {
    expect submit_script("# Nobody has signed up yet.") == ""
    expect output_of("teams") == ""
  })
}

test "every command agrees that there's a database just if a submit has succeeded" with scenarios {
  with_machine(() => {
    if each(false, true) { io.make_folders("db") }
    script: Text? = each(none, "", "oops", gift("a", 0), gift("a", 0) + gift("a", 1))
    is_made = script is some(text) and run_command("db submit", input: text).exit_code == 0
    for command in [
      "cancel x",
      "call-off 1",
      "teams",
      "schedule 2027-01-14",
      "waiting",
      "status",
      "status x",
      "get x",
      "values",
    ] {
      ran = run_command("db {command}")
      if is_made {
        expect ran.exit_code
          == if command.ends_with(" x") or command == "call-off 1" { 1 } else { 0 }
      } else {
        expect ran == complaint(3, "there's no database in db")
      }
    }
  })
}

// ## Names that were meant as a list

test "a comma after a table's name doesn't book it a second time" with scenarios {
  with_three_teams(() => {
    script = gift("fee", 1)
      + sign_up("ida", "go", "jo", "a", using: "big, corner")
      + sign_up("jo", "go", "ida", "b")
    expect run_command("db submit", input: script)
      == complaint(1, "line 11: `big,` can't be a name, so separate names with spaces alone")
    expect run_command("db status fee") == complaint(1, "no transaction is named fee")
  })
}

// ## Who is told

fn endings() -> List<Text> {
  lines = run_command("db status").stdout.lines().map(line => Text(line))
  lines.filter(line => line.contains(": committed") or line.contains(": aborted"))
}

test "every command names all that it commits or aborts, in the model's order" with scenarios {
  (week, _) = model.compare_call_offs(u64(each(0..30)))
  with_machine(
    () => for call in week.calls {
      before = endings()
      output = output_of(call.command, call.input)
      for line in endings() { expect before.has(line) or output.lines().has(line) }
      expect output == call.output
    }
  )
}

test "a second refund under one name says that it wasn't run" with scenarios {
  with_machine(() => {
    refund = "begin refund-ann\nadd credits/ann 5\ncommit\n"
    expect submit_script(refund) == "refund-ann: committed\n"
    expect run_command("db submit", input: refund)
      == CommandResult { stdout: "refund-ann: committed\n", stderr: already_arrived("refund-ann") }
    expect output_of("get credits/ann") == "5\n"
  })
}

// These commit, abort, wait, and form a team with the one that waits. The last has a long, odd
// name.
const repeatable: List<Text> = [
  gift("small", 1),
  gift("large", 99),
  ann_raid,
  sign_up("bob", "raid", "ann", "bard", on: january(11, 15), ticket: 5),
  "begin '\"é\\{"long".repeat(500)}'\ncommit\n",
]

type Pick = Int where 0 <= it < 5
type Picks = List<Pick> where it.size <= 6
type Scripts = List<(Picks, Bool)> where it.size <= 4

test "each repeat is named in the script's order, unless the script is refused" (scripts: Scripts)
    with scenarios {
  with_lounge(() => {
    var arrived = Set<Pick>()
    for (picks, is_refused) in scripts {
      text = picks.map(pick => repeatable[pick]).join("")
      if is_refused {
        expect run_command("db submit", input: text + gift("setup", 1))
          == complaint(1, "setup is already the name of a different transaction")
        continue
      }

      var notices = ""
      for pick in picks {
        name = script.parse(repeatable[pick])[0].name
        if not arrived.add(pick) { notices.add(already_arrived(name)) }
      }

      ran = run_command("db submit", input: text)
      expect (ran.exit_code, ran.stderr) == (0, notices)
    }
  })
}

// ## Line breaks that hide a line

test "a stray carriage return doesn't hide a check, a table or a whole script" with scenarios {
  (script, line) = each(
    ("begin fee\n  add n -5 # fee\r  check n >= 0\ncommit\n", 2),
    ("# Fees.\rbegin fee\radd n -5\rcommit\r", 1),
    (sign_up("ann", "raid", "bob", "tank\rusing big", on: all_week), 4),
  )

  with_lounge(() => {
    expect run_command("db submit", input: script)
      == complaint(1, "line {line}: the line has a control character")
    expect output_of("status") == "setup: committed\n"
  })
}

test "CRLF, tabs, and commas that aren't in a request's names are all still read" with scenarios {
  script = """
    # darts, chess or go\tand so on
    begin fee
    \tcheck n missing
    \tset note,1 "big, or corner"
    \tset word or
    commit
    {sign_up("ida", "darts,501", "Or", "orc", on: all_week, using: "big corner # big, or corner")}
    {sign_up("Or", "darts,501", "ida", "bandit", on: all_week)}
    """
  with_three_teams(() => {
    expect submit_script(script.replace("\n", "\r\n")) == """
      fee: committed
      ida-darts,501: committed on team 4, as orc at 2027-01-13T19:00 on corner
      Or-darts,501: committed on team 4, as bandit at 2027-01-13T19:00 on corner

      """
  })
}
