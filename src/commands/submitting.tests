// What a submit refuses, and what it skips.
import server/scenarios { CommandResult, run_command }
import ../script
import ./lounge {
  already_arrived, complaint, output_of, submit_script, with_lounge, with_machine, with_three_teams,
}
import ./scripts { all_week, ann_raid, gift, january, sign_up }

// ## Scripts that are refused

test "no part of a refused script runs" with scenarios {
  with_lounge(() => {
    expect run_command("db submit", input: gift("a", 1) + "oops")
      == complaint(1, "line 6: expected `begin NAME`")
    expect run_command("db submit", input: gift("a", 1) + gift("setup", 1))
      == complaint(1, "setup is already the name of a different transaction")
    expect output_of("status") == "setup: committed\n"
  })
}

test "only a member who named tables may use $table" with scenarios {
  with_machine(() => {
    script = sign_up("ann", "raid", "bob", "tank", using: "big")
      + sign_up("bob", "raid", "ann", "healer", lasting: 60, after: "set sign/$table bob")
    expect run_command("db submit", input: script)
      == complaint(1, "line 14: $table only has a value after a request with `using`")
  })
}

test "a comma after a table's name doesn't book it a second time" with scenarios {
  with_three_teams(() => {
    script = gift("fee", 1)
      + sign_up("ida", "go", "jo", "a", using: "big, corner")
      + sign_up("jo", "go", "ida", "b")
    expect run_command("db submit", input: script)
      == complaint(1, "line 11: `big,` can't be a name, so separate names with spaces alone")
    expect run_command("db status fee") == complaint(1, "no transaction is named fee")
  })
}

test "a stray carriage return doesn't hide a check, a table or a whole script" with scenarios {
  (script, line) = each(
    ("begin fee\n  add n -5 # fee\r  check n >= 0\ncommit\n", 2),
    ("# Fees.\rbegin fee\radd n -5\rcommit\r", 1),
    (sign_up("ann", "raid", "bob", "tank\rusing big", on: all_week), 4),
  )

  with_lounge(() => {
    expect run_command("db submit", input: script)
      == complaint(1, "line {line}: the line has a control character")
    expect output_of("status") == "setup: committed\n"
  })
}

test "CRLF, tabs, and commas that aren't in a request's names are all still read" with scenarios {
  script = """
    # darts, chess or go\tand so on
    begin fee
    \tcheck n missing
    \tset note,1 "big, or corner"
    \tset word or
    commit
    {sign_up("ida", "darts,501", "Or", "orc", on: all_week, using: "big corner # big, or corner")}
    {sign_up("Or", "darts,501", "ida", "bandit", on: all_week)}
    """
  with_three_teams(() => {
    expect submit_script(script.replace("\n", "\r\n")) == """
      fee: committed
      ida-darts,501: committed on team 4, as orc at 2027-01-13T19:00 on corner
      Or-darts,501: committed on team 4, as bandit at 2027-01-13T19:00 on corner

      """
  })
}

// ## Transactions that have already arrived

test "a second refund under one name says that it wasn't run" with scenarios {
  with_machine(() => {
    refund = "begin refund-ann\nadd credits/ann 5\ncommit\n"
    expect submit_script(refund) == "refund-ann: committed\n"
    expect run_command("db submit", input: refund)
      == CommandResult { stdout: "refund-ann: committed\n", stderr: already_arrived("refund-ann") }
    expect output_of("get credits/ann") == "5\n"
  })
}

// These commit, abort, wait, and form a team with the one that waits. The last has a long, odd
// name.
const repeatable: List<Text> = [
  gift("small", 1),
  gift("large", 99),
  ann_raid,
  sign_up("bob", "raid", "ann", "bard", on: january(11, 15), ticket: 5),
  "begin '\"é\\{"long".repeat(500)}'\ncommit\n",
]

type Pick = Int where 0 <= it < 5
type Picks = List<Pick> where it.size <= 6
type Scripts = List<(Picks, Bool)> where it.size <= 4

test "each repeat is named in the script's order, unless the script is refused" (scripts: Scripts)
    with scenarios {
  with_lounge(() => {
    var arrived = Set<Pick>()
    for (picks, is_refused) in scripts {
      text = picks.map(pick => repeatable[pick]).join("")
      if is_refused {
        expect run_command("db submit", input: text + gift("setup", 1))
          == complaint(1, "setup is already the name of a different transaction")
        continue
      }

      var notices = ""
      for pick in picks {
        name = script.parse(repeatable[pick])[0].name
        if not arrived.add(pick) { notices.add(already_arrived(name)) }
      }

      ran = run_command("db submit", input: text)
      expect (ran.exit_code, ran.stderr) == (0, notices)
    }
  })
}
