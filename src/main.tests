// These tests run the real main on a simulated machine.
import io
import server/scenarios { CommandResult, run_command }
import ./commands/lounge {
  already_arrived, complaint, output_of, submit_script, with_lounge, with_machine, with_three_teams,
}
import ./commands/scripts { all_week, ann_raid, bob_falls_ill, gift, january, sign_up }
import ./model

const week_of_requests = """
  begin opening
    set motto "Play on"
    set credits/bob 0
    set credits/ann 10
  commit
  begin ann-raid
    add credits/ann -5
    add credits/bob 5
    request raid for ann
      with bob
      on 2027-01-11..2027-01-17 at 19:00
      as tank healer
  commit
  begin bob-early
    add credits/bob -5
    check credits/bob >= 0
    request raid for bob
      with ann
      on 2027-01-13 at 19:00
      as tank
  commit
  begin bob-raid
    request raid for bob
      with ann
      on 2027-01-13 at 19:00
      as tank
    add credits/bob -5
    check credits/bob >= 0
  commit
  begin cy-chess
    request chess for cy
      with dee
      on 2027-01-12 at 18:00
      as white
  commit
  begin dee-chess
    request chess for dee
      with cy
      on 2027-01-14 at 18:00
      as white
  commit
  begin eve-chess
    request chess for eve
      with cy
      on 2027-01-12 at 18:00
      as black
  commit

  """

test "a script is run from a file, and each command then reports on it" with scenarios {
  with_machine(() => {
    scenarios.write_file("week.txt", week_of_requests)

    // Ann pays for Bob, which only works if his payment comes after his request.
    expect output_of("submit week.txt") == """
      opening: committed
      ann-raid: committed on team 1, as healer at 2027-01-13T19:00
      bob-early: aborted: credits/bob is -5, which isn't >= 0
      bob-raid: committed on team 1, as tank at 2027-01-13T19:00
      cy-chess: waiting
        cy and dee have no free time in common
        cy and dee need a role each, but offer only white
      dee-chess: waiting
        cy and dee have no free time in common
        cy and dee need a role each, but offer only white
      eve-chess: waiting
        eve isn't asked for by cy or dee
        cy, dee and eve have no free time in common
        cy and dee need a role each, but offer only white

      """
    expect output_of("cancel dee-chess") == "dee-chess: canceled\n"
    expect output_of("waiting") == """
      cy-chess: waiting
        no request for chess is waiting from dee
      eve-chess: waiting
        no request for chess is waiting from dee

      """
    expect output_of("status dee-chess bob-early")
      == "dee-chess: canceled\nbob-early: aborted: credits/bob is -5, which isn't >= 0\n"
    expect output_of("teams")
      == "team 1 plays raid at 2027-01-13T19:00: ann as healer, bob as tank\n"
    expect output_of("values credits/") == "credits/ann = 5\ncredits/bob = 0\n"
    expect output_of("get motto") == "Play on\n"
    expect run_command("elsewhere teams") == complaint(3, "there's no database in elsewhere")
  })
}

test "later commands see what was committed, and why a transaction aborted" with scenarios {
  with_lounge(() => {
    expect submit_script(gift("small", 3) + gift("large", 8))
      == "small: committed\nlarge: aborted: credits/ann is -1, which isn't >= 0\n"
    expect output_of("values credits/") == "credits/ann = 7\ncredits/bob = 13\n"
    expect output_of("values") == "credits/ann = 7\ncredits/bob = 13\nmotto = Play on\n"
    expect output_of("values ann") == ""
    expect output_of("get motto") == "Play on\n"
    expect output_of("status large") == "large: aborted: credits/ann is -1, which isn't >= 0\n"
    expect output_of("status").lines().size == 3
  })
}

test "a transaction waits at its request, with nothing written, until it's canceled"
    with scenarios {
  with_lounge(() => {
    again = sign_up("ann", "raid", "bob", "tank", on: january(11, 15), ticket: 5, name: "again")
    expect submit_script(ann_raid).starts_with("ann-raid: waiting\n")
    expect output_of("get credits/ann") == "10\n"
    expect run_command("db submit", input: again)
      == complaint(1, "ann is already waiting for raid, in ann-raid")

    for _ in 0..2 {
      expect output_of("cancel ann-raid") == "ann-raid: canceled\n"
    }

    expect submit_script(again).starts_with("again: waiting\n")
    expect run_command("db cancel setup") == complaint(1, "setup has already finished")
    expect run_command("db cancel x") == complaint(1, "no transaction is named x")
  })
}

test "a transaction that aborts before its request doesn't wait" with scenarios {
  with_lounge(() => {
    expect submit_script(sign_up("cy", "raid", "ann", "tank", on: january(11, 15), ticket: 5))
      == "cy-raid: aborted: credits/cy is -5, which isn't >= 0\n"
  })
}

test "partners commit together, each seeing the writes of those who came first" with scenarios {
  with_lounge(() => {
    _ = submit_script(sign_up("ann", "raid", "bob", "tank healer", on: january(11, 15), ticket: 5))
    _ = submit_script(sign_up("bob", "raid", "ann", "tank", on: january(13, 20), ticket: 5))
    expect output_of("status ann-raid bob-raid") == """
      ann-raid: committed on team 1, as healer at 2027-01-13T19:00
      bob-raid: committed on team 1, as tank at 2027-01-13T19:00

      """
    expect output_of("values") == """
      credits/ann = 5
      credits/bob = 5
      motto = Play on
      plays/ann/2027-01-13T19:00 = healer
      plays/bob/2027-01-13T19:00 = tank
      seats/2027-01-13T19:00 = 2

      """
  })
}

test "if either partner aborts after matching, neither one's writes commit" with scenarios {
  with_lounge(() => {
    before = output_of("values")
    (culprit, partner) = each(("ann", "bob"), ("bob", "ann"))
    both = [("ann", "bob", "tank"), ("bob", "ann", "bard")].map(((player, other, role)) => {
      after = if player == culprit { "abort 'ill at $time'" } else { "" }
      sign_up(player, "raid", other, role, on: january(11, 15), ticket: 5, after: after)
    })

    _ = submit_script(both.join(""))
    expect output_of("values") == before
    expect output_of("status {culprit}-raid {partner}-raid") == """
      {culprit}-raid: aborted: ill at 2027-01-11T19:00
      {partner}-raid: aborted with {culprit}-raid: ill at 2027-01-11T19:00

      """
  })
}

test "a partner who was already waiting is reported when the group aborts" with scenarios {
  with_lounge(() => {
    _ = submit_script(ann_raid)
    expect submit_script(bob_falls_ill)
      == "ann-raid: aborted with bob-raid: ill\nbob-raid: aborted: ill\n"
  })
}

test "credits that were spent during the wait aren't spent again" with scenarios {
  with_lounge(() => {
    _ = submit_script(ann_raid + gift("spend", 8))
    _ = submit_script(sign_up("bob", "raid", "ann", "bard", on: january(11, 15), ticket: 5))
    expect output_of("status ann-raid")
      == "ann-raid: aborted: credits/ann is -3, which isn't >= 0\n"
    expect output_of("values credits") == "credits/ann = 2\ncredits/bob = 18\n"
  })
}

test "the last friend to arrive forms the team, and everyone is told" with scenarios {
  with_lounge(() => {
    expect submit_script(
      sign_up("ann", "raid", "bob cy", "tank healer", on: january(11, 15), ticket: 5)
    ) == "ann-raid: waiting\n  no request for raid is waiting from bob or cy\n"
    expect submit_script(sign_up("bob", "raid", "ann", "tank", on: january(12, 20), ticket: 5))
      == "bob-raid: waiting\n  no request for raid is waiting from cy\n"
    expect output_of("teams") == ""

    cy = sign_up("cy", "raid", "bob", "bard", on: january(14, 20), ticket: 0)
    expect submit_script(cy) == """
      ann-raid: committed on team 1, as healer at 2027-01-14T19:00
      bob-raid: committed on team 1, as tank at 2027-01-14T19:00
      cy-raid: committed on team 1, as bard at 2027-01-14T19:00

      """
    expect output_of("teams")
      == "team 1 plays raid at 2027-01-14T19:00: ann as healer, bob as tank, cy as bard\n"
    expect output_of("waiting") == ""
  })
}

test "a waiting transaction says which of its conditions are unmet" with scenarios {
  with_lounge(() => {
    _ = submit_script(
      sign_up("ann", "raid", "bob", "tank", on: january(11, 12), ticket: 0)
        + sign_up("bob", "raid", "ann", "tank", on: january(13, 14), ticket: 0)
        + sign_up("cy", "raid", "ann", "bard", on: january(11, 14), ticket: 0)
    )

    expect output_of("waiting") == """
      ann-raid: waiting
        ann and bob have no free time in common
        ann and bob need a role each, but offer only tank
      bob-raid: waiting
        ann and bob have no free time in common
        ann and bob need a role each, but offer only tank
      cy-raid: waiting
        cy isn't asked for by ann or bob
        ann, bob and cy have no free time in common
        ann and bob need a role each, but offer only tank

      """
  })
}

test "a player isn't given a second team at the same time" with scenarios {
  with_lounge(() => {
    days = january(11, 12)
    _ = submit_script(sign_up("ann", "chess", "cy", "white", on: days, ticket: 5))
    _ = submit_script(
      sign_up("ann", "raid", "bob", "tank", on: days, ticket: 5)
        + sign_up("bob", "raid", "ann", "bard", on: days, ticket: 5)
        + sign_up("ann", "quest", "bob", "tank", on: days, ticket: 5)
        + sign_up("bob", "quest", "ann", "bard", on: days, ticket: 5)
    )

    expect output_of("teams") == """
      team 1 plays raid at 2027-01-11T19:00: ann as tank, bob as bard
      team 2 plays quest at 2027-01-12T19:00: ann as tank, bob as bard

      """
    expect output_of("waiting") == """
      ann-chess: waiting
        no request for chess is waiting from cy
        ann already has a team at every time offered

      """
  })
}

fn repeats_in(calls: [model.Call]) -> List<Text> { calls.filter_map(call => call.repeat) }

test "a week that's saved and replayed at each command is the week that the model saw"
    with scenarios {
  week = model.compare_with_model(u64(each(0..4)))
  with_machine(() => {
    if each(true, false) {
      for call in week.calls {
        expect output_of(call.command, call.input, repeats_in([call])) == call.output
      }
    } else {
      // It makes no difference if transactions come in one script.
      for calls in week.calls.chunks_by(call => call.command) {
        input = calls.map(call => call.input).join("\n")
        _ = output_of(calls[0].command, input, repeats_in(calls))
      }
    }

    expect output_of("status") == report.statuses(week.db, week.db.entries.keys())
    expect output_of("teams") == report.teams(week.db)
    expect output_of("waiting") == report.waiting(week.db)
    expect output_of("values") == report.values(week.db, "")
  })
}

test "no part of a refused script runs" with scenarios {
  with_lounge(() => {
    expect run_command("db submit", input: gift("a", 1) + "oops")
      == complaint(1, "line 6: expected `begin NAME`")
    expect run_command("db submit", input: gift("a", 1) + gift("setup", 1))
      == complaint(1, "setup is already the name of a different transaction")
    expect output_of("status") == "setup: committed\n"
  })
}

test "what's missing or damaged is reported" with scenarios {
  with_lounge(() => {
    expect run_command("db get x") == complaint(1, "x has no value")
    expect run_command("db status x") == complaint(1, "no transaction is named x")
    expect run_command("db").exit_code == 2
    expect run_command("other status") == complaint(3, "there's no database in other")
    expect run_command("db submit x") == complaint(3, `"x": no such file or folder`)
    scenarios.write_file("db/journal", "x")
    expect run_command("db status")
      == complaint(3, "the database in db is damaged: its journal has been cut short")
  })
}

// ## Lengths and tables

test "a team's members are busy for the longest length that any of them gave" with scenarios {
  with_machine(() => {
    script = sign_up("ann", "raid", "bob", "tank", lasting: 120)
      + sign_up("bob", "raid", "ann", "healer", lasting: 180)
      + sign_up("ann", "chess", "cy", "white", at: "18:01 19:01 21:59 22:00", lasting: 60)
      + sign_up("cy", "chess", "ann", "black", at: "18:01 19:01 21:59 22:00")
      + sign_up("bob", "darts", "dee", "first", at: "21:59 22:00")
      + sign_up("dee", "darts", "bob", "second", at: "21:59 22:00")
      + sign_up("dee", "go", "eve", "black", at: "21:01 21:30 22:01", lasting: 60)
      + sign_up("eve", "go", "dee", "white", at: "21:01 21:30 22:01")
      + sign_up("bob", "pool", "eve", "spots", at: "18:00 18:30", lasting: 60)
      + sign_up("eve", "pool", "bob", "stripes", at: "18:00 18:30")
    expect submit_script(script) == """
      ann-raid: committed on team 1, as tank at 2027-01-13T19:00 until 22:00
      bob-raid: committed on team 1, as healer at 2027-01-13T19:00 until 22:00
      ann-chess: committed on team 2, as white at 2027-01-13T22:00 until 23:00
      cy-chess: committed on team 2, as black at 2027-01-13T22:00 until 23:00
      bob-darts: committed on team 3, as first at 2027-01-13T22:00
      dee-darts: committed on team 3, as second at 2027-01-13T22:00
      dee-go: committed on team 4, as black at 2027-01-13T22:01 until 23:01
      eve-go: committed on team 4, as white at 2027-01-13T22:01 until 23:01
      bob-pool: committed on team 5, as spots at 2027-01-13T18:00 until 19:00
      eve-pool: committed on team 5, as stripes at 2027-01-13T18:00 until 19:00

      """

    longer = sign_up("ann", "raid", "bob", "tank", lasting: 180)
    expect run_command("db submit", input: longer)
      == complaint(1, "ann-raid is already the name of a different transaction")
  })
}

// Both tables are taken at 19:00 on the 13th, and `big` is the first to be free again.
fn with_busy_evening(scene: fn()) {
  (thrice, sign) = ("19:00 20:59 21:00", "set sign/$table/$time $role")
  with_machine(() => {
    script = sign_up(
      "ann",
      "raid",
      "bob",
      "tank",
      on: all_week,
      lasting: 120,
      using: "corner big small",
    )
      + sign_up("bob", "raid", "ann", "healer", on: all_week, using: "small big")
      + sign_up("cy", "poker", "dee", "dealer", on: all_week, lasting: 300, using: "big small")
      + sign_up("dee", "poker", "cy", "player", on: all_week)
      + sign_up("eve", "chess", "fay", "white", at: thrice)
      + sign_up("fay", "chess", "eve", "black", at: thrice, using: "small big", after: sign)
      + "begin audit\ncheck sign/big/2027-01-13T21:00 is black\ncommit"
    expect submit_script(script) == """
      ann-raid: committed on team 1, as tank at 2027-01-13T19:00 until 21:00 on big
      bob-raid: committed on team 1, as healer at 2027-01-13T19:00 until 21:00 on big
      cy-poker: committed on team 2, as dealer at 2027-01-13T19:00 until 00:00 on small
      dee-poker: committed on team 2, as player at 2027-01-13T19:00 until 00:00 on small
      eve-chess: committed on team 3, as white at 2027-01-13T21:00 on big
      fay-chess: committed on team 3, as black at 2027-01-13T21:00 on big
      audit: committed

      """
    scene()
  })
}

test "a day's sheet has each team that plays in it, by start and then by number" with scenarios {
  with_busy_evening(() => {
    (day, night) = ("2027-01-14", "00:00 01:29 01:30")
    script = sign_up("gus", "go", "hal", "black", on: day, at: "12:00", lasting: 30, using: "big")
      + sign_up("hal", "go", "gus", "white", on: day, at: "12:00")
      + sign_up("ann", "siege", "bob", "tank", at: "23:00", lasting: 150, using: "big")
      + sign_up("bob", "siege", "ann", "healer", at: "23:00")
      + sign_up("cy", "darts", "dee", "first", on: day, at: night, lasting: 45, using: "big")
      + sign_up("dee", "darts", "cy", "second", on: day, at: night)
      + sign_up("eve", "pool", "fay", "spots", on: day, at: "12:00")
      + sign_up("fay", "pool", "eve", "stripes", on: day, at: "12:00")
    expect submit_script(script) == """
      gus-go: committed on team 4, as black at 2027-01-14T12:00 until 12:30 on big
      hal-go: committed on team 4, as white at 2027-01-14T12:00 until 12:30 on big
      ann-siege: committed on team 5, as tank at 2027-01-13T23:00 until 01:30 on big
      bob-siege: committed on team 5, as healer at 2027-01-13T23:00 until 01:30 on big
      cy-darts: committed on team 6, as first at 2027-01-14T01:30 until 02:15 on big
      dee-darts: committed on team 6, as second at 2027-01-14T01:30 until 02:15 on big
      eve-pool: committed on team 7, as spots at 2027-01-14T12:00
      fay-pool: committed on team 7, as stripes at 2027-01-14T12:00

      """

    // Team 2 ended just as this day began.
    expect output_of("schedule 2027-01-14") == """
      team 5 plays siege at 2027-01-13T23:00 until 01:30 on big: ann as tank, bob as healer
      team 6 plays darts at 2027-01-14T01:30 until 02:15 on big: cy as first, dee as second
      team 4 plays go at 2027-01-14T12:00 until 12:30 on big: gus as black, hal as white
      team 7 plays pool at 2027-01-14T12:00: eve as spots, fay as stripes

      """
    expect output_of("schedule 2027-01-15") == ""
  })
}

test "a bad date is a wrong command line, whether or not there's a database" with scenarios {
  with_lounge(() => {
    folder = each("db", "other")
    for day in [
      "", "2027-02-29", "2027-1-14", "today", "2027-01-14T19:00", "2027-01-14..2027-01-15",
    ] {
      ran = run_command("{folder} schedule {day}")
      expect (ran.exit_code, ran.stdout) == (2, "")
    }
  })
}

test "a group waits if its members share no table, or none is free when they are" with scenarios {
  with_busy_evening(() => {
    twice = "18:01 20:00"
    script = sign_up("gus", "bridge", "hal ivy", "north", at: "20:00", using: "big")
      + sign_up("hal", "bridge", "gus", "south", at: "20:00")
      + sign_up("ivy", "bridge", "gus jo", "east", at: "20:00", using: "corner")
      + sign_up("jo", "rummy", "kit", "dealer", at: twice, lasting: 60, using: "small corner big")
      + sign_up("kit", "rummy", "jo", "player", at: twice, using: "big small")
      + sign_up("ann", "snap", "lee", "left", at: "18:30", lasting: 31, using: "big")
      + sign_up("lee", "snap", "ann", "right", at: "18:30")
    expect submit_script(script) == """
      gus-bridge: waiting
        no request for bridge is waiting from jo
        gus and ivy have no table in common
      hal-bridge: waiting
        no request for bridge is waiting from jo
        gus and ivy have no table in common
      ivy-bridge: waiting
        no request for bridge is waiting from jo
        gus and ivy have no table in common
      jo-rummy: waiting
        no time is free on small or big
      kit-rummy: waiting
        no time is free on small or big
      ann-snap: waiting
        ann and lee have no free time in common
      lee-snap: waiting
        ann and lee have no free time in common

      """
  })
}

test "a group that aborts holds neither its table nor its members" with scenarios {
  with_machine(() => {
    script = sign_up("ann", "raid", "bob", "tank", lasting: 1440, using: "big")
      + sign_up("bob", "raid", "ann", "healer", after: "abort ill")
      + sign_up("ann", "chess", "cy", "white", lasting: 1440, using: "big")
      + sign_up("cy", "chess", "ann", "black", lasting: 1)
    expect submit_script(script) == """
      ann-raid: aborted with bob-raid: ill
      bob-raid: aborted: ill
      ann-chess: committed on team 1, as white at 2027-01-13T19:00 until 19:00 on big
      cy-chess: committed on team 1, as black at 2027-01-13T19:00 until 19:00 on big

      """
  })
}

test "only a member who named tables may use $table" with scenarios {
  with_machine(() => {
    script = sign_up("ann", "raid", "bob", "tank", using: "big")
      + sign_up("bob", "raid", "ann", "healer", lasting: 60, after: "set sign/$table bob")
    expect run_command("db submit", input: script)
      == complaint(1, "line 14: $table only has a value after a request with `using`")
  })
}

test "a team may play from the calendar's first minute, or past its last" with scenarios {
  (day, start) = each(("0000-01-01", "00:00"), ("9999-12-31", "23:59"))
  with_machine(() => {
    _ = submit_script(
      sign_up("ann", "go", "bob", "a", on: day, at: start, lasting: 1440)
        + sign_up("bob", "go", "ann", "b", on: day, at: start, lasting: 1440)
    )
    sheet = "team 1 plays go at {day}T{start} until {start}: ann as a, bob as b\n"
    expect output_of("teams") == sheet
    expect output_of("schedule {day}") == sheet
  })
}

// ## Whether there's a database

test "a first script with no transactions makes an empty database" with scenarios {
  with_machine(() => {
    expect submit_script("# Nobody has signed up yet.") == ""
    expect output_of("teams") == ""
  })
}

test "every command agrees that there's a database just if a submit has succeeded" with scenarios {
  with_machine(() => {
    if each(false, true) { io.make_folders("db") }
    script: Text? = each(none, "", "oops", gift("a", 0), gift("a", 0) + gift("a", 1))
    is_made = script is some(text) and run_command("db submit", input: text).exit_code == 0
    for command in [
      "cancel x",
      "call-off 1",
      "teams",
      "schedule 2027-01-14",
      "waiting",
      "status",
      "status x",
      "get x",
      "values",
    ] {
      ran = run_command("db {command}")
      if is_made {
        expect ran.exit_code
          == if command.ends_with(" x") or command == "call-off 1" { 1 } else { 0 }
      } else {
        expect ran == complaint(3, "there's no database in db")
      }
    }
  })
}

// ## Names that were meant as a list

test "a comma after a table's name doesn't book it a second time" with scenarios {
  with_three_teams(() => {
    script = gift("fee", 1)
      + sign_up("ida", "go", "jo", "a", using: "big, corner")
      + sign_up("jo", "go", "ida", "b")
    expect run_command("db submit", input: script)
      == complaint(1, "line 11: `big,` can't be a name, so separate names with spaces alone")
    expect run_command("db status fee") == complaint(1, "no transaction is named fee")
  })
}

// ## Who is told

fn endings() -> List<Text> {
  lines = run_command("db status").stdout.lines().map(line => Text(line))
  lines.filter(line => line.contains(": committed") or line.contains(": aborted"))
}

test "every command names all that it commits or aborts, in the model's order" with scenarios {
  (week, _) = model.compare_call_offs(u64(each(0..30)))
  with_machine(
    () => for call in week.calls {
      before = endings()
      output = output_of(call.command, call.input)
      for line in endings() { expect before.has(line) or output.lines().has(line) }
      expect output == call.output
    }
  )
}

test "a second refund under one name says that it wasn't run" with scenarios {
  with_machine(() => {
    refund = "begin refund-ann\nadd credits/ann 5\ncommit\n"
    expect submit_script(refund) == "refund-ann: committed\n"
    expect run_command("db submit", input: refund)
      == CommandResult { stdout: "refund-ann: committed\n", stderr: already_arrived("refund-ann") }
    expect output_of("get credits/ann") == "5\n"
  })
}

// These commit, abort, wait, and form a team with the one that waits. The last has a long, odd
// name.
const repeatable: List<Text> = [
  gift("small", 1),
  gift("large", 99),
  ann_raid,
  sign_up("bob", "raid", "ann", "bard", on: january(11, 15), ticket: 5),
  "begin '\"é\\{"long".repeat(500)}'\ncommit\n",
]

type Pick = Int where 0 <= it < 5
type Picks = List<Pick> where it.size <= 6
type Scripts = List<(Picks, Bool)> where it.size <= 4

test "each repeat is named in the script's order, unless the script is refused" (scripts: Scripts)
    with scenarios {
  with_lounge(() => {
    var arrived = Set<Pick>()
    for (picks, is_refused) in scripts {
      text = picks.map(pick => repeatable[pick]).join("")
      if is_refused {
        expect run_command("db submit", input: text + gift("setup", 1))
          == complaint(1, "setup is already the name of a different transaction")
        continue
      }

      var notices = ""
      for pick in picks {
        name = script.parse(repeatable[pick])[0].name
        if not arrived.add(pick) { notices.add(already_arrived(name)) }
      }

      ran = run_command("db submit", input: text)
      expect (ran.exit_code, ran.stderr) == (0, notices)
    }
  })
}

// ## Line breaks that hide a line

test "a stray carriage return doesn't hide a check, a table or a whole script" with scenarios {
  (script, line) = each(
    ("begin fee\n  add n -5 # fee\r  check n >= 0\ncommit\n", 2),
    ("# Fees.\rbegin fee\radd n -5\rcommit\r", 1),
    (sign_up("ann", "raid", "bob", "tank\rusing big", on: all_week), 4),
  )

  with_lounge(() => {
    expect run_command("db submit", input: script)
      == complaint(1, "line {line}: the line has a control character")
    expect output_of("status") == "setup: committed\n"
  })
}

test "CRLF, tabs, and commas that aren't in a request's names are all still read" with scenarios {
  script = """
    # darts, chess or go\tand so on
    begin fee
    \tcheck n missing
    \tset note,1 "big, or corner"
    \tset word or
    commit
    {sign_up("ida", "darts,501", "Or", "orc", on: all_week, using: "big corner # big, or corner")}
    {sign_up("Or", "darts,501", "ida", "bandit", on: all_week)}
    """
  with_three_teams(() => {
    expect submit_script(script.replace("\n", "\r\n")) == """
      fee: committed
      ida-darts,501: committed on team 4, as orc at 2027-01-13T19:00 on corner
      Or-darts,501: committed on team 4, as bandit at 2027-01-13T19:00 on corner

      """
  })
}
