// Lengths, tables and a day's schedule.
import server/scenarios { run_command }
import ./lounge { complaint, output_of, submit_script, with_machine }
import ./scripts { all_week, sign_up }

test "a team's members are busy for the longest length that any of them gave" with scenarios {
  with_machine(() => {
    script = sign_up("ann", "raid", "bob", "tank", lasting: 120)
      + sign_up("bob", "raid", "ann", "healer", lasting: 180)
      + sign_up("ann", "chess", "cy", "white", at: "18:01 19:01 21:59 22:00", lasting: 60)
      + sign_up("cy", "chess", "ann", "black", at: "18:01 19:01 21:59 22:00")
      + sign_up("bob", "darts", "dee", "first", at: "21:59 22:00")
      + sign_up("dee", "darts", "bob", "second", at: "21:59 22:00")
      + sign_up("dee", "go", "eve", "black", at: "21:01 21:30 22:01", lasting: 60)
      + sign_up("eve", "go", "dee", "white", at: "21:01 21:30 22:01")
      + sign_up("bob", "pool", "eve", "spots", at: "18:00 18:30", lasting: 60)
      + sign_up("eve", "pool", "bob", "stripes", at: "18:00 18:30")
    expect submit_script(script) == """
      ann-raid: committed on team 1, as tank at 2027-01-13T19:00 until 22:00
      bob-raid: committed on team 1, as healer at 2027-01-13T19:00 until 22:00
      ann-chess: committed on team 2, as white at 2027-01-13T22:00 until 23:00
      cy-chess: committed on team 2, as black at 2027-01-13T22:00 until 23:00
      bob-darts: committed on team 3, as first at 2027-01-13T22:00
      dee-darts: committed on team 3, as second at 2027-01-13T22:00
      dee-go: committed on team 4, as black at 2027-01-13T22:01 until 23:01
      eve-go: committed on team 4, as white at 2027-01-13T22:01 until 23:01
      bob-pool: committed on team 5, as spots at 2027-01-13T18:00 until 19:00
      eve-pool: committed on team 5, as stripes at 2027-01-13T18:00 until 19:00

      """

    longer = sign_up("ann", "raid", "bob", "tank", lasting: 180)
    expect run_command("db submit", input: longer)
      == complaint(1, "ann-raid is already the name of a different transaction")
  })
}

// Both tables are taken at 19:00 on the 13th, and `big` is the first to be free again.
fn with_busy_evening(scene: fn()) {
  (any_table, thrice) = ("corner big small", "19:00 20:59 21:00")
  sign = "set sign/$table/$time $role"
  with_machine(() => {
    script = sign_up("ann", "raid", "bob", "tank", on: all_week, lasting: 120, using: any_table)
      + sign_up("bob", "raid", "ann", "healer", on: all_week, using: "small big")
      + sign_up("cy", "poker", "dee", "dealer", on: all_week, lasting: 300, using: "big small")
      + sign_up("dee", "poker", "cy", "player", on: all_week)
      + sign_up("eve", "chess", "fay", "white", at: thrice)
      + sign_up("fay", "chess", "eve", "black", at: thrice, using: "small big", after: sign)
      + "begin audit\ncheck sign/big/2027-01-13T21:00 is black\ncommit"
    expect submit_script(script) == """
      ann-raid: committed on team 1, as tank at 2027-01-13T19:00 until 21:00 on big
      bob-raid: committed on team 1, as healer at 2027-01-13T19:00 until 21:00 on big
      cy-poker: committed on team 2, as dealer at 2027-01-13T19:00 until 00:00 on small
      dee-poker: committed on team 2, as player at 2027-01-13T19:00 until 00:00 on small
      eve-chess: committed on team 3, as white at 2027-01-13T21:00 on big
      fay-chess: committed on team 3, as black at 2027-01-13T21:00 on big
      audit: committed

      """
    scene()
  })
}

test "a day's sheet has each team that plays in it, by start and then by number" with scenarios {
  with_busy_evening(() => {
    (day, night) = ("2027-01-14", "00:00 01:29 01:30")
    script = sign_up("gus", "go", "hal", "black", on: day, at: "12:00", lasting: 30, using: "big")
      + sign_up("hal", "go", "gus", "white", on: day, at: "12:00")
      + sign_up("ann", "siege", "bob", "tank", at: "23:00", lasting: 150, using: "big")
      + sign_up("bob", "siege", "ann", "healer", at: "23:00")
      + sign_up("cy", "darts", "dee", "first", on: day, at: night, lasting: 45, using: "big")
      + sign_up("dee", "darts", "cy", "second", on: day, at: night)
      + sign_up("eve", "pool", "fay", "spots", on: day, at: "12:00")
      + sign_up("fay", "pool", "eve", "stripes", on: day, at: "12:00")
    expect submit_script(script) == """
      gus-go: committed on team 4, as black at 2027-01-14T12:00 until 12:30 on big
      hal-go: committed on team 4, as white at 2027-01-14T12:00 until 12:30 on big
      ann-siege: committed on team 5, as tank at 2027-01-13T23:00 until 01:30 on big
      bob-siege: committed on team 5, as healer at 2027-01-13T23:00 until 01:30 on big
      cy-darts: committed on team 6, as first at 2027-01-14T01:30 until 02:15 on big
      dee-darts: committed on team 6, as second at 2027-01-14T01:30 until 02:15 on big
      eve-pool: committed on team 7, as spots at 2027-01-14T12:00
      fay-pool: committed on team 7, as stripes at 2027-01-14T12:00

      """

    // Team 2 ended just as this day began.
    expect output_of("schedule 2027-01-14") == """
      team 5 plays siege at 2027-01-13T23:00 until 01:30 on big: ann as tank, bob as healer
      team 6 plays darts at 2027-01-14T01:30 until 02:15 on big: cy as first, dee as second
      team 4 plays go at 2027-01-14T12:00 until 12:30 on big: gus as black, hal as white
      team 7 plays pool at 2027-01-14T12:00: eve as spots, fay as stripes

      """
    expect output_of("schedule 2027-01-15") == ""
  })
}

test "a group waits if its members share no table, or none is free when they are" with scenarios {
  with_busy_evening(() => {
    twice = "18:01 20:00"
    script = sign_up("gus", "bridge", "hal ivy", "north", at: "20:00", using: "big")
      + sign_up("hal", "bridge", "gus", "south", at: "20:00")
      + sign_up("ivy", "bridge", "gus jo", "east", at: "20:00", using: "corner")
      + sign_up("jo", "rummy", "kit", "dealer", at: twice, lasting: 60, using: "small corner big")
      + sign_up("kit", "rummy", "jo", "player", at: twice, using: "big small")
      + sign_up("ann", "snap", "lee", "left", at: "18:30", lasting: 31, using: "big")
      + sign_up("lee", "snap", "ann", "right", at: "18:30")
    expect submit_script(script) == """
      gus-bridge: waiting
        no request for bridge is waiting from jo
        gus and ivy have no table in common
      hal-bridge: waiting
        no request for bridge is waiting from jo
        gus and ivy have no table in common
      ivy-bridge: waiting
        no request for bridge is waiting from jo
        gus and ivy have no table in common
      jo-rummy: waiting
        no time is free on small or big
      kit-rummy: waiting
        no time is free on small or big
      ann-snap: waiting
        ann and lee have no free time in common
      lee-snap: waiting
        ann and lee have no free time in common

      """
  })
}

test "a group that aborts holds neither its table nor its members" with scenarios {
  with_machine(() => {
    script = sign_up("ann", "raid", "bob", "tank", lasting: 1440, using: "big")
      + sign_up("bob", "raid", "ann", "healer", after: "abort ill")
      + sign_up("ann", "chess", "cy", "white", lasting: 1440, using: "big")
      + sign_up("cy", "chess", "ann", "black", lasting: 1)
    expect submit_script(script) == """
      ann-raid: aborted with bob-raid: ill
      bob-raid: aborted: ill
      ann-chess: committed on team 1, as white at 2027-01-13T19:00 until 19:00 on big
      cy-chess: committed on team 1, as black at 2027-01-13T19:00 until 19:00 on big

      """
  })
}

test "a team may play from the calendar's first minute, or past its last" with scenarios {
  (day, start) = each(("0000-01-01", "00:00"), ("9999-12-31", "23:59"))
  with_machine(() => {
    _ = submit_script(
      sign_up("ann", "go", "bob", "a", on: day, at: start, lasting: 1440)
        + sign_up("bob", "go", "ann", "b", on: day, at: start, lasting: 1440)
    )
    sheet = "team 1 plays go at {day}T{start} until {start}: ann as a, bob as b\n"
    expect output_of("teams") == sheet
    expect output_of("schedule {day}") == sheet
  })
}
