// Calling off a team.
import io
import server/scenarios { run_command }
import ./lounge { complaint, output_of, submit_script, with_machine, with_three_teams }
import ./scripts { big_raid, raid_called_off, sign_up }

test "calling off a team frees just what it held, and only once" with scenarios {
  with_three_teams(() => {
    expect output_of("call-off 1") == raid_called_off
    script = big_raid
      + sign_up("bob", "poker", "eve", "dealer", at: "18:59 19:00", lasting: 90, using: "big small")
      + sign_up("eve", "poker", "bob", "player", at: "18:59 19:00")
      + sign_up("fay", "go", "gus", "black", at: "21:01 22:00 23:00", lasting: 60, using: "big")
      + sign_up("gus", "go", "fay", "white", at: "21:01 22:00 23:00")
      + "begin ann-refund\ncheck credits/ann == 15\nadd credits/ann 5\ncommit"
    expect output_of("submit", script, repeats: ["ann-raid"]) == """
      ann-raid: called off, was on team 1, as tank at 2027-01-13T19:00 until 22:00 on big
      bob-poker: committed on team 4, as dealer at 2027-01-13T19:00 until 20:30 on big
      eve-poker: committed on team 4, as player at 2027-01-13T19:00 until 20:30 on big
      fay-go: committed on team 5, as black at 2027-01-13T23:00 until 00:00 on big
      gus-go: committed on team 5, as white at 2027-01-13T23:00 until 00:00 on big
      ann-refund: committed

      """

    expect output_of("call-off 1") == raid_called_off
    pool = sign_up("ann", "pool", "dee", "spots", at: "19:00 20:30", lasting: 90, using: "big")
      + sign_up("dee", "pool", "ann", "stripes", at: "19:00 20:30")
    expect submit_script(pool) == """
      ann-pool: committed on team 6, as spots at 2027-01-13T20:30 until 22:00 on big
      dee-pool: committed on team 6, as stripes at 2027-01-13T20:30 until 22:00 on big

      """
    expect output_of("schedule 2027-01-13") == """
      team 3 plays darts at 2027-01-13T18:59: bob as first, dee as second
      team 4 plays poker at 2027-01-13T19:00 until 20:30 on big: bob as dealer, eve as player
      team 6 plays pool at 2027-01-13T20:30 until 22:00 on big: ann as spots, dee as stripes
      team 2 plays chess at 2027-01-13T22:00 until 23:00 on big: ann as white, cy as black
      team 5 plays go at 2027-01-13T23:00 until 00:00 on big: fay as black, gus as white

      """
    expect run_command("db call-off 7") == complaint(1, "no team is numbered 7")
  })
}

test "a team that's called off isn't listed, and its members have finished" with scenarios {
  with_three_teams(() => {
    expect output_of("call-off {each("1", "01", "+1")}") == raid_called_off
    expect output_of("status ann-raid bob-raid") == raid_called_off
    expect run_command("db cancel bob-raid") == complaint(1, "bob-raid has already finished")
    expect output_of("teams") == """
      team 2 plays chess at 2027-01-13T22:00 until 23:00 on big: ann as white, cy as black
      team 3 plays darts at 2027-01-13T18:59: bob as first, dee as second

      """
  })
}

test "a group that was waiting for a called-off team's table or player plays at once"
    with scenarios {
  with_three_teams(() => {
    _ = submit_script(
      sign_up("fay", "go", "gus", "black", at: "20:00", using: "big")
        + sign_up("gus", "go", "fay", "white", at: "20:00")
        + sign_up("bob", "snap", "hal", "left", at: "21:59")
        + sign_up("hal", "snap", "bob", "right", at: "21:59")
        + sign_up("ann", "pool", "ivy", "spots", at: "21:59", lasting: 2)
        + sign_up("ivy", "pool", "ann", "stripes", at: "21:59")
    )

    expect output_of("call-off 1")
      == raid_called_off + output_of("status fay-go gus-go bob-snap hal-snap")
    expect output_of("status fay-go hal-snap ivy-pool") == """
      fay-go: committed on team 4, as black at 2027-01-13T20:00 on big
      hal-snap: committed on team 5, as right at 2027-01-13T21:59
      ivy-pool: waiting
        ann and ivy have no free time in common

      """
  })
}

test "a call-off reports the groups that it commits and aborts, but only once" with scenarios {
  with_machine(() => {
    broke = "add credits/fay -5\ncheck credits/fay >= 0"
    _ = submit_script(
      big_raid
        + sign_up("bob", "raid", "ann", "healer")
        + sign_up("cy", "chess", "dee", "white", lasting: 60, using: "big", after: "add owes/cy 5")
        + sign_up("eve", "go", "fay", "black", at: "20:00", using: "big")
        + sign_up("fay", "go", "eve", "white", at: "20:00", after: broke)
        + sign_up("gus", "pool", "hal", "spots", at: "19:30", using: "big")
        + sign_up("hal", "pool", "gus", "stripes", at: "19:30")
        + sign_up("dee", "chess", "cy", "black")
    )

    expect output_of("call-off 1") == raid_called_off + """
      cy-chess: committed on team 2, as white at 2027-01-13T19:00 until 20:00 on big
      dee-chess: committed on team 2, as black at 2027-01-13T19:00 until 20:00 on big
      eve-go: aborted with fay-go: credits/fay is -5, which isn't >= 0
      fay-go: aborted: credits/fay is -5, which isn't >= 0

      """
    expect output_of("call-off 1") == raid_called_off
    expect output_of("get owes/cy") == "5\n"
  })
}

test "a whole number from 1 up is looked for, however large, and nothing else is" with scenarios {
  with_three_teams(() => {
    for number in ["4", "9223372036854775807", "9223372036854775808", "1" + "0".repeat(40)] {
      expect run_command("db call-off {number}") == complaint(1, "no team is numbered {number}")
      expect run_command("other call-off {number}") == complaint(3, "there's no database in other")
    }

    for wrong in ["", "0", "00", "+0", "+", "++1", "-1", "1.0", "1e0", "1_0", "one", "١", "1 2"] {
      for folder in ["db", "other"] {
        ran = run_command("{folder} call-off {wrong}")
        expect (ran.exit_code, ran.stdout) == (2, "")
      }
    }

    expect output_of("teams").lines().size == 3 and not io.exists("other")
  })
}
