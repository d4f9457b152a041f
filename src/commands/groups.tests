// How transactions wait for their partners, and commit or abort with them.
import server/scenarios { run_command }
import ./lounge { complaint, output_of, submit_script, with_lounge }
import ./scripts { ann_raid, bob_falls_ill, gift, january, sign_up }

test "a transaction waits at its request, with nothing written, until it's canceled"
    with scenarios {
  with_lounge(() => {
    again = sign_up("ann", "raid", "bob", "tank", on: january(11, 15), ticket: 5, name: "again")
    expect submit_script(ann_raid).starts_with("ann-raid: waiting\n")
    expect output_of("get credits/ann") == "10\n"
    expect run_command("db submit", input: again)
      == complaint(1, "ann is already waiting for raid, in ann-raid")

    for _ in 0..2 {
      expect output_of("cancel ann-raid") == "ann-raid: canceled\n"
    }

    expect submit_script(again).starts_with("again: waiting\n")
    expect run_command("db cancel setup") == complaint(1, "setup has already finished")
    expect run_command("db cancel x") == complaint(1, "no transaction is named x")
  })
}

test "a transaction that aborts before its request doesn't wait" with scenarios {
  with_lounge(() => {
    expect submit_script(sign_up("cy", "raid", "ann", "tank", on: january(11, 15), ticket: 5))
      == "cy-raid: aborted: credits/cy is -5, which isn't >= 0\n"
  })
}

test "partners commit together, each seeing the writes of those who came first" with scenarios {
  with_lounge(() => {
    _ = submit_script(sign_up("ann", "raid", "bob", "tank healer", on: january(11, 15), ticket: 5))
    _ = submit_script(sign_up("bob", "raid", "ann", "tank", on: january(13, 20), ticket: 5))
    expect output_of("status ann-raid bob-raid") == """
      ann-raid: committed on team 1, as healer at 2027-01-13T19:00
      bob-raid: committed on team 1, as tank at 2027-01-13T19:00

      """
    expect output_of("values") == """
      credits/ann = 5
      credits/bob = 5
      motto = Play on
      plays/ann/2027-01-13T19:00 = healer
      plays/bob/2027-01-13T19:00 = tank
      seats/2027-01-13T19:00 = 2

      """
  })
}

test "if either partner aborts after matching, neither one's writes commit" with scenarios {
  with_lounge(() => {
    before = output_of("values")
    (culprit, partner) = each(("ann", "bob"), ("bob", "ann"))
    both = [("ann", "bob", "tank"), ("bob", "ann", "bard")].map(((player, other, role)) => {
      after = if player == culprit { "abort 'ill at $time'" } else { "" }
      sign_up(player, "raid", other, role, on: january(11, 15), ticket: 5, after: after)
    })

    _ = submit_script(both.join(""))
    expect output_of("values") == before
    expect output_of("status {culprit}-raid {partner}-raid") == """
      {culprit}-raid: aborted: ill at 2027-01-11T19:00
      {partner}-raid: aborted with {culprit}-raid: ill at 2027-01-11T19:00

      """
  })
}

test "a partner who was already waiting is reported when the group aborts" with scenarios {
  with_lounge(() => {
    _ = submit_script(ann_raid)
    expect submit_script(bob_falls_ill)
      == "ann-raid: aborted with bob-raid: ill\nbob-raid: aborted: ill\n"
  })
}

test "credits that were spent during the wait aren't spent again" with scenarios {
  with_lounge(() => {
    _ = submit_script(ann_raid + gift("spend", 8))
    _ = submit_script(sign_up("bob", "raid", "ann", "bard", on: january(11, 15), ticket: 5))
    expect output_of("status ann-raid")
      == "ann-raid: aborted: credits/ann is -3, which isn't >= 0\n"
    expect output_of("values credits") == "credits/ann = 2\ncredits/bob = 18\n"
  })
}

test "the last friend to arrive forms the team, and everyone is told" with scenarios {
  with_lounge(() => {
    expect submit_script(
      sign_up("ann", "raid", "bob cy", "tank healer", on: january(11, 15), ticket: 5)
    ) == "ann-raid: waiting\n  no request for raid is waiting from bob or cy\n"
    expect submit_script(sign_up("bob", "raid", "ann", "tank", on: january(12, 20), ticket: 5))
      == "bob-raid: waiting\n  no request for raid is waiting from cy\n"
    expect output_of("teams") == ""

    cy = sign_up("cy", "raid", "bob", "bard", on: january(14, 20), ticket: 0)
    expect submit_script(cy) == """
      ann-raid: committed on team 1, as healer at 2027-01-14T19:00
      bob-raid: committed on team 1, as tank at 2027-01-14T19:00
      cy-raid: committed on team 1, as bard at 2027-01-14T19:00

      """
    expect output_of("teams")
      == "team 1 plays raid at 2027-01-14T19:00: ann as healer, bob as tank, cy as bard\n"
    expect output_of("waiting") == ""
  })
}

test "a waiting transaction says which of its conditions are unmet" with scenarios {
  with_lounge(() => {
    _ = submit_script(
      sign_up("ann", "raid", "bob", "tank", on: january(11, 12), ticket: 0)
        + sign_up("bob", "raid", "ann", "tank", on: january(13, 14), ticket: 0)
        + sign_up("cy", "raid", "ann", "bard", on: january(11, 14), ticket: 0)
    )

    expect output_of("waiting") == """
      ann-raid: waiting
        ann and bob have no free time in common
        ann and bob need a role each, but offer only tank
      bob-raid: waiting
        ann and bob have no free time in common
        ann and bob need a role each, but offer only tank
      cy-raid: waiting
        cy isn't asked for by ann or bob
        ann, bob and cy have no free time in common
        ann and bob need a role each, but offer only tank

      """
  })
}

test "a player isn't given a second team at the same time" with scenarios {
  with_lounge(() => {
    days = january(11, 12)
    _ = submit_script(sign_up("ann", "chess", "cy", "white", on: days, ticket: 5))
    _ = submit_script(
      sign_up("ann", "raid", "bob", "tank", on: days, ticket: 5)
        + sign_up("bob", "raid", "ann", "bard", on: days, ticket: 5)
        + sign_up("ann", "quest", "bob", "tank", on: days, ticket: 5)
        + sign_up("bob", "quest", "ann", "bard", on: days, ticket: 5)
    )

    expect output_of("teams") == """
      team 1 plays raid at 2027-01-11T19:00: ann as tank, bob as bard
      team 2 plays quest at 2027-01-12T19:00: ann as tank, bob as bard

      """
    expect output_of("waiting") == """
      ann-chess: waiting
        no request for chess is waiting from cy
        ann already has a team at every time offered

      """
  })
}
