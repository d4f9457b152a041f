// Commands that run at the same time.
import server/scenarios { check_concurrent }
import ./lounge { link_copy, whole_state, with_ann_waiting, with_lounge, with_machine }
import ./old_databases { with_table_wanted }
import ./scripts { all_week, bob_raid, gift, january, setup, sign_up }

test "two scripts at once act as if one ran after the other" with scenarios {
  with_lounge(
    () => check_concurrent(
      "db submit",
      "db submit",
      reads: ["db status", "db values"],
      first_input: gift("a", 6),
      second_input: gift("b", 7),
    )
  )
}

test "a reader beside the first writer sees all of its work or none" with scenarios {
  with_machine(() => if each(true, false) {
    check_concurrent("db submit", "db values", reads: ["db status"], first_input: setup)
  } else {
    check_concurrent("db values", "db submit", reads: ["db status"], second_input: setup)
  })
}

test "two friends who sign up at once find each other" with scenarios {
  with_lounge(
    () => check_concurrent(
      "db submit",
      "db submit",
      reads: whole_state,
      first_input: sign_up("ann", "raid", "bob", "tank bard", on: january(11, 15), ticket: 5),
      second_input: sign_up("bob", "raid", "ann", "tank bard", on: january(13, 20), ticket: 5),
    )
  )
}

test "a cancel beside the last friend's arrival either wins or is refused" with scenarios {
  with_ann_waiting(() => if each(true, false) {
    check_concurrent("db submit", "db cancel ann-raid", reads: whole_state, first_input: bob_raid)
  } else {
    check_concurrent("db cancel ann-raid", "db submit", reads: whole_state, second_input: bob_raid)
  })
}

test "two groups that want one table at once get it in turn" with scenarios {
  requests = [("ann", "bob"), ("cy", "dee")].map(((one, other)) => {
    sign_up(one, "go", other, "a", on: all_week, lasting: 90, using: "big")
      + sign_up(other, "go", one, "b", on: all_week, lasting: 90, using: "big")
  })

  with_lounge(
    () => check_concurrent(
      "db submit",
      "db submit",
      reads: whole_state,
      first_input: requests[0],
      second_input: requests[1],
    )
  )
}

test "a call-off beside another command acts as if one ran after the other" with scenarios {
  (other, input) = each(
    ("db call-off 1", ""),
    ("db call-off 2", ""),
    ("db cancel fay-go", ""),
    ("db status", ""),
    (
      "db submit",
      sign_up("ann", "snap", "cy", "left", at: "19:00 23:00", using: "big")
        + sign_up("cy", "snap", "ann", "right", at: "19:00 23:00"),
    ),
  )

  with_table_wanted(() => if each(true, false) {
    check_concurrent("db call-off 1", other, reads: whole_state, second_input: input)
  } else {
    check_concurrent(other, "db call-off 1", reads: whole_state, first_input: input)
  })
}

test "writers to two linked folders at once don't meet" with scenarios {
  with_table_wanted(() => {
    link_copy("db", "copy")
    check_concurrent(
      "db submit",
      "copy call-off 1",
      reads: ["db status", "copy status"],
      first_input: gift("a", 0),
    )
  })
}
