// Databases that earlier releases wrote. Each folder also has the script that it was made from.
import io
import server/scenarios
import ../script
import ./lounge { output_of, submit_script, with_machine }
import ./scripts { raid_called_off, sign_up }

const first_release = embed "releases/first/"
const tables_release = embed "releases/with_tables/"      // which added `lasting` and `using`
const call_off_release = embed "releases/with_call_off/"  // which still took commas in names

fn with_database(files: [(Str, [u8])], scene: fn()) {
  with_machine(() => {
    for (name, contents) in files { scenarios.write_file("db/{name}", contents) }
    scene()
  })
}

// In a database from before `call-off`, Fay and Gus are waiting for team 1's table.
pub fn with_table_wanted(scene: fn()) { with_database(tables_release, scene) }

test "a database that the first release wrote is still read, and knows its script" with scenarios {
  with_database(first_release, () => {
    statuses = """
      opening: committed
      tidy: committed
      ann-raid: committed on team 1, as healer at 2027-01-13T20:30
      bob-raid: committed on team 1, as tank at 2027-01-13T20:30
      ann-chess: aborted with cy-chess: ill at 2027-01-14T20:30
      cy-chess: aborted: ill at 2027-01-14T20:30
      cy-raid: waiting
        no request for raid is waiting from dee or eve
      dee-raid: canceled

      """
    expect output_of("status") == statuses
    names = script.parse(io.read("db/script.txt")).map(transaction => Text(transaction.name))
    expect output_of("submit db/script.txt", repeats: names) == statuses
    expect output_of("values") == "credits = 5\nmotto = Play on\nplays/2027-01-13T20:30 = healer\n"
  })
}

test "a request that the first release wrote is matched with one that has a table" with scenarios {
  with_database(first_release, () => {
    day = "2027-02-01"
    _ = submit_script(
      sign_up("dee", "raid", "cy", "tank", on: day, at: "09:00", lasting: 45, name: "again")
        + sign_up("eve", "raid", "cy", "healer", on: day, at: "09:00", using: "big")
    )

    expect output_of("teams") == """
      team 1 plays raid at 2027-01-13T20:30: ann as healer, bob as tank
      team 2 plays raid at 2027-02-01T09:00 until 09:45 on big: cy as bard, dee as tank, eve as healer

      """
  })
}

test "a team that the first release wrote can be called off" with scenarios {
  with_database(first_release, () => {
    before = output_of("values")
    expect output_of("call-off 1") == """
      ann-raid: called off, was on team 1, as healer at 2027-01-13T20:30
      bob-raid: called off, was on team 1, as tank at 2027-01-13T20:30

      """
    expect output_of("values") == before
    _ = submit_script(
      sign_up("ann", "go", "bob", "black", at: "20:30")
        + sign_up("bob", "go", "ann", "white", at: "20:30")
    )
    expect output_of("teams") == "team 2 plays go at 2027-01-13T20:30: ann as black, bob as white\n"
  })
}

test "a table that an earlier release booked goes to a group that it kept waiting" with scenarios {
  with_table_wanted(() => {
    expect output_of("call-off 1") == raid_called_off + output_of("status fay-go gus-go")
    expect output_of("teams")
      == "team 2 plays go at 2027-01-13T20:00 on big: fay as black, gus as white\n"
  })
}

test "an old request with a comma or `or` in a name can be canceled or called off" with scenarios {
  with_database(call_off_release, () => {
    expect output_of("teams")
      == "team 1 plays darts at 2027-01-13T19:00 on big,: ida, as first, and as or\n"
    expect output_of("cancel kit-go") == "kit-go: canceled\n"
    expect output_of("call-off 1") == """
      ida-darts: called off, was on team 1, as first at 2027-01-13T19:00 on big,
      jo-darts: called off, was on team 1, as or at 2027-01-13T19:00 on big,

      """
  })
}
