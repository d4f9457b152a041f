import ./script

fn Database.run(edit self, text: Str) -> List<Event> {
  var applied = List<Event>()
  for transaction in script.parse(text) { applied.append(@submit(transaction)) }
  applied
}

test "a transaction commits all of its writes" {
  var database = Database()
  _ = database.run("begin a\nset x 1\nset y 2\ncommit\nbegin b\nadd x 5\ndelete y\ncommit")
  expect database.values == Map.of_pairs([("x", "6")])
  expect database.entry("b").status == :committed
}

test "a transaction that aborts commits none of its writes" {
  var database = Database()
  _ = database.run("begin a\nset x 1\nabort tired\ncommit")
  expect database.values.is_empty()
  expect database.entry("a").status == :aborted("a", "tired")
}

test "a transaction that's sent again isn't run again, and its name can't be reused" {
  var database = Database()
  _ = database.run("begin a\nadd x 1\ncommit")
  expect database.run("# Again.\nbegin a\n  add x 1\ncommit").is_empty()
  expect database.run("begin a\nadd x 2\ncommit") fails :name_in_use("a")
  expect database.values == Map.of_pairs([("x", "1")])
}

const ann_raid = """
  begin a
    add x 1
    request raid for ann
      with bob
      on 2027-01-11..2027-01-12 at 19:00
      as tank bard
    add y 1
  commit

  """

const bob_raid = """
  begin b
    request raid for bob
      with ann
      on 2027-01-11 at 19:00
      as tank
  commit

  """

test "a name is refused if any part of its transaction differs, however that one stands" {
  var database = Database()
  _ = database.run(ann_raid + each("", bob_raid, bob_raid.replace("commit", "abort ill\ncommit")))
  before = copy database
  (part, other) = each(
    ("add x 1", "add x 2"),
    ("raid", "chess"),
    ("for ann", "for cy"),
    ("with bob", "with bob cy"),
    ("01-11", "01-10"),
    ("01-12", "01-13"),
    ("19:00", "19:01"),
    ("tank bard", "tank"),
    ("tank bard", "bard tank"),
    ("with bob", "with bob\nlasting 1"),
    ("with bob", "with bob\nusing big"),
    ("add y 1", "add y 2"),
    ("add y 1", ""),
  )

  expect database.run(ann_raid.replace(part, other)) fails :name_in_use("a")
  expect database.run("begin a\nadd x 1\ncommit") fails :name_in_use("a")
  expect database.run(ann_raid).is_empty()
  expect database == before
}

test "a request that has aborted is never matched again, and its player can sign up anew" {
  var database = Database()
  bob = bob_raid.replace("commit", "abort ill\ncommit")  // It has no steps before its request.
  _ = database.run(ann_raid + bob + ann_raid.replace("begin a", "begin again"))
  expect database.entry("b").status == :aborted("b", "ill")
  expect database.entry("again").status == :waiting

  _ = database.run(bob_raid.replace("begin b", "begin better"))
  expect database.teams.map(team => team.seats.map(seat => seat.transaction).join(" ")).join(", ")
    == "again better"
}

test "replaying the events gives the same state" {
  var database = Database(), replayed = Database()
  for event in database.run("begin a\nadd x 1\ncommit\nbegin b\nabort no\ncommit") {
    expect replayed.replay(event)
  }

  expect replayed == database
}

fn arrival_of(text: Str) -> Event { :arrived(script.parse(text)[0]) }

fn abort_of(group: [Text]) -> Event { :aborted(Abort { group, culprit: "a", reason: "ill" }) }

test "an event isn't replayed if it repeats an arrival, or ends what isn't waiting" {
  var database = Database()
  _ = database.run("begin done\ncommit\n" + ann_raid)
  before = copy database
  wrong: List<Event> = [
    arrival_of("begin done\ncommit"),
    arrival_of(ann_raid.replace("begin a", "begin again")),
    :canceled("done"),
    :canceled("unknown"),
    :committed(Commit { group: ["done"], writes: [], team: none }),
    abort_of(["a", "done"]),
    abort_of(["a", "a"]),
  ]

  for event in wrong { expect not database.replay(event) and database == before }
  expect database.replay(abort_of(["a"]))
}

test "a team isn't replayed unless it's all that its members asked for" {
  var database = Database(), replayed = Database()
  [first, second, :committed(fair)] = database.run(ann_raid + bob_raid)[..] else panic("no team")
  expect replayed.replay(first) and replayed.replay(second)

  var commit = copy fair
  edit team = commit.team else panic("no team")
  match each(0..9) {
    0 => team.game = "chess"
    1 => team.time.day += 1  // Only Ann offered this.
    2 => team.time.minute += 1
    3 => team.seats[0].role = "tank"  // Bob has this.
    4 => team.seats[0].role = "healer"
    5 => (team.seats[0].player, team.seats[1].player) = ("bob", "ann")
    6 => _ = commit.group.pop()
    7 => _ = (commit.group.pop(), team.seats.pop())
    else => commit.team = none
  }

  expect not replayed.replay(:committed(commit))
  expect replayed.replay(:committed(fair)) and replayed == database
}

test "a team isn't replayed at the time of a member's other team" {
  var database = Database(), elsewhere = Database()
  raid = ann_raid + bob_raid
  _ = database.run(raid)
  events = elsewhere.run(raid.replace("begin ", "begin second-"))
  expect events.map(event => database.replay(event)) == [true, true, false]
}

test "a team isn't replayed if it's shorter than a member asked, or runs into their other team" {
  var database = Database(), elsewhere = Database()
  _ = database.run((ann_raid + bob_raid).replace("19:00", "20:00").replace("begin ", "begin late-"))
  [first, second, :committed(fair)] = elsewhere.run(
    ann_raid.replace("with bob", "with bob\nlasting 60") + bob_raid
  )[..] else panic("no team")
  expect database.replay(first) and database.replay(second)

  var commit = copy fair
  edit team = commit.team else panic("no team")
  team.length = each(none, 59, 61)
  expect not database.replay(:committed(commit))
  expect database.replay(:committed(fair))
}

test "a team isn't replayed without a table that its members named, or on one that's taken" {
  var database = Database(), elsewhere = Database()
  raid = ann_raid.replace("with bob", "with bob\nusing big small") + bob_raid
  _ = database.run(raid.replace("ann", "cy").replace("bob", "dee").replace("begin ", "begin old-"))
  [first, second, :committed(chosen)] = elsewhere.run(raid)[..] else panic("no team")
  expect database.replay(first) and database.replay(second)

  var commit = copy chosen
  edit team = commit.team else panic("no team")
  table: Text? = each(none, "corner", "big", "small")
  team.table = table
  expect database.replay(:committed(commit)) == (table == "small")
}

// ## Calling off a team

// One of a pair who want the only table at the only time. The steps come before the request.
fn at_the_table(player: Str, partner: Str, steps: Str = "") -> Text {
  """
    begin {player}
      {steps}
      request go for {player}
        with {partner}
        on 2027-01-11 at 19:00
        as black white
        using big
    commit

    """
}

fn pair_at_the_table(one: Str, other: Str) -> Text {
  at_the_table(one, other) + at_the_table(other, one)
}

test "a team is called off once, and only if it has formed" {
  var database = Database()
  _ = database.run(ann_raid + bob_raid)
  before = copy database
  for number in [2, Int.max_value()] { expect database.call_off("{number}") fails :unknown_team(_) }

  expect not database.replay(:called_off(1)) and database == before
  expect database.call_off("1") == [:called_off(0)]
  expect database.values == before.values

  // The same pair take its minute, which calling it off again mustn't free.
  _ = database.run((ann_raid + bob_raid).replace("begin ", "begin second-"))
  expect database.entry("second-a").status == :on_team(1)
  after = copy database
  expect database.call_off("1").is_empty()
  expect not database.replay(:called_off(0)) and database == after
}

test "a freed table goes to the group with the oldest request, and the others go on waiting" {
  var database = Database()
  _ = database.run(
    pair_at_the_table("ann", "bob")
      + at_the_table("fan", "eve")  // Nobody asks for this one, so it's in no group.
      + at_the_table("cy", "dee")
      + pair_at_the_table("eve", "fay")
      + at_the_table("dee", "cy")
  )

  _ = database.call_off("1")
  expect database.entry("cy").status == :on_team(1)
  expect database.waiting_names() == ["fan", "eve", "fay"]

  _ = database.call_off("2")
  expect database.entry("eve").status == :on_team(2)
  expect database.waiting_names() == ["fan"]
}

test "a group that aborts on a freed table leaves it to the next, and no other steps are tried" {
  var database = Database(), replayed = Database()
  open = "check closed missing"
  var applied = database.run(
    pair_at_the_table("ann", "bob")
      + at_the_table("lonely", "nobody", open)
      + at_the_table("cy", "dee", "add paid 1")
      + at_the_table("dee", "cy", open)
      + at_the_table("eve", "fay", "add paid 10")
      + at_the_table("fay", "eve")
      + "begin close\nset closed yes\ncommit"
  )

  applied.append(database.call_off("1"))
  expect database.entry("cy").status == :aborted("dee", "closed exists")
  expect database.entry("eve").status == :on_team(1)
  expect database.values["paid"] == "10"
  expect database.waiting_names() == ["lonely"]

  for event in applied { expect replayed.replay(event) }
  expect replayed == database
}
