// Scripts for the tests in this folder.

pub const setup = """
  begin setup
    set credits/ann 10
    set credits/bob 10
    set motto "Play on"
  commit
  """

pub fn gift(name: Str, amount: Int) -> Text {
  """
    begin {name}
      add credits/bob {amount}
      add credits/ann {-amount}
      check credits/ann >= 0
    commit

    """
}

// A transaction with a request, which is named PLAYER-GAME unless it's given a name. If it has a
// ticket, it pays that price before its request, and records its role and its seat after it.
pub fn sign_up(
  player: Str,
  game: Str,
  partners: Str,
  roles: Str,
  on: Str = "2027-01-13",
  at: Str = "19:00",
  lasting: Int? = none,
  using: Str? = none,
  ticket: Int? = none,
  before: Str? = none,
  after: Str? = none,
  name: Str? = none,
) -> Text {
  lines: List<Text?> = [
    "begin {name else "{player}-{game}"}",
    ticket.map(price => "add credits/{player} {-price}\ncheck credits/{player} >= 0"),
    before,
    "request {game} for {player}\nwith {partners}\nas {roles}\non {on} at {at}",
    lasting.map(minutes => "lasting {minutes}"),
    using.map(tables => "using {tables}"),
    ticket.map(_ => "set plays/{player}/$time $role\nadd seats/$time 1"),
    after,
    "commit\n",
  ]

  lines.filter_map(line => line).join("\n")
}

pub fn january(first: Int, last: Int) -> Text { "2027-01-{first}..2027-01-{last}" }

pub const all_week = january(13, 17)

// Ann forms a team with the first of Bob's sign-ups, and aborts with the second.
pub const ann_raid = sign_up("ann", "raid", "bob", "tank", on: january(11, 15), ticket: 5)

pub const bob_raid = sign_up("bob", "raid", "ann", "bard", on: january(13, 20), ticket: 5)

pub const bob_falls_ill =
  sign_up("bob", "raid", "ann", "bard", on: january(13, 20), ticket: 5, after: "abort ill")

pub const big_raid =
  sign_up("ann", "raid", "bob", "tank", lasting: 180, using: "big", before: "add credits/ann -5")

pub const raid_called_off = """
  ann-raid: called off, was on team 1, as tank at 2027-01-13T19:00 until 22:00 on big
  bob-raid: called off, was on team 1, as healer at 2027-01-13T19:00 until 22:00 on big

  """
