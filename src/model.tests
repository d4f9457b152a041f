// A slow model of the lounge, which shares no code with the engine, and tests that compare the two.
import random
import time { Date }
import ./database { Database }
import ./events { Event }
import ./report
import ./script

const players = ["ann", "bob", "cy", "dee"]
const role_names = ["tank", "healer", "bard", "archer"]
const table_names = ["big", "small", "ann"]  // The last isn't the player.
const days = ["2027-12-30", "2027-12-31", "2028-01-01", "2028-01-02", "2028-01-03"]
const hours = ["09:30", "19:00"]

// Each hour of each day, numbered from the earliest.
const slots = List.filled_by(days.size * hours.size, slot => slot)

fn slot_text(slot: Int) -> Text { "{days[slot / hours.size]}T{hours[slot % hours.size]}" }

// Most of these end just as one of the hours begins, or a minute after.
const lengths = [1, 300, 570, 571, 870, 871, 1440]

// In minutes from the first day's midnight.
fn slot_start(slot: Int) -> Int { slot / hours.size * 1440 + [570, 1140][slot % hours.size] }

// Some hours on a range of days. The numbers are positions in `days` and `hours`.
data Offer { first: Int, last: Int, at: List<Int> }

fn Offer.line(self) -> Text {
  range = if @first == @last { "{days[@first]}" } else { "{days[@first]}..{days[@last]}" }
  "on {range} at {@at.map(hour => hours[hour]).join(" ")}"
}

fn Offer.has(self, slot: Int) -> Bool {
  @first <= slot / hours.size <= @last and @at.has(slot % hours.size)
}

// Their order matters, both within a sign-up and between the members of a group.
type Action =
  | pay(account: Text, fee: Int)  // which can't overdraw
  | sign(Int)                     // overwrites the last signature
  | erase                         // removes it
  | take_seat                     // at the agreed time, so it only comes after the request
  | take_role(player: Text)       // likewise
  | back_out

fn Action.lines(self) -> Text {
  match self {
    :pay(account, fee) => "add {account} {-fee}\ncheck {account} >= 0"
    :sign(number) => "set signature {number}"
    :erase => "delete signature"
    :take_seat => "add $time 1"
    :take_role(player) => "add {player}/$role 1"
    :back_out => "abort tired"
  }
}

type Numbers = Map<Text, Int>

// Returns the reason, if one of them aborts.
fn perform(actions: [Action], slot: Int?, edit numbers: Numbers) -> Text? {
  for action in actions {
    match action {
      :pay(account, fee) => {
        left = (numbers.get(account) else 0) - fee
        if left < 0 { return "{account} is {left}, which isn't >= 0" }
        numbers[account] = left
      }
      :sign(number) => numbers["signature"] = number
      :erase => _ = numbers.swap_remove("signature")
      :take_seat => numbers.increment(slot_text(slot else panic("no time has been agreed")))
      :take_role(_) => {}  // Several may be fair, so it's counted once the engine has chosen.
      :back_out => return "tired"
    }
  }

  none
}

data SignUp {
  name: Text,
  before: List<Action>,
  game: Text,
  player: Text,
  partners: List<Text>,
  offers: List<Offer>,
  roles: List<Text>,
  length: Int?,
  tables: List<Text>,
  after: List<Action>,
}

fn SignUp.script(self) -> Text {
  """
    begin {@name}
      {@before.map(action => action.lines()).join("\n")}
      request {@game} for {@player}
        with {@partners.join(" ")}
        {@offers.map(offer => offer.line()).join("\n")}
        as {@roles.join(" ")}
        {@length.map(minutes => "lasting {minutes}") else ""}
        {@tables.map(table => "using {table}").join("\n")}
      {@after.map(action => action.lines()).join("\n")}
    commit
    """
}

data Game { slot: Int, group: List<SignUp>, table: Text? = none, is_called_off: Bool = false }

fn Game.length(self) -> Int? { @group.filter_map(member => member.length).sorted().last() }

fn Game.last_minute(self) -> Int { slot_start(@slot) + (@length() else 1) - 1 }

fn Game.overlaps(self, other: Game) -> Bool {
  max(slot_start(@slot), slot_start(other.slot)) <= min(@last_minute(), other.last_minute())
}

fn Game.when(self) -> Text {
  place = @table.map(table => " on {table}") else ""
  if @length() is none { return slot_text(@slot) + place }
  end = @last_minute() + 1
  "{slot_text(@slot)} until {(end / 60 % 24).zero_pad(2)}:{(end % 60).zero_pad(2)}{place}"
}

type Model {
  waiting: List<SignUp> = [],
  numbers: Numbers = Map(),
  endings: Map<Text, Text> = Map(),  // in a report's words, and in the order that they came
  teams: List<Game> = [],
}

// Looks at every subset of the waiting requests, and not only at the newcomer's friends.
fn Model.arrive(edit self, sign_up: SignUp) {
  var trial = copy @numbers
  if perform(sign_up.before, none, edit trial) is some(reason) {
    return @abort([sign_up], sign_up, reason)
  }

  @waiting.push(sign_up)
  @play_while_possible()
}

fn Model.call_off(edit self, at: Int) {
  @teams[at].is_called_off = true
  for member in @teams[at].group {
    @endings[member.name] = @endings[member.name].replace("committed", "called off, was")
  }

  @play_while_possible()
}

// Of all the groups that could play, the one with the oldest request goes first.
fn Model.play_while_possible(edit self) {
  loop {
    groups = subsets(@waiting).filter(group => {
      has_all_partners(group)
        and subsets(group).count(has_all_partners) == 1
        and has_roles(group, [])
    })

    games = groups.flat_map(group => @possible_games(group))
    oldest = @waiting.first_where(it => games.any(game => game.group.has(it))) else return
    @play(games.filter(game => game.group.has(oldest))[0])
  }
}

// The teams that have some of the game's minutes.
fn Model.rivals_of(self, game: Game) -> List<Game> {
  @teams.filter(team => not team.is_called_off and team.overlaps(game))
}

// Every start and table that would do, with the best first.
fn Model.possible_games(self, group: [SignUp]) -> List<Game> {
  var games = List<Game>()
  for slot in slots.filter(it => @is_workable(group, it)) {
    if table_users(group).is_empty() { games.push(Game { slot, group }) }
    for table in common_tables(group) {
      game = Game { slot, group, table }
      if @rivals_of(game).all(team => team.table != table) { games.push(game) }
    }
  }

  games
}

fn table_users(group: [SignUp]) -> List<SignUp> { group.filter(member => member.tables.size > 0) }

// A table is common to them if it's named as often as there are members with tables.
fn common_tables(group: [SignUp]) -> List<Text> {
  named = group.flat_map(member => member.tables)
  Set.of(named).keys().filter(table => named.count(it => it == table) == table_users(group).size)
}

fn Model.play(edit self, game: Game) {
  group = game.group
  var numbers = copy @numbers
  for member in group {
    if perform(member.before + member.after, game.slot, edit numbers) is some(reason) {
      return @abort(group, member, reason)
    }
  }

  @numbers = numbers
  @teams.push(game)
  @end(group, "committed on team {@teams.size}, as ROLE at {game.when()}")
}

fn Model.abort(edit self, group: [SignUp], culprit: SignUp, reason: Str) {
  @end(group, "aborted with {culprit.name}: {reason}")
  @end([culprit], "aborted: {reason}")
}

fn Model.end(edit self, group: [SignUp], ending: Str) {
  for member in group { @endings[member.name] = ending }
  @waiting.retain(other => not group.has(other))
}

fn Model.is_workable(self, group: [SignUp], slot: Int) -> Bool {
  busy = @rivals_of(Game { slot, group }).flat_map(team => team.group)
  group.all(member => {
    member.offers.any(offer => offer.has(slot)) and busy.all(other => other.player != member.player)
  })
}

// Leaves out the empty one.
fn subsets(items: [SignUp]) -> List<List<SignUp>> {
  var found = List<List<SignUp>>()
  for item in items {
    found = found + [[item]] + found.map(subset => subset + [item])
  }

  found
}

fn has_all_partners(group: [SignUp]) -> Bool {
  group.all(member => {
    member.game == group[0].game and member.partners.all(name => group.any(it => it.player == name))
  })
}

fn has_roles(group: [SignUp], taken: List<Text>) -> Bool {
  first = group.first() else return true
  first.roles.any(role => not taken.has(role) and has_roles(group[1..], taken + [role]))
}

// Each member takes their first role that's free. Returns none if that leaves someone without one.
fn first_picks(group: [SignUp]) -> List<Text>? {
  var taken = List<Text>()
  for member in group {
    taken.push(try member.roles.first_where(role => not taken.has(role)))
  }

  taken
}

// ## What a report may say about a waiting request

// The fewest requests that have the asker's, and leave out no waiting partner of any of them.
fn Model.circle_of(self, asker: SignUp) -> List<SignUp> {
  same_game = @waiting.filter(other => other.game == asker.game)
  circles = subsets(same_game).filter(group => {
    group.has(asker) and same_game.all(other => {
      group.has(other) or not group.any(member => member.partners.has(other.player))
    })
  })

  circles.min_by(group => group.size) else panic("the asker is waiting")
}

// Returns every report that's true and complete, each on one line. There are several if more than
// one set of members is short of roles.
fn Model.fair_reports(self, asker: SignUp) -> List<Text> {
  group = @circle_of(asker)
  present = players_of(group)
  var line = "{asker.name}: waiting", absent = List<Text>()
  for partner in group.flat_map(member => member.partners) {
    if not present.has(partner) { absent.push_unique(partner) }
  }

  aloof = players_of(group.filter(member => not @circle_of(member).has(asker)))
  if not absent.is_empty() {
    line.add("; no request for {asker.game} is waiting from {in_words(absent, "or")}")
  } else if not aloof.is_empty() {
    line.add("; {asker.player} isn't asked for by {in_words(aloof, "or")}")
  }

  has_time = slots.any(slot => @is_workable(group, slot))
  if not has_time {
    line.add(match present[..] {
      [only] => "; {only} already has a team at every time offered"
      else => "; {in_words(present, "and")} have no free time in common"
    })
  }

  (users, tables) = (players_of(table_users(group)), common_tables(group))
  last = if not users.is_empty() and tables.is_empty() {
    "; {in_words(users, "and")} have no table in common"
  } else if has_time and @possible_games(group).is_empty() {
    "; no time is free on {in_words(tables, "or")}"
  } else {
    ""
  }

  if has_roles(group, []) { return [line + last] }

  subsets(group)
    .filter(some_members => roles_of(some_members).size < some_members.size)
    .map(clash => {
      (who, what) = (in_words(players_of(clash), "and"), in_words(roles_of(clash), "and"))
      "{line}; {who} need a role each, but offer only {what}{last}"
    })
}

fn players_of(group: [SignUp]) -> List<Text> { group.map(member => member.player) }

fn roles_of(group: [SignUp]) -> List<Text> {
  Set.of(group.flat_map(member => member.roles)).keys().sorted()
}

fn in_words(words: [Text], conjunction: Str) -> Text {
  match words {
    [only] => only
    [one, other] => "{one} {conjunction} {other}"
    else => "{words[0]}, {in_words(words[1..], conjunction)}"
  }
}

// The report has to be about just these transactions, in this order.
fn Model.expect_report(self, text: Str, names: [Text]) {
  joined = text.replace("\n  ", "; ")
  lines = joined.lines()
  expect lines.map(line => Text(line.cut(':').0)) == names
  for at, name in names {
    if @waiting.first_where(it => it.name == name) is some(asker) {
      expect @fair_reports(asker).has(lines[at])
    }
  }
}

// ## The engine beside the model

fn Model.expect_same_as(self, db: Database) {
  var numbers = copy @numbers, endings = copy @endings, lines = List<Text>()
  expect db.teams.size == @teams.size
  for at, game in @teams {
    (team, group) = (db.teams[at], game.group)
    chosen: List<Text> = team.seats.map(seat => seat.role)
    expect team.seats.map(seat => seat.transaction) == group.map(member => member.name)
    expect Set.of(chosen).size == group.size
    if first_picks(group) is some(picks) { expect chosen == picks }

    var seats = List<Text>()
    for i, member in group {
      expect member.roles.has(chosen[i])
      seats.push("{member.player} as {chosen[i]}")
      endings[member.name] = endings[member.name].replace("ROLE", chosen[i])
      for action in member.after {
        if action is :take_role(player) { numbers.increment("{player}/{chosen[i]}") }
      }
    }

    line = "team {at + 1} plays {group[0].game} at {game.when()}: {seats.join(", ")}\n"
    lines.push(if game.is_called_off { "" } else { line })
  }

  expect report.teams(db) == lines.join("")
  for day in 0..days.size { @expect_schedule(db, day, lines) }
  expect db.values == Map.of_pairs(numbers.map((key, number) => (Text(key), "{number}")))
  expect db.entries.size == endings.size + @waiting.size
  for name, ending in endings { expect report.statuses(db, [name]) == "{name}: {ending}\n" }
  @expect_report(report.waiting(db), @waiting.map(sign_up => sign_up.name))
}

// There's a line for each team, which is empty if it was called off.
fn Model.expect_schedule(self, db: Database, day: Int, lines: [Text]) {
  var sheet = ""
  for slot in slots {
    for at, game in @teams {
      is_on_day = slot / hours.size == day or game.last_minute() / 1440 == day
      if game.slot == slot and is_on_day { sheet.add(lines[at]) }
    }
  }

  expect report.schedule(db, Date.parse(days[day]) else panic("no such day")) == sheet
}

fn some_of<T: Copy + Owned>(edit rng: random.Rng, items: [T], most: Int) -> List<T> {
  var shuffled = copy items
  rng.shuffle(edit shuffled)
  shuffled.truncate(1 + rng.below(most))
  shuffled
}

fn random_offer(edit rng: random.Rng) -> Offer {
  (one, other) = (rng.below(days.size), rng.below(days.size))
  Offer { first: min(one, other), last: max(one, other), at: some_of(edit rng, [0, 1], 2) }
}

// There may be none.
fn random_actions(edit rng: random.Rng, player: Str, is_after_request: Bool) -> List<Action> {
  List.filled_by(rng.below(3), _ => match rng.below(16) {
    0 => Action.back_out
    1 => :erase
    2..=4 => :pay("kitty", rng.below(5) - 2)
    5..=7 => :sign(rng.below(100))
    8..=9 if is_after_request => :take_seat
    10..=12 if is_after_request => :take_role(player)
    else => :pay(player, rng.below(4))
  })
}

fn random_sign_up(edit rng: random.Rng, name: Str) -> SignUp {
  player = players[rng.below(players.size)]
  others = players.filter(other => other != player).map(other => Text(other))
  SignUp {
    name,
    before: random_actions(edit rng, player, is_after_request: false),
    game: if rng.below(4) == 0 { "chess" } else { "raid" },
    player,
    partners: some_of(edit rng, others, 2),
    offers: List.filled_by(1 + rng.below(3), _ => random_offer(edit rng)),
    roles: some_of(edit rng, role_names.map(role => Text(role)), 3),
    length: if rng.below(3) == 0 { lengths[rng.below(lengths.size)] } else { none },
    tables: if rng.below(2) == 0 {
      some_of(edit rng, table_names.map(it => Text(it)), 3)
    } else {
      []
    },
    after: random_actions(edit rng, player, is_after_request: true),
  }
}

// The engine in memory, with the commands that it was given.
pub data Week { db: Database = Database(), journal: List<Event> = [], calls: List<Call> = [] }

// `printed` doesn't come from the model. A submit's is the engine's own report, and a call-off's
// is the engine's status of each transaction that the model names. So comparing a real command with
// it shows that the command agrees with the engine in memory. `expect_report` and `expect_same_as`
// are what compare that engine with the model.
pub data Call { command: Text, input: Text = "", printed: Text, repeat: Text? = none }

fn Week.submit(edit self, text: Str) -> Text {
  transactions = script.parse(text)
  applied = transactions.flat_map(transaction => @db.submit(transaction))
  printed = report.submission(@db, transactions, applied)
  @journal.append(applied)
  is_repeat = @calls.any(call => call.input == text)
  repeat: Text? = if is_repeat { transactions[0].name } else { none }
  @calls.push(Call { command: "submit", input: text, printed, repeat })
  printed
}

fn Week.cancel(edit self, name: Str) {
  @journal.append(@db.cancel(name))
  @calls.push(Call { command: "cancel {name}", printed: "{name}: canceled\n" })
}

// Picks any team, even one that has been called off already.
fn Week.call_off_any(edit self, edit model: Model, edit rng: random.Rng) {
  if model.teams.is_empty() { return }
  at = rng.below(model.teams.size)
  ended_before = model.endings.size
  model.call_off(at)
  @journal.append(@db.call_off("{at + 1}"))
  model.expect_same_as(@db)

  members: List<Text> = model.teams[at].group.map(member => member.name)
  printed = report.statuses(@db, members + model.endings.keys()[ended_before..])
  @calls.push(Call { command: "call-off {at + 1}", printed })
}

// Random lists of steps seldom make a team, so this draws a long, busy week from a seed.
pub fn compare_with_model(seed: u64) -> Week {
  var rng = random.new(seed), model = Model {}, week = Week {}
  for turn in 0..80 {
    sign_up = random_sign_up(edit rng, "t{turn}")
    earlier =
      model.waiting.first_where(it => it.game == sign_up.game and it.player == sign_up.player)
    if turn < 6 or rng.below(6) == 0 {
      credits = rng.below(9) - 2
      _ = week.submit("begin t{turn}\nadd {sign_up.player} {credits}\ncommit")
      model.numbers.get_or_insert(sign_up.player, 0) += credits
      model.endings[sign_up.name] = "committed"
    } else {
      if earlier is some(replaced) {
        expect week.submit(sign_up.script()) fails :already_waiting(_, _, _)
        week.cancel(replaced.name)
        model.end([replaced], "canceled")
      }

      others = model.waiting.map(other => Text(other.name))
      model.arrive(sign_up)
      ended = others.filter(name => model.endings.has(name))
      model.expect_report(week.submit(sign_up.script()), ended + [sign_up.name])

      event_count = week.journal.size
      model.expect_report(week.submit(sign_up.script()), [sign_up.name])
      expect week.journal.size == event_count
    }

    model.expect_same_as(week.db)

    // These wait until the week is full, or tables would too seldom be short.
    if turn >= 60 and rng.below(4) == 0 { week.call_off_any(edit model, edit rng) }
  }

  var replayed = Database()
  for event in week.journal { expect replayed.replay(event) }
  expect replayed == week.db
  week
}

test "the engine agrees with the model" (seed: u64) { _ = compare_with_model(seed) }

test "those runs reach teams of every size, and aborts that take partners along" {
  runs = List.filled_by(60, seed => compare_with_model(u64(seed)).db)
  expect Set.of(runs.flat_map(db => db.teams.map(team => team.seats.size))) == Set.of([2, 3, 4])

  // Those partners have steps on either side of the request, on both or on neither.
  taken_along = runs.flat_map(db => db.entries.values()).filter(entry => {
    entry.status is :aborted(culprit, _) and culprit != entry.transaction.name
  })

  shapes = taken_along.map(entry => {
    (entry.transaction.steps.is_empty(), entry.transaction.remaining_steps.is_empty())
  })

  expect Set.of(shapes).size == 4
}

test "those runs reach every kind of unmet condition" {
  calls = List.filled_by(60, seed => compare_with_model(u64(seed)).calls).join([])
  reports = calls.map(call => call.printed).join("")
  for words in ["no request", "isn't asked", "already has", "no free time", "need a role"] {
    expect reports.contains(words)
  }

  expect reports.contains("no table in common") and reports.contains("no time is free on")
}

// With four players, two teams seldom want a table at once. Here each pair has players of its own.
test "many pairs who compete for the tables get what the model gives them" (seed: u64) {
  var rng = random.new(seed), model = Model {}, week = Week {}
  for pair in 0..20 {
    for (player, partner) in [("a{pair}", "b{pair}"), ("b{pair}", "a{pair}")] {
      sign_up = SignUp {
        ..random_sign_up(edit rng, player),
        before: [],
        game: "raid",
        player,
        partners: [partner],
        roles: [player],
        after: [],
      }

      model.arrive(sign_up)
      _ = week.submit(sign_up.script())
    }

    model.expect_same_as(week.db)

    // The model tries every subset of those who wait, so they mustn't pile up.
    for unlucky in copy model.waiting {
      week.cancel(unlucky.name)
      model.end([unlucky], "canceled")
    }
  }
}

// Five pairs want two tables for one day, so some of them wait. Returns the week, and the events
// that each call-off led to.
pub fn compare_call_offs(seed: u64) -> (Week, List<List<Event>>) {
  var rng = random.new(seed), model = Model {}, week = Week {}, sign_ups = List<SignUp>()
  for pair in 0..5 {
    (one, other) = (rng.below(3), 3 + rng.below(6))
    for (player, partner) in [("p{one}", "p{other}"), ("p{other}", "p{one}")] {
      sign_ups.push(SignUp {
        ..random_sign_up(edit rng, "{player}-{pair}"),
        before: [],
        game: "game{pair}",
        player,
        partners: [partner],
        offers: [Offer { first: 0, last: 0, at: [0, 1] }],
        roles: [player],
        tables: some_of(edit rng, [Text("big"), "small"], 2),
      })
    }
  }

  rng.shuffle(edit sign_ups)
  for sign_up in sign_ups {
    model.arrive(sign_up)
    _ = week.submit(sign_up.script())
  }

  var led_to = List<List<Event>>()
  for _ in 0..8 {
    event_count = week.journal.size
    week.call_off_any(edit model, edit rng)
    led_to.push(week.journal[event_count..])
  }

  (week, led_to)
}

test "groups that wait for called-off teams get what the model gives them" (seed: u64) {
  _ = compare_call_offs(seed)
}

test "those runs reach call-offs that are repeated, or that several groups were waiting for" {
  runs = List.filled_by(30, seed => compare_call_offs(u64(seed)).1).join([])
  expect runs.any(events => events.is_empty())
  expect runs.any(events => events[..] is [:called_off(_), :committed(_), :committed(_), ..])
  expect runs.any(events => events[..] is [:called_off(_), :aborted(_), :committed(_), ..])
}
