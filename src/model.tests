// A slow model of the lounge, which shares no code with the engine.
import random
import ./database { Database }
import ./events { Event }
import ./script

fn run(edit db: Database, text: Str) -> List<Event> {
  script.parse(text).flat_map(transaction => db.submit(transaction))
}

const players = ["ann", "bob", "cy", "dee"]
const role_names = ["tank", "healer", "bard", "archer"]
const slots = 8  // Two evening times on each of four days, numbered from the earliest.

fn slot_text(slot: Int) -> Text { "2027-01-1{slot / 2}T{19 + slot % 2}:00" }

// The fee is paid before the request, and the transaction can't overdraw.
data SignUp {
  name: Text,
  game: Text,
  player: Text,
  partners: List<Text>,
  offered: List<Int>,
  roles: List<Text>,
  fee: Int,
  backs_out: Bool,
}

fn SignUp.script(self) -> Text {
  """
    begin {@name}
      add {@player} {-@fee}
      check {@player} >= 0
      request {@game} for {@player}
        with {@partners.join(" ")}
        {@offered.map(slot => "on " + slot_text(slot).replace("T", " at ")).join("\n")}
        as {@roles.join(" ")}
      add $time 1
      {if @backs_out { "abort tired" } else { "" }}
    commit
    """
}

type Model {
  waiting: List<SignUp> = [],
  numbers: Map<Text, Int> = Map(),
  endings: Map<Text, Text> = Map(),
  teams: List<(Int, List<SignUp>)> = [],
}

fn Model.can_pay(self, sign_up: SignUp) -> Bool {
  (@numbers.get(sign_up.player) else 0) >= sign_up.fee
}

// Looks at every subset of the waiting requests, and not only at the newcomer's friends.
fn Model.arrive(edit self, sign_up: SignUp) {
  if not @can_pay(sign_up) { return @end([sign_up], "aborted") }
  @waiting.push(sign_up)
  for group in subsets(@waiting) {
    is_smallest = has_all_partners(group) and subsets(group).count(has_all_partners) == 1
    if not is_smallest or not has_roles(group, []) { continue }
    slot = List.filled_by(slots, i => i).first_where(it => @is_workable(group, it)) else continue
    if group.any(member => member.backs_out or not @can_pay(member)) {
      @end(group, "aborted")
      continue
    }

    for member in group {
      @numbers.get_or_insert(member.player, 0) -= member.fee
      @numbers.increment(slot_text(slot))
    }

    @teams.push((slot, group))
    @end(group, "on a team")
  }
}

fn Model.end(edit self, group: [SignUp], ending: Str) {
  for member in group { @endings[member.name] = ending }
  @waiting.retain(other => not group.has(other))
}

fn Model.is_workable(self, group: [SignUp], slot: Int) -> Bool {
  busy = @teams.filter(team => team.0 == slot).flat_map(team => team.1)
  group.all(member => member.offered.has(slot) and busy.all(other => other.player != member.player))
}

// Leaves out the empty one.
fn subsets(items: [SignUp]) -> List<List<SignUp>> {
  var found = List<List<SignUp>>()
  for item in items {
    found = found + [[item]] + found.map(subset => subset + [item])
  }

  found
}

fn has_all_partners(group: [SignUp]) -> Bool {
  group.all(member => {
    member.game == group[0].game and member.partners.all(name => group.any(it => it.player == name))
  })
}

fn has_roles(group: [SignUp], taken: List<Text>) -> Bool {
  first = group.first() else return true
  first.roles.any(role => not taken.has(role) and has_roles(group[1..], taken + [role]))
}

fn Model.expect_same_as(self, db: Database) {
  expect db.values == Map.of_pairs(@numbers.map((key, number) => (Text(key), "{number}")))
  for name, entry in db.entries {
    expect (@endings.get(name) else "waiting") == match entry.status {
      :waiting => "waiting"
      :committed => "committed"
      :on_team(_) => "on a team"
      :aborted(_, _) => "aborted"
      :canceled => "canceled"
    }
  }

  expect db.teams.size == @teams.size
  for at, (slot, group) in @teams {
    team = db.teams[at]
    expect "{team.time}" == slot_text(slot) and team.game == group[0].game
    expect team.seats.map(seat => seat.transaction) == group.map(member => member.name)
    expect Set.of(team.seats.map(seat => seat.role)).size == group.size
    for i, member in group { expect member.roles.has(team.seats[i].role) }
  }
}

fn some_of<T: Copy + Owned>(edit rng: random.Rng, items: [T], most: Int) -> List<T> {
  var shuffled = copy items
  rng.shuffle(edit shuffled)
  shuffled.truncate(1 + rng.below(most))
  shuffled
}

fn random_sign_up(edit rng: random.Rng, name: Str) -> SignUp {
  player = players[rng.below(players.size)]
  others = players.filter(other => other != player).map(other => Text(other))
  SignUp {
    name,
    game: if rng.below(4) == 0 { "chess" } else { "raid" },
    player,
    partners: some_of(edit rng, others, 2),
    offered: some_of(edit rng, List.filled_by(slots, i => i), slots),
    roles: some_of(edit rng, role_names.map(role => Text(role)), 3),
    fee: rng.below(4),
    backs_out: rng.below(8) == 0,
  }
}

// Random lists of steps seldom make a team, so this draws a long, busy week from a seed.
fn compare_with_model(seed: u64) -> Database {
  var rng = random.new(seed), model = Model {}, db = Database(), journal = List<Event>()
  for turn in 0..60 {
    sign_up = random_sign_up(edit rng, "t{turn}")
    earlier =
      model.waiting.first_where(it => it.game == sign_up.game and it.player == sign_up.player)
    if turn < 6 or rng.below(6) == 0 {
      credits = rng.below(9) - 2
      journal.append(run(edit db, "begin t{turn}\nadd {sign_up.player} {credits}\ncommit"))
      model.numbers.get_or_insert(sign_up.player, 0) += credits
      model.endings[sign_up.name] = "committed"
    } else {
      if earlier is some(replaced) {
        expect run(edit db, sign_up.script()) fails :already_waiting(_, _, _)
        journal.append(db.cancel(replaced.name))
        model.end([replaced], "canceled")
      }

      journal.append(run(edit db, sign_up.script()))
      expect run(edit db, sign_up.script()).is_empty()
      model.arrive(sign_up)
    }

    model.expect_same_as(db)
  }

  var replayed = Database()
  for event in journal { replayed.apply(event) }
  expect replayed == db
  db
}

test "the engine agrees with the model" (seed: u64) { _ = compare_with_model(seed) }

test "those runs reach teams of every size, and aborts that take partners along" {
  runs = List.filled_by(60, seed => compare_with_model(u64(seed)))
  expect Set.of(runs.flat_map(db => db.teams.map(team => team.seats.size))) == Set.of([2, 3, 4])
  expect runs.any(db => db.entries.any((name, entry) => {
    entry.status is :aborted(culprit, _) and culprit != name
  }))
}
