// The text that the commands print.
import time { Date }
import ./database { Database, Refusal }
import ./events { Event }
import ./matching { Unmet }
import ./team_numbers { TeamNumber, number_at }
import ./teams { Team }
import ./times { Time }
import ./transactions { Request, Transaction }

// Says how the script's transactions stand, and any earlier ones that ended along with them.
pub fn submission(db: Database, script: [Transaction], applied: [Event]) -> Text {
  var names = Set.of(script.map(transaction => transaction.name))
  names.extend(ended_by(applied))
  statuses(db, names.keys().sorted_by(name => db.entry(name).arrival))
}

// Has a notice for each of the script's transactions that was skipped, however often it's there.
pub fn repeats(script: [Transaction], applied: [Event]) -> List<Text> {
  // New transactions arrive in the script's order, and once each. So any that isn't the next
  // arrival is a repeat, either of an earlier script or of an earlier part of this one.
  arrivals = applied.filter_map(event => if event is :arrived(new) { new.name[..] } else { none })
  var notices = List<Text>(), next = 0
  for transaction in script {
    if arrivals.get(next) == transaction.name {
      next += 1
    } else {
      notices.push("{transaction.name} had already arrived, and wasn't run again")
    }
  }

  notices
}

// Says how the team's members stand, and then the groups that ran because it was called off.
pub fn call_off(db: Database, number: TeamNumber, applied: [Event]) -> Text {
  at = team_numbers.position_of(number, db.teams.size) else panic("an unknown team is refused")
  statuses(db, db.teams[at].seats.map(seat => seat.transaction)) + statuses(db, ended_by(applied))
}

// Those that committed or aborted, in the order that they ran.
fn ended_by(applied: [Event]) -> List<Text> {
  var names = List<Text>()
  for event in applied {
    match event {
      :committed(commit) => names.extend(commit.group)
      :aborted(abort) => names.extend(abort.group)
      :arrived(_) | :canceled(_) | :called_off(_) => {}
    }
  }

  names
}

pub fn waiting(db: Database) -> Text { statuses(db, db.waiting_names()) }

pub fn statuses(db: Database, names: [Text]) -> Text {
  names.map(name => "{name}: {status(db, name)}\n").join("")
}

fn status(db: Database, name: Str) -> Text {
  match db.entry(name).status {
    :waiting => {
      request = db.request(name)
      :unmet(conditions) = db.match_for(request) else panic("a group that can play doesn't wait")
      "waiting" + conditions.map(condition => "\n  {explain(condition, request)}").join("")
    }
    :canceled => "canceled"
    :committed => "committed"
    :on_team(at) => {
      team = db.teams[at]
      seat =
        team.seats.first_where(seat => seat.transaction == name) else panic("a member has a seat")
      standing = if db.called_off.has(at) { "called off, was" } else { "committed" }
      "{standing} on team {number_at(at)}, as {seat.role} {booking(team)}"
    }
    :aborted(culprit, reason) if culprit == name => "aborted: {reason}"
    :aborted(culprit, reason) => "aborted with {culprit}: {reason}"
  }
}

// As in "at 2027-01-13T23:00 until 01:30 on big".
fn booking(team: Team) -> Text {
  var text = "at {team.time}"
  if team.length is some(length) {
    text.add(" until {times.clock((team.time.minute + length) % (24 * 60))}")
  }

  if team.table is some(table) { text.add(" on {table}") }
  text
}

fn explain(condition: Unmet, request: Request) -> Text {
  match condition {
    :absent(players) => "no request for {request.game} is waiting from {listed(players, "or")}"
    :uninvited(players) => "{request.player} isn't asked for by {listed(players, "or")}"
    :no_shared_time([player]) => "{player} already has a team at every time offered"
    :no_shared_time(players) => "{listed(players, "and")} have no free time in common"
    :too_few_roles(players, roles) =>
      "{listed(players, "and")} need a role each, but offer only {listed(roles, "and")}"
    :no_shared_table(players) => "{listed(players, "and")} have no table in common"
    :no_free_table(tables) => "no time is free on {listed(tables, "or")}"
  }
}

// As in "ann, bob and cy".
fn listed(words: [Text], conjunction: Str) -> Text {
  if words.size <= 1 { return words.join("") }
  "{words[..words.size - 1].join(", ")} {conjunction} {words[words.size - 1]}"
}

pub fn teams(db: Database) -> Text {
  var text = ""
  for at, team in db.teams {
    if not db.called_off.has(at) { text.add(team_line(at, team)) }
  }

  text
}

pub fn schedule(db: Database, date: Date) -> Text {
  day = Time { day: date.day_number(), minute: 0 }.lasting(24 * 60)
  var playing = List<Size>()
  for at, team in db.teams {
    if team.period().overlaps(day) and not db.called_off.has(at) { playing.push(at) }
  }

  playing.sort_by(at => (db.teams[at].period().start, at))
  playing.map(at => team_line(at, db.teams[at])).join("")
}

fn team_line(at: Size, team: Team) -> Text {
  seats = team.seats.map(seat => "{seat.player} as {seat.role}")
  "team {number_at(at)} plays {team.game} {booking(team)}: {seats.join(", ")}\n"
}

pub fn values(db: Database, prefix: Str) -> Text {
  keys = db.values.keys().filter(key => key.starts_with(prefix)).sorted()
  keys.map(key => "{key} = {db.values[key]}\n").join("")
}

pub fn refusal(reason: Refusal) -> Text {
  match reason {
    :name_in_use(name) => "{name} is already the name of a different transaction"
    :unknown_name(name) => "no transaction is named {name}"
    :already_waiting(game, player, name) => "{player} is already waiting for {game}, in {name}"
    :already_finished(name) => "{name} has already finished"
    :unknown_team(number) => "no team is numbered {team_numbers.tidied(number)}"
  }
}
