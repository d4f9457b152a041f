// The text that the commands print.
import ./database { Database, Refusal }

pub fn statuses(db: Database, names: [Text]) -> Text {
  names.map(name => "{name}: {status(db, name)}\n").join("")
}

fn status(db: Database, name: Str) -> Text {
  match db.entry(name).status {
    :waiting => "waiting"
    :canceled => "canceled"
    :committed => "committed"
    :on_team(at) => {
      team = db.teams[at]
      seat =
        team.seats.first_where(seat => seat.transaction == name) else panic("a member has a seat")
      "committed on team {at + 1}, as {seat.role} at {team.time}"
    }
    :aborted(culprit, reason) if culprit == name => "aborted: {reason}"
    :aborted(culprit, reason) => "aborted with {culprit}: {reason}"
  }
}

pub fn values(db: Database, prefix: Str) -> Text {
  keys = db.values.keys().filter(key => key.starts_with(prefix)).sorted()
  keys.map(key => "{key} = {db.values[key]}\n").join("")
}

pub fn refusal(reason: Refusal) -> Text {
  match reason {
    :name_in_use(name) => "{name} is already the name of a different transaction"
    :unknown_name(name) => "no transaction is named {name}"
    :already_waiting(game, player, name) => "{player} is already waiting for {game}, in {name}"
    :already_finished(name) => "{name} has already finished"
  }
}
