// The terms that the database's claims use. None of this runs.
part of database

// Says that the event keeps the rules. The engine is proved to decide on no other.
spec fn Database.allows(self, event: Event) -> Bool {
  match event {
    :arrived(transaction) => not @entries.has(transaction.name)
      and not (transaction.request is some(request)
        and @waiting.has((request.game, request.player)))
    :canceled(name) => is_waiting(@entries, name)
    :committed(commit) => can_end(@entries, commit.group) and match commit.team {
      some(team) => commit.group == members(team) and @has_room_for(team)
      none => every name in commit.group { request_of(@entries, name) is none }
    }
    :aborted(abort) => can_end(@entries, abort.group)
  }
}

// Says what an event does to the transactions and the teams. A whole group gets one status.
spec fn Database.has_recorded(self, event: Event, before: Database) -> Bool {
  @teams == before.teams + teams_in(event) and match event {
    :arrived(transaction) => has_arrived(before.entries, @entries, transaction)
    :canceled(name) => have_ended(before.entries, @entries, [name], :canceled)
    :committed(commit) => {
      status: Status = if commit.team is none { :committed } else { :on_team(before.teams.size) }
      have_ended(before.entries, @entries, commit.group, status)
    }
    :aborted(abort) =>
      have_ended(before.entries, @entries, abort.group, :aborted(abort.culprit, abort.reason))
  }
}

spec fn teams_in(event: Event) -> [Team] {
  if event is :committed(commit) and commit.team is some(team) { [team] } else { [] }
}

spec fn has_arrived(before: Entries, after: Entries, transaction: Transaction) -> Bool {
  after.get(transaction.name) == Entry { transaction, arrival: before.size, status: :waiting }
    and every name: Text {
      name == transaction.name or after.get(name) == before.get(name)
    }
}

// Returns none if an event is refused.
spec fn replayed(start: Database, saved: [Event]) -> Database? {
  latest = saved.last() else return start
  after_replay(try replayed(start, saved[..saved.size - 1]), latest)
}

// A claim can't call a function that edits its argument.
fn after_replay(take db: Database, event: Event) -> Database? {
  if db.replay(event) { db } else { none }
}

// ## Transactions

// Says that its name is taken by a different one, or that its player already waits for its game.
spec fn clashes(entries: Entries, transaction: Transaction) -> Bool {
  if entries.get(transaction.name) is some(earlier) { return earlier.transaction != transaction }
  request = transaction.request else return false
  any _, entry in entries {
    entry.status is :waiting
      and entry.transaction.request is some(other)
      and (other.game, other.player) == (request.game, request.player)
  }
}

spec fn keeps_endings(before: Entries, after: Entries) -> Bool {
  every name, was in before {
    after.get(name) is some(now)
      and now.transaction == was.transaction
      and (was.status is :waiting or now.status == was.status)
  }
}

spec fn can_end(entries: Entries, group: [Text]) -> Bool {
  group.all_distinct(name => name) and every name in group { is_waiting(entries, name) }
}

spec fn is_waiting(entries: Entries, name: Str) -> Bool {
  entries.get(name) is some(entry) and entry.status is :waiting
}

spec fn request_of(entries: Entries, name: Str) -> Request? {
  try entries.get(name)?.transaction.request
}

// Says that the group's transactions now have this status, and that nothing else has changed.
spec fn have_ended(before: Entries, after: Entries, group: [Text], status: Status) -> Bool {
  every name: Text {
    after.get(name) == match before.get(name) {
      some(entry) if group.has(name) => Entry { ..entry, status }
      unchanged => unchanged
    }
  }
}

// ## Teams

spec fn members(team: Team) -> [Text] { team.seats.map(seat => seat.transaction) }

// Says that each member has all that their own request asked for, and a role to themselves.
spec fn is_fair(entries: Entries, team: Team) -> Bool {
  matching.has_distinct_roles(team) and every seat in team.seats {
    request_of(entries, seat.transaction) is some(request) and matching.meets(team, seat, request)
  }
}

spec fn Database.has_room_for(self, team: Team) -> Bool {
  is_fair(@entries, team)
    and every seat in team.seats { not matching.is_booked(@bookings, seat.player, team.time) }
}

spec fn plays_at(teams: [Team], player: Str, start: Time) -> Bool {
  any team in teams { team.time == start and team.has_player(player) }
}

// Says that at each earlier time, some member didn't offer to play or already had a team.
spec fn Database.has_earliest_time(self, at: Int) -> Bool {
  0 <= at < @teams.size and every other: Time {
    not other.is_before(@teams[at].time) or any seat in @teams[at].seats {
      request_of(@entries, seat.transaction) is some(request)
        and (not matching.offers(request, other) or plays_at(@teams[..at], seat.player, other))
    }
  }
}

// Says that the status is true of the transaction, as far as the teams show.
spec fn Database.bears_out(self, name: Str, status: Status) -> Bool {
  match status {
    :committed => request_of(@entries, name) is none
    :on_team(at) => at < @teams.size and members(@teams[at]).has(name)
    :waiting | :aborted(_, _) | :canceled => true
  }
}
