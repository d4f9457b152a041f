// The terms that the database's claims use. None of this runs.
part of database

// Says that the event keeps the rules. The engine is proved to decide on no other.
spec fn Database.allows(self, event: Event) -> Bool {
  match event {
    :arrived(transaction) => not @entries.has(transaction.name)
      and not (transaction.request is some(request)
        and @waiting.has((request.game, request.player)))
    :canceled(name) => is_waiting(@entries, name)
    :committed(commit) => can_end(@entries, commit.group) and match commit.team {
      some(team) => commit.group == members(team) and @has_room_for(team)
      none => every name in commit.group { request_of(@entries, name) is none }
    }
    :aborted(abort) => can_end(@entries, abort.group)
    :called_off(at) => at < @teams.size and not @called_off.has(at)
  }
}

// Says all that an event does. A whole group gets one status.
spec fn Database.has_recorded(self, event: Event, before: Database) -> Bool {
  has_right_values = match event {
    :committed(commit) => steps.has_applied(before.values, @values, commit.writes)
    :arrived(_) | :canceled(_) | :aborted(_) | :called_off(_) => identical(@values, before.values)
  }

  has_right_call_offs = if event is :called_off(at) {
    every other: Size {
      @called_off.has(other) == (other == at or before.called_off.has(other))
    }
  } else {
    identical(@called_off, before.called_off)
  }

  has_right_values
    and has_right_call_offs
    and @teams == before.teams + teams_in(event)
    and match event {
      :arrived(transaction) => has_arrived(before.entries, @entries, transaction)
      :canceled(name) => have_ended(before.entries, @entries, [name], :canceled)
      :committed(commit) => {
        status: Status = if commit.team is none { :committed } else { :on_team(before.teams.size) }
        have_ended(before.entries, @entries, commit.group, status)
      }
      :aborted(abort) =>
        have_ended(before.entries, @entries, abort.group, :aborted(abort.culprit, abort.reason))
      :called_off(_) => identical(@entries, before.entries)
    }
}

spec fn teams_in(event: Event) -> [Team] {
  if event is :committed(commit) and commit.team is some(team) { [team] } else { [] }
}

spec fn group_in(event: Event) -> [Text] {
  match event {
    :committed(commit) => commit.group
    :aborted(abort) => abort.group
    :arrived(_) | :canceled(_) | :called_off(_) => []
  }
}

spec fn has_arrived(before: Entries, after: Entries, transaction: Transaction) -> Bool {
  after.get(transaction.name) == Entry { transaction, arrival: before.size, status: :waiting }
    and every name: Text {
      name == transaction.name or after.get(name) == before.get(name)
    }
}

// Returns none if an event is refused.
spec fn replayed(start: Database, saved: [Event]) -> Database? {
  latest = saved.last() else return start
  after_replay(try replayed(start, saved[..saved.size - 1]), latest)
}

// A claim can't call a function that edits its argument.
fn after_replay(take db: Database, event: Event) -> Database? {
  if db.replay(event) { db } else { none }
}

// ## Transactions

// Says that its name is taken by a different one, or that its player already waits for its game.
spec fn must_be_refused(entries: Entries, transaction: Transaction) -> Bool {
  if entries.get(transaction.name) is some(earlier) { return earlier.transaction != transaction }
  request = transaction.request else return false
  any _, entry in entries {
    entry.status is :waiting
      and entry.transaction.request is some(other)
      and (other.game, other.player) == (request.game, request.player)
  }
}

spec fn keeps_endings(before: Entries, after: Entries) -> Bool {
  every name, was in before {
    after.get(name) is some(now)
      and now.transaction == was.transaction
      and (was.status is :waiting or now.status == was.status)
  }
}

spec fn can_end(entries: Entries, group: [Text]) -> Bool {
  group.all_distinct(name => name) and every name in group { is_waiting(entries, name) }
}

spec fn is_waiting(entries: Entries, name: Str) -> Bool {
  entries.get(name) is some(entry) and entry.status is :waiting
}

spec fn request_of(entries: Entries, name: Str) -> Request? {
  try entries.get(name)?.transaction.request
}

// Says that the group's transactions now have this status, and that nothing else has changed.
spec fn have_ended(before: Entries, after: Entries, group: [Text], status: Status) -> Bool {
  every name: Text {
    after.get(name) == match before.get(name) {
      some(entry) if group.has(name) => Entry { ..entry, status }
      unchanged => unchanged
    }
  }
}

// ## Teams

spec fn members(team: Team) -> [Text] { team.seats.map(seat => seat.transaction) }

// Says that each member has all that their own request asked for, and a role to themselves.
spec fn meets_every_request(entries: Entries, team: Team) -> Bool {
  matching.has_distinct_roles(team) and every seat in team.seats {
    request_of(entries, seat.transaction) is some(request) and matching.meets(team, seat, request)
  }
}

spec fn Database.has_room_for(self, team: Team) -> Bool {
  meets_every_request(@entries, team)
    and bookings.is_table_free(@bookings, team.table, team.period())
    and every seat in team.seats {
      bookings.has_no_team(@bookings.players, seat.player, team.period())
    }
}

// Says that the two need the same player or table in some minute.
spec fn are_double_booked(one: Team, other: Team) -> Bool {
  (any minute: Int { one.period().has(minute) and other.period().has(minute) })
    and ((one.table is not none and one.table == other.table)
      or any seat in other.seats { one.has_player(seat.player) })
}

spec fn plays_in(teams: [Team], called_off: Set<Size>, player: Str, minute: Int) -> Bool {
  any at, team in teams {
    not called_off.has(at) and team.period().has(minute) and team.has_player(player)
  }
}

spec fn is_held(teams: [Team], called_off: Set<Size>, table: Text, minute: Int) -> Bool {
  any at, team in teams {
    not called_off.has(at) and team.period().has(minute) and team.table == table
  }
}

// Says that the team could have had this start and table instead, beside the older teams.
spec fn would_do(
  entries: Entries,
  older: [Team],
  called_off: Set<Size>,
  team: Team,
  start: Time,
  table: Text?,
) -> Bool {
  period = start.lasting(team.minutes())
  (every minute: Int {
    not (period.has(minute) and table is some(name) and is_held(older, called_off, name, minute))
  })
    and every seat in team.seats {
      request_of(entries, seat.transaction) is some(request)
        and matching.offers(request, start)
        and matching.accepts(request, table)
        and every minute: Int {
          not (period.has(minute) and plays_in(older, called_off, seat.player, minute))
        }
    }
}

// Says that the team has a length only if a member gave that one, and a table only if one named
// any.
spec fn takes_no_more(entries: Entries, team: Team) -> Bool {
  (team.length is none or any seat in team.seats {
    request_of(entries, seat.transaction) is some(request) and request.length == team.length
  })
    and (team.table is none or any seat in team.seats {
      request_of(entries, seat.transaction) is some(request) and not request.tables.is_empty()
    })
}

// Says that no earlier start would do, on any table or on none. A team that took more than it was
// asked to could meet that and still be late.
spec fn is_earliest(entries: Entries, older: [Team], called_off: Set<Size>, team: Team) -> Bool {
  takes_no_more(entries, team) and every other: Time {
    every table: Text? {
      not (other.is_before(team.time) and would_do(entries, older, called_off, team, other, table))
    }
  }
}

// Says that the team could be formed now, from requests that are waiting.
spec fn Database.could_play(self, team: Team) -> Bool {
  not team.seats.is_empty()
    and @has_room_for(team)
    and every seat in team.seats { is_waiting(@entries, seat.transaction) }
}

spec fn Database.is_settled(self) -> Bool {
  every team: Team { not @could_play(team) }
}

// Says that no team could play unless it had one of these transactions.
spec fn Database.is_settled_without(self, names: [Text]) -> Bool {
  every team: Team {
    not @could_play(team) or any name in names { members(team).has(name) }
  }
}

// Says that if a team could play with this transaction, some of its members could play without it.
spec fn Database.can_do_without(self, name: Str) -> Bool {
  every team: Team {
    not (@could_play(team) and members(team).has(name)) or @has_part_without(team, name)
  }
}

spec fn Database.has_part_without(self, team: Team, name: Str) -> Bool {
  any part: Team {
    @could_play(part)
      and not members(part).has(name)
      and every member in members(part) { members(team).has(member) }
  }
}

// Says that the status is true of the transaction, as far as the teams show.
spec fn Database.bears_out(self, name: Str, status: Status) -> Bool {
  match status {
    :committed => request_of(@entries, name) is none
    :on_team(at) => at < @teams.size and members(@teams[at]).has(name)
    :waiting | :aborted(_, _) | :canceled => true
  }
}

// ## Steps

// All the steps of these members of the team, in the order that they run.
spec fn steps_of(entries: Entries, seats: [Seat], team: Team) -> [Step] {
  seats.flat_map(seat => steps_for(entries, seat, team))
}

spec fn steps_for(entries: Entries, seat: Seat, team: Team) -> [Step] {
  entry = entries.get(seat.transaction) else return []
  agreed = Agreed { time: "{team.time}", role: seat.role, table: team.table }
  entry.transaction.steps + entry.transaction.remaining_steps.map(step => step.filled_in(agreed))
}

// Says that the event ends the whole group, and commits just if all the steps pass.
spec fn Database.is_run_of(self, group: [Text], all_steps: [Step], event: Event) -> Bool {
  match event {
    :committed(commit) => commit.group == group
      and all_pass(@values, all_steps)
      and are_writes_of(@values, all_steps, commit.writes)
    :aborted(abort) =>
      abort.group == group and group.has(abort.culprit) and not all_pass(@values, all_steps)
    :arrived(_) | :canceled(_) | :called_off(_) => false
  }
}

spec fn Database.is_outcome_of(self, name: Str, event: Event) -> Bool {
  entry = @entries.get(name) else return false
  if event is :committed(commit) and commit.team is some(team) {
    return members(team).has(name)
      and @is_run_of(members(team), steps_of(@entries, team.seats, team), event)
  }

  @is_run_of([name], entry.transaction.steps, event) or any team: Team {
    event is :aborted(_)
      and @has_room_for(team)
      and is_earliest(@entries, @teams, @called_off, team)
      and members(team).has(name)
      and @is_run_of(members(team), steps_of(@entries, team.seats, team), event)
  }
}

// Says that the event is what comes of running a group's steps at the earliest start that it has.
spec fn Database.is_match(self, event: Event) -> Bool {
  any team: Team {
    @has_room_for(team)
      and is_earliest(@entries, @teams, @called_off, team)
      and @is_run_of(members(team), steps_of(@entries, team.seats, team), event)
      and (event is :aborted(_) or teams_in(event) == [team])
  }
}

spec fn are_matches_after_first(start: Database, saved: [Event]) -> Bool {
  if saved.size <= 1 { return true }
  earlier = saved[..saved.size - 1]
  are_matches_after_first(start, earlier)
    and replayed(start, earlier) is some(db)
    and db.is_match(saved[saved.size - 1])
}

// Says that a newcomer's status accounts for all that has changed since before it arrived.
spec fn Database.accounts_for(self, name: Str, before: Database) -> Bool {
  entry = @entries.get(name) else return false
  own = entry.transaction.steps
  is_alone = @moved_together(before, [name], entry.status)
  wrote_nothing = identical(@values, before.values) and @teams == before.teams
  match entry.status {
    :waiting => is_alone
      and wrote_nothing
      and entry.transaction.request is not none
      and all_pass(before.values, own)
    :committed => is_alone and @teams == before.teams and has_run(before.values, @values, own)
    :on_team(at) => at == before.teams.size
      and @teams.size == at + 1
      and @moved_together(before, members(@teams[at]), entry.status)
      and has_run(before.values, @values, steps_of(@entries, @teams[at].seats, @teams[at]))
    :aborted(_, _) => wrote_nothing
      and ((is_alone and not all_pass(before.values, own)) or any team: Team {
        meets_every_request(@entries, team)
          and (every at, other in @teams {
            @called_off.has(at) or not are_double_booked(other, team)
          })
          and is_earliest(@entries, @teams, @called_off, team)
          and members(team).has(name)
          and @moved_together(before, members(team), entry.status)
          and not all_pass(before.values, steps_of(@entries, team.seats, team))
      })
    :canceled => false
  }
}

// Says that all of the group have this status, and that no other transaction has changed.
spec fn Database.moved_together(self, before: Database, group: [Text], status: Status) -> Bool {
  every name: Text {
    if group.has(name) {
      @entries.get(name)?.status == status
    } else {
      @entries.get(name) == before.entries.get(name)
    }
  }
}

// Says that none of the steps aborted, and that the values are just as they left them.
spec fn has_run(before: Values, after: Values, all_steps: [Step]) -> Bool {
  all_pass(before, all_steps)
    and every key: Text { after.get(key) == value_after(before, all_steps, key) }
}
