// Lemmas for the database's claims.
part of database

proof fn outcome_is_accounted_for(
  before: Database,
  arrived: Database,
  after: Database,
  transaction: Transaction,
  outcome: Event,
) {
  require arrived.has_recorded(:arrived(transaction), before)
  require arrived.allows(outcome) and arrived.is_outcome_of(transaction.name, outcome)
  require after.has_recorded(outcome, arrived)
  claim after.accounts_for(transaction.name, before)

  prove keeps_endings(arrived.entries, after.entries)
  prove every team: Team {
    if meets_every_request(arrived.entries, team) {
      meets_every_request(after.entries, team)
        and steps_of(arrived.entries, team.seats, team) == steps_of(after.entries, team.seats, team)
    }
  } by {
    team_reads_the_same(arrived.entries, after.entries, team)
  }

  prove every team: Team {
    if arrived.has_room_for(team) {
      every at, other in arrived.teams {
        arrived.called_off.has(at) or not are_double_booked(other, team)
      }
    }
  } by {
    room_means_no_clash(arrived, team)
  }

  prove every team: Team {
    if is_earliest(arrived.entries, arrived.teams, arrived.called_off, team) {
      is_earliest(after.entries, arrived.teams, arrived.called_off, team)
    }
  } by {
    still_earliest(arrived.entries, after.entries, arrived.teams, arrived.called_off, team)
  }
}

proof fn room_means_no_clash(db: Database, team: Team) {
  require db.has_room_for(team)
  claim every at, other in db.teams { db.called_off.has(at) or not are_double_booked(other, team) }
}

proof fn still_earliest(
  before: Entries,
  after: Entries,
  older: [Team],
  called_off: Set<Size>,
  team: Team,
) {
  require every name: Text { request_of(before, name) == request_of(after, name) }
  require is_earliest(before, older, called_off, team)
  claim is_earliest(after, older, called_off, team)
}

proof fn team_reads_the_same(before: Entries, after: Entries, team: Team) {
  require keeps_endings(before, after) and meets_every_request(before, team)
  claim meets_every_request(after, team)
  claim steps_of(before, team.seats, team) == steps_of(after, team.seats, team)

  prove every seat in team.seats {
    steps_for(before, seat, team) == steps_for(after, seat, team)
  }
}

proof fn time_stays_earliest(before: Database, after: Database, event: Event) {
  require after.has_recorded(event, before)
  require keeps_endings(before.entries, after.entries)
  require every team in teams_in(event) {
    is_earliest(before.entries, before.teams, before.called_off, team)
  }

  claim every at in before.teams.size..after.teams.size {
    is_earliest(after.entries, after.teams[..at], after.called_off, after.teams[at])
  }
}

// ## Nobody is left waiting who could play

// Says that the names are of all the waiting requests that a team with the asker would need.
spec fn Database.is_circle_of(self, asker: Request, names: [Text]) -> Bool {
  @has_found(names, asker.game, asker.player) and every name in names {
    request_of(@entries, name) is some(request)
      and request.game == asker.game
      and (every partner in request.partners { @has_found(names, asker.game, partner) })
      and every team: Team {
        not @could_play_with(asker, team) or team.has_player(request.player)
      }
  }
}

spec fn Database.has_found(self, names: [Text], game: Text, player: Text) -> Bool {
  name = @waiting.get((game, player)) else return true
  names.has(name)
}

spec fn Database.could_play_with(self, asker: Request, team: Team) -> Bool {
  @could_play(team) and team.game == asker.game and team.has_player(asker.player)
}

spec fn Database.must_include(self, asker: Request, players: Set<Text>) -> Bool {
  every team: Team {
    not @could_play_with(asker, team) or every player in players { team.has_player(player) }
  }
}

spec fn is_queue(players: [Text], seen: Set<Text>) -> Bool {
  players.all_distinct(player => player) and every player in players { seen.has(player) }
}

spec fn has_queued(
  partners: [Text],
  seen_before: Set<Text>,
  queue_before: [Text],
  seen: Set<Text>,
  queue: [Text],
) -> Bool {
  every player: Text {
    is_new = partners.has(player) and not seen_before.has(player)
    seen.has(player) == (seen_before.has(player) or is_new)
      and queue.has(player) == (queue_before.has(player) or is_new)
  }
}

// Says that the names are just those of the players who have been seen and have left the queue.
spec fn Database.has_visited(
  self,
  game: Text,
  names: [Text],
  seen: Set<Text>,
  queue: [Text],
) -> Bool {
  (every player in seen { queue.has(player) or @has_found(names, game, player) })
    and every name in names {
      request_of(@entries, name) is some(request)
        and request.game == game
        and seen.has(request.player)
        and not queue.has(request.player)
        and every partner in request.partners { seen.has(partner) }
    }
}

proof fn arrival_adds_only_its_own_teams(
  before: Database,
  after: Database,
  transaction: Transaction,
) {
  require after.has_recorded(:arrived(transaction), before)
  claim if before.is_settled() { after.is_settled_without([transaction.name]) }
}

proof fn ending_adds_no_team(before: Database, after: Database, event: Event) {
  require after.has_recorded(event, before) and event is not :arrived(_) | :called_off(_)
  claim every team: Team {
    if after.could_play(team) { before.could_play(team) }
  }
}

proof fn every_team_is_of_the_waiting(db: Database, names: [Text]) {
  require every name: Text { names.has(name) == is_waiting(db.entries, name) }
  claim db.is_settled_without(names)

  prove every team: Team {
    if db.could_play(team) { names.has(members(team)[0]) }
  }
}

proof fn unmet_rules_out_every_team(
  db: Database,
  asker: Request,
  names: [Text],
  group: [Member],
  found: Match,
) {
  require can_end(db.entries, names) and db.is_circle_of(asker, names)
  require is_group_of(db.entries, names, group)
  require if found is :unmet(conditions) {
    conditions.size > 0 and matching.is_true_of(conditions[0], group, asker.player, db.bookings)
  }

  claim if found is :unmet(_) and db.waiting.get((asker.game, asker.player)) is some(name) {
    db.can_do_without(name)
  }

  if found is :unmet(conditions) and db.waiting.get((asker.game, asker.player)) is some(name) {
    prove every team: Team {
      if db.could_play(team) and members(team).has(name) { db.has_part_without(team, name) }
    } by {
      rules_out(db, asker, name, names, group, conditions[0], team)
    }
  }
}

spec fn is_group_of(entries: Entries, names: [Text], group: [Member]) -> Bool {
  group.size == names.size
    and every at, member in group { request_of(entries, names[at]) == member.request }
}

// A team that could play with the asker has the whole group, and then the condition can't be true,
// unless it's that some of them don't ask for the asker. Those could play by themselves.
proof fn rules_out(
  db: Database,
  asker: Request,
  name: Text,
  names: [Text],
  group: [Member],
  condition: Unmet,
  team: Team,
) {
  require can_end(db.entries, names) and db.is_circle_of(asker, names)
  require is_group_of(db.entries, names, group)
  require matching.is_true_of(condition, group, asker.player, db.bookings)
  require db.waiting.get((asker.game, asker.player)) == name
  require db.could_play(team) and members(team).has(name)
  claim db.has_part_without(team, name)

  prove db.could_play_with(asker, team)
  prove every member in group {
    any seat in team.seats { matching.meets(team, seat, member.request) }
  }

  match condition {
    :absent(players) => prove not matching.is_absent(group, players[0])
    :uninvited(players) => {
      rest = Team { ..team, seats: team.seats.filter(seat => players.has(seat.player)) }
      closed_part_could_play(db, team, players, rest)
      prove not members(rest).has(name)
      prove every member in members(rest) { members(team).has(member) }
    }
    :no_shared_time(_) => prove matching.suits_all(group, db.bookings, team.time, team.minutes())
    :too_few_roles(players, offered) => too_few_roles_seat_nobody(team, players, offered)
    :no_shared_table(_) | :no_free_table(_) => {
      prove matching.all_accept(group, team.table)
      prove matching.suits_all(group, db.bookings, team.time, team.minutes())
    }
  }
}

// Members who name only each other could play without the others.
proof fn closed_part_could_play(db: Database, team: Team, players: [Text], part: Team) {
  require db.could_play(team) and players.size > 0 and team.has_player(players[0])
  require part.game == team.game
    and part.time == team.time
    and part.length == team.length
    and part.table == team.table
  require part.seats == team.seats.filter(seat => players.has(seat.player))
  require every seat in team.seats {
    if players.has(seat.player) and request_of(db.entries, seat.transaction) is some(request) {
      every partner in request.partners { players.has(partner) }
    }
  }

  claim db.could_play(part)

  prove part.seats.all_distinct(seat => seat.role)
  prove every player in players {
    if team.has_player(player) { part.has_player(player) }
  }
}

proof fn too_few_roles_seat_nobody(team: Team, players: [Text], offered: [Text]) {
  require matching.has_distinct_roles(team) and players.all_distinct(player => player)
  require every player in players {
    any seat in team.seats { seat.player == player and offered.has(seat.role) }
  }

  claim players.size <= offered.size

  pigeonhole(
    players,
    player => team.seats.first_where(seat => seat.player == player and offered.has(seat.role))?.role
      else "",
    offered,
  )
}
