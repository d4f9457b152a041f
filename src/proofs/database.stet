// Lemmas for the database's claims.
part of database

proof fn outcome_is_accounted_for(
  before: Database,
  arrived: Database,
  after: Database,
  transaction: Transaction,
  outcome: Event,
) {
  require arrived.has_recorded(:arrived(transaction), before)
  require arrived.allows(outcome) and arrived.is_outcome_of(transaction.name, outcome)
  require after.has_recorded(outcome, arrived)
  claim after.accounts_for(transaction.name, before)

  prove keeps_endings(arrived.entries, after.entries)
  prove every team: Team {
    if is_fair(arrived.entries, team) {
      is_fair(after.entries, team)
        and steps_of(arrived.entries, team.seats, team.time)
          == steps_of(after.entries, team.seats, team.time)
    }
  } by {
    team_reads_the_same(arrived.entries, after.entries, team)
  }
}

proof fn team_reads_the_same(before: Entries, after: Entries, team: Team) {
  require keeps_endings(before, after) and is_fair(before, team)
  claim is_fair(after, team)
  claim steps_of(before, team.seats, team.time) == steps_of(after, team.seats, team.time)

  prove every seat in team.seats {
    steps_for(before, seat, team.time) == steps_for(after, seat, team.time)
  }
}

proof fn time_stays_earliest(before: Database, after: Database, event: Event) {
  require after.has_recorded(event, before)
  require keeps_endings(before.entries, after.entries)
  require every team in teams_in(event) { is_earliest(before.entries, before.teams, team) }
  claim every at in before.teams.size..after.teams.size {
    is_earliest(after.entries, after.teams[..at], after.teams[at])
  }
}
