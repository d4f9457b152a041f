// The engine's state, and what it decides when a transaction arrives. It uses no files.
part database_rules, proofs/database

import ./bookings { Bookings }
import ./events { Abort, Commit, Event }
import ./matching { Match, Member, Unmet }
import ./steps { Agreed, Draft, Step, Values, all_pass, are_writes_of, value_after }
import ./team_numbers { TeamNumber, is_number_of }
import ./teams { Seat, Team }
import ./times { Time }
import ./transactions { Request, Transaction }

pub type Status =
  | waiting
  | committed      // with no request
  | on_team(Size)  // committed, as a member of the team at this position in `teams`
  | aborted(culprit: Text, reason: Text)
  | canceled

pub data Entry { transaction: Transaction, arrival: Size, status: Status }
pub type Entries = Map<Text, Entry>

pub type Database {
  pub readonly values: Values = Map(),
  pub readonly entries: Entries = Map(),  // by name, in order of arrival
  waiting: Map<(Text, Text), Text> = Map(),  // the name that waits for each game and player
  pub readonly teams: List<Team> = [],  // all that have formed, so that none changes its number
  pub readonly called_off: Set<Size> = Set(),  // positions in `teams`
  bookings: Bookings = Bookings {},
}
  // `waiting` lists just the requests whose status is waiting, each under its own game and player.
  claim every key, name in @waiting {
    @entries.get(name) is some(entry)
      and entry.status is :waiting
      and entry.transaction.request is some(request)
      and key == (request.game, request.player)
  }

  claim every name, entry in @entries {
    if entry.status is :waiting and entry.transaction.request is some(request) {
      @waiting.get((request.game, request.player)) == name
    }
  }

  // Every team that's kept gives its members what they asked for, whether it's new or replayed.
  claim every team in @teams { meets_every_request(@entries, team) }

  // A transaction with a request only ever commits on a team, where it has a seat.
  claim every name, entry in @entries { @bears_out(name, entry.status) }

  claim every at in @called_off { at < @teams.size }

  // No player and no table has two teams in the same minute, but for those that were called off.
  claim every later in 0..@teams.size {
    every earlier in 0..later {
      @called_off.has(earlier)
        or @called_off.has(later)
        or not are_double_booked(@teams[earlier], @teams[later])
    }
  }

  // The bookings leave out no team that's still on, and have nothing else.
  claim every player: Text {
    every minute: Int {
      bookings.is_booked(@bookings.players, player, minute)
        == plays_in(@teams, @called_off, player, minute)
    }
  }

  claim every table: Text {
    every minute: Int {
      bookings.is_booked(@bookings.tables, table, minute)
        == is_held(@teams, @called_off, table, minute)
    }
  }

  // No team is ever changed or dropped, and a transaction that has ended stays as it ended.
  claim every method {
    (old @teams).is_prefix_of(@teams) and keeps_endings(old @entries, @entries)
  }

  // A team that's called off never comes back.
  claim every method {
    every at in old @called_off { @called_off.has(at) }
  }

pub type Refusal =
  | name_in_use(name: Text)
  | unknown_name(name: Text)
  | already_waiting(game: Text, player: Text, name: Text)
  | already_finished(name: Text)
  | unknown_team(number: TeamNumber)

pub fn Database.new() -> Database {
  claim result.is_settled()

  Database {}
}

// Returns the events that it applied. They have to be saved together.
pub fn Database.submit(edit self, transaction: Transaction) -> List<Event> {
  // If any step aborts, nothing commits. Unlike `accounts_for`, this covers the steps that are
  // tried alone on arrival, even if they would pass in the group.
  claim if succeeds and Draft.run failed _ {
    every event in result { event is not :committed(_) }
  }

  // A transaction that's sent again does nothing, and is refused if it differs in any way.
  claim if (old @entries).has(transaction.name) { identical(self, old self) }
  claim if succeeds and (old @entries).has(transaction.name) { result.is_empty() }
  claim if succeeds { @entries.get(transaction.name)?.transaction == transaction }
  claim fails == must_be_refused(old @entries, transaction)
  claim if fails { identical(self, old self) }

  claim identical(@called_off, old @called_off)

  // Replaying what's saved gives this very state, and none of it is refused.
  claim if succeeds { identical(replayed(old self, result), self) }

  // A commit has run every step of every member, and a whole group ends the same way.
  claim if succeeds and not (old @entries).has(transaction.name) {
    @accounts_for(transaction.name, old self)
  }

  // A new team takes no more than was asked for, and no earlier start would do.
  claim every at in (old @teams).size..@teams.size {
    is_earliest(@entries, @teams[..at], @called_off, @teams[at])
  }

  // Nobody is left waiting who could play, with any partners, at any time, on any table and in any
  // roles.
  claim if (old self).is_settled() { @is_settled() }

  if @entries.get(transaction.name) is some(earlier) {
    if earlier.transaction != transaction { fail Refusal.name_in_use(transaction.name) }
    return []
  }

  if transaction.request is some(request)
      and @waiting.get((request.game, request.player)) is some(name) {
    fail Refusal.already_waiting(request.game, request.player, name)
  }

  arrival = Event.arrived(transaction)
  @apply(arrival)
  prove identical(after_replay(old self, arrival), self)
  prove identical(replayed(old self, [arrival]), self)
  spec arrived = self
  proof arrival_adds_only_its_own_teams(old self, self, transaction)
  outcome = @settle(transaction.name) else return [arrival]
  @apply(outcome)
  prove identical(after_replay(arrived, outcome), self)
  prove [arrival, outcome][..1] == [arrival]
  proof outcome_is_accounted_for(old self, arrived, self, transaction, outcome)
  proof time_stays_earliest(arrived, self, outcome)
  proof ending_adds_no_team(arrived, self, outcome)
  prove not is_waiting(@entries, transaction.name)
  [arrival, outcome]
}

// Withdraws a waiting transaction. Its partners go on waiting.
pub fn Database.cancel(edit self, name: Str) -> List<Event> {
  claim identical(@values, old @values) and @teams == old @teams
  claim identical(@called_off, old @called_off)
  claim if succeeds { identical(replayed(old self, result), self) }
  claim if fails { identical(self, old self) }
  claim if (old self).is_settled() { @is_settled() }
  claim if is_waiting(old @entries, name) {
    succeeds and have_ended(old @entries, @entries, [name], :canceled)
  } else {
    identical(self, old self)
  }

  entry = @entries.get(name) else fail Refusal.unknown_name(name)
  match entry.status {
    :canceled => []
    :committed | :on_team(_) | :aborted(_, _) => fail Refusal.already_finished(name)
    :waiting => {
      @apply(:canceled(name))
      proof ending_adds_no_team(old self, self, :canceled(name))
      [:canceled(name)]
    }
  }
}

// Frees a team's players and table for good, and matches the groups that were waiting for them.
// Returns the events that it applied, which have to be saved together.
pub fn Database.call_off(edit self, number: TeamNumber) -> List<Event> {
  claim succeeds == any at in 0..(old @teams).size { is_number_of(number, at) }
  claim if fails { identical(self, old self) }

  // That team is called off, and no other.
  claim if succeeds {
    every at: Size {
      @called_off.has(at) == (is_number_of(number, at) or (old @called_off).has(at))
    }
  }

  // The second time, nothing happens.
  claim if succeeds {
    every at: Size {
      if is_number_of(number, at) {
        if (old @called_off).has(at) {
          result.is_empty() and identical(self, old self)
        } else {
          result.first() == :called_off(at)
        }
      }
    }
  }

  // All else that happens is that groups which can now play run their steps, one after another.
  claim if succeeds { identical(replayed(old self, result), self) }
  claim if succeeds { are_matches_after_first(old self, result) }

  // Nobody is left waiting who could play in the minutes that were freed.
  claim if (old self).is_settled() { @is_settled() }

  position = team_numbers.position_of(number, @teams.size) else fail Refusal.unknown_team(number)
  prove is_number_of(number, position)
  if @called_off.has(position) { return [] }

  var applied: List<Event> = [:called_off(position)]
  @apply(applied[0])
  prove identical(after_replay(old self, applied[0]), self)
  spec freed = self

  // One pass will do, since a group that ends frees nothing and completes no other.
  names = @waiting_names()
  proof every_team_is_of_the_waiting(self, names)
  for at, name in names {
    invariant @is_settled_without(names[at..])
    invariant applied.first() == :called_off(position)
    invariant identical(replayed(old self, applied), self)
    invariant are_matches_after_first(old self, applied)
    invariant identical(@called_off, freed.called_off)
    invariant (old @teams).is_prefix_of(@teams) and keeps_endings(old @entries, @entries)

    spec before = self
    outcome = @match_again(name) else continue
    @apply(outcome)
    prove identical(after_replay(before, outcome), self)
    proof ending_adds_no_team(before, self, outcome)
    applied.push(outcome)
  }

  applied
}

// Oldest first.
pub fn Database.waiting_names(self) -> List<Text> {
  claim every name: Text { result.has(name) == is_waiting(@entries, name) }

  @entries.keys().filter(name => @entry(name).status is :waiting)
}

// Unlike `settle`, this runs no steps unless the group can play. A request that's still waiting
// mustn't abort because the values have changed since it arrived.
fn Database.match_again(self, name: Str) -> Event? {
  claim if result is some(event) {
    @allows(event) and @is_match(event) and group_in(event).has(name)
  }

  claim if result is none { @can_do_without(name) }

  if @entry(name).status is not :waiting { return none }
  :ready(team) = @match_for(@request(name)) else return none
  @run_team(team)
}

// Decides how a transaction that has just arrived ends. Returns none if it has to wait.
//
// No other group needs another look. Only an arrival can complete a group, and only its own.
fn Database.settle(self, name: Str) -> Event? {
  proved require is_waiting(@entries, name)
  claim if result is some(event) { @allows(event) }
  claim if result is some(event) { @is_outcome_of(name, event) }
  claim if result is none and @is_settled_without([name]) { @is_settled() }
  claim if result is none {
    request_of(@entries, name) is not none and all_pass(@values, @entries[name].transaction.steps)
  }

  claim if result is some(:committed(commit)) and commit.team is some(team) {
    is_earliest(@entries, @teams, @called_off, team)
  }

  // `is_outcome_of` would let a team commit after the newcomer's steps had failed alone, so long as
  // they passed in the group. This rules that out.
  claim if Draft.run failed _ { result is some(:aborted(_)) }

  // The steps before a request are tried now, so that nobody waits for a transaction that already
  // can't commit. Their writes are dropped, so that a waiting transaction holds nothing.
  alone = @run_alone(name)
  request = @entry(name).transaction.request else return alone
  if alone is :aborted(_) { return alone }

  :ready(team) = @match_for(request) else return none
  @run_team(team)
}

// The request has to be waiting.
pub fn Database.match_for(self, asker: Request) -> Match {
  claim if result is :ready(team) {
    can_end(@entries, members(team))
      and @has_room_for(team)
      and is_earliest(@entries, @teams, @called_off, team)
  }

  claim if @waiting.get((asker.game, asker.player)) is some(name) {
    match result {
      :ready(team) => members(team).has(name)
      :unmet(_) => @can_do_without(name)
    }
  }

  names = @gather(asker)
  group = names.map(name => Member { transaction: name, request: @request(name) })
  found = matching.match_group(group, asker, @bookings)
  proof unmet_rules_out_every_team(self, asker, names, group, found)
  found
}

// Follows partners from the asker, and returns the waiting transactions that it finds, oldest
// first.
fn Database.gather(self, asker: Request) -> List<Text> {
  claim can_end(@entries, result)
  claim @is_circle_of(asker, result)

  var names = List<Text>(), seen = Set.of([asker.player]), players: List<Text> = [asker.player]
  while players.pop() is some(player) {
    invariant can_end(@entries, names) and is_queue(players, seen) and seen.has(asker.player)
    invariant @has_visited(asker.game, names, seen, players)
    invariant @must_include(asker, seen)

    name = @waiting.get((asker.game, player)) else continue
    names.push(name)
    queue_unseen(@request(name).partners, edit seen, edit players)
  }

  prove @is_circle_of(asker, names)
  spec found = names
  names.sort_by(name => @entry(name).arrival)
  prove every name: Text { names.has(name) == found.has(name) }
  names
}

fn queue_unseen(partners: [Text], edit seen: Set<Text>, edit players: List<Text>) {
  proved require is_queue(players, seen)
  claim is_queue(players, seen) and has_queued(partners, old seen, old players, seen, players)

  for partner in partners {
    if seen.add(partner) { players.push(partner) }
  }
}

fn Database.run_alone(self, name: Str) -> Event {
  claim @entries.get(name) is some(entry) and @is_run_of([name], entry.transaction.steps, result)
  claim teams_in(result).is_empty()

  var draft = Draft(@values)
  group: List<Text> = [name]
  for at, step in @entry(name).transaction.steps {
    invariant draft.done == @entry(name).transaction.steps[..at]

    draft.run(step) catch e {
      return :aborted(Abort { group, culprit: name, reason: e.reason })
    }
  }

  :committed(Commit { group, writes: draft.writes(), team: none })
}

// The members share one draft, so an abort discards the writes of those who ran before it. Each
// runs from its first step, since what it saw before it paused may have changed.
fn Database.run_team(self, team: Team) -> Event {
  claim @is_run_of(members(team), steps_of(@entries, team.seats, team), result)
  claim if result is :committed(commit) { commit.team == team }

  var draft = Draft(@values)
  group: List<Text> = team.seats.map(seat => seat.transaction)
  for at, seat in team.seats {
    invariant draft.done == steps_of(@entries, team.seats[..at], team)

    transaction = @entry(seat.transaction).transaction
    agreed = Agreed { time: "{team.time}", role: seat.role, table: team.table }
    remaining = transaction.remaining_steps.map(step => step.filled_in(agreed))
    own = transaction.steps + remaining
    prove own == steps_for(@entries, seat, team)
    for count, step in own {
      invariant draft.done == steps_of(@entries, team.seats[..at], team) + own[..count]

      spec tried = draft.done + [step]
      draft.run(step) catch e {
        spec rest = own[count + 1..] + steps_of(@entries, team.seats[at + 1..], team)
        prove team.seats == team.seats[..at] + [seat] + team.seats[at + 1..]
        prove tried + rest == steps_of(@entries, team.seats, team)
        proof steps.abort_is_final(@values, tried, rest)
        return :aborted(Abort { group, culprit: seat.transaction, reason: e.reason })
      }
    }
  }

  :committed(Commit { group, writes: draft.writes(), team })
}

// Applies an event that was saved. It returns false, and changes nothing, if the event would break
// a rule.
pub fn Database.replay(edit self, take event: Event) -> Bool {
  claim result == (old self).allows(event)
  claim if result { @has_recorded(event, old self) }

  if not @admits(event) { return false }
  @apply(event)
  true
}

fn Database.admits(self, event: Event) -> Bool {
  claim result == @allows(event)

  match event {
    :arrived(transaction) => not @entries.has(transaction.name)
      and not (transaction.request is some(request)
        and @waiting.has((request.game, request.player)))
    :canceled(name) => @are_waiting([name])
    :committed(commit) => @are_waiting(commit.group) and match commit.team {
      some(team) => @admits_team(commit.group, team)
      none => commit.group.all(name => @entry(name).transaction.request is none)
    }
    :aborted(abort) => @are_waiting(abort.group)
    :called_off(at) => at < @teams.size and not @called_off.has(at)
  }
}

fn Database.are_waiting(self, group: [Text]) -> Bool {
  claim result == can_end(@entries, group)

  every at, name in group {
    @entries.get(name)?.status is some(:waiting) and not group[..at].has(name)
  }
}

fn Database.admits_team(self, group: [Text], team: Team) -> Bool {
  claim result == (group == members(team) and @has_room_for(team))

  team.seats.size == group.size and @bookings.has_table_for(team) and every at, seat in team.seats {
    seat.transaction == group[at]
      and @entries.get(seat.transaction) is some(entry)
      and entry.transaction.request is some(request)
      and matching.can_seat(team, at, request, @bookings)
  }
}

// Every change goes through here, whether it's new or is replayed from the journal.
fn Database.apply(edit self, take event: Event) {
  proved require @allows(event)
  claim @has_recorded(event, old self)

  match take event {
    :arrived(transaction) => {
      name = copy transaction.name
      if transaction.request is some(request) { @waiting[(request.game, request.player)] = name }
      @entries[name] = Entry { transaction, arrival: @entries.size, status: :waiting }
    }
    :canceled(name) => @finish(name, :canceled)
    :committed(commit) => {
      status = if commit.team is some(team) { @add_team(team) } else { Status.committed }
      @finish_all(commit.group, status)
      steps.apply(edit @values, commit.writes)
    }
    :aborted(abort) => @finish_all(abort.group, :aborted(abort.culprit, abort.reason))
    :called_off(at) => @release_team(at)
  }
}

fn Database.add_team(edit self, team: Team) -> Status {
  proved require @has_room_for(team)

  @bookings.book(team)
  @teams.push(team)
  :on_team(@teams.size - 1)
}

fn Database.release_team(edit self, at: Size) {
  proved require at < @teams.size and not @called_off.has(at)

  @bookings.release(@teams[at])
  _ = @called_off.add(at)
}

fn Database.finish_all(edit self, group: [Text], status: Status) {
  proved require can_end(@entries, group) and status is not :waiting
  proved require every name in group { @bears_out(name, status) }
  claim have_ended(old @entries, @entries, group, status)
  claim identical(self, Database { ..old self, entries: @entries, waiting: @waiting })

  for at, name in group {
    invariant have_ended(old @entries, @entries, group[..at], status)

    @finish(name, status)
  }
}

fn Database.finish(edit self, name: Str, take status: Status) {
  proved require is_waiting(@entries, name) and status is not :waiting and @bears_out(name, status)
  claim have_ended(old @entries, @entries, [name], status)

  edit entry = @entries[name]
  entry.status = status
  if entry.transaction.request is some(request) {
    _ = @waiting.swap_remove((request.game, request.player))
  }
}

pub fn Database.entry(self, name: Str) -> read Entry {
  @entries.get(name) else panic("a transaction is only named after it has arrived")
}

pub fn Database.request(self, name: Str) -> read Request {
  @entry(name).transaction.request else panic("only a transaction with a request waits")
}
