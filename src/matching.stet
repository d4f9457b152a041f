// Decides whether a group of requests can be a team, and with what time, table and roles.
import graph
import ./bookings { Bookings, diary_of, has_no_team, is_table_free }
import ./roles
import ./teams { Seat, Team }
import ./times { Availability, Length, Needs, Time }
import ./transactions { Request }

pub data Member { transaction: Str, request: read Request }

// Each case lists the players that it's about, but for the last.
pub type Unmet =
  | absent(List<Text>)
  | uninvited(by: List<Text>)
  | no_shared_time(List<Text>)
  | too_few_roles(List<Text>, roles: List<Text>)
  | no_shared_table(List<Text>)
  | no_free_table(tables: List<Text>)

pub type Match = ready(Team) | unmet(List<Unmet>)

pub spec fn accepts(request: Request, table: Text?) -> Bool {
  request.tables.is_empty() or (table is some(name) and request.tables.has(name))
}

pub spec fn all_accept(group: [Member], table: Text?) -> Bool {
  every member in group { accepts(member.request, table) }
}

pub spec fn offers(request: Request, start: Time) -> Bool {
  any span in request.times { times.covers(span, start.day, start.minute) }
}

pub spec fn is_long_enough(length: Length, request: Request) -> Bool {
  wanted = request.length else return true
  wanted <= length
}

pub spec fn suits(request: Request, bookings: Bookings, start: Time, length: Length) -> Bool {
  offers(request, start)
    and is_long_enough(length, request)
    and has_no_team(bookings.players, request.player, start.lasting(length))
}

pub spec fn suits_all(group: [Member], bookings: Bookings, start: Time, length: Length) -> Bool {
  every member in group { suits(member.request, bookings, start, length) }
}

// Says that the seat and its team are all that the request asked for.
pub spec fn meets(team: Team, seat: Seat, request: Request) -> Bool {
  team.game == request.game
    and seat.player == request.player
    and request.roles.has(seat.role)
    and offers(request, team.time)
    and is_long_enough(team.minutes(), request)
    and accepts(request, team.table)
    and every partner in request.partners { team.has_player(partner) }
}

pub spec fn has_distinct_roles(team: Team) -> Bool {
  every a in 0..team.seats.size {
    every b in 0..a { team.seats[a].role != team.seats[b].role }
  }
}

// Tests one seat of a team that was saved.
pub fn can_seat(team: Team, at: Size, request: Request, bookings: Bookings) -> Bool {
  require at < team.seats.size
  claim result
    == (meets(team, team.seats[at], request)
      and has_no_team(bookings.players, request.player, team.period())
      and every earlier in 0..at { team.seats[earlier].role != team.seats[at].role })

  seat = team.seats[at]
  team.game == request.game
    and seat.player == request.player
    and request.roles.has(seat.role)
    and team.seats[..at].all(earlier => earlier.role != seat.role)
    and times.minutes_of(request.length) <= team.minutes()
    and (request.tables.is_empty() or (team.table is some(table) and request.tables.has(table)))
    and availability(request, bookings).allows(team.time, team.minutes())
    and request.partners.all(partner => team.seats.any(other => other.player == partner))
}

// Says that what's reported of the group is so.
pub spec fn is_true_of(condition: Unmet, group: [Member], asker: Str, bookings: Bookings) -> Bool {
  match condition {
    :absent(players) => not players.is_empty()
      and every player in players { is_absent(group, player) }
    :uninvited(players) => not players.is_empty() and keep_apart(group, players, asker)
    :no_shared_time(players) => (every player: Text {
      players.has(player) == is_present(group, player)
    })
      and every start: Time {
        every length: Length { not suits_all(group, bookings, start, length) }
      }
    :too_few_roles(players, offered) => offered.size < players.size
      and players.all_distinct(player => player)
      and every player in players {
        any member in group {
          member.request.player == player
            and every role in member.request.roles { offered.has(role) }
        }
      }
    :no_shared_table(players) => (every player: Text {
      players.has(player) == has_named_tables(group, player)
    }) and every table: Text? { not all_accept(group, table) }
    :no_free_table(tables) => not tables.is_empty()
      and not all_accept(group, none)
      and (every table: Text { tables.has(table) == all_accept(group, table) })
      and every start: Time {
        every length: Length { not works(group, bookings, start, length, tables) }
      }
  }
}

pub spec fn is_absent(group: [Member], player: Str) -> Bool {
  (any member in group { member.request.partners.has(player) }) and not is_present(group, player)
}

spec fn is_complete(group: [Member]) -> Bool {
  every member in group {
    every partner in member.request.partners { is_present(group, partner) }
  }
}

pub spec fn is_present(group: [Member], player: Str) -> Bool {
  any member in group { member.request.player == player }
}

spec fn has_named_tables(group: [Member], player: Str) -> Bool {
  any member in group {
    member.request.player == player and not member.request.tables.is_empty()
  }
}

// Says that these players are members who name only each other, and that the asker isn't one.
pub spec fn keep_apart(group: [Member], players: [Text], asker: Str) -> Bool {
  not players.has(asker)
    and (every player in players { is_present(group, player) })
    and every member in group {
      not players.has(member.request.player)
        or every partner in member.request.partners { players.has(partner) }
    }
}

// The group is the asker and whoever can be reached from them by following partners, as far as
// those are waiting. Earlier members pick their roles first.
pub fn match_group(group: [Member], asker: Request, bookings: Bookings) -> Match {
  proved require every member in group { member.request.game == asker.game }
  proved require group.all_distinct(member => member.request.player)
  claim if result is :ready(team) {
    team.seats.size == group.size and has_distinct_roles(team) and every i in 0..group.size {
      team.seats[i].transaction == group[i].transaction
        and meets(team, team.seats[i], group[i].request)
        and has_no_team(bookings.players, team.seats[i].player, team.period())
    }
  }

  claim if result is :ready(team) {
    every other: Time {
      every table: Text? {
        if suits_all(group, bookings, other, team.minutes())
            and all_accept(group, table)
            and is_table_free(bookings, table, other.lasting(team.minutes())) {
          not other.is_before(team.time)
        }
      }
    }
  }

  claim if result is :ready(team) { is_table_free(bookings, team.table, team.period()) }
  claim if result is :ready(team) { is_longest(group, team.length) }
  claim if result is :ready(team) { team.table is none or not all_accept(group, none) }

  // A group is never kept waiting without a reason, and each reason is true.
  claim if result is :unmet(conditions) { not conditions.is_empty() }
  claim if result is :unmet(conditions) {
    every condition in conditions { is_true_of(condition, group, asker.player, bookings) }
  }

  length = longest(group)
  partner_problem = check_partners(group, asker.player)
  slot = find_slot(group, bookings, times.minutes_of(length))
  cast = assign_roles(group)
  if partner_problem is none and slot is :found(time, table) and cast is :assigned(chosen) {
    return :ready(Team { game: asker.game, time, seats: seats_of(group, chosen), length, table })
  }

  // Reports list them in this order.
  var unmet = List<Unmet>()
  if partner_problem is some(condition) { unmet.push(condition) }
  if slot is :unmet(some(about_time), _) { unmet.push(about_time) }
  if cast is :unmet(condition) { unmet.push(condition) }
  if slot is :unmet(_, some(about_tables)) { unmet.push(about_tables) }
  :unmet(unmet)
}

fn seats_of(group: [Member], chosen: [Text]) -> List<Seat> {
  List.filled_by(group.size, i => {
    Seat { transaction: group[i].transaction, player: group[i].request.player, role: chosen[i] }
  })
}

fn players_of(group: [Member]) -> List<Text> { group.map(member => member.request.player) }

// ## Partners

fn check_partners(group: [Member], asker: Str) -> Unmet? {
  proved require group.all_distinct(member => member.request.player)

  absent = absent_partners(group)
  if not absent.is_empty() { return :absent(absent) }

  // This can only be told once everyone is here, since an absent partner may yet name the asker.
  aloof = players_not_asking_for(asker, group)
  if aloof.is_empty() { none } else { :uninvited(aloof) }
}

fn absent_partners(group: [Member]) -> List<Text> {
  claim every player: Text { result.has(player) == is_absent(group, player) }
  claim if result.is_empty() { is_complete(group) }

  present = Set.of(group.map(member => Text(member.request.player)))
  named = group.flat_map(member => member.request.partners)
  Set.of(named).keys().filter(partner => not present.has(partner))
}

// Returns the members from whom no chain of partners leads to the player.
fn players_not_asking_for(player: Str, group: [Member]) -> List<Text> {
  proved require group.all_distinct(member => member.request.player)
  proved require is_complete(group)
  claim keep_apart(group, result, player)

  var named_by = Map<Text, List<Text>>()
  for at, member in group {
    invariant every done in group[..at] {
      is_listed(named_by, done.request.player, done.request.partners)
    }

    for count, partner in member.request.partners {
      invariant every done in group[..at] {
        is_listed(named_by, done.request.player, done.request.partners)
      }

      invariant is_listed(named_by, member.request.player, member.request.partners[..count])

      named_by.get_or_insert(partner, []).push(member.request.player)
    }
  }

  asking = graph.reachable([Text(player)], name => named_by.get(name) else [])
  prove every member in group {
    every partner in member.request.partners {
      not asking.has(partner) or asking.has(member.request.player)
    }
  }

  aloof = players_of(group).filter(name => not asking.has(name))
  prove every name: Text {
    aloof.has(name) == (is_present(group, name) and not asking.has(name))
  }

  aloof
}

spec fn is_listed(named_by: Map<Text, List<Text>>, player: Str, partners: [Text]) -> Bool {
  every partner in partners {
    named_by.get(partner) is some(players) and players.has(player)
  }
}

// ## Roles

// The roles are in the order of the members.
type Cast = assigned(roles: List<Text>) | unmet(Unmet)

fn assign_roles(group: [Member]) -> Cast {
  chosen = roles.assign(group.map(member => member.request.roles)) catch shortage {
    players: List<Text> = shortage.members.map(i => group[i].request.player)
    return :unmet(:too_few_roles(players, shortage.roles))
  }

  :assigned(chosen)
}

// ## Times and tables

// When and where a group can play, or what's wrong with its times, its tables or both.
type Slot = found(start: Time, table: Text?) | unmet(time: Unmet?, tables: Unmet?)

fn find_slot(group: [Member], bookings: Bookings, length: Length) -> Slot {
  proved require every member in group { is_long_enough(length, member.request) }

  // The times are first judged without the tables, so that a report can say which is at fault.
  match (earliest_time(group, bookings, length, tables: []), wanted_tables(group)) {
    (some(start), :not_needed) => :found(start, none)
    (some(_), :one_of(tables)) => find_table(group, bookings, length, tables)
    (some(_), :unmet(about_tables)) => :unmet(none, about_tables)
    (none, :unmet(about_tables)) => :unmet(:no_shared_time(players_of(group)), about_tables)
    (none, :not_needed | :one_of(_)) => :unmet(:no_shared_time(players_of(group)), none)
  }
}

// An earlier start beats a table that's earlier in the list.
fn find_table(group: [Member], bookings: Bookings, length: Length, tables: [Text]) -> Slot {
  proved require every member in group { is_long_enough(length, member.request) }

  start =
    earliest_time(group, bookings, length, tables) else return :unmet(none, :no_free_table(tables))
  period = start.lasting(length)
  :found(start, tables.first_where(name => diary_of(bookings.tables, name).is_free(period)))
}

// Says that it's the longest length that any member gave, or none if none did.
pub spec fn is_longest(group: [Member], length: Length?) -> Bool {
  minutes = length else return every member in group { member.request.length is none }
  (any member in group { member.request.length == minutes })
    and every member in group { is_long_enough(minutes, member.request) }
}

fn longest(group: [Member]) -> Length? {
  claim is_longest(group, result)

  group.filter_map(member => member.request.length).max()
}

type WantedTables = not_needed | one_of(List<Text>) | unmet(Unmet)

// Finds the tables that everyone with tables named, in the order that the first of them gave.
fn wanted_tables(group: [Member]) -> WantedTables {
  claim match result {
    :not_needed => all_accept(group, none)
    :one_of(tables) => not tables.is_empty()
      and not all_accept(group, none)
      and every table: Text { tables.has(table) == all_accept(group, table) }
    :unmet(condition) => condition is :no_shared_table(players)
      and (every player: Text { players.has(player) == has_named_tables(group, player) })
      and every table: Text? { not all_accept(group, table) }
  }

  choosy = group.filter(member => not member.request.tables.is_empty())
  oldest = choosy.first() else return :not_needed
  tables =
    oldest.request.tables.filter(table => choosy.all(member => member.request.tables.has(table)))
  if tables.is_empty() { :unmet(:no_shared_table(players_of(choosy))) } else { :one_of(tables) }
}

// Says that the start suits everyone, and that one of the tables is free then, if there are any.
spec fn works(
  group: [Member],
  bookings: Bookings,
  start: Time,
  length: Length,
  tables: [Text],
) -> Bool {
  suits_all(group, bookings, start, length)
    and (tables.is_empty()
      or any table in tables { has_no_team(bookings.tables, table, start.lasting(length)) })
}

fn earliest_time(group: [Member], bookings: Bookings, length: Length, tables: [Text]) -> Time? {
  proved require every member in group { is_long_enough(length, member.request) }
  claim if result is some(start) { works(group, bookings, start, length, tables) }
  claim every other: Time {
    if works(group, bookings, other, length, tables) {
      result is some(start) and not other.is_before(start)
    }
  }

  players = group.map(member => availability(member.request, bookings))
  diaries = tables.map(table => diary_of(bookings.tables, table))
  times.earliest(Needs { players, length, tables: diaries })
}

fn availability(request: Request, bookings: Bookings) -> Availability {
  Availability { offered: request.times, booked: diary_of(bookings.players, request.player) }
}
