// Decides whether a group of requests can be a team, and with what time, table and roles.
import graph
import ./bookings { Bookings, diary_of, is_free, is_table_free }
import ./roles
import ./teams { Seat, Team }
import ./times { Availability, Length, Needs, Time }
import ./transactions { Request }

pub data Member { transaction: Str, request: read Request }

// Each case lists the players that it's about, but for the last.
pub type Unmet =
  | absent(List<Text>)
  | uninvited(by: List<Text>)
  | no_shared_time(List<Text>)
  | too_few_roles(List<Text>, roles: List<Text>)
  | no_shared_table(List<Text>)
  | no_free_table(tables: List<Text>)

pub type Match = ready(Team) | unmet(List<Unmet>)

pub spec fn accepts(request: Request, table: Text?) -> Bool {
  request.tables.is_empty() or (table is some(name) and request.tables.has(name))
}

pub spec fn all_accept(group: [Member], table: Text?) -> Bool {
  every member in group { accepts(member.request, table) }
}

pub spec fn offers(request: Request, start: Time) -> Bool {
  any span in request.times { times.covers(span, start.day, start.minute) }
}

pub spec fn is_long_enough(length: Length, request: Request) -> Bool {
  wanted = request.length else return true
  wanted <= length
}

pub spec fn suits(request: Request, bookings: Bookings, start: Time, length: Length) -> Bool {
  offers(request, start)
    and is_long_enough(length, request)
    and is_free(bookings.players, request.player, start.lasting(length))
}

pub spec fn suits_all(group: [Member], bookings: Bookings, start: Time, length: Length) -> Bool {
  every member in group { suits(member.request, bookings, start, length) }
}

// Says that the seat and its team are all that the request asked for.
pub spec fn meets(team: Team, seat: Seat, request: Request) -> Bool {
  team.game == request.game
    and seat.player == request.player
    and request.roles.has(seat.role)
    and offers(request, team.time)
    and is_long_enough(team.minutes(), request)
    and accepts(request, team.table)
    and every partner in request.partners { team.has_player(partner) }
}

pub spec fn has_distinct_roles(team: Team) -> Bool {
  every a in 0..team.seats.size {
    every b in 0..a { team.seats[a].role != team.seats[b].role }
  }
}

// Tests one seat of a team that was saved.
pub fn can_seat(team: Team, at: Size, request: Request, bookings: Bookings) -> Bool {
  require at < team.seats.size
  claim result
    == (meets(team, team.seats[at], request)
      and is_free(bookings.players, request.player, team.period())
      and every earlier in 0..at { team.seats[earlier].role != team.seats[at].role })

  seat = team.seats[at]
  team.game == request.game
    and seat.player == request.player
    and request.roles.has(seat.role)
    and team.seats[..at].all(earlier => earlier.role != seat.role)
    and (request.length else 1) <= team.minutes()
    and (request.tables.is_empty() or (team.table is some(table) and request.tables.has(table)))
    and availability(request, bookings).allows(team.time, team.minutes())
    and request.partners.all(partner => team.seats.any(other => other.player == partner))
}

// Says that what's reported of the group is so.
pub spec fn is_true_of(condition: Unmet, group: [Member], asker: Str, bookings: Bookings) -> Bool {
  match condition {
    :absent(players) => not players.is_empty()
      and every player in players { is_absent(group, player) }
    :uninvited(players) => not players.is_empty() and keep_apart(group, players, asker)
    :no_shared_time(players) => (every player: Text {
      players.has(player) == is_present(group, player)
    })
      and every start: Time {
        every length: Length { not suits_all(group, bookings, start, length) }
      }
    :too_few_roles(players, offered) => offered.size < players.size
      and players.all_distinct(player => player)
      and every player in players {
        any member in group {
          member.request.player == player
            and every role in member.request.roles { offered.has(role) }
        }
      }
    :no_shared_table(players) => (every player: Text {
      players.has(player) == has_named_tables(group, player)
    }) and every table: Text? { not all_accept(group, table) }
    :no_free_table(tables) => not tables.is_empty()
      and not all_accept(group, none)
      and (every table: Text { tables.has(table) == all_accept(group, table) })
      and every start: Time {
        every length: Length { not works(group, bookings, start, length, tables) }
      }
  }
}

pub spec fn is_absent(group: [Member], player: Str) -> Bool {
  (any member in group { member.request.partners.has(player) }) and not is_present(group, player)
}

spec fn is_complete(group: [Member]) -> Bool {
  every member in group {
    every partner in member.request.partners { is_present(group, partner) }
  }
}

pub spec fn is_present(group: [Member], player: Str) -> Bool {
  any member in group { member.request.player == player }
}

spec fn has_named_tables(group: [Member], player: Str) -> Bool {
  any member in group {
    member.request.player == player and not member.request.tables.is_empty()
  }
}

// Says that these players are members who name only each other, and that the asker isn't one.
pub spec fn keep_apart(group: [Member], players: [Text], asker: Str) -> Bool {
  not players.has(asker)
    and (every player in players { is_present(group, player) })
    and every member in group {
      not players.has(member.request.player)
        or every partner in member.request.partners { players.has(partner) }
    }
}

// The group is the asker and whoever can be reached from them by following partners, as far as
// those are waiting. Earlier members pick their roles first.
pub fn match_group(group: [Member], asker: Request, bookings: Bookings) -> Match {
  proved require every member in group { member.request.game == asker.game }
  proved require group.all_distinct(member => member.request.player)
  claim if result is :ready(team) {
    team.seats.size == group.size and has_distinct_roles(team) and every i in 0..group.size {
      team.seats[i].transaction == group[i].transaction
        and meets(team, team.seats[i], group[i].request)
        and is_free(bookings.players, team.seats[i].player, team.period())
    }
  }

  claim if result is :ready(team) {
    every other: Time {
      every table: Text? {
        if suits_all(group, bookings, other, team.minutes())
            and all_accept(group, table)
            and is_table_free(bookings, table, other.lasting(team.minutes())) {
          not other.is_before(team.time)
        }
      }
    }
  }

  claim if result is :ready(team) { is_table_free(bookings, team.table, team.period()) }
  claim if result is :ready(team) { is_longest(group, team.length) }
  claim if result is :ready(team) { team.table is none or not all_accept(group, none) }

  // A group is never kept waiting without a reason, and each reason is true.
  claim if result is :unmet(conditions) { not conditions.is_empty() }
  claim if result is :unmet(conditions) {
    every condition in conditions { is_true_of(condition, group, asker.player, bookings) }
  }

  players: List<Text> = group.map(member => member.request.player)
  var unmet = List<Unmet>()
  absent = absent_partners(group)
  if not absent.is_empty() {
    unmet.push(:absent(absent))
  } else {
    // This can only be told once everyone is here, since an absent partner may yet name the asker.
    aloof = players_not_asking_for(asker.player, group)
    if not aloof.is_empty() { unmet.push(:uninvited(aloof)) }
  }

  length = longest(group)
  minutes = length else 1
  free_start = earliest_time(group, bookings, minutes, tables: [])
  if free_start is none { unmet.push(:no_shared_time(players)) }
  prove if free_start is none {
    is_true_of(:no_shared_time(players), group, asker.player, bookings)
  }

  assigned = roles.assign(group.map(member => member.request.roles)) catch shortage {
    unmet.push(:too_few_roles(shortage.members.map(i => players[i]), shortage.roles))
    List<Text>()
  }

  tables = shared_tables(group)
  var start = free_start
  if tables.is_empty() {
    choosy = players_with_tables(group)
    if not choosy.is_empty() {
      prove is_true_of(:no_shared_table(choosy), group, asker.player, bookings)
      unmet.push(:no_shared_table(choosy))
    }
  } else if free_start is not none {
    start = earliest_time(group, bookings, minutes, tables)
    if start is none {
      prove is_true_of(:no_free_table(tables), group, asker.player, bookings)
      unmet.push(:no_free_table(tables))
    }
  }

  time = start else return :unmet(unmet)
  if not unmet.is_empty() { return :unmet(unmet) }

  seats = List.filled_by(group.size, i => {
    Seat { transaction: group[i].transaction, player: group[i].request.player, role: assigned[i] }
  })

  table = tables.first_where(name => diary_of(bookings.tables, name).is_free(time.lasting(minutes)))
  :ready(Team { game: asker.game, time, seats, length, table })
}

fn absent_partners(group: [Member]) -> List<Text> {
  claim every player: Text { result.has(player) == is_absent(group, player) }
  claim if result.is_empty() { is_complete(group) }

  present = Set.of(group.map(member => Text(member.request.player)))
  named = group.flat_map(member => member.request.partners)
  Set.of(named).keys().filter(partner => not present.has(partner))
}

// Returns the members from whom no chain of partners leads to the player.
fn players_not_asking_for(player: Str, group: [Member]) -> List<Text> {
  proved require group.all_distinct(member => member.request.player)
  proved require is_complete(group)
  claim keep_apart(group, result, player)

  var named_by = Map<Text, List<Text>>()
  for at, member in group {
    invariant every done in group[..at] {
      is_listed(named_by, done.request.player, done.request.partners)
    }

    for count, partner in member.request.partners {
      invariant every done in group[..at] {
        is_listed(named_by, done.request.player, done.request.partners)
      }

      invariant is_listed(named_by, member.request.player, member.request.partners[..count])

      named_by.get_or_insert(partner, []).push(member.request.player)
    }
  }

  asking = graph.reachable([Text(player)], name => named_by.get(name) else [])
  prove every member in group {
    every partner in member.request.partners {
      not asking.has(partner) or asking.has(member.request.player)
    }
  }

  aloof = group.map(member => Text(member.request.player)).filter(name => not asking.has(name))
  prove every name: Text {
    aloof.has(name) == (is_present(group, name) and not asking.has(name))
  }

  aloof
}

spec fn is_listed(named_by: Map<Text, List<Text>>, player: Str, partners: [Text]) -> Bool {
  every partner in partners {
    named_by.get(partner) is some(players) and players.has(player)
  }
}

// Says that it's the longest length that any member gave, or none if none did.
pub spec fn is_longest(group: [Member], length: Length?) -> Bool {
  minutes = length else return every member in group { member.request.length is none }
  (any member in group { member.request.length == minutes })
    and every member in group { is_long_enough(minutes, member.request) }
}

fn longest(group: [Member]) -> Length? {
  claim is_longest(group, result)

  group.filter_map(member => member.request.length).max()
}

fn players_with_tables(group: [Member]) -> List<Text> {
  claim result.is_empty() == all_accept(group, none)
  claim every player: Text { result.has(player) == has_named_tables(group, player) }

  group.filter(member => not member.request.tables.is_empty()).map(member => member.request.player)
}

// Returns the tables that everyone with tables named, in the order that the first of them gave.
fn shared_tables(group: [Member]) -> List<Text> {
  claim every table: Text {
    result.has(table) == (not all_accept(group, none) and all_accept(group, table))
  }

  choosy = group.filter(member => not member.request.tables.is_empty())
  oldest = choosy.first() else return []
  oldest.request.tables.filter(table => choosy.all(member => member.request.tables.has(table)))
}

// Says that the start suits everyone, and that one of the tables is free then, if there are any.
spec fn works(
  group: [Member],
  bookings: Bookings,
  start: Time,
  length: Length,
  tables: [Text],
) -> Bool {
  suits_all(group, bookings, start, length)
    and (tables.is_empty()
      or any table in tables { is_free(bookings.tables, table, start.lasting(length)) })
}

fn earliest_time(group: [Member], bookings: Bookings, length: Length, tables: [Text]) -> Time? {
  proved require every member in group { is_long_enough(length, member.request) }
  claim if result is some(start) { works(group, bookings, start, length, tables) }
  claim every other: Time {
    if works(group, bookings, other, length, tables) {
      result is some(start) and not other.is_before(start)
    }
  }

  players = group.map(member => availability(member.request, bookings))
  diaries = tables.map(table => diary_of(bookings.tables, table))
  times.earliest(Needs { players, length, tables: diaries })
}

fn availability(request: Request, bookings: Bookings) -> Availability {
  Availability { offered: request.times, booked: diary_of(bookings.players, request.player) }
}
