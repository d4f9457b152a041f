// Decides whether a group of requests can be a team, and with what time and roles.
import graph { Graph }
import ./roles
import ./times { Availability, Time }
import ./transactions { Request }

pub data Member { transaction: Str, request: read Request }

// The times at which each player already has a team.
pub type Bookings = Map<Text, Set<Time>>

// A team has one time, so its members can't be given different ones.
pub data Team { game: Text, time: Time, seats: List<Seat> }
pub data Seat { transaction: Text, player: Text, role: Text }

// Each case lists the players that it's about.
pub type Unmet =
  | absent(List<Text>)
  | uninvited(by: List<Text>)
  | no_shared_time(List<Text>)
  | too_few_roles(List<Text>, roles: List<Text>)

pub type Match = ready(Team) | unmet(List<Unmet>)

const no_times = Set<Time>()

pub spec fn is_booked(bookings: Bookings, player: Str, start: Time) -> Bool {
  bookings.get(player) is some(booked) and booked.has(start)
}

pub spec fn offers(request: Request, start: Time) -> Bool {
  any span in request.times { times.covers(span, start.day, start.minute) }
}

pub spec fn suits(request: Request, bookings: Bookings, start: Time) -> Bool {
  offers(request, start) and not is_booked(bookings, request.player, start)
}

pub spec fn suits_all(group: [Member], bookings: Bookings, start: Time) -> Bool {
  every member in group { suits(member.request, bookings, start) }
}

// Says that the seat and its team are all that the request asked for.
pub spec fn meets(team: Team, seat: Seat, request: Request) -> Bool {
  team.game == request.game
    and seat.player == request.player
    and request.roles.has(seat.role)
    and offers(request, team.time)
    and every partner in request.partners { team.has_player(partner) }
}

pub spec fn Team.has_player(self, player: Str) -> Bool {
  any seat in @seats { seat.player == player }
}

pub spec fn has_distinct_roles(team: Team) -> Bool {
  every a in 0..team.seats.size {
    every b in 0..a { team.seats[a].role != team.seats[b].role }
  }
}

// Tests one seat of a team that was saved.
pub fn Team.can_seat(self, at: Size, request: Request, bookings: Bookings) -> Bool {
  require at < @seats.size
  claim result
    == (meets(self, @seats[at], request)
      and not is_booked(bookings, request.player, @time)
      and every earlier in 0..at { @seats[earlier].role != @seats[at].role })

  seat = @seats[at]
  @game == request.game
    and seat.player == request.player
    and request.roles.has(seat.role)
    and @seats[..at].all(earlier => earlier.role != seat.role)
    and availability(request, bookings).allows(@time)
    and request.partners.all(partner => @seats.any(other => other.player == partner))
}

pub fn book(edit bookings: Bookings, team: Team) {
  claim every seat in team.seats { is_booked(bookings, seat.player, team.time) }
  claim keeps_all(old bookings, bookings)
  claim adds_only(old bookings, bookings, team)

  for at, seat in team.seats {
    invariant every done in team.seats[..at] { is_booked(bookings, done.player, team.time) }
    invariant keeps_all(old bookings, bookings) and adds_only(old bookings, bookings, team)

    bookings.get_or_insert(seat.player, Set()).add(team.time)
  }
}

pub spec fn keeps_all(before: Bookings, after: Bookings) -> Bool {
  every player: Text {
    every start: Time {
      not is_booked(before, player, start) or is_booked(after, player, start)
    }
  }
}

pub spec fn adds_only(before: Bookings, after: Bookings, team: Team) -> Bool {
  every player: Text {
    every start: Time {
      if is_booked(after, player, start) and not is_booked(before, player, start) {
        start == team.time and team.has_player(player)
      }
    }
  }
}

// The group is the asker and whoever can be reached from them by following partners, as far as
// those are waiting. Earlier members pick their roles first.
pub fn match_group(group: [Member], asker: Request, bookings: Bookings) -> Match {
  proved require every member in group { member.request.game == asker.game }
  claim if result is :ready(team) {
    team.seats.size == group.size and has_distinct_roles(team) and every i in 0..group.size {
      team.seats[i].transaction == group[i].transaction
        and meets(team, team.seats[i], group[i].request)
        and not is_booked(bookings, team.seats[i].player, team.time)
    }
  }

  claim if result is :ready(team) {
    every other: Time {
      if suits_all(group, bookings, other) { not other.is_before(team.time) }
    }
  }

  // A group is never kept waiting without a reason.
  claim if result is :unmet(conditions) { not conditions.is_empty() }

  players: List<Text> = group.map(member => member.request.player)
  var unmet = List<Unmet>()
  absent = absent_partners(group)
  if not absent.is_empty() {
    unmet.push(:absent(absent))
  } else {
    // This can only be told once everyone is here, since an absent partner may yet name the asker.
    aloof = players_not_asking_for(asker.player, group)
    if not aloof.is_empty() { unmet.push(:uninvited(aloof)) }
  }

  start = earliest_time(group, bookings)
  if start is none { unmet.push(:no_shared_time(players)) }

  assigned = roles.assign(group.map(member => member.request.roles)) catch shortage {
    unmet.push(:too_few_roles(shortage.members.map(i => players[i]), shortage.roles))
    return :unmet(unmet)
  }

  time = start else return :unmet(unmet)
  if not unmet.is_empty() { return :unmet(unmet) }

  seats = List.filled_by(group.size, i => {
    Seat { transaction: group[i].transaction, player: group[i].request.player, role: assigned[i] }
  })

  :ready(Team { game: asker.game, time, seats })
}

fn absent_partners(group: [Member]) -> List<Text> {
  claim if result.is_empty() {
    every member in group {
      every partner in member.request.partners {
        any other in group { other.request.player == partner }
      }
    }
  }

  present = Set.of(group.map(member => Text(member.request.player)))
  named = group.flat_map(member => member.request.partners)
  Set.of(named).keys().filter(partner => not present.has(partner))
}

// Returns the members from whom no chain of partners leads to the player.
fn players_not_asking_for(player: Str, group: [Member]) -> List<Text> {
  var positions = Map<Text, Int>()
  for i, member in group { positions[member.request.player] = i }

  names = Graph.of_lists(group.map(member => member.request.partners.map(name => positions[name])))

  // allow(slow-guard): the list that it checks has one item.
  asks = names.reversed().reached([positions[player]])
  positions.keys().filter(name => not asks[positions[name]])
}

fn earliest_time(group: [Member], bookings: Bookings) -> Time? {
  claim if result is some(start) { suits_all(group, bookings, start) }
  claim every other: Time {
    if suits_all(group, bookings, other) { result is some(start) and not other.is_before(start) }
  }

  times.earliest(group.map(member => availability(member.request, bookings)))
}

fn availability(request: Request, bookings: Bookings) -> Availability {
  Availability { offered: request.times, booked: bookings.get(request.player) else no_times }
}
