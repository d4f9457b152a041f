import time { DayNumber }
import ./times { Span }

fn request_of(
  player: Str,
  partners: [Text],
  days: (DayNumber, DayNumber),
  offered: [Text],
) -> Request {
  evenings = Span { first_day: days.0, last_day: days.1, minute: 19 * 60 }
  Request { game: "raid", player, partners, times: [evenings], roles: offered }
}

// The first request is the asker's.
fn match_of(requests: [Request], bookings: Bookings = Bookings {}) -> Match {
  match_group(requests.map(request => Member { transaction: "t", request }), requests[0], bookings)
}

fn evening(day: DayNumber) -> Time { Time { day, minute: 19 * 60 } }

const ann = request_of("ann", ["bob"], (0, 6), ["tank", "healer"])

test "a ring of friends gets its earliest time, and a role each" {
  bob = request_of("bob", ["cy"], (2, 9), ["tank"])
  cy = request_of("cy", ["ann"], (1, 4), ["healer", "bard"])
  :ready(team) = match_of([ann, bob, cy]) else panic("no team")
  expect team.time == evening(2)
  expect team.seats.map(seat => "{seat.player} {seat.role}").join(", ")
    == "ann healer, bob tank, cy bard"

  var bookings = Bookings {}
  bookings.book(Team { ..team, seats: team.seats[2..] })
  expect match_of([ann, bob, cy], bookings) == :ready(Team { ..team, time: evening(3) })
}

test "every unmet condition is listed" {
  bob = request_of("bob", ["cy", "dee", "eve"], (7, 9), ["tank"])
  cy = request_of("cy", ["dee"], (0, 9), ["healer"])
  expect match_of([ann, bob, cy]) == :unmet([
    :absent(["dee", "eve"]),
    :no_shared_time(["ann", "bob", "cy"]),
    :too_few_roles(["ann", "bob", "cy"], ["healer", "tank"]),
  ])
}

test "nobody joins a team that didn't ask for them" {
  bob = request_of("bob", ["cy"], (0, 9), ["archer"])
  cy = request_of("cy", ["bob"], (0, 9), ["bard"])
  expect match_of([ann, bob, cy]) == :unmet([:uninvited(["bob", "cy"])])
}
