// Starting times by the lounge's own clock, and the earliest one that suits several players.
import bytes { Bytes }
import time { Date, DayNumber }

pub type Minute = Int where 0 <= it < 24 * 60  // since midnight

pub data Time { day: DayNumber, minute: Minute }
pub Time is Bytes

pub fn Time.is_before(self, other: Time) -> Bool {
  // The claims about the earliest time rely on this order, so it's stated a second way.
  claim result == (@day * 1440 + @minute < other.day * 1440 + other.minute)

  @day < other.day or (@day == other.day and @minute < other.minute)
}

pub Time is Shown {
  fn text(self) -> Text {
    "{Date.from_day_number(@day)}T{(@minute / 60).zero_pad(2)}:{(@minute % 60).zero_pad(2)}"
  }
}

// The same time of day, on each day from the first to the last.
pub data Span { first_day: DayNumber, last_day: DayNumber, minute: Minute }

// The times that a player has offered, and those at which they already have a team.
pub data Availability { offered: [Span], booked: read Set<Time> }

pub spec fn covers(span: Span, day: Int, minute: Int) -> Bool {
  span.minute == minute and span.first_day <= day <= span.last_day
}

pub spec fn can_play(player: Availability, start: Time) -> Bool {
  (any span in player.offered { covers(span, start.day, start.minute) })
    and not player.booked.has(start)
}

pub spec fn is_workable(players: [Availability], start: Time) -> Bool {
  every player in players { can_play(player, start) }
}

pub fn earliest(players: [Availability]) -> Time? {
  require not players.is_empty()
  claim if result is some(chosen) { is_workable(players, chosen) }
  claim every other: Time {
    if is_workable(players, other) { result is some(chosen) and not other.is_before(chosen) }
  }

  // Any workable time is in one of the first player's spans.
  spans = players[0].offered
  var best: Time? = none
  for at, span in spans {
    invariant every other: Time {
      if is_workable(players, other)
          and (any done in spans[..at] { covers(done, other.day, other.minute) }) {
        best is some(chosen) and not other.is_before(chosen)
      }
    }

    found = earliest_in(span, players) else continue
    if best is some(so_far) and so_far.is_before(found) { continue }
    best = found
  }

  best
}

// This skips over the days that somebody rules out, so a span of years costs no more than one of
// days.
fn earliest_in(span: Span, players: [Availability]) -> Time? {
  claim if result is some(chosen) { is_workable(players, chosen) }
  claim every other: Time {
    if is_workable(players, other) and covers(span, other.day, other.minute) {
      result is some(chosen) and not other.is_before(chosen)
    }
  }

  var day = span.first_day
  while day <= span.last_day {
    invariant every other: Time {
      if is_workable(players, other) and covers(span, other.day, other.minute) { day <= other.day }
    }

    start = Time { day, minute: span.minute }
    objector = players.first_where(player => not player.allows(start)) else return start
    day = try objector.next_chance(start)
  }

  none
}

pub fn Availability.allows(self, start: Time) -> Bool {
  claim result == can_play(self, start)

  not @booked.has(start)
    and @offered.any(
      span => span.minute == start.minute and span.first_day <= start.day <= span.last_day
    )
}

// Returns the first later day on which this time of day is offered.
fn Availability.next_chance(self, start: Time) -> DayNumber? {
  claim if result is some(day) { day > start.day }
  claim every other: Time {
    if can_play(self, other) and other.minute == start.minute and other.day > start.day {
      result is some(day) and day <= other.day
    }
  }

  var next: DayNumber? = none
  for span in @offered {
    if span.minute != start.minute or span.last_day <= start.day { continue }
    day = max(span.first_day, start.day + 1)
    next = min(next else day, day)
  }

  next
}
