// Starting times by the lounge's own clock, and the earliest one that suits several players.
import bytes { Bytes }
import time { Date, DayNumber }
import ./diary { Diary, Period }

pub type Minute = Int where 0 <= it < 24 * 60   // since midnight
pub type Length = Int where 1 <= it <= 24 * 60  // in minutes

// A request or a team with no length takes just its starting minute.
pub fn minutes_of(length: Length?) -> Length { length else 1 }

pub data Time { day: DayNumber, minute: Minute }
pub Time is Bytes

pub fn Time.is_before(self, other: Time) -> Bool {
  // The claims about the earliest time rely on this order, so it's stated a second way.
  claim result == (@day * 1440 + @minute < other.day * 1440 + other.minute)

  @day < other.day or (@day == other.day and @minute < other.minute)
}

pub fn Time.lasting(self, length: Length) -> Period {
  // The claims about who's busy rely on this, so it's stated a second way.
  claim every minute: Int {
    result.has(minute) == (0 <= minute - @day * 1440 - @minute < length)
  }

  start = @day * 24 * 60 + @minute
  Period { start, end: start + length }
}

pub Time is Shown {
  fn text(self) -> Text { "{Date.from_day_number(@day)}T{clock(@minute)}" }
}

pub fn clock(minute: Minute) -> Text { "{(minute / 60).zero_pad(2)}:{(minute % 60).zero_pad(2)}" }

// The same time of day, on each day from the first to the last.
pub data Span { first_day: DayNumber, last_day: DayNumber, minute: Minute }

// The times that a player has offered, and the minutes in which they already have a team.
pub data Availability { offered: [Span], booked: read Diary }

pub spec fn covers(span: Span, day: Int, minute: Int) -> Bool {
  span.minute == minute and span.first_day <= day <= span.last_day
}

pub spec fn can_play(player: Availability, start: Time, length: Length) -> Bool {
  (any span in player.offered { covers(span, start.day, start.minute) })
    and player.booked.has_room_for(start.lasting(length))
}

// What a group has to find room for. It needs any one of the tables, unless there are none.
pub data Needs { players: [Availability], length: Length, tables: [read Diary] }

pub spec fn is_workable(needs: Needs, start: Time) -> Bool {
  (every player in needs.players { can_play(player, start, needs.length) })
    and (needs.tables.is_empty()
      or any table in needs.tables { table.has_room_for(start.lasting(needs.length)) })
}

pub fn earliest(needs: Needs) -> Time? {
  require not needs.players.is_empty()
  claim if result is some(chosen) { is_workable(needs, chosen) }
  claim every other: Time {
    if is_workable(needs, other) { result is some(chosen) and not other.is_before(chosen) }
  }

  spans = shared_spans(needs.players)
  var best: Time? = none
  for at, span in spans {
    invariant every other: Time {
      if is_all_unbooked(needs, other) and has_time(spans[..at], other) {
        best is some(chosen) and not other.is_before(chosen)
      }
    }

    found = first_free(span, needs) else continue
    if best is some(so_far) and so_far.is_before(found) { continue }
    best = found
  }

  best
}

spec fn has_time(spans: [Span], start: Time) -> Bool {
  any span in spans { covers(span, start.day, start.minute) }
}

// Returns the times that all the players offer, whether or not they're booked.
fn shared_spans(players: [Availability]) -> List<Span> {
  require not players.is_empty()
  claim every start: Time {
    has_time(result, start) == every player in players { has_time(player.offered, start) }
  }

  var spans = copy players[0].offered
  for at in 1..players.size {
    spans = overlap(in_order(spans), in_order(players[at].offered))
  }

  spans
}

// Sorts by the time of day, and then by the first day.
fn in_order(spans: [Span]) -> List<Span> {
  claim is_in_order(result)
  claim every start: Time { has_time(result, start) == has_time(spans, start) }

  spans.sorted_by(span => (span.minute, span.first_day))
}

spec fn is_in_order(spans: [Span]) -> Bool {
  every later in 0..spans.size {
    every earlier in 0..later {
      (spans[earlier].minute, spans[earlier].first_day)
        <= (spans[later].minute, spans[later].first_day)
    }
  }
}

// Returns the times that are in both lists, in one pass over them.
fn overlap(left: [Span], right: [Span]) -> List<Span> {
  proved require is_in_order(left) and is_in_order(right)
  claim every start: Time {
    has_time(result, start) == (has_time(left, start) and has_time(right, start))
  }

  var both = List<Span>(), i = 0, j = 0
  while i < left.size and j < right.size {
    invariant every start: Time {
      (has_time(left, start) and has_time(right, start))
        == (has_time(both, start) or (has_time(left[i..], start) and has_time(right[j..], start)))
    }

    (a, b) = (left[i], right[j])
    (first_day, last_day) = (max(a.first_day, b.first_day), min(a.last_day, b.last_day))
    if a.minute == b.minute and first_day <= last_day {
      both.push(Span { first_day, last_day, minute: a.minute })
    }

    // The span that ends first shares nothing new with the rest of the other list.
    if (a.minute, a.last_day) < (b.minute, b.last_day) { i += 1 } else { j += 1 }
  }

  both
}

// Returns the span's first time from which all that's needed is free for the whole length.
fn first_free(span: Span, needs: Needs) -> Time? {
  claim if result is some(chosen) {
    covers(span, chosen.day, chosen.minute) and is_all_unbooked(needs, chosen)
  }

  claim every other: Time {
    if covers(span, other.day, other.minute) and is_all_unbooked(needs, other) {
      result is some(chosen) and not other.is_before(chosen)
    }
  }

  for day in span.first_day..=span.last_day {
    start = Time { day, minute: span.minute }
    if is_all_unbooked(needs, start) { return start }
  }

  none
}

fn is_all_unbooked(needs: Needs, start: Time) -> Bool {
  period = start.lasting(needs.length)
  needs.players.all(player => player.booked.is_free(period))
    and (needs.tables.is_empty() or needs.tables.any(table => table.is_free(period)))
}

pub fn Availability.allows(self, start: Time, length: Length) -> Bool {
  claim result == can_play(self, start, length)

  @booked.is_free(start.lasting(length))
    and @offered.any(
      span => span.minute == start.minute and span.first_day <= start.day <= span.last_day
    )
}
