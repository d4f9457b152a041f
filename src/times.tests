fn span_of(first_day: DayNumber, last_day: DayNumber, hour: Int) -> Span {
  Span { first_day, last_day, minute: hour * 60 }
}

fn earliest_for(ann: [Span], bob: [Span], bob_is_booked: [Time] = [], length: Length = 1) -> Text? {
  nothing = Diary()
  var booked = Diary()
  for start in bob_is_booked { booked.book(start.lasting(1)) }
  players = [Availability { offered: ann, booked: nothing }, Availability { offered: bob, booked }]
  "{try earliest(Needs { players, length, tables: [] })}"
}

test "the earliest shared time wins, in whatever order it was offered" {
  ann = [span_of(5, 9, 9), span_of(0, 9, 20), span_of(0, 9, 19)]
  expect earliest_for(ann, [span_of(7, 7, 9), span_of(2, 3, 20)]) == "1970-01-03T20:00"
  expect earliest_for(ann, [span_of(2, 3, 20), span_of(2, 2, 19)]) == "1970-01-03T19:00"
  expect earliest_for(ann, [span_of(0, 4, 9), span_of(10, 11, 19)]) is none
}

test "a time that's booked is passed over" {
  evenings = [span_of(0, 1, 19)]
  (first, second) = (Time { day: 0, minute: 19 * 60 }, Time { day: 1, minute: 19 * 60 })
  expect earliest_for(evenings, evenings, [first]) == "1970-01-02T19:00"
  expect earliest_for(evenings, evenings, [first, second]) is none
}

test "a start is passed over if any minute of its length is booked, even on the next day" {
  nights = [span_of(-1, 0, 23)]
  midnight = Time { day: 0, minute: 0 }
  expect earliest_for(nights, nights, [midnight], 60) == "1969-12-31T23:00"
  expect earliest_for(nights, nights, [midnight], 61) == "1970-01-01T23:00"
}

test "the whole calendar can be offered" {
  last = DayNumber(2_932_896)
  always = [span_of(-719_528, last, 19)]
  expect earliest_for(always, always) == "0000-01-01T19:00"
  expect earliest_for(always, [span_of(last, last, 19)]) == "9999-12-31T19:00"
  expect earliest_for(always, [span_of(last, last, 19)], [Time { day: last, minute: 19 * 60 }])
    is none
}
