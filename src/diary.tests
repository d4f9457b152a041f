// These cross the edges of blocks, and the start of 1970.
type Start = Int where -200 <= it <= 200
type Minutes = Int where 1 <= it <= 150

fn period_of(start: Int, length: Int) -> Period { Period { start, end: start + length } }

test "a period is free up to a booking's start, and from its end" {
  (start, length) = (each(-65, -1, 0, 63, 64), each(1, 64, 65, 1440))
  var diary = Diary()
  diary.book(period_of(start, length))
  expect diary.is_free(period_of(start - 100, 100))
  expect not diary.is_free(period_of(start - 100, 101))
  expect not diary.is_free(period_of(start + length - 1, 100))
  expect diary.is_free(period_of(start + length, 100))
  expect not diary.is_free(period_of(start - 100, length + 200))
}

test "a period is free just if it overlaps no booking" (periods: List<(Start, Minutes)>) {
  var diary = Diary(), booked = List<Period>()
  for (start, length) in periods {
    period = period_of(start, length)
    is_free = booked.all(other => other.end <= period.start or period.end <= other.start)
    expect diary.is_free(period) == is_free
    if is_free {
      diary.book(period)
      booked.push(period)
    }
  }
}

test "a release frees its own minutes, and not those on either side" {
  (start, length) = (each(-65, -1, 0, 63, 64), each(1, 64, 65, 1440))
  var diary = Diary()
  diary.book(period_of(start - 100, length + 200))
  diary.release(period_of(start, length))
  for minute in start - 100..start + length + 100 {
    expect diary.is_free(period_of(minute, 1)) == (start <= minute < start + length)
  }
}
