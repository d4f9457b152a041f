// The minutes in which each player and each table already has a team.
import ./diary { Diary, Period }
import ./teams { Team }

pub data Bookings { players: Diaries = Map(), tables: Diaries = Map() }
pub type Diaries = Map<Text, Diary>

const empty_diary = Diary()

pub spec fn is_booked(diaries: Diaries, name: Str, minute: Int) -> Bool {
  diaries.get(name) is some(booked) and booked.is_busy(minute)
}

pub spec fn has_no_team(diaries: Diaries, name: Str, period: Period) -> Bool {
  every minute: Int {
    not (period.has(minute) and is_booked(diaries, name, minute))
  }
}

// It's true if there's no table.
pub spec fn is_table_free(bookings: Bookings, table: Text?, period: Period) -> Bool {
  name = table else return true
  has_no_team(bookings.tables, name, period)
}

pub fn diary_of(diaries: Diaries, name: Str) -> read Diary { diaries.get(name) else empty_diary }

pub fn Bookings.has_table_for(self, team: Team) -> Bool {
  claim result == is_table_free(self, team.table, team.period())

  table = team.table else return true
  diary_of(@tables, table).is_free(team.period())
}

pub fn Bookings.book(edit self, team: Team) {
  claim every player: Text {
    every minute: Int {
      is_booked(@players, player, minute)
        == (is_booked(old @players, player, minute)
          or (team.has_player(player) and team.period().has(minute)))
    }
  }

  claim every table: Text {
    every minute: Int {
      is_booked(@tables, table, minute)
        == (is_booked(old @tables, table, minute)
          or (team.table == table and team.period().has(minute)))
    }
  }

  if team.table is some(table) { book_one(edit @tables, table, team.period()) }
  for at, seat in team.seats {
    invariant every player: Text {
      every minute: Int {
        is_booked(@players, player, minute)
          == (is_booked(old @players, player, minute)
            or (team.period().has(minute)
              and any done in team.seats[..at] { done.player == player }))
      }
    }

    book_one(edit @players, seat.player, team.period())
  }
}

fn book_one(edit diaries: Diaries, name: Str, period: Period) {
  claim every other: Text {
    every minute: Int {
      is_booked(diaries, other, minute)
        == (is_booked(old diaries, other, minute) or (other == name and period.has(minute)))
    }
  }

  diaries.get_or_insert(name, Diary()).book(period)
}

pub fn Bookings.release(edit self, team: Team) {
  claim every player: Text {
    every minute: Int {
      is_booked(@players, player, minute)
        == (is_booked(old @players, player, minute)
          and not (team.has_player(player) and team.period().has(minute)))
    }
  }

  claim every table: Text {
    every minute: Int {
      is_booked(@tables, table, minute)
        == (is_booked(old @tables, table, minute)
          and not (team.table == table and team.period().has(minute)))
    }
  }

  if team.table is some(table) { release_one(edit @tables, table, team.period()) }
  for at, seat in team.seats {
    invariant every player: Text {
      every minute: Int {
        is_booked(@players, player, minute)
          == (is_booked(old @players, player, minute)
            and not (team.period().has(minute)
              and any done in team.seats[..at] { done.player == player }))
      }
    }

    release_one(edit @players, seat.player, team.period())
  }
}

fn release_one(edit diaries: Diaries, name: Str, period: Period) {
  claim every other: Text {
    every minute: Int {
      is_booked(diaries, other, minute)
        == (is_booked(old diaries, other, minute) and not (other == name and period.has(minute)))
    }
  }

  if edit diaries.get(name) is some(booked) { booked.release(period) }
}
