// What a group agreed on. A team is saved with the commit that formed it.
import ./diary { Period }
import ./times { Length, Time }

// A team has one time, so its members can't be given different ones.
pub data Team {
  game: Text,
  time: Time,
  seats: List<Seat>,
  length: Length? = none,
  table: Text? = none,
}

pub data Seat { transaction: Text, player: Text, role: Text }

pub fn Team.minutes(self) -> Length { times.minutes_of(@length) }

pub fn Team.period(self) -> Period { @time.lasting(@minutes()) }

pub spec fn Team.has_player(self, player: Str) -> Bool {
  any seat in @seats { seat.player == player }
}
