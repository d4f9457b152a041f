// Everything that can happen to a database. Events hold decisions and not commands, so replaying
// them runs no steps, and gives the same state even if a later release would decide differently.
import bytes { Bytes }
import ./steps { Write }
import ./teams { Team }
import ./transactions { Transaction }

pub type Event =
  | arrived(Transaction)
  | committed(Commit)
  | aborted(Abort)
  | canceled(name: Text)
  | called_off(team: Size)  // by its position among all the teams that have formed

pub Event is Bytes { is_saved = true }

// A group is a list of transactions' names.
pub data Commit { group: List<Text>, writes: List<Write>, team: Team? }
pub data Abort { group: List<Text>, culprit: Text, reason: Text }

// What's read from the journal is what was written to it.
claim every event: Event { bytes.try_decode<Event>(bytes.encode(event)) == event }
