// Keeps a database in a folder, as a journal of its events.
import bytes
import io
import ./database { Database }
import ./events { Event }
import ./journal { Damaged }

pub data NoDatabase {}

pub fn create(folder: Path) { io.make_folders(folder) }

pub fn load(folder: Path) -> Database {
  saved = journal.read(folder)
  if saved.is_empty() { fail NoDatabase {} }
  replay(saved)
}

// Saves all the events that `act` returns, or none of them, and returns the database as it left it.
pub fn change<E>(folder: Path, act: fn(edit Database) -> List<Event> fails E) -> Database {
  var db = Database()
  journal.append(folder, saved => {
    db = replay(saved)
    var added = List<u8>()
    for event in act(edit db) { bytes.encode_to(event, edit added) }
    added
  })

  db
}

fn replay(saved: [u8]) -> Database {
  var db = Database(), at = 0
  while at < saved.size {
    event = bytes.try_decode_at<Event>(saved, edit at)
      else fail Damaged { detail: "its journal has an event that this version can't read" }
    if not db.replay(event) {
      fail Damaged { detail: "its journal has an event that breaks the rules" }
    }
  }

  db
}
