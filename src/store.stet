// Keeps a database in a folder, as a journal of its events.
import bytes
import io
import ./database { Database }
import ./events { Event }
import ./journal { Damaged }

pub data NoDatabase {}

// The events that a change saved, and the database as they left it.
pub data Saved { db: Database, events: List<Event> }

pub fn load(path: Path) -> Database {
  folder = io.Folder.open_to_read(path) catch io.Error { reason: :missing, .. } {
    fail NoDatabase {}
  }

  replay(journal.read(folder) else fail NoDatabase {})
}

// Saves all the events that `act` returns, or none of them.
pub fn change<E>(
  path: Path,
  may_create: Bool,
  act: fn(edit Database) -> List<Event> fails E,
) -> Saved {
  if may_create { io.make_folders(path) }
  folder = io.Folder.open_to_edit(path) catch io.Error { reason: :missing, .. } {
    fail NoDatabase {}
  }

  var db = Database(), applied = List<Event>()
  journal.append(folder, saved => {
    if saved is none and not may_create { fail NoDatabase {} }
    db = replay(saved else [])
    applied = act(edit db)
    var added = List<u8>()
    for event in applied { bytes.encode_to(event, edit added) }
    added
  })

  Saved { db, events: applied }
}

fn replay(saved: [u8]) -> Database {
  var db = Database(), at = 0
  while at < saved.size {
    event = bytes.try_decode_at<Event>(saved, edit at)
      else fail Damaged { detail: "its journal has an event that this version can't read" }
    if not db.replay(event) {
      fail Damaged { detail: "its journal has an event that breaks the rules" }
    }
  }

  db
}
