// Keeps a database in a folder, as a journal of its events.
import bytes
import io
import ./database { Database }
import ./events { Event }
import ./journal { Damaged }

pub data NoDatabase {}

pub fn create(path: Path) { io.make_folders(path) }

pub fn load(path: Path) -> Database {
  folder = io.Folder.open_to_read(path) catch io.Error { reason: :missing, .. } {
    fail NoDatabase {}
  }

  saved = journal.read(folder)
  if saved.is_empty() { fail NoDatabase {} }
  replay(saved)
}

// Saves all the events that `act` returns, or none of them, and returns the database as it left it.
pub fn change<E>(path: Path, act: fn(edit Database) -> List<Event> fails E) -> Database {
  var db = Database()
  journal.append(io.Folder.open_to_edit(path), saved => {
    db = replay(saved)
    var added = List<u8>()
    for event in act(edit db) { bytes.encode_to(event, edit added) }
    added
  })

  db
}

fn replay(saved: [u8]) -> Database {
  var db = Database(), at = 0
  while at < saved.size {
    event = bytes.try_decode_at<Event>(saved, edit at)
      else fail Damaged { detail: "its journal has an event that this version can't read" }
    if not db.replay(event) {
      fail Damaged { detail: "its journal has an event that breaks the rules" }
    }
  }

  db
}
