// A database's files. `journal` holds its history, and `head` says how much of that is committed.
//
// An append writes and syncs its bytes, and then replaces the head in one step. So a journal that
// doesn't match its head has been damaged, and is refused. Bytes past the head are ignored, but
// they're never cut off or written over, since they may be a hard-linked copy's and not left from a
// crash (see `extend_journal`). The bytes before the head never change, so readers need no lock.
//
// The folder is passed open, and not by its path, since another database may take that path between
// two calls.
import bytes { Bytes }
import crc
import file_details
import io
import system

data Head { size: Size, checksum: u64 }
Head is Bytes { is_saved = true }

const empty_head = Head { size: 0, checksum: 0 }

// This stands in until the first append has finished. No journal could have its checksum.
const unborn_head = Head { size: 0, checksum: 1 }

pub data Damaged { detail: Text }

// The head may have been replaced, so the append may or may not last.
pub data Unconfirmed { cause: io.Error }

// Returns all the bytes that have been committed, which a power cut can't then take back. It's
// none until an append has finished, even one of no bytes.
pub fn read(folder: io.Folder) -> List<u8>? {
  // This is asked first, since a writer could make both files between the two calls.
  has_journal = folder.exists("journal")
  saved = read_start(folder, "head") catch io.Error { reason: :missing, .. } {
    if has_journal { fail Damaged { detail: "its head is missing" } }
    return none
  }

  // This head's writer may not have synced its name yet, and never will if it was killed. A disk
  // that has gone read-only can't be synced, but its data is still wanted.
  folder.sync() catch io.Error { reason: :read_only, .. } {}

  head = bytes.try_decode<Head>(saved) else fail Damaged { detail: "its head can't be read" }
  if head == unborn_head { return none }
  if head == empty_head { return [] }

  contents = read_start(folder, "journal", head.size)
  if contents.size < head.size { fail Damaged { detail: "its journal has been cut short" } }
  if crc.crc64(0, contents) != head.checksum {
    fail Damaged { detail: "its journal doesn't match its checksum" }
  }

  contents
}

// Reads bytes that never change. `Folder.read` would give up if writers kept touching the file.
fn read_start(folder: io.Folder, name: Str, max_bytes: Int = system.no_limit) -> List<u8> {
  file = folder.open(name)
  file.read_exact(0, min(file.size(), max_bytes))
    else fail Damaged { detail: "its {name} has been cut short" }
}

// Passes the committed bytes to `decide`, and commits the bytes that it returns after them, all or
// none. Other writers wait meanwhile.
pub fn append<E>(folder: io.Folder, decide: fn([u8]?) -> List<u8> fails E) {
  _lock = folder.lock()
  saved = read(folder)
  added = decide(saved)

  // The head is made first, so that a journal without one always means damage.
  if saved is none { save_head(folder, unborn_head) }

  contents: [u8] = saved else []
  extend_journal(folder, contents, added)

  // This is saved even if nothing was added, since the disk may have failed as the last writer
  // saved its head, and our caller is about to confirm that writer's work.
  head = Head {
    size: contents.size + added.size,
    checksum: crc.crc64(crc.crc64(0, contents), added),
  }

  save_head(folder, head) catch cause { fail Unconfirmed { cause } }
}

// A hard-linked copy of the folder shares its journal. Even after one of them has taken a new file,
// bytes past the other's head may be what a reader is using, or what a power cut brings back. So a
// file is only added to if it has one name and ends at the head, and is otherwise replaced.
fn extend_journal(folder: io.Folder, contents: [u8], added: [u8]) {
  file = folder.open_to_write("journal")
  details = file_details.metadata_of(file)
  if details.links == 1 and details.size == contents.size {
    file.write_at(contents.size, added)
    file.sync()
  } else {
    folder.save_with("journal", add => {
      add(contents)
      add(added)
    })
  }
}

fn save_head(folder: io.Folder, head: Head) { folder.save("head", bytes.encode(head)) }
