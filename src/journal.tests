import system { FakeDisk }

with Fs, Disk, FileInfo, FileControl = FakeDisk.new()

fn db() -> io.Folder { io.Folder.open_or_create("db") }

fn add(text: Str) { append(db(), _ => copy text.bytes) }

test "appends are read back in order" {
  expect read(db()) is none
  add("")
  expect read(db()) == "".bytes
  add("one ")
  add("")
  add("two")
  expect read(db()) == "one two".bytes
}

test "what a crash left past the head is ignored, and then cut off" {
  add("one ")
  io.save("db/journal", "one half of a long rec")
  expect read(db()) == "one ".bytes
  add("two")
  expect io.read("db/journal") == "one two".bytes
}

test "a changed or lost byte is refused, and nothing is written over it" {
  add("one two")
  path: Path = "db/{each("head", "journal")}"
  var contents = io.read(path)
  at = each(0..contents.size)
  if each(true, false) { contents[at] ^= u8(1) << each(0..8) } else { contents.truncate(at) }
  io.save(path, contents)

  expect read(db()) fails Damaged { .. }
  expect add("three") fails Damaged { .. }
  expect io.read(path) == contents
}

test "a lost file isn't taken for an empty database" {
  add("one")
  if each(true, false) {
    io.remove("db/head")
    expect add("two") fails Damaged { detail: "its head is missing" }
  } else {
    io.remove("db/journal")
    expect add("two") fails io.Error { reason: :missing, .. }
  }
}

test "a power cut leaves all of an append or none, and all if it was confirmed" {
  before: Text? = each(none, "", "one ")
  if before is some(text) { add(text) }
  Disk.power_loss_after = each(0..25)
  var is_confirmed = true
  add("two") catch _ { is_confirmed = false }
  Disk.restart(each(0..10))

  after = read(db()).map(contents => contents.utf8_lossy())
  expect after == "{before else ""}two" or (not is_confirmed and after == before)
}

test "a read fails if it can't be made durable, unless the disk is read-only" {
  add("one")
  folder = io.Folder.open_to_read("db")
  Disk.sync_yielding.answer_next(:failed(:read_only))
  expect read(folder) == "one".bytes
  Disk.sync_yielding.answer_next(:failed(:full))
  expect read(folder) fails io.Error { reason: :full, .. }
}
