import system { FakeDisk }

with Fs, Disk, FileInfo, FileControl = FakeDisk.new()

fn db() -> io.Folder { io.Folder.open_or_create("db") }

fn add(text: Str) { append(db(), _ => copy text.bytes) }

test "appends are read back in order" {
  expect read(db()) is none
  add("")
  expect read(db()) == "".bytes
  add("one ")
  add("")
  add("two")
  expect read(db()) == "one two".bytes
}

test "what lies past the head is ignored, and left out of the journal that replaces it" {
  add("one ")
  io.save("db/journal", "one half of a long rec")
  expect read(db()) == "one ".bytes
  add("two")
  expect io.read("db/journal") == "one two".bytes
}

test "a changed or lost byte is refused, and nothing is written over it" {
  add("one two")
  path: Path = "db/{each("head", "journal")}"
  var contents = io.read(path)
  at = each(0..contents.size)
  if each(true, false) { contents[at] ^= u8(1) << each(0..8) } else { contents.truncate(at) }
  io.save(path, contents)

  expect read(db()) fails Damaged { .. }
  expect add("three") fails Damaged { .. }
  expect io.read(path) == contents
}

test "a lost file isn't taken for an empty database" {
  add("one")
  if each(true, false) {
    io.remove("db/head")
    expect add("two") fails Damaged { detail: "its head is missing" }
  } else {
    io.remove("db/journal")
    expect add("two") fails io.Error { reason: :missing, .. }
  }
}

test "a power cut leaves all of an append or none, and all if it was confirmed" {
  before: Text? = each(none, "", "one ")
  if before is some(text) { add(text) }
  Disk.power_loss_after = each(0..25)
  var is_confirmed = true
  add("two") catch _ { is_confirmed = false }
  Disk.restart(each(0..10))

  after = read(db()).map(contents => contents.utf8_lossy())
  expect after == "{before else ""}two" or (not is_confirmed and after == before)
}

test "a read fails if it can't be made durable, unless the disk is read-only" {
  add("one")
  folder = io.Folder.open_to_read("db")
  Disk.sync_yielding.answer_next(:failed(:read_only))
  expect read(folder) == "one".bytes
  Disk.sync_yielding.answer_next(:failed(:full))
  expect read(folder) fails io.Error { reason: :full, .. }
}

// ## Folders that share their files

// There are three of them, each named by its number.
type Place = Int where 0 <= it < 3

fn folder_at(place: Place) -> io.Folder { io.Folder.open_or_create("./{place}") }

fn link(name: Str, from: Place, to: Place) {
  io.make_folders("./{to}")
  file_details.make_hard_link("./{from}/{name}", "./{to}/{name}")
}

type Move =
  | write(Place)
  | write_on_failing_disk(Place, good_changes: GoodChanges)
  | back_up(from: Place, to: Place, is_busy: Bool)  // if it is, with a write between the two files

type Moves = List<Move> where it.size <= 12
type GoodChanges = Int where 0 <= it <= 12

// What each folder should hold, and the journals that slow readers opened, with what they expect.
type Lounges { texts: List<Text>, readers: List<(io.File, Text)> = [] }

fn Lounges.write(edit self, place: Place, text: Str) {
  append(folder_at(place), _ => copy text.bytes)
  @texts[place].add(text)
}

fn Lounges.make(edit self, move: Move, text: Str) {
  match move {
    :write(place) => @write(place, text)
    :write_on_failing_disk(place, good_changes) => {
      Fs.failing_changes = [good_changes]
      @write(place, text) catch _ {
        if read(folder_at(place)) == "{@texts[place]}{text}".bytes { @texts[place].add(text) }
      }

      Fs.failing_changes = []
    }
    :back_up(from, to, is_busy) => if from != to {
      io.remove_tree("./{to}")
      link("head", from, to)
      @texts[to] = @texts[from]
      if is_busy { @write(from, text) }
      link("journal", from, to)
    }
  }
}

fn expect_independence(moves: [Move]) {
  var lounges = Lounges { texts: ["", "", ""] }
  for place in 0..3 { lounges.write(place, "lounge {place}") }
  for turn, move in moves {
    lounges.make(move, ", turn {turn}")
    for place, text in lounges.texts {
      expect read(folder_at(place)) == text.bytes
      lounges.readers.push((folder_at(place).open("journal"), text))
    }

    for (file, text) in lounges.readers { expect file.read_exact(0, text.size) == text.bytes }
  }
}

test "each folder and each slow reader has just its own appends, whatever is linked" (
  moves: Moves,
) {
  expect_independence(moves)
}

test "a copy that's left with a longer journal doesn't cut it under the original's reader" {
  expect_independence([:back_up(0, 1, true), :write(0), :write(1)])
}
