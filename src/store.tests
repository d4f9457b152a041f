import system { FakeDisk }

with Fs, Disk, FileInfo, FileControl = FakeDisk.new()

fn save_raw(saved: [u8]) {
  journal.append(io.Folder.open_or_create("db"), _ => copy saved)
}

test "a journal with a good checksum is refused if an event can't be read, or breaks the rules" {
  (saved, detail) = each(
    (List.filled(3, u8(0xff)), "its journal has an event that this version can't read"),
    (bytes.encode(Event.canceled("nobody")), "its journal has an event that breaks the rules"),
  )

  save_raw(saved)
  expect load("db") fails Damaged { detail }
  expect change("db", may_create: true, (edit _) => []) fails Damaged { detail }
}
