import ./script

fn Database.run(edit self, text: Str) -> List<Event> {
  var applied = List<Event>()
  for transaction in script.parse(text) { applied.append(@submit(transaction)) }
  applied
}

test "a transaction commits all of its writes" {
  var database = Database()
  _ = database.run("begin a\nset x 1\nset y 2\ncommit\nbegin b\nadd x 5\ndelete y\ncommit")
  expect database.values == Map.of_pairs([("x", "6")])
  expect database.entry("b").status == :committed
}

test "a transaction that aborts commits none of its writes" {
  var database = Database()
  _ = database.run("begin a\nset x 1\nabort tired\ncommit")
  expect database.values.is_empty()
  expect database.entry("a").status == :aborted("a", "tired")
}

test "a transaction that's sent again isn't run again, and its name can't be reused" {
  var database = Database()
  _ = database.run("begin a\nadd x 1\ncommit")
  expect database.run("# Again.\nbegin a\n  add x 1\ncommit").is_empty()
  expect database.run("begin a\nadd x 2\ncommit") fails :name_in_use("a")
  expect database.values == Map.of_pairs([("x", "1")])
}

test "replaying the events gives the same state" {
  var database = Database(), replayed = Database()
  for event in database.run("begin a\nadd x 1\ncommit\nbegin b\nabort no\ncommit") {
    replayed.apply(event)
  }

  expect replayed == database
}
