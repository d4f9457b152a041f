// The engine's state, and what it decides when a transaction arrives. It uses no files.
import ./events { Abort, Commit, Event }
import ./steps { Draft, Values }
import ./transactions { Transaction }

pub type Status = waiting | committed | aborted(culprit: Text, reason: Text)

pub data Entry { transaction: Transaction, status: Status }

pub type Database {
  pub readonly values: Values = Map(),
  pub readonly entries: Map<Text, Entry> = Map(),  // by name, in order of arrival
}

pub type Refusal = name_in_use(name: Text) | unknown_name(name: Text)

pub fn Database.new() -> Database { Database {} }

// Returns the events that it applied. They have to be saved together.
pub fn Database.submit(edit self, transaction: Transaction) -> List<Event> {
  // If any step aborts, no write commits.
  claim if Draft.run failed _ { identical(@values, old @values) }

  // A transaction that's sent again does nothing.
  claim if (old @entries).has(transaction.name) { identical(self, old self) }
  claim if succeeds { @entries.has(transaction.name) }
  claim if fails { identical(self, old self) }

  if @entries.get(transaction.name) is some(earlier) {
    if earlier.transaction != transaction { fail Refusal.name_in_use(transaction.name) }
    return []
  }

  arrival = Event.arrived(transaction)
  @apply(arrival)
  outcome = @run_group([transaction.name])
  @apply(outcome)
  [arrival, outcome]
}

// The members share one draft, so an abort discards the writes of those who ran before it.
fn Database.run_group(self, group: [Text]) -> Event {
  var draft = Draft(@values)
  for name in group {
    for step in @entry(name).transaction.steps {
      draft.run(step) catch e {
        return :aborted(Abort { group, culprit: name, reason: e.reason })
      }
    }
  }

  :committed(Commit { group, writes: draft.writes() })
}

// Every change goes through here, whether it's new or is replayed from the journal.
pub fn Database.apply(edit self, event: Event) {
  claim event is :committed(_) or identical(@values, old @values)

  // A name is never forgotten, so it can never be run again.
  claim every name: Text {
    if (old @entries).has(name) { @entries.has(name) }
  }

  match event {
    :arrived(transaction) => @entries[transaction.name] = Entry { transaction, status: :waiting }
    :committed(commit) => {
      for name in commit.group { @finish(name, :committed) }
      for write in commit.writes {
        match write.value {
          some(value) => @values[write.key] = value
          none => _ = @values.swap_remove(write.key)
        }
      }
    }
    :aborted(abort) => for name in abort.group {
      @finish(name, :aborted(abort.culprit, abort.reason))
    }
  }
}

fn Database.finish(edit self, name: Str, take status: Status) {
  edit entry = @entry(name)
  entry.status = status
}

pub fn Database.entry(self, name: Str) -> edit Entry {
  @entries.get(name) else panic("a transaction is only named after it has arrived")
}
