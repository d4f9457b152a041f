// The engine's state, and what it decides when a transaction arrives. It uses no files.
import ./events { Abort, Commit, Event }
import ./steps { Draft, Values }
import ./transactions { Transaction }

pub type Status = waiting | committed | aborted(culprit: Text, reason: Text) | canceled

pub data Entry { transaction: Transaction, status: Status }

pub type Database {
  pub readonly values: Values = Map(),
  pub readonly entries: Map<Text, Entry> = Map(),  // by name, in order of arrival
  waiting: Map<(Text, Text), Text> = Map(),        // the name that waits for each game and player
}

pub type Refusal =
  | name_in_use(name: Text)
  | unknown_name(name: Text)
  | already_waiting(game: Text, player: Text, name: Text)
  | already_finished(name: Text)

pub fn Database.new() -> Database { Database {} }

// Returns the events that it applied. They have to be saved together.
pub fn Database.submit(edit self, transaction: Transaction) -> List<Event> {
  // If any step aborts, no write commits.
  claim if Draft.run failed _ { identical(@values, old @values) }

  // A transaction that's sent again does nothing.
  claim if (old @entries).has(transaction.name) { identical(self, old self) }
  claim if succeeds { @entries.has(transaction.name) }
  claim if fails { identical(self, old self) }

  if @entries.get(transaction.name) is some(earlier) {
    if earlier.transaction != transaction { fail Refusal.name_in_use(transaction.name) }
    return []
  }

  if transaction.request is some(request)
      and @waiting.get((request.game, request.player)) is some(name) {
    fail Refusal.already_waiting(request.game, request.player, name)
  }

  arrival = Event.arrived(transaction)
  @apply(arrival)
  outcome = @settle(transaction.name) else return [arrival]
  @apply(outcome)
  [arrival, outcome]
}

// Withdraws a waiting transaction. Its partners go on waiting.
pub fn Database.cancel(edit self, name: Str) -> List<Event> {
  claim identical(@values, old @values)

  entry = @entries.get(name) else fail Refusal.unknown_name(name)
  match entry.status {
    :canceled => []
    :committed | :aborted(_, _) => fail Refusal.already_finished(name)
    :waiting => {
      @apply(:canceled(name))
      [:canceled(name)]
    }
  }
}

// Decides how a transaction that has just arrived ends. Returns none if it has to wait.
fn Database.settle(self, name: Str) -> Event? {
  // The steps before a request are tried now, so that nobody waits for a transaction that already
  // can't commit. Their writes are dropped, so that a waiting transaction holds nothing.
  alone = @run_group([name])
  if @entry(name).transaction.request is none or alone is :aborted(_) { return alone }
  none
}

// The members share one draft, so an abort discards the writes of those who ran before it.
fn Database.run_group(self, group: [Text]) -> Event {
  var draft = Draft(@values)
  for name in group {
    for step in @entry(name).transaction.steps {
      draft.run(step) catch e {
        return :aborted(Abort { group, culprit: name, reason: e.reason })
      }
    }
  }

  :committed(Commit { group, writes: draft.writes() })
}

// Every change goes through here, whether it's new or is replayed from the journal.
pub fn Database.apply(edit self, event: Event) {
  claim event is :committed(_) or identical(@values, old @values)

  // A name is never forgotten, so it can never be run again.
  claim every name: Text {
    if (old @entries).has(name) { @entries.has(name) }
  }

  match event {
    :arrived(transaction) => {
      @entries[transaction.name] = Entry { transaction, status: :waiting }
      if transaction.request is some(request) {
        @waiting[(request.game, request.player)] = transaction.name
      }
    }
    :canceled(name) => @finish(name, :canceled)
    :committed(commit) => {
      for name in commit.group { @finish(name, :committed) }
      for write in commit.writes {
        match write.value {
          some(value) => @values[write.key] = value
          none => _ = @values.swap_remove(write.key)
        }
      }
    }
    :aborted(abort) => for name in abort.group {
      @finish(name, :aborted(abort.culprit, abort.reason))
    }
  }
}

fn Database.finish(edit self, name: Str, take status: Status) {
  edit entry = @entry(name)
  entry.status = status
  if entry.transaction.request is some(request) {
    _ = @waiting.swap_remove((request.game, request.player))
  }
}

pub fn Database.entry(self, name: Str) -> edit Entry {
  @entries.get(name) else panic("a transaction is only named after it has arrived")
}
