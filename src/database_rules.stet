// The terms that the database's claims use, and the rule for which events it may apply.
part of database

// The engine is proved to decide on no other event, and one that's replayed is tested.
fn Database.allows(self, event: Event) -> Bool {
  match event {
    :arrived(transaction) => not @entries.has(transaction.name)
      and not (transaction.request is some(request)
        and @waiting.has((request.game, request.player)))
    :canceled(name) => @is_waiting(name)
    :committed(commit) => @can_end(commit.group)
    :aborted(abort) => @can_end(abort.group)
  }
}

fn Database.can_end(self, group: [Text]) -> Bool {
  every a in 0..group.size {
    @is_waiting(group[a]) and every b in 0..a { group[a] != group[b] }
  }
}

fn Database.is_waiting(self, name: Str) -> Bool {
  @entries.get(name) is some(entry) and entry.status is :waiting
}

spec fn Database.request_of(self, name: Str) -> Request? {
  try @entries.get(name)?.transaction.request
}
