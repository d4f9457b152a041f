// The steps of a transaction, and the draft that holds their writes until they commit.

pub type Step =
  | set(key: Text, value: Text)
  | add(key: Text, amount: Int)
  | delete(key: Text)
  | check(key: Text, condition: Condition)
  | abort(reason: Text)

pub type Condition = exists | missing | equals(Text) | compares(Comparison, Int)

pub table Comparison | symbol: Str {
  below              | "<"
  at_most            | "<="
  equal              | "=="
  unequal            | "!="
  at_least           | ">="
  above              | ">"
}

fn Comparison.holds(self, left: Int, right: Int) -> Bool {
  match self {
    :below => left < right
    :at_most => left <= right
    :equal => left == right
    :unequal => left != right
    :at_least => left >= right
    :above => left > right
  }
}

// The values that a group agreed on, for $time, $role and $table.
pub data Agreed { time: Text, role: Text, table: Text? }

pub fn Step.filled_in(self, agreed: Agreed) -> Step {
  match self {
    :set(key, value) => :set(agreed.fill(key), agreed.fill(value))
    :add(key, amount) => :add(agreed.fill(key), amount)
    :delete(key) => :delete(agreed.fill(key))
    :check(key, :equals(value)) => :check(agreed.fill(key), :equals(agreed.fill(value)))
    :check(key, condition) => :check(agreed.fill(key), condition)
    :abort(reason) => :abort(agreed.fill(reason))
  }
}

// The name of a role or a table may have a $ in it, so neither is searched once it has gone in.
fn Agreed.fill(self, text: Str) -> Text {
  table = @table else return @fill_time_and_role(text)
  text.split_text("$table").map(part => @fill_time_and_role(part)).join(table)
}

fn Agreed.fill_time_and_role(self, text: Str) -> Text {
  text.replace("$time", @time).replace("$role", @role)
}

pub type Values = Map<Text, Text>

// A write with no value deletes its key.
pub data Write { key: Text, value: Text? }

pub data Aborted { reason: Text }

// ## What steps mean

// The key's value once the steps have run in order, beginning from `start`.
pub spec fn value_after(start: Values, done: [Step], key: Str) -> [u8]? {
  step = done.last() else return start.get(key)
  before = value_after(start, done[..done.size - 1], key)
  match step {
    :set(target, value) if target == key => value
    :add(target, amount) if target == key => signed_decimal((number_in(before) else 0) + amount)
    :delete(target) if target == key => none
    else => before
  }
}

// Says that none of the steps aborts.
pub spec fn all_pass(start: Values, done: [Step]) -> Bool {
  step = done.last() else return true
  earlier = done[..done.size - 1]
  all_pass(start, earlier) and match step {
    :set(_, _) | :delete(_) => true
    :add(key, amount) => number_in(value_after(start, earlier, key)) is some(n) and fits(n + amount)
    :check(key, condition) => satisfies(value_after(start, earlier, key), condition)
    :abort(_) => false
  }
}

spec fn satisfies(value: [u8]?, condition: Condition) -> Bool {
  match condition {
    :exists => value is not none
    :missing => value is none
    :equals(expected) => value is some(found) and found == expected
    :compares(comparison, limit) => number_in(value) is some(n) and match comparison {
      :below => n < limit
      :at_most => n <= limit
      :equal => n == limit
      :unequal => n != limit
      :at_least => n >= limit
      :above => n > limit
    }
  }
}

spec fn number_in(value: [u8]?) -> Int? {
  text = value else return 0
  n = try parsed_int(text)
  if fits(n) { n } else { none }
}

spec fn fits(n: Int) -> Bool { Int.min_value() <= n <= Int.max_value() }

// Says that the writes are all that the steps changed, and nothing else.
pub spec fn are_writes_of(start: Values, done: [Step], writes: [Write]) -> Bool {
  (every write in writes { write.value == value_after(start, done, write.key) })
    and every key: Text {
      value_after(start, done, key) == start.get(key) or any write in writes { write.key == key }
    }
}

// Says that each key has the value of a write to it, or its old one if there's no such write.
pub spec fn has_applied(before: Values, after: Values, writes: [Write]) -> Bool {
  every key: Text {
    (any write in writes { write.key == key and write.value == after.get(key) })
      or (after.get(key) == before.get(key) and every write in writes { write.key != key })
  }
}

// Once a step aborts, no later one can undo that.
pub proof fn abort_is_final(start: Values, done: [Step], rest: [Step]) {
  claim if all_pass(start, done + rest) { all_pass(start, done) }
}

// ## Running them

pub fn apply(edit values: Values, writes: [Write]) {
  claim has_applied(old values, values, writes)

  for at, write in writes {
    invariant has_applied(old values, values, writes[..at])

    match write.value {
      some(value) => values[write.key] = value
      none => _ = values.swap_remove(write.key)
    }
  }
}

// Steps see the committed values through a draft, and can change only the draft.
pub type Draft {
  pub readonly committed: read Values,
  changed: Map<Text, Text?>,
  pub readonly done: ProofOnly<List<Step>> = proof_only([]),
}
  claim all_pass(@committed, @done)
  claim every key: Text {
    value_after(@committed, @done, key) == match @changed.get(key) {
      some(written) => written
      none => @committed.get(key)
    }
  }

pub fn Draft.new(committed: Values) -> Draft { Draft { committed, changed: Map() } }

pub fn Draft.writes(self) -> List<Write> {
  claim are_writes_of(@committed, @done, result)

  @changed.map((key, value) => Write { key, value })
}

pub fn Draft.run(edit self, step: Step) {
  claim succeeds == all_pass(@committed, old @done + [step])
  claim if succeeds { @done == old @done + [step] }
  claim identical(@committed, old @committed)

  match step {
    :set(key, value) => @changed[key] = value
    :add(key, amount) => {
      sum = @number(key).checked_add(amount)
        else fail Aborted { reason: "adding {amount} to {key} would overflow" }
      @changed[key] = "{sum}"
    }
    :delete(key) => @changed[key] = none
    :check(key, condition) => @check(key, condition)
    :abort(reason) => fail Aborted { reason }
  }

  @done = proof_only(@done + [step])
}

fn Draft.check(self, key: Str, condition: Condition) {
  match (condition, @value(key)) {
    (:exists | :equals(_), none) => fail Aborted { reason: "{key} is missing" }
    (:missing, some(_)) => fail Aborted { reason: "{key} exists" }
    (:exists, some(_)) | (:missing, none) => {}
    (:equals(expected), some(value)) => if value != expected {
      fail Aborted { reason: "{key} is \"{value}\", not \"{expected}\"" }
    }
    (:compares(comparison, limit), _) => {
      number = @number(key)
      if not comparison.holds(number, limit) {
        fail Aborted { reason: "{key} is {number}, which isn't {comparison.symbol} {limit}" }
      }
    }
  }
}

fn Draft.value(self, key: Str) -> Str? {
  if @changed.get(key) is some(written) { return try written }
  try @committed.get(key)
}

// A missing key counts as 0, so that a counter needs no setting up.
fn Draft.number(self, key: Str) -> Int {
  value = @value(key) else return 0
  value.to_int() else fail Aborted { reason: "{key} is \"{value}\", which isn't a whole number" }
}
