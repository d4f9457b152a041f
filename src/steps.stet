// The steps of a transaction, and the draft that holds their writes until they commit.

pub type Step =
  | set(key: Text, value: Text)
  | add(key: Text, amount: Int)
  | delete(key: Text)
  | check(key: Text, condition: Condition)
  | abort(reason: Text)

pub type Condition = exists | missing | equals(Text) | compares(Comparison, Int)

pub table Comparison | symbol: Str {
  below              | "<"
  at_most            | "<="
  equal              | "=="
  unequal            | "!="
  at_least           | ">="
  above              | ">"
}

fn Comparison.holds(self, left: Int, right: Int) -> Bool {
  match self {
    :below => left < right
    :at_most => left <= right
    :equal => left == right
    :unequal => left != right
    :at_least => left >= right
    :above => left > right
  }
}

// Puts the values that the group agreed on in place of $time and $role.
pub fn Step.filled_in(self, time: Str, role: Str) -> Step {
  match self {
    :set(key, value) => :set(fill(key, time, role), fill(value, time, role))
    :add(key, amount) => :add(fill(key, time, role), amount)
    :delete(key) => :delete(fill(key, time, role))
    :check(key, :equals(value)) => :check(fill(key, time, role), :equals(fill(value, time, role)))
    :check(key, condition) => :check(fill(key, time, role), condition)
    :abort(reason) => :abort(fill(reason, time, role))
  }
}

// The role goes in last, since its name may have a $ in it.
fn fill(text: Str, time: Str, role: Str) -> Text {
  text.replace("$time", time).replace("$role", role)
}

pub type Values = Map<Text, Text>

// A write with no value deletes its key.
pub data Write { key: Text, value: Text? }

pub data Aborted { reason: Text }

// Steps see the committed values through a draft, and can change only the draft.
pub type Draft { committed: read Values, changed: Map<Text, Text?> }

pub fn Draft.new(committed: Values) -> Draft { Draft { committed, changed: Map() } }

pub fn Draft.writes(self) -> List<Write> { @changed.map((key, value) => Write { key, value }) }

pub fn Draft.run(edit self, step: Step) {
  match step {
    :set(key, value) => @changed[key] = value
    :add(key, amount) => {
      sum = @number(key).checked_add(amount)
        else fail Aborted { reason: "adding {amount} to {key} would overflow" }
      @changed[key] = "{sum}"
    }
    :delete(key) => @changed[key] = none
    :check(key, condition) => @check(key, condition)
    :abort(reason) => fail Aborted { reason }
  }
}

fn Draft.check(self, key: Str, condition: Condition) {
  match (condition, @value(key)) {
    (:exists | :equals(_), none) => fail Aborted { reason: "{key} is missing" }
    (:missing, some(_)) => fail Aborted { reason: "{key} exists" }
    (:exists, some(_)) | (:missing, none) => {}
    (:equals(expected), some(value)) => if value != expected {
      fail Aborted { reason: "{key} is \"{value}\", not \"{expected}\"" }
    }
    (:compares(comparison, limit), _) => {
      number = @number(key)
      if not comparison.holds(number, limit) {
        fail Aborted { reason: "{key} is {number}, which isn't {comparison.symbol} {limit}" }
      }
    }
  }
}

fn Draft.value(self, key: Str) -> Str? {
  if @changed.get(key) is some(written) { return try written }
  try @committed.get(key)
}

// A missing key counts as 0, so that a counter needs no setting up.
fn Draft.number(self, key: Str) -> Int {
  value = @value(key) else return 0
  value.to_int() else fail Aborted { reason: "{key} is \"{value}\", which isn't a whole number" }
}
