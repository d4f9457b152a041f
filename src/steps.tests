fn writes_of(steps: [Step]) -> List<Write> {
  committed: Values = Map.of_pairs([("credits", "5"), ("name", "Ann")])
  var draft = Draft(committed)
  for step in steps { draft.run(step) }
  draft.writes()
}

fn abort_reason(steps: [Step]) -> Text? {
  _ = writes_of(steps) catch e { return e.reason }
  none
}

test "a step sees the writes before it" {
  expect writes_of([:add("credits", 2), :add("credits", -10)])
    == [Write { key: "credits", value: "-3" }]
  expect writes_of([:delete("credits"), :check("credits", :missing), :add("credits", 1)])
    == [Write { key: "credits", value: "1" }]
  expect writes_of([:set("name", "Bob"), :check("name", :equals("Bob")), :delete("name")])
    == [Write { key: "name", value: none }]
}

test "a step that can't go on says why" {
  expect abort_reason([:abort("no car")]) == "no car"
  expect abort_reason([:check("name", :exists), :check("age", :exists)]) == "age is missing"
  expect abort_reason([:check("age", :equals(""))]) == "age is missing"
  expect abort_reason([:check("name", :missing)]) == "name exists"
  expect abort_reason([:check("name", :equals("Bob"))]) == `name is "Ann", not "Bob"`
  expect abort_reason([:check("age", :compares(:above, 0))]) == "age is 0, which isn't > 0"
  expect abort_reason([:add("name", 1)]) == `name is "Ann", which isn't a whole number`
  expect abort_reason([:add("credits", Int.max_value())])
    == "adding 9223372036854775807 to credits would overflow"
}

test "the agreed values go into every key and text" {
  written: List<Step> = [
    :set("$time/$role", "$role $5"),
    :add("$time", 1),
    :delete("$role"),
    :check("$time", :equals("$role")),
    :check("$time", :missing),
    :abort("not $role"),
  ]

  agreed = Agreed { time: "noon", role: "x$time", table: each(none, "big") }
  expect written.map(step => step.filled_in(agreed)) == [
    :set("noon/x$time", "x$time $5"),
    :add("noon", 1),
    :delete("x$time"),
    :check("noon", :equals("x$time")),
    :check("noon", :missing),
    :abort("not x$time"),
  ]
}

test "a table goes in too, and a $ in its name or the role's is plain text" {
  agreed = Agreed { time: "noon", role: "r$table", table: "t$role$time" }
  expect Step.set("$table/$role/$time/$table", "$$table").filled_in(agreed)
    == :set("t$role$time/r$table/noon/t$role$time", "$t$role$time")
  expect Step.delete("$$table $$role").filled_in(Agreed { ..agreed, role: "table", table: "role" })
    == :delete("$role $table")
}

test "each comparison, below its limit, at it and above it" {
  passing = Comparison.all.map(comparison => {
    limits = [4, 5, 6].filter(limit => {
      abort_reason([:check("credits", :compares(comparison, limit))]) is none
    })

    "5 {comparison.symbol} {limits}"
  })

  expect passing.join("; ") == "5 < [6]; 5 <= [5, 6]; 5 == [5]; 5 != [4, 6]; 5 >= [4, 5]; 5 > [4]"
}
