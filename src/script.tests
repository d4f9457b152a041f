fn complaint(script: [u8]) -> Text? {
  _ = parse(script) catch e { return "{e.line}: {e.message}" }
  none
}

// The lines start at line 2.
fn complaint_about(lines: Str) -> Text? { complaint("begin t\n{lines}\ncommit") }

const every_step = """
  # A comment.
  begin setup
    set name "Ann O'Hara"  # Another.
    add credits -5

    delete name
    check name missing
    check credits exists
    check credits is -5
    check credits <= 0
    abort "no car"
  commit
  begin empty
  commit
  """

test "reads every step" {
  body: List<Step> = [
    :set("name", "Ann O'Hara"),
    :add("credits", -5),
    :delete("name"),
    :check("name", :missing),
    :check("credits", :exists),
    :check("credits", :equals("-5")),
    :check("credits", :compares(:at_most, 0)),
    :abort("no car"),
  ]

  expect parse(every_step)
    == [Transaction { name: "setup", steps: body }, Transaction { name: "empty", steps: [] }]
}

expect parse("").is_empty()
expect parse("\u{feff}" + every_step.replace("\n", "\r\n")) == parse(every_step)

test "a mistake is reported with its line" {
  expect complaint("set a 1") == "1: expected `begin NAME`"
  expect complaint("\nbegin t\nset a 1") == "2: t has no `commit`"
  expect complaint([0xff]) == "1: the line isn't UTF-8"
  expect complaint_about("begin u") == "1: t has no `commit`"
  expect complaint_about("commit now") == "2: expected `commit`"
  expect complaint_about("put a 1") == "2: `put` isn't a step"
  expect complaint_about("set a") == "2: expected `set KEY VALUE`"
  expect complaint_about("set 'a b' 1") == `2: "a b" has to be one word`
  expect complaint_about("delete ''") == `2: "" has to be one word`
  expect complaint_about("set a 'b") == "2: a quote or an escape isn't finished"
  expect complaint_about(`set a $'b\nc'`) == "2: the line has a control character"
  expect complaint_about("abort no car") == "2: expected `abort \"REASON\"`"
  expect complaint_about("add a 9223372036854775808")
    == "2: `9223372036854775808` isn't a whole number that fits in 64 bits"
  expect complaint_about("check a = 1")
    == "2: expected `exists`, `missing`, `is VALUE` or a test such as `>= 0`"
}

test "a damaged script is read or refused, and never panics" (position: u16, new_byte: u8?) {
  var script = copy every_step.bytes
  index = Int(position) % script.size
  if new_byte is some(byte) { script[index] = byte } else { script.truncate(index) }
  _ = complaint(script)
}
