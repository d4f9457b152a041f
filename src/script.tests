fn complaint(script: [u8]) -> Text? {
  _ = parse(script) catch e { return "{e.line}: {e.message}" }
  none
}

// The lines start at line 2.
fn complaint_about(lines: Str) -> Text? { complaint("begin t\n{lines}\ncommit") }

const every_step = """
  # A comment.
  begin setup
    set name "Ann O'Hara"  # Another.
    add credits -5

    delete name
    check name missing
    check credits exists
    check credits is -5
    check credits <= 0
    abort "no car"
  commit
  begin empty
  commit
  """

test "reads every step" {
  body: List<Step> = [
    :set("name", "Ann O'Hara"),
    :add("credits", -5),
    :delete("name"),
    :check("name", :missing),
    :check("credits", :exists),
    :check("credits", :equals("-5")),
    :check("credits", :compares(:at_most, 0)),
    :abort("no car"),
  ]

  expect parse(every_step)
    == [Transaction { name: "setup", steps: body }, Transaction { name: "empty", steps: [] }]
}

expect parse("").is_empty()
expect parse("\u{feff}" + every_step.replace("\n", "\r\n")) == parse(every_step)

test "a mistake is reported with its line" {
  expect complaint("set a 1") == "1: expected `begin NAME`"
  expect complaint("\nbegin t\nset a 1") == "2: t has no `commit`"
  expect complaint([0xff]) == "1: the line isn't UTF-8"
  expect complaint_about("begin u") == "1: t has no `commit`"
  expect complaint_about("commit now") == "2: expected `commit`"
  expect complaint_about("put a 1") == "2: `put` isn't a step"
  expect complaint_about("set a") == "2: expected `set KEY VALUE`"
  expect complaint_about("delete a b") == "2: expected `delete KEY`"
  expect complaint_about("set 'a b' 1") == `2: "a b" has to be one word`
  expect complaint_about("delete ''") == `2: "" has to be one word`
  expect complaint_about("set a 'b") == "2: a quote or an escape isn't finished"
  expect complaint_about(`set a $'b\nc'`) == "2: the line has a control character"
  expect complaint_about("abort no car") == "2: expected `abort \"REASON\"`"
  expect complaint_about("add a 9223372036854775808")
    == "2: `9223372036854775808` isn't a whole number that fits in 64 bits"
  expect complaint_about("check a = 1")
    == "2: expected `exists`, `missing`, `is VALUE` or a test such as `>= 0`"
}

const with_request = """
  begin ann-raid
    add credits -5
    request raid for ann
      with bob cy bob
      on 1970-01-01..1970-01-03 1970-01-09 at 19:00
      as tank healer
      on 1970-01-02 at 00:00 23:59
    delete x
  commit
  """

test "reads a request, and the steps on either side of it" {
  request = Request {
    game: "raid",
    player: "ann",
    partners: ["bob", "cy"],
    times: [
      Span { first_day: 0, last_day: 2, minute: 1140 },
      Span { first_day: 8, last_day: 8, minute: 1140 },
      Span { first_day: 1, last_day: 1, minute: 0 },
      Span { first_day: 1, last_day: 1, minute: 1439 },
    ],
    roles: ["tank", "healer"],
  }

  (before, after) = (Step.add("credits", -5), Step.delete("x"))
  expect parse(with_request)
    == [Transaction { name: "ann-raid", steps: [before], request, remaining_steps: [after] }]
}

test "repeated lines add to the partners and the roles" {
  split =
    with_request.replace("bob cy bob", "bob\nwith cy").replace("tank healer", "tank\nas healer")
  expect parse(split) == parse(with_request)
}

fn complaint_after(right: Str, wrong: Str) -> Text? {
  complaint(with_request.replace(right, wrong))
}

test "a mistake in a request is reported with its line" {
  expect complaint_after("for ann", "ann") == "3: expected `request GAME for PLAYER`"
  expect complaint_after("cy", "ann") == "3: ann can't be their own partner"
  expect complaint_after("bob cy bob", "") == "3: the request needs `with PARTNER...`"
  expect complaint_after("on ", "# ") == "3: the request needs `on DAYS... at TIME...`"
  expect complaint_after("as ", "# ") == "3: the request needs `as ROLE...`"
  expect complaint_after(each("at 19:00", "19:00"), "") == "5: expected `on DAYS... at TIME...`"
  expect complaint_after("01-09", "02-29") == "5: `1970-02-29` isn't a date such as 2027-01-08"
  expect complaint_after("01-01", "01-04") == "5: `1970-01-04..1970-01-03` ends before it begins"
  expect complaint_after("delete x", "request raid for bob") == "8: ann-raid already has a request"
  expect complaint_after("add credits -5", "as bard") == "2: `as` belongs directly below a request"
  for wrong in ["24:00", "19:60", "7pm", "9:00", "19:00:30"] {
    expect complaint_after("19:00", wrong) == "5: `{wrong}` isn't a time from 00:00 to 23:59"
  }
}

test "a length goes anywhere in a request" {
  (line, length) = (each("with bob", "as tank", "on 1970-01-02", "delete x"), each(1, 90, 1440))
  [transaction] = parse(with_request.replace(line, "lasting {length}\n{line}"))[..] else panic("no")
  expect transaction.request?.length == length
}

test "a mistake in a length is reported with its line" {
  expect complaint_after("delete x", each("lasting", "lasting 60 90", "lasting 2 hours"))
    == "8: expected `lasting MINUTES`"
  expect complaint_after("delete x", "lasting 60\nlasting 60")
    == "9: the request already has a length"
  expect complaint_after("delete x", "delete x\nlasting 60")
    == "9: `lasting` belongs directly below a request"
  for wrong in ["0", "-5", "1441", "1.5", "2h", "99999999999999999999"] {
    expect complaint_after("delete x", "lasting {wrong}")
      == "8: `{wrong}` isn't a whole number of minutes from 1 to 1440"
  }
}

test "tables add up in order, and each counts once" {
  text =
    with_request.replace("with bob", "using big at\nwith bob").replace("delete x", "using 3 big")
  expect parse(text)[0].request?.tables == ["big", "at", "3"]
}

test "a mistake in the tables is reported with its line" {
  expect complaint_after("delete x", "using") == "8: expected `using TABLE...`"
  expect complaint_after("delete x", "using big 'a b'") == `8: "a b" has to be one word`
  expect complaint_after("delete x", "using ''") == `8: "" has to be one word`
  expect complaint_after("add credits -5", "using big")
    == "2: `using` belongs directly below a request"
}

test "only $time and $role are variables, and only after the request" {
  expect complaint_after("delete x", "set x/$time/$role $5") is none
  expect complaint_after("delete x", "delete $times") == "8: $times isn't $time or $role"
  expect complaint_after("credits", "$role") == "2: $role only has a value after a request"
}

test "$table is a variable too, after a request that names tables" {
  needs_using = "$table only has a value after a request with `using`"
  expect complaint_after("delete x", "using big\ndelete $table/$time") is none
  expect complaint_after("delete x", "delete $table") == "8: {needs_using}"
  expect complaint(with_request.replace("credits", "$table").replace("delete x", "using big"))
    == "2: {needs_using}"
  expect complaint_after("delete x", "using big\ndelete $tables")
    == "9: $tables isn't $time, $role or $table"
}

const with_table = with_request.replace("delete x", "lasting 90\nusing big small\ndelete $table")

test "a damaged script is read or refused, and never panics" (position: u16, new_byte: u8?) {
  var script = concat([every_step, "\n", with_request, "\n", with_table])
  index = Int(position) % script.size
  if new_byte is some(byte) { script[index] = byte } else { script.truncate(index) }
  _ = complaint(script)
}

// ## Names that were meant as a list

table Piece   | text: Str {
  comma       | ","
  conjunction | "and"
  choice      | "or"
  capital     | "Or"
  letter      | "c"
}

type Pieces = List<Piece> where 1 <= it.size <= 3

test "a word is refused just where it would be a name, and only if it separates a list" (
  pieces: Pieces,
) {
  word = pieces.map(piece => piece.text).join("")
  separates = pieces.has(:comma) or pieces[..] is [:conjunction] | [:choice]
  for written in [word, "'{word}'", "\"{word}\"", "\\{word}", "{word[..1]}''{word[1..]}"] {
    for (line, right, wrong) in [
      (3, "for ann", "for WORD"),
      (4, "with bob", "with WORD bob"),
      (4, "cy bob", "cy WORD"),
      (5, "cy bob", "cy\nwith WORD"),
      (6, "tank healer", "tank WORD healer"),
      (8, "delete x", "as WORD"),
      (8, "delete x", "using WORD"),
      (9, "delete x", "using big\nusing small WORD corner"),
    ] {
      refusal = "{line}: `{word}` can't be a name, so separate names with spaces alone"
      expect complaint_after(right, wrong.replace("WORD", written))
        == if separates { refusal } else { none }
    }

    for (right, other) in [
      ("ann-raid", "WORD"),
      ("raid for", "WORD for"),
      ("delete x", "set WORD WORD\nadd WORD 1\ndelete WORD\ncheck WORD is WORD\nabort WORD"),
      ("healer", "healer # WORD"),
    ] {
      expect complaint_after(right, other.replace("WORD", written)) is none
    }
  }
}

expect complaint_after("cy", "'lee, max'")
  == "4: `lee, max` can't be a name, so separate names with spaces alone"

// ## Control characters

// Unicode's controls, and its two other line breaks.
fn is_control_code(code: Int) -> Bool { code < 32 or 127 <= code < 160 or code is 0x2028 | 0x2029 }

fn char_of(code: Int) -> Char { Char.of(u32(code)) else panic("that's no character") }

const commented = "# One.\r\nbegin t  # Two\t# more.\n\n\tset k 'a b'\r\n \ncommit # End.\r"

test "a control character is refused wherever it is, but for a tab or a line's ending" {
  for code in 0..0x2100 {
    if not is_control_code(code) or code is 9 | 10 { continue }
    for at in 0..=commented.size {
      (before, after) = (commented[..at], commented[at..])
      text = "{before}{char_of(code)}{after}"
      ends_line = not before.ends_with("\r") and (after.is_empty() or after.starts_with("\n"))
      if code == 13 and ends_line {
        expect parse(text) == parse(commented)
      } else {
        expect complaint(text) == "{before.count("\n") + 1}: the line has a control character"
      }
    }
  }
}

test "a comment may have a tab, or any other character" {
  for code in 0..0xd800 {
    if code == 9 or not is_control_code(code) {
      expect parse(commented.replace("Two", "a{char_of(code)}b")) == parse(commented)
    }
  }
}

test "a word may not have a tab, a direction mark or an escaped control, though a comment may" {
  word = each("'a\tb'", "a\u{200f}b", `$'a\x1bb'`)
  expect complaint_about("set k {word}") == "2: the line has a control character"
  expect complaint_about("set k v # {word}") is none
}
