// Reads the script language, which README.md describes.
import shlex
import time { Date, DayNumber }
import ./steps { Comparison, Condition, Step }
import ./times { Length, Minute, Span }
import ./transactions { Request, Transaction }

pub data SyntaxError { line: Int, message: Text }

// Blank lines and comments never become a Line.
type Line { number: Int, keyword: Text, operands: List<Text> }

pub fn parse(script: [u8]) -> List<Transaction> {
  var lines = split_lines(script), found = List<Transaction>()
  while lines.pop_front() is some(first) { found.push(parse_transaction(first, edit lines)) }
  found
}

fn split_lines(script: [u8]) -> Deque<Line> {
  var lines = Deque<Line>(), number = 0
  for raw in (script.strip_prefix("\u{feff}") else script).split('\n') {
    number += 1
    text = (raw.strip_suffix("\r") else raw).utf8()
      else fail SyntaxError { line: number, message: "the line isn't UTF-8" }

    words = split_words(text, number)
    keyword = words.first() else continue
    lines.push_back(Line { number, keyword, operands: copy words[1..] })
  }

  lines
}

// A control character can be in the line as it was typed, or in a word once its quotes are gone.
fn split_words(text: Str, number: Int) -> List<Text> {
  if may_hide_text(text) { fail control_character(number) }
  words = shlex.split(text, skip_comments: true)
    else fail SyntaxError { line: number, message: "a quote or an escape isn't finished" }
  if words.any(word => may_garble_report(word)) { fail control_character(number) }
  words
}

// An editor may show what follows a control character, or Unicode's line or paragraph separator, as
// a new line, even in a comment. But a line may have tabs, and the marks of right-to-left text.
fn may_hide_text(line: Str) -> Bool {
  line.chars.any(c => c != '\t' and Int(c) is 0..=0x1f | 0x7f..=0x9f | 0x2028 | 0x2029)
}

// Reports print the words, so they're held to more than their line is. This also catches a quoted
// tab, a mark of right-to-left text, and a control character that an escape such as $'\n' made.
fn may_garble_report(word: Str) -> Bool { word.chars.any(c => c.is_unsafe_to_print()) }

fn control_character(line: Int) -> SyntaxError {
  SyntaxError { line, message: "the line has a control character" }
}

fn parse_transaction(first: Line, edit lines: Deque<Line>) -> Transaction {
  ("begin", [word]) = (first.keyword[..], first.operands[..]) else fail first.expected("begin NAME")
  name = first.name(word)
  var transaction = Transaction { name, steps: [] }
  while lines.pop_front() is some(line) {
    match line.keyword {
      "commit" => {
        if not line.operands.is_empty() { fail line.expected("commit") }
        return transaction
      }
      "begin" => break
      "request" => {
        if transaction.request is not none { fail line.error("{name} already has a request") }
        transaction.request = parse_request(line, edit lines)
      }
      "with" | "on" | "as" | "lasting" | "using" =>
        fail line.error("`{line.keyword}` belongs directly below a request")
      else => {
        step = parse_step(line)
        check_variables(line, variables_after(transaction.request))
        if transaction.request is not none {
          transaction.remaining_steps.push(step)
        } else {
          transaction.steps.push(step)
        }
      }
    }
  }

  fail first.error("{name} has no `commit`")
}

fn parse_request(first: Line, edit lines: Deque<Line>) -> Request {
  [game, "for", asker] = first.operands[..] else fail first.expected("request GAME for PLAYER")
  player = first.listed_name(asker)
  var partners = Set<Text>(), spans = List<Span>(), roles = Set<Text>()
  var length: Length? = none, tables = Set<Text>()
  while lines.first() is some(line) {
    match line.keyword {
      "with" => partners.extend(line.operands.map(word => line.listed_name(word)))
      "on" => spans.append(parse_spans(line))
      "as" => roles.extend(line.operands.map(word => line.listed_name(word)))
      "lasting" => {
        if length is not none { fail line.error("the request already has a length") }
        length = parse_length(line)
      }
      "using" => {
        if line.operands.is_empty() { fail line.expected("using TABLE...") }
        tables.extend(line.operands.map(word => line.listed_name(word)))
      }
      else => break
    }

    _ = lines.pop_front()
  }

  if partners.is_empty() { fail first.error("the request needs `with PARTNER...`") }
  if spans.is_empty() {
    fail first.error("the request needs `on DAYS... at TIME...`")
  }

  if roles.is_empty() { fail first.error("the request needs `as ROLE...`") }
  if partners.has(player) { fail first.error("{player} can't be their own partner") }

  Request {
    game: first.name(game),
    player,
    partners: partners.keys(),
    times: spans,
    roles: roles.keys(),
    length,
    tables: tables.keys(),
  }
}

fn parse_spans(line: Line) -> List<Span> {
  words = line.operands
  at = words.find("at") else fail line.expected("on DAYS... at TIME...")
  if at == 0 or at == words.size - 1 { fail line.expected("on DAYS... at TIME...") }

  minutes = words[at + 1..].map(word => line.minute(word))
  words[..at].flat_map(word => {
    (first, last) = word.cut_text("..")
    (first_day, last_day) = (line.day(first), line.day(last else first))
    if last_day < first_day { fail line.error("`{word}` ends before it begins") }
    minutes.map(minute => Span { first_day, last_day, minute })
  })
}

fn parse_length(line: Line) -> Length {
  [word] = line.operands[..] else fail line.expected("lasting MINUTES")
  if word.to_int() is some(number) and Length.of(number) is some(length) { return length }
  fail line.error("`{word}` isn't a whole number of minutes from 1 to 1440")
}

fn parse_step(line: Line) -> Step {
  match (line.keyword[..], line.operands[..]) {
    ("set", [key, value]) => :set(line.name(key), value)
    ("set", _) => fail line.expected("set KEY VALUE")
    ("add", [key, amount]) => :add(line.name(key), line.integer(amount))
    ("add", _) => fail line.expected("add KEY NUMBER")
    ("delete", [key]) => :delete(line.name(key))
    ("delete", _) => fail line.expected("delete KEY")
    ("check", [key, ..]) => :check(line.name(key), parse_condition(line, line.operands[1..]))
    ("check", _) => fail line.expected("check KEY CONDITION")
    ("abort", [reason]) => :abort(reason)
    ("abort", _) => fail line.expected("abort \"REASON\"")
    else => fail line.error("`{line.keyword}` isn't a step")
  }
}

// Those that a step may use.
type Variables = not_yet | time_and_role | time_role_and_table

fn variables_after(request: read Request?) -> Variables {
  asked = request else return :not_yet
  if asked.tables.is_empty() { :time_and_role } else { :time_role_and_table }
}

// A $ with no letter after it, as in $5, is ordinary text.
fn check_variables(line: Line, allowed: Variables) {
  for word in line.operands {
    for rest in word.split('$').list()[1..] {
      variable = rest[..rest.bytes.find_where(byte => not byte.is_letter()) else rest.size]
      match (variable, allowed) {
        ("", _) | ("table", :time_role_and_table) => {}
        ("time" | "role", :time_and_role | :time_role_and_table) => {}
        ("time" | "role", :not_yet) =>
          fail line.error("${variable} only has a value after a request")
        ("table", _) => fail line.error("$table only has a value after a request with `using`")
        (_, :time_role_and_table) => fail line.error("${variable} isn't $time, $role or $table")
        else => fail line.error("${variable} isn't $time or $role")
      }
    }
  }
}

fn parse_condition(line: Line, words: [Text]) -> Condition {
  match words {
    ["exists"] => :exists
    ["missing"] => :missing
    ["is", value] => :equals(value)
    [symbol, limit] if Comparison.all.first_where(it => it.symbol == symbol) is some(comparison) =>
      :compares(comparison, line.integer(limit))
    else => fail line.error("expected `exists`, `missing`, `is VALUE` or a test such as `>= 0`")
  }
}

fn Line.name(self, word: Str) -> Text {
  if word.is_empty() or word.chars.any(c => c.is_space()) {
    fail @error("\"{word}\" has to be one word")
  }

  word
}

// Players, roles and tables come in lists, where a separator would pass for a name or part of one.
fn Line.listed_name(self, word: Str) -> Text {
  if word.has(',') or word is "and" | "or" {
    fail @error("`{word}` can't be a name, so separate names with spaces alone")
  }

  @name(word)
}

fn Line.integer(self, word: Str) -> Int {
  word.to_int() else fail @error("`{word}` isn't a whole number that fits in 64 bits")
}

fn Line.day(self, word: Str) -> DayNumber {
  date = Date.parse(word) else fail @error("`{word}` isn't a date such as 2027-01-08")
  date.day_number()
}

fn Line.minute(self, word: Str) -> Minute {
  parse_minute(word) else fail @error("`{word}` isn't a time from 00:00 to 23:59")
}

fn parse_minute(word: Str) -> Minute? {
  if word.size != 5 { return none }
  clock = try time.TimeOfDay.parse("{word}:00")
  clock.hour * 60 + clock.minute
}

fn Line.expected(self, form: Str) -> SyntaxError { @error("expected `{form}`") }

fn Line.error(self, message: Str) -> SyntaxError { SyntaxError { line: @number, message } }
