// Reads the script language, which README.md describes.
import shlex
import ./steps { Comparison, Condition, Step }
import ./transactions { Transaction }

pub data SyntaxError { line: Int, message: Text }

// Blank lines and comments never become a Line.
type Line { number: Int, keyword: Text, operands: List<Text> }

pub fn parse(script: [u8]) -> List<Transaction> {
  var lines = split_lines(script), found = List<Transaction>()
  while lines.pop_front() is some(first) { found.push(parse_transaction(first, edit lines)) }
  found
}

fn split_lines(script: [u8]) -> Deque<Line> {
  var lines = Deque<Line>(), number = 0
  for raw in (script.strip_prefix("\u{feff}") else script).split('\n') {
    number += 1
    text = (raw.strip_suffix("\r") else raw).utf8()
      else fail SyntaxError { line: number, message: "the line isn't UTF-8" }
    words = shlex.split(text, skip_comments: true)
      else fail SyntaxError { line: number, message: "a quote or an escape isn't finished" }
    keyword = words.first() else continue

    // Reports print these words, so none may start a line or move the cursor.
    if words.any(word => word.chars.any(c => c.is_unsafe_to_print())) {
      fail SyntaxError { line: number, message: "the line has a control character" }
    }

    lines.push_back(Line { number, keyword, operands: copy words[1..] })
  }

  lines
}

fn parse_transaction(first: Line, edit lines: Deque<Line>) -> Transaction {
  ("begin", [word]) = (first.keyword[..], first.operands[..]) else fail first.expected("begin NAME")
  name = first.name(word)
  var body = List<Step>()
  while lines.pop_front() is some(line) {
    match line.keyword {
      "commit" => {
        if not line.operands.is_empty() { fail line.expected("commit") }
        return Transaction { name, steps: body }
      }
      "begin" => break
      else => body.push(parse_step(line))
    }
  }

  fail first.error("{name} has no `commit`")
}

fn parse_step(line: Line) -> Step {
  match (line.keyword[..], line.operands[..]) {
    ("set", [key, value]) => :set(line.name(key), value)
    ("set", _) => fail line.expected("set KEY VALUE")
    ("add", [key, amount]) => :add(line.name(key), line.integer(amount))
    ("add", _) => fail line.expected("add KEY NUMBER")
    ("delete", [key]) => :delete(line.name(key))
    ("delete", _) => fail line.expected("delete KEY")
    ("check", [key, ..]) => :check(line.name(key), parse_condition(line, line.operands[1..]))
    ("check", _) => fail line.expected("check KEY CONDITION")
    ("abort", [reason]) => :abort(reason)
    ("abort", _) => fail line.expected("abort \"REASON\"")
    else => fail line.error("`{line.keyword}` isn't a step")
  }
}

fn parse_condition(line: Line, words: [Text]) -> Condition {
  match words {
    ["exists"] => :exists
    ["missing"] => :missing
    ["is", value] => :equals(value)
    [symbol, limit] if Comparison.all.first_where(it => it.symbol == symbol) is some(comparison) =>
      :compares(comparison, line.integer(limit))
    else => fail line.error("expected `exists`, `missing`, `is VALUE` or a test such as `>= 0`")
  }
}

fn Line.name(self, word: Str) -> Text {
  if word.is_empty() or word.chars.any(c => c.is_space()) {
    fail @error("\"{word}\" has to be one word")
  }

  word
}

fn Line.integer(self, word: Str) -> Int {
  word.to_int() else fail @error("`{word}` isn't a whole number that fits in 64 bits")
}

fn Line.expected(self, form: Str) -> SyntaxError { @error("expected `{form}`") }

fn Line.error(self, message: Str) -> SyntaxError { SyntaxError { line: @number, message } }
