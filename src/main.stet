import cli
import io
import system
import time { Date }
import ./database { Refusal }
import ./journal { Damaged, Unconfirmed }
import ./report
import ./script { SyntaxError }
import ./store { NoDatabase }
import ./team_numbers { TeamNumber }

// Runs transactions that wait for their partners, and commit as one group.
data Options {
  folder: cli.File,  // the database's folder
  command: Command,
}

type Command =
  | submit(script: cli.File?)  // run a script, from a file or standard input
  | cancel(name: Text)  // withdraw a waiting transaction
  | call_off(number: TeamNumber)  // call off a team, and free its players and its table
  | teams  // list the teams that have formed
  | schedule(day: Date)  // list the teams that play on a date, in order of their starts
  | waiting  // list the waiting transactions, and their unmet conditions
  | status(names: List<Text>)  // say how these transactions stand, or all of them
  | get(key: Text)  // print a committed value
  | values(prefix: Text?)  // list the committed values, or those whose keys begin with PREFIX

Options is cli.Cli { folder as "DB", command as "COMMAND" }

data NoSuchKey { key: Text }

// What a command that succeeds has for standard output, and its lines for standard error.
data Output { text: Text, notices: List<Text> = [] }

fn main() -> u8 {
  options = cli.read<Options>("entangle") catch e { return cli.report(e) }
  folder = options.folder.text()

  // Nothing is printed until it has been saved.
  output = run(options.folder.path(), options.command) catch failure {
    return match failure {
      SyntaxError(e) => complain(1, "line {e.line}: {e.message}")
      Refusal(refusal) => complain(1, report.refusal(refusal))
      NoSuchKey(e) => complain(1, "{e.key} has no value")
      NoDatabase(_) => complain(3, "there's no database in {folder}")
      Damaged(e) => complain(3, "the database in {folder} is damaged: {e.detail}")
      Unconfirmed(e) => complain(3, "the change may not be saved, so run it again: {e.cause}")
      io.Error(e) => complain(3, "{e}")
    }
  }

  are_notices_lost = not write_notices(output.notices)
  io.with_stdout(add => add(output.text)) catch e {
    return complain(3, "the command finished, but its output was lost: {e}")
  }

  if are_notices_lost {
    return complain(3, "the command finished, but its notices were lost")
  }

  0
}

fn run(folder: Path, command: Command) -> Output {
  match command {
    :submit(file) => submit(folder, io.reader_or_stdin(file?.path()).read_all())
    :cancel(name) => Output { text: cancel(folder, name) }
    :call_off(number) => Output { text: call_off(folder, number) }
    :teams => Output { text: report.teams(store.load(folder)) }
    :schedule(day) => Output { text: report.schedule(store.load(folder), day) }
    :waiting => Output { text: report.waiting(store.load(folder)) }
    :status(names) => Output { text: status(folder, names) }
    :get(key) => Output { text: get(folder, key) }
    :values(prefix) => Output { text: report.values(store.load(folder), prefix else "") }
  }
}

fn submit(folder: Path, text: [u8]) -> Output {
  transactions = script.parse(text)
  saved = store.change(folder, may_create: true, (edit db) => {
    transactions.flat_map(transaction => db.submit(transaction))
  })

  Output {
    text: report.submission(saved.db, transactions, saved.events),
    notices: report.repeats(transactions, saved.events),
  }
}

fn cancel(folder: Path, name: Text) -> Text {
  saved = store.change(folder, may_create: false, (edit db) => db.cancel(name))
  report.statuses(saved.db, [name])
}

fn call_off(folder: Path, number: TeamNumber) -> Text {
  saved = store.change(folder, may_create: false, (edit db) => db.call_off(number))
  report.call_off(saved.db, number, saved.events)
}

fn status(folder: Path, names: [Text]) -> Text {
  db = store.load(folder)
  if names.is_empty() { return report.statuses(db, db.entries.keys()) }
  if names.first_where(name => not db.entries.has(name)) is some(name) {
    fail Refusal.unknown_name(name)
  }

  report.statuses(db, names)
}

fn get(folder: Path, key: Text) -> Text {
  db = store.load(folder)
  value = db.values.get(key) else fail NoSuchKey { key }
  "{value}\n"
}

// Begins each line on standard error.
const line_prefix = "entangle: "

// Returns false if they were lost.
fn write_notices(notices: [Text]) -> Bool {
  var text = ""
  for notice in notices { text.add("{line_prefix}{notice}\n") }
  text.is_empty() or Stderr.write(text) is :done
}

fn complain(exit_code: u8, message: Str) -> u8 {
  io.report(exit_code, "{system.unquoted_line(line_prefix)}{system.unquoted_line(message)}")
}
