// Runs the real main on a simulated machine, whose database is in the folder db.
import file_details
import io
import sim
import server/scenarios { CommandResult, run_command }
import ../main
import ./scripts { ann_raid, big_raid, setup, sign_up }

pub fn with_machine(scene: fn()) { scenarios.run(main.main, autostart: false, scene) }

pub fn output_of(command: Str, input: Str = "", repeats: [Text] = []) -> Text {
  ran = run_command("db {command}", input: input)
  expect (ran.exit_code, ran.stderr) == (0, repeats.map(name => already_arrived(name)).join(""))
  ran.stdout
}

pub fn submit_script(text: Str) -> Text { output_of("submit", text) }

pub fn already_arrived(name: Str) -> Text {
  "entangle: {name} had already arrived, and wasn't run again\n"
}

pub fn complaint(exit_code: Int, message: Str) -> CommandResult {
  CommandResult { exit_code, stderr: "entangle: {message}\n" }
}

pub const whole_state: List<Text> = ["db status", "db teams", "db values"]

// As `cp -al` does, with the head before the journal.
pub fn link_copy(from: Str, to: Str) {
  io.make_folders("./{to}")
  for name in io.list_names("./{from}") {
    file_details.make_hard_link("./{from}/{name}", "./{to}/{name}")
  }
}

// ## Interrupting a command

// No command needs this many.
const operation_limit = 60

// The test is run once for each of the command's file operations, with `meanwhile` just before that
// one. That's passed the paused process. The test is also run with no pause, and then the second
// result is none.
pub fn pause_at_each_operation<T>(
  command: Str,
  input: Str,
  meanwhile: concurrent fn(Int) -> T,
) -> (CommandResult, T?) {
  operation = each(1..=operation_limit)
  (ran, result) =
    sim.pause_at_file_operation(operation, 1m, () => run_command(command, input), meanwhile)
  if operation == operation_limit { expect result is none }  // So no operation was left out.

  (ran, result)
}

pub fn kill_at_each_operation(command: Str, input: Str = "") {
  _ = pause_at_each_operation(command, input, process => sim.kill(process))
}

// ## Databases to start from

pub fn with_lounge(scene: fn()) {
  with_machine(() => {
    expect submit_script(setup) == "setup: committed\n"
    scene()
  })
}

pub fn with_ann_waiting(scene: fn()) {
  with_lounge(() => {
    _ = submit_script(ann_raid)
    scene()
  })
}

// Team 1 has another team in the minute before it, and one in the minute after.
pub fn with_three_teams(scene: fn()) {
  with_machine(() => {
    script = "begin opening\nset credits/ann 20\ncommit\n"
      + big_raid
      + sign_up("bob", "raid", "ann", "healer")
      + sign_up("ann", "chess", "cy", "white", at: "22:00", lasting: 60, using: "big")
      + sign_up("cy", "chess", "ann", "black", at: "22:00")
      + sign_up("bob", "darts", "dee", "first", at: "18:59")
      + sign_up("dee", "darts", "bob", "second", at: "18:59")
    expect submit_script(script) == """
      opening: committed
      ann-raid: committed on team 1, as tank at 2027-01-13T19:00 until 22:00 on big
      bob-raid: committed on team 1, as healer at 2027-01-13T19:00 until 22:00 on big
      ann-chess: committed on team 2, as white at 2027-01-13T22:00 until 23:00 on big
      cy-chess: committed on team 2, as black at 2027-01-13T22:00 until 23:00 on big
      bob-darts: committed on team 3, as first at 2027-01-13T18:59
      dee-darts: committed on team 3, as second at 2027-01-13T18:59

      """
    scene()
  })
}
