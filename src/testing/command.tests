// Runs the real main on a simulated machine.
import server/scenarios { CommandResult, run_command }
import ../main

// Runs `scene` in a folder that has the readings in r.csv, and the rows of interchanges in i.csv.
// The scene can call `run_command` many times, and read and write other files.
pub fn with_files(readings: Str = "", interchanges: Str = "", scene: fn()) {
  names = "name,km\n{interchanges}\n"
  scenarios.run(main.main, autostart: false, files: [("r.csv", readings), ("i.csv", names)], scene)
}

// Runs a single command in such a folder.
pub fn run_on(arguments: Str, readings: Str, interchanges: Str = "") -> CommandResult {
  var outcome = CommandResult {}
  with_files(readings, interchanges, () => { outcome = run_command(arguments) })
  outcome
}
