// The jams command. This is the only module that touches files.
import cli
import io
import system
import ./input { BadInput }
import ./report
import ./road { Direction }
import ./screening
import ./sensors

// Finds the traffic jams in an expressway's sensor readings.
type Command =
  | report(readings: cli.File, Options)  // print what was found

Command is cli.Cli

data Options {
  out: cli.File?,                      // save to this file instead of printing
  direction: Direction = :increasing,  // how the kilometer posts change as traffic passes them
}

Options is cli.Cli { out as "-o --out", direction as "--direction" }

data Failure { exit_code: u8, message: Text }

const bad_data: u8 = 1
const cannot_read: u8 = 2
const cannot_write: u8 = 3

fn read_input(file: cli.File, out: cli.File?) -> Text {
  if out is some(output) and io.is_same_file(file.path(), output.path()) {
    fail Failure { exit_code: cannot_write, message: "--out would overwrite {file.text()}" }
  }

  io.read_text(file.path())
}

fn load<T: Owned>(file: cli.File, out: cli.File?, parse: fn(Str) -> T fails BadInput) -> T {
  text = read_input(file, out) catch io.Error(e) {
    fail Failure { exit_code: cannot_read, message: "{e}" }
  }

  parse(text) catch e {
    fail Failure { exit_code: bad_data, message: "{file.text()}: {e.message}" }
  }
}

fn write(out: Path?, text: Str) {
  io.save_or_print(out, add => add(text)) catch e {
    fail Failure { exit_code: cannot_write, message: "{e}" }
  }
}

fn run(command: Command) {
  match command {
    :report(readings, options) => {
      found = load(readings, options.out, text => sensors.parse(text, options.direction))
      write(options.out?.path(), report.text(found.map(screening.screen)))
    }
  }
}

fn main() -> u8 {
  command = cli.read<Command>("jams") catch e { return cli.report(e) }
  run(command) catch failure {
    return io.report(failure.exit_code, "jams: {system.unquoted_line(failure.message)}")
  }

  0
}
