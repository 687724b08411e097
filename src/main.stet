// The jams command. This is the only module that touches files.
import cli
import io
import system
import ./bottlenecks
import ./clock { Time }
import ./input { BadInput }
import ./interchanges { Interchange }
import ./picture/calendar
import ./picture/page
import ./regions { Thresholds }
import ./report
import ./road { Direction }
import ./sample
import ./sensors { kmh }
import ./study { Settings, Study }

// Finds the traffic jams in an expressway's sensor readings.
type Command =
  | draw(readings: cli.File, Options)  // draw the map as SVG
  | report(readings: cli.File, Options)  // list every jam, and the rejected readings
  | bottlenecks(readings: cli.File, Options, Output)  // rank the places that jam, over many days
  | sample(folder: cli.File)  // make up a morning's data, to try the other commands on

Command is cli.Cli

data Options {
  out: cli.File?,  // save to this file instead of printing
  interchanges: cli.File?,  // a CSV file with the columns name and km
  near: NearMeters = 0,  // name a jam for an interchange up to this many meters away
  title: Text = "Traffic jams in spacetime",  // the heading
  direction: Direction = :increasing,  // how the kilometer posts change as traffic passes them
  slow: Kmh = 40,  // traffic is slow below this many km/h
  free: Kmh = 80,  // measure delay against this many km/h
  reach: Meters = 1000,  // hatch the road beyond this many meters from a working sensor
  since: TimeText?,  // start the map at this time
  until: TimeText?,  // end the map at this time
} where slow <= free, "--slow is above --free", is_period(since, until), "--from isn't before --to"

type Kmh = Int where 1 <= it <= 250
type Meters = Int where it >= 100
type NearMeters = Int where 0 <= it <= 5000
type TimeText = Text where clock.parse(it) is not none, "should look like 2027-01-08T07:30"

Options is cli.Cli {
  since as "--from TIME", until as "--to TIME", out as "-o --out", direction as "--direction"
}

data Output {
  format: Format = :text,  // a report, a table for a spreadsheet, or a calendar
}

type Format = text | csv | svg

Output is cli.Cli { format as "--format" }

data Failure { exit_code: u8, message: Text }

const bad_data: u8 = 1
const cannot_read: u8 = 2
const cannot_write: u8 = 3

fn read_input(file: cli.File, out: cli.File?) -> Text {
  if out is some(output) and io.is_same_file(file.path(), output.path()) {
    fail Failure { exit_code: cannot_write, message: "--out would overwrite {file.text()}" }
  }

  io.read_text(file.path())
}

fn load<T: Owned>(file: cli.File, out: cli.File?, parse: fn(Str) -> T fails BadInput) -> T {
  text = read_input(file, out) catch io.Error(e) {
    fail Failure { exit_code: cannot_read, message: "{e}" }
  }

  parse(text) catch e {
    fail Failure { exit_code: bad_data, message: "{file.text()}: {e.message}" }
  }
}

fn write(out: Path?, text: Str) {
  io.save_or_print(out, add => add(text)) catch e {
    fail Failure { exit_code: cannot_write, message: "{e}" }
  }
}

fn analyze(readings: cli.File, options: Options) -> Study {
  claim if succeeds {
    result.settings.reach == options.reach
      and result.settings.near == options.near
      and result.settings.thresholds.slow == options.slow * kmh
      and result.settings.thresholds.free == options.free * kmh
  }

  settings = Settings {
    thresholds: Thresholds { slow: options.slow * kmh, free: options.free * kmh },
    reach: options.reach,
    near: options.near,
    since: time_of(options.since),
    until: time_of(options.until),
  }

  named: List<Interchange> = match options.interchanges {
    some(file) => load(file, options.out, text => interchanges.parse(text, options.direction))
    none => []
  }

  load(
    readings,
    options.out,
    text => study.analyze(sensors.parse(text, options.direction), named, settings),
  )
}

fn time_of(option: TimeText?) -> Time? { clock.parse(try option) }

fn is_period(since: TimeText?, until: TimeText?) -> Bool {
  (some(start), some(end)) = (time_of(since), time_of(until)) else return true
  start < end
}

fn save_sample(folder: Path) {
  // None of these can change a file that's already there.
  claim never uses files except [files.read, io.make_folders, io.save_new]

  files: List<(Path, Text)> = [
    ("{folder}/readings.csv", sample.readings_csv()),
    ("{folder}/interchanges.csv", sample.interchanges_csv()),
  ]
  refuse_other_contents(files)
  io.make_folders(folder)
  for (path, text) in files {
    if io.exists(path) { continue }

    // Another run may have just saved it.
    io.save_new(path, text) catch io.Error { reason: :exists, .. } { refuse_other_contents(files) }
  }
}

fn refuse_other_contents(files: [(Path, Text)]) {
  var complaints = List<Text>()
  for (path, text) in files {
    if io.exists(path) and not holds(path, text) {
      complaints.push("{path} is already there, with other contents")
    }
  }

  if not complaints.is_empty() {
    fail Failure { exit_code: cannot_write, message: complaints.join("; ") }
  }
}

// Looking first avoids reading a huge file, or waiting on a pipe.
fn holds(path: Path, text: Str) -> Bool {
  stat = io.stat(path) else return false
  stat.kind is :file and stat.size == text.size and io.read(path) == text.bytes
}

fn write_bottlenecks(found: Study, options: Options, format: Format) {
  out = options.out?.path()
  match format {
    :text => write(out, bottlenecks.text(found, options.title))
    :csv => {
      write(out, bottlenecks.spreadsheet(found))
      for line in bottlenecks.spreadsheet_warnings(found) { io.print_error(line) }
    }
    :svg => write(out, calendar.svg(found, options.title))
  }
}

fn run(command: Command) {
  match command {
    :sample(folder) => save_sample(folder.path()) catch io.Error(e) {
      fail Failure { exit_code: cannot_write, message: "{e}" }
    }
    :draw(readings, options) =>
      write(options.out?.path(), page.svg(analyze(readings, options), options.title))
    :report(readings, options) =>
      write(options.out?.path(), report.text(analyze(readings, options), options.title))
    :bottlenecks(readings, options, output) =>
      write_bottlenecks(analyze(readings, options), options, output.format)
  }
}

pub fn main() -> u8 {
  command = cli.read<Command>("jams") catch e { return cli.report(e) }
  run(command) catch failure {
    return io.report(failure.exit_code, "jams: {system.unquoted_line(failure.message)}")
  }

  0
}
