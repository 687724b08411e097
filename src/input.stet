// What the readers of the input files share.
import csv
import ./road { Direction, Position }

// A mistake in an input file, in words for the user.
pub data BadInput { message: Text }

// Passes each record to `handle`, and adds the line's number to any complaint.
pub fn each_row<T: csv.Csv + Owned>(text: Str, handle: fn(T) fails BadInput) {
  var reader = csv.named_reader(text, ',') catch e { fail BadInput { message: "{e}" } }
  while (reader.next() catch e { fail BadInput { message: "{e}" } }) {
    row = reader.decode<T>(csv.RecordOptions { trim_cells: true }) catch e {
      fail BadInput { message: "{e}" }
    }

    handle(row) catch e { fail BadInput { message: "line {reader.line}: {e.message}" } }
  }
}

pub fn position(km: Str, direction: Direction) -> Position {
  road.parse_post(km, direction)
    else fail BadInput { message: "km should look like 12.35 or K12+350" }
}
