// Makes a map of speeds cell by cell, with no readings behind it.
import ../field { Field, Snapshot, Spot }
import ../grid { Grid }
import ../regions { Region }
import ../sensors { kmh }
import ../traffic { Traffic }
import ./default_thresholds { usual }

pub table Mark | symbol: u8 | speed_kmh: Int? {
  jammed       | '#'        | 10
  heavy        | '~'        | 36
  free         | '.'        | 80
  hatched      | '?'        | none
}

// A small map to generate, by column and then by row.
pub type Patch = [[Mark; 6]; 6]

pub fn field_of(patch: Patch) -> Field { marked(6, 6, (column, row) => patch[column][row]) }

// Reads a drawing in Mark's symbols. As in the picture, time runs right and traffic drives up.
pub fn sketch(lines: [Text]) -> Field {
  marked(lines[0].size, lines.size, (column, row) => {
    symbol = lines[lines.size - 1 - row][column]
    Mark.all.first_where(mark => mark.symbol == symbol) else panic("that's not a mark")
  })
}

// Each cell that isn't hatched has a working sensor in its middle, and 3,600 vehicles an hour.
pub fn marked(columns: Int, rows: Int, mark: fn(Int, Int) -> Mark) -> Field {
  snapshots = List.filled_by(columns, column => {
    speeds = List.filled_by(rows, row => mark(column, row).speed_kmh)
    var working = List<Spot>()
    for row, speed in speeds {
      if speed is some(given) {
        working.push(Spot { position: 100 * row + 50, speed: given * kmh })
      }
    }

    Snapshot {
      working,
      rows: speeds.map(speed => speed.map(given => Traffic { speed: given * kmh, flow: 3600 })),
    }
  })

  Field { grid: Grid { start: 0, origin: 0, columns, rows }, columns: snapshots }
}

pub fn only_jam(map: Field) -> Region {
  [jam] = regions.ranked_jams(map, usual) else panic("the map should have one jam")
  jam
}
