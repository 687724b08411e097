// Ways for tests to make their inputs.
import ./clock { minute }
import ./field { Field, Snapshot, Spot }
import ./grid { Grid }
import ./regions { Region, Thresholds }
import ./traffic { Traffic }
import ./road { Position }
import ./screening { Screened }
import ./sensors { Reading, Sensor, kmh }

// A sensor that reports for `minutes`, from time 0, and counts 50 or 51 vehicles in each.
// `speed` gives km/h for each minute, or none to lose that reading.
pub fn sensor(position: Position, minutes: Size, speed: fn(Int) -> Int?) -> Screened {
  var readings = List<Reading>()
  for i in 0..minutes {
    if speed(i) is some(given) {
      // The extra tenth keeps a steady speed from looking stuck.
      readings.push(Reading { time: i * minute, speed: given * kmh + i % 2, count: 50 + i % 2 })
    }
  }

  screening.screen(Sensor { name: "S{position}", position, readings })
}

pub const usual = Thresholds { slow: 40 * kmh, free: 80 * kmh }

pub table Mark | symbol: u8 | speed_kmh: Int? {
  jammed       | '#'        | 10
  heavy        | '~'        | 36
  free         | '.'        | 80
  hatched      | '?'        | none
}

// A small map to generate, by column and then by row.
pub type Patch = [[Mark; 6]; 6]

pub fn field_of(patch: Patch) -> Field { marked(6, 6, (column, row) => patch[column][row]) }

// Reads a drawing in Mark's symbols. As in the picture, time runs right and traffic drives up.
pub fn sketch(lines: [Text]) -> Field {
  marked(lines[0].size, lines.size, (column, row) => {
    symbol = lines[lines.size - 1 - row][column]
    Mark.all.first_where(mark => mark.symbol == symbol) else panic("that's not a mark")
  })
}

// Each cell that isn't hatched has a working sensor in its middle, and 3,600 vehicles an hour.
pub fn marked(columns: Int, rows: Int, mark: fn(Int, Int) -> Mark) -> Field {
  snapshots = List.filled_by(columns, column => {
    speeds = List.filled_by(rows, row => mark(column, row).speed_kmh)
    var working = List<Spot>()
    for row, speed in speeds {
      if speed is some(given) {
        working.push(Spot { position: 100 * row + 50, speed: given * kmh })
      }
    }

    Snapshot {
      working,
      rows: speeds.map(speed => speed.map(given => Traffic { speed: given * kmh, flow: 3600 })),
    }
  })

  Field { grid: Grid { start: 0, origin: 0, columns, rows }, columns: snapshots }
}

pub fn only_jam(map: Field) -> Region {
  [jam] = regions.ranked_jams(map, usual) else panic("the map should have one jam")
  jam
}
