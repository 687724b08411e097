// Measures how a jam's tail, the end where drivers join it, traveled.
import ./field { Field }
import ./grid { Cell, cell_meters, cell_seconds }
import ./regions { Region }

pub data Leg { meters: Int, seconds: Int } where meters > 0, seconds > 0

pub fn Leg.kmh(self) -> F64 { 3.6 * F64(@meters) / F64(@seconds) }

pub data Tail {
  path: List<Cell>,    // a cell for each of the jam's columns
  farthest: Cell,      // where it first got farthest upstream
  growth: Leg?,        // from the jam's start to there
  retreat: Leg?,       // from when it last left there to the jam's end
  longest_queue: Int,  // meters from tail to head
  leaves_sight: Bool,  // it met hatching or the map's edge, so it may have gone farther
}

pub fn trace(field: Field, jam: Region) -> Tail {
  path = jam.tails()
  heads = jam.heads()
  farthest = path.min_by(cell => (cell.row, cell.column)) else panic("a jam has cells")
  turn = path.min_by(cell => (cell.row, -cell.column)) else panic("a jam has cells")

  var most_rows = 0
  for index, tail in path { most_rows = max(most_rows, heads[index].row + 1 - tail.row) }

  Tail {
    path,
    farthest,
    growth: leg(path[0], farthest),
    retreat: leg(turn, path[path.size - 1]),
    longest_queue: most_rows * cell_meters,
    leaves_sight: path.any(
      cell => field.at(cell.moved(0, -1)) is none or field.at(cell.moved(1, 0)) is none
    ),
  }
}

fn leg(start: Cell, end: Cell) -> Leg? {
  if start.row == end.row { return none }
  Leg {
    meters: (end.row - start.row).abs() * cell_meters,
    seconds: (end.column - start.column) * cell_seconds,
  }
}
