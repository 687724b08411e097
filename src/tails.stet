// Measures how a jam's tail, the end where drivers join it, traveled.
import ./field { Field }
import ./grid { Cell, cell_meters, cell_seconds }
import ./regions { Region }

pub data Leg { meters: Int, seconds: Int } where meters > 0, seconds > 0

pub fn Leg.kmh(self) -> F64 { 3.6 * F64(@meters) / F64(@seconds) }

pub data Tail {
  // A cell for each of the jam's columns, split where the tail jumps to another branch of the jam.
  strokes: List<List<Cell>>,
  farthest: Cell,      // where it first got farthest upstream
  growth: Leg?,        // from the jam's start to there
  retreat: Leg?,       // from when it last left there to the jam's end
  longest_queue: Int,  // meters from tail to head
  leaves_sight: Bool,  // it met hatching or the map's edge, so it may have gone farther
}

pub fn trace(field: Field, jam: Region) -> Tail {
  path = jam.tails()
  heads = jam.heads()
  farthest = path.min_by(cell => (cell.row, cell.column)) else panic("a jam has cells")
  turn = path.min_by(cell => (cell.row, -cell.column)) else panic("a jam has cells")

  var most_rows = 0
  for index, tail in path { most_rows = max(most_rows, heads[index].row + 1 - tail.row) }

  strokes = split_at_jumps(jam, path)
  last = path[path.size - 1]
  Tail {
    strokes,
    farthest,
    growth: leg(
      path[0].row - farthest.row - rows_joined(strokes, farthest),
      farthest.column - path[0].column,
    ),
    retreat: leg(last.row - turn.row, last.column - turn.column),
    longest_queue: most_rows * cell_meters,
    leaves_sight: path.any(
      cell => field.at(cell.moved(0, -1)) is none or field.at(cell.moved(1, 0)) is none
    ),
  }
}

fn leg(rows: Int, columns: Int) -> Leg? {
  if rows > 0 {
    Leg { meters: rows * cell_meters, seconds: columns * cell_seconds }
  } else {
    none
  }
}

fn split_at_jumps(jam: Region, path: [Cell]) -> List<List<Cell>> {
  var strokes = List<List<Cell>>()
  for index, cell in path {
    if index == 0 or is_jump(jam, path[index - 1], cell) { strokes.push([]) }
    strokes[strokes.size - 1].push(cell)
  }

  strokes
}

// Whether there's road outside the jam between the tails of two neighboring columns.
fn is_jump(jam: Region, before: Cell, after: Cell) -> Bool {
  lower = if before.row < after.row { before } else { after }
  for step in 1..=(after.row - before.row).abs() {
    if not jam.has(lower.moved(0, step)) { return true }
  }

  false
}

// A queue that forms upstream and later merges with the jam takes over as its tail. Nothing
// traveled that distance, so counting it would overstate how fast the tail meets drivers.
fn rows_joined(strokes: [List<Cell>], until: Cell) -> Int {
  var rows = 0
  for index in 1..strokes.size {
    (earlier, start) = (strokes[index - 1], strokes[index][0])
    if start.column <= until.column { rows += max(earlier[earlier.size - 1].row - start.row, 0) }
  }

  rows
}
