// Measures how a jam's tail, the end where drivers join it, traveled.
import ./clock
import ./field { Field }
import ./grid { Cell, cell_meters, cell_seconds }
import ./regions { Region }
import ./sensors { Speed, kmh }

const min_leg_seconds = 5 * clock.minute

// Smoothing trails a wisp of the jam behind each sensor that clears, for up to about this long.
const wisp_columns = 5 * clock.minute / cell_seconds

pub data Leg { meters: Int, seconds: Int } where meters > 0, seconds > 0

pub fn Leg.kmh(self) -> F64 { 3.6 * F64(@meters) / F64(@seconds) }

pub data Tail {
  // A cell for each of the jam's columns, split where the tail jumps to another branch of the jam.
  strokes: List<List<Cell>>,
  farthest: Cell,      // where it first got farthest upstream
  growth: Leg?,        // from the jam's start to there
  retreat: Leg?,       // from when it last left there to the jam's end
  longest_queue: Int,  // the most meters that were jammed at once
  leaves_sight: Bool,  // it met hatching or the map's edge, so it may have gone farther
}

// Each leg lasts 5 minutes, and is no faster than `free`, which is in tenths of a km/h.
pub spec fn Tail.is_believable(self, free: Int) -> Bool {
  every travel in [@growth, @retreat] {
    if travel is some(leg) {
      leg.seconds >= 300 and 10 * 3600 * leg.meters <= free * 1000 * leg.seconds
    }
  }
}

pub fn trace(field: Field, free: Speed, jam: Region) -> Tail {
  claim result.is_believable(free)

  tail = measure(field, jam)
  Tail { ..tail, growth: believed(tail.growth, free), retreat: believed(tail.retreat, free) }
}

// A queue that forms or clears everywhere at once only seems to travel, briefly or very fast.
fn believed(measured: Leg?, free: Speed) -> Leg? {
  leg = try measured
  is_too_fast = leg.meters * clock.hour * kmh > free * 1000 * leg.seconds
  if leg.seconds < min_leg_seconds or is_too_fast { none } else { leg }
}

fn measure(field: Field, jam: Region) -> Tail {
  path = jam.tails()
  farthest = path.min_by(cell => (cell.row, cell.column)) else panic("a jam has cells")
  turn = path.min_by(cell => (cell.row, -cell.column)) else panic("a jam has cells")
  most_rows = jam.cells.chunks_by(cell => cell.column).map(column => column.size).max()
    else panic("a jam has cells")

  Tail {
    strokes: split_at_jumps(jam, path),
    farthest,
    growth: leg(field, jam, path.filter(cell => cell.column <= farthest.column), :upstream),
    retreat: leg(field, jam, path.filter(cell => cell.column >= turn.column), :downstream),
    longest_queue: most_rows * cell_meters,
    leaves_sight: path.any(
      cell => [cell.moved(0, -1), cell.moved(-1, 0), cell.moved(1, 0)].any(
        beside => field.at(beside) is none
      )
    ),
  }
}

table Heading | sign: Int {
  upstream    | -1
  downstream  | 1
}

// The tail also shifts when another branch of the jam takes over, and when hatching comes or goes.
// Nothing was seen to travel that far, so either can shorten a leg, but neither can lengthen it.
fn leg(field: Field, jam: Region, path: [Cell], heading: Heading) -> Leg? {
  var traveled = 0, jumped = 0, unseen = 0, seconds = 0
  for i in 1..path.size {
    (before, after) = (path[i - 1], path[i])
    step = heading.sign * (after.row - before.row)
    if is_unseen(field, before, after) {
      unseen += step
      continue
    }

    seconds += cell_seconds
    if is_jump(jam, before, after) { jumped += step } else { traveled += step }
  }

  rows = traveled + min(jumped, 0) + min(unseen, 0)
  if rows <= 0 { return none }
  Leg { meters: rows * cell_meters, seconds }
}

// A tail that's just short of hatching may really be behind it, so the next row upstream counts.
fn is_unseen(field: Field, before: Cell, after: Cell) -> Bool {
  for row in min(before.row, after.row) - 1..=max(before.row, after.row) {
    if [before, after].any(end => field.is_hatched(Cell { ..end, row })) { return true }
  }

  false
}

fn split_at_jumps(jam: Region, path: [Cell]) -> List<List<Cell>> {
  var strokes = List<List<Cell>>()
  for index, cell in path {
    if index == 0 or is_jump(jam, path[index - 1], cell) { strokes.push([]) }
    strokes[strokes.size - 1].push(cell)
  }

  strokes
}

// Whether there's road outside the jam between the tails of two neighboring columns. A retreating
// tail skips road that has only just cleared whenever a wisp fades, and that isn't a jump.
fn is_jump(jam: Region, before: Cell, after: Cell) -> Bool {
  (lower, columns) = if before.row < after.row { (before, wisp_columns) } else { (after, 0) }
  for step in 1..=(after.row - before.row).abs() {
    if not was_in_lately(jam, lower.moved(0, step), columns) { return true }
  }

  false
}

fn was_in_lately(jam: Region, cell: Cell, columns: Int) -> Bool {
  for earlier in 0..=columns {
    if jam.has(cell.moved(-earlier, 0)) { return true }
  }

  false
}
