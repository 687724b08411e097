// Drives imaginary cars across the map, each at the speed of the cell that it's in.
import parallel
import ./clock { hour }
import ./field { Field }
import ./grid { Cell, cell_meters, cell_seconds }
import ./regions { Region }
import ./sensors { Speed, kmh }

pub const cell_ms = 1000 * cell_seconds
pub const cell_mm = 1000 * cell_meters

// The speed at which a car covers a millimeter in each millisecond.
const mm_per_ms = hour * kmh / 1000

// A time and a distance from the map's first corner. The units are small so that rounding in each
// cell doesn't add up to anything that shows.
pub data Point { ms: Int, mm: Int }

pub fn Point.cell(self) -> Cell {
  Cell { column: @ms.floor_div(cell_ms), row: @mm.floor_div(cell_mm) }
}

// Where a car set off, and then where it left each cell.
pub type Journey { pub readonly points: List<Point> }
  claim every i in 1..@points.size {
    @points[i - 1].ms < @points[i].ms and @points[i - 1].mm <= @points[i].mm
  }

pub fn Journey.seconds(self) -> Int { (@end().ms - @points[0].ms) / 1000 }

pub fn Journey.meters(self) -> Int { (@end().mm - @points[0].mm) / 1000 }

pub fn Journey.end(self) -> Point { @points[@points.size - 1] }

// A car that enters the road as the column begins, and drives until the road or the map ends.
pub fn whole_road(field: Field, free: Speed, column: Int) -> Journey {
  drive(
    field,
    free,
    Cell { column, row: 0 },
    Cell { column: field.grid.columns, row: field.grid.rows },
  )
}

// A car joins the jam's tail in each column. This is the one that loses the most time.
pub fn worst_crossing(field: Field, free: Speed, jam: Region) -> Journey {
  top = jam.cells.max_by(cell => cell.row) else panic("a jam has cells")
  limit = Cell { column: jam.end_column(), row: top.row + 1 }
  starts = jam.tails()
  losses = parallel.map(
    starts,
    start => drive(field, free, start, limit).until_clear_of(jam).lost_ms(free),
  )
  worst = losses.find_max_by(loss => loss) else panic("a jam has cells")
  drive(field, free, starts[worst], limit).until_clear_of(jam)
}

// Drives until the limit's column or row. Nothing is known of a hatched cell, so the car crosses
// it at the free speed.
fn drive(field: Field, free: Speed, start: Cell, limit: Cell) -> Journey {
  var point = Point { ms: start.column * cell_ms, mm: start.row * cell_mm }
  var points: List<Point> = [point]
  while point.cell().column < limit.column and point.cell().row < limit.row {
    invariant points.last() == point

    point = leave_cell(point, field.at(point.cell())?.speed else free)
    points.push(point)
  }

  Journey { points }
}

// The car leaves by the end of the cell's row or of its column, whichever comes first.
fn leave_cell(point: Point, speed: Speed) -> Point {
  claim result.ms > point.ms and result.mm >= point.mm

  // It can't jump over a cell, and so miss a jam.
  claim result.ms <= (point.cell().column + 1) * cell_ms
  claim result.mm <= (point.cell().row + 1) * cell_mm

  ms_left = cell_ms - point.ms.floor_mod(cell_ms)
  mm_left = cell_mm - point.mm.floor_mod(cell_mm)
  mm_possible = ms_left * speed / mm_per_ms
  if mm_possible < mm_left {
    return Point { ms: point.ms + ms_left, mm: point.mm + mm_possible }
  }

  Point { ms: point.ms + (mm_left * mm_per_ms).ceil_div(speed), mm: point.mm + mm_left }
}

// In stop-and-go traffic a car may leave a jam and meet it again, so this keeps its last exit.
fn Journey.until_clear_of(self, jam: Region) -> Journey {
  last_inside = @points.find_last_where(point => jam.has(point.cell()))
    else panic("the car sets off inside the jam")
  Journey { points: copy @points[..last_inside + 2] }
}

fn Journey.lost_ms(self, free: Speed) -> Int {
  @end().ms - @points[0].ms - (@end().mm - @points[0].mm) * mm_per_ms / free
}
