// Divides time into columns and the road into rows. Traffic moves toward higher rows.

pub const cell_seconds = 30
pub const cell_meters = 100

// That's 100 km for over a month. A larger map almost always comes from a mistyped date, and would
// use up the machine's memory.
pub const max_cells = 100_000_000

pub type Extent = Int where 1 <= it <= max_cells

pub data Cell { column: Int, row: Int }

pub fn Cell.moved(self, columns: Int, rows: Int) -> Cell {
  Cell { column: @column + columns, row: @row + rows }
}

pub data Grid { start: Int, origin: Int, columns: Extent, rows: Extent }

pub spec fn Grid.has_time(self, time: Int) -> Bool { @start <= time < @start + 30 * @columns }

pub spec fn Grid.has_position(self, position: Int) -> Bool {
  @origin <= position < @origin + 100 * @rows
}

// The smallest grid that holds the times `start..end` and the positions `first..=last`, or none if
// that's too large.
pub fn covering(start: Int, end: Int, first: Int, last: Int) -> Grid? {
  require start < end, first <= last
  claim if result is some(area) {
    area.has_time(start)
      and area.has_time(end - 1)
      and area.has_position(first)
      and area.has_position(last)
  }

  first_column = start.floor_div(cell_seconds)
  first_row = first.floor_div(cell_meters)
  columns = try Extent.of(end.ceil_div(cell_seconds) - first_column)
  rows = try Extent.of(last.floor_div(cell_meters) + 1 - first_row)
  if columns * rows > max_cells { return none }
  Grid { start: first_column * cell_seconds, origin: first_row * cell_meters, columns, rows }
}

// When the column begins.
pub fn Grid.time(self, column: Int) -> Int { @start + column * cell_seconds }

// Where traffic enters the row.
pub fn Grid.position(self, row: Int) -> Int { @origin + row * cell_meters }

pub fn Grid.middle_time(self, column: Int) -> Int { @time(column) + cell_seconds / 2 }

pub fn Grid.middle_position(self, row: Int) -> Int { @position(row) + cell_meters / 2 }

// The same two middles for claims, whose arithmetic can't overflow for a cell far off the map.
pub spec fn Grid.exact_middle_time(self, column: Int) -> Int { @start + 30 * column + 15 }

pub spec fn Grid.exact_middle_position(self, row: Int) -> Int { @origin + 100 * row + 50 }

pub fn Grid.column_at(self, time: Int) -> Int { (time - @start).floor_div(cell_seconds) }

pub fn Grid.row_at(self, position: Int) -> Int { (position - @origin).floor_div(cell_meters) }

expect covering(40, 120, 1050, 2000) == Grid { start: 30, origin: 1000, columns: 3, rows: 11 }
expect covering(-40, -10, -250, -250) == Grid { start: -60, origin: -300, columns: 2, rows: 1 }
expect covering(0, 365 * 86_400, 0, 100_000) is none
