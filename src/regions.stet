// Finds the connected slow regions of the map, and the delay in each.
import graph
import ./clock { hour, minute }
import ./field { Field }
import ./grid { Cell, cell_meters, cell_seconds }
import ./sensors { Speed, kmh }

// A slow region that's over sooner than this isn't called a jam.
const min_jam_seconds = 5 * minute

// Vehicles that were counted were moving, so a lower speed is a rounding of about this.
const crawl = 1 * kmh

// Traffic is slow below `slow`, and its delay is measured against `free`.
pub data Thresholds { slow: Speed, free: Speed } where slow <= free

pub data Region {
  cells: List<Cell>,  // by column, and then by row
  delay: Int,         // vehicle-seconds
}

pub fn Region.first_column(self) -> Int { @cells[0].column }

// The column after its last.
pub fn Region.end_column(self) -> Int { @cells[@cells.size - 1].column + 1 }

// Its farthest cell downstream in each of its columns.
pub fn Region.heads(self) -> List<Cell> {
  claim every head in result { @cells.has(head) }

  @cells.chunks_by(cell => cell.column).map(column => column[column.size - 1])
}

// Its farthest cell upstream in each of its columns.
pub fn Region.tails(self) -> List<Cell> {
  @cells.chunks_by(cell => cell.column).map(column => column[0])
}

pub fn Region.has(self, cell: Cell) -> Bool { index_of(@cells, cell) is not none }

pub fn is_slow(field: Field, thresholds: Thresholds, cell: Cell) -> Bool {
  field.at(cell) is some(traffic) and traffic.speed < thresholds.slow
}

pub spec fn occurrences(cell: Cell, cells: [Cell]) -> Int {
  cells.sum(each => if each == cell { 1 } else { 0 })
}

// The regions that last long enough to be jams, with the worst first.
pub fn ranked_jams(field: Field, thresholds: Thresholds) -> List<Region> {
  // A slow cell is counted at most once among all the jams, and any other cell not at all.
  claim every cell: Cell {
    result.sum(jam => occurrences(cell, jam.cells))
      <= if is_slow(field, thresholds, cell) { 1 } else { 0 }
  }

  claim every jam in result {
    jam.delay == jam.cells.sum(cell => delay_in(field, thresholds, cell))
  }

  claim every rank in 1..result.size { result[rank - 1].delay >= result[rank].delay }

  slow_regions(field, thresholds).filter(lasts).sorted_by(region => -region.delay)
}

fn lasts(region: Region) -> Bool {
  (region.end_column() - region.first_column()) * cell_seconds >= min_jam_seconds
}

fn slow_regions(field: Field, thresholds: Thresholds) -> List<Region> {
  claim every cell: Cell {
    result.sum(region => occurrences(cell, region.cells))
      == if is_slow(field, thresholds, cell) { 1 } else { 0 }
  }

  claim every region in result {
    region.delay == region.cells.sum(cell => delay_in(field, thresholds, cell))
  }

  connected_groups(slow_cells(field, thresholds))
    .map(cells => Region { cells, delay: cells.sum(cell => delay_in(field, thresholds, cell)) })
}

fn slow_cells(field: Field, thresholds: Thresholds) -> List<Cell> {
  claim every cell: Cell {
    occurrences(cell, result) == if is_slow(field, thresholds, cell) { 1 } else { 0 }
  }

  var cells = List<Cell>()
  for column in 0..field.columns.size {
    for row in 0..field.columns[column].rows.size {
      invariant every cell: Cell {
        occurrences(cell, cells)
          == if is_slow(field, thresholds, cell) and is_before(cell, Cell { column, row }) {
            1
          } else {
            0
          }
      }

      here = Cell { column, row }
      if is_slow(field, thresholds, here) { cells.push(here) }
    }
  }

  cells
}

// Cells are connected if they share a side.
fn connected_groups(cells: [Cell]) -> List<List<Cell>> {
  claim every cell: Cell {
    result.sum(group => occurrences(cell, group)) == occurrences(cell, cells)
  }

  labels = group_labels(cells)
  var groups = Map<Size, List<Cell>>()
  for index, here in cells {
    invariant every cell: Cell {
      groups.values().sum(group => occurrences(cell, group)) == occurrences(cell, cells[..index])
    }

    groups.get_or_insert(labels[index], []).push(here)
  }

  groups.values()
}

fn group_labels(cells: [Cell]) -> List<Size> {
  var sets = graph.UnionFind.new()
  for index, cell in cells {
    for neighbor in [cell.moved(-1, 0), cell.moved(0, -1)] {
      if index_of(cells, neighbor) is some(other) { _ = sets.union(index, other) }
    }
  }

  sets.labels(cells.size)
}

fn is_before(a: Cell, b: Cell) -> Bool { (a.column, a.row) < (b.column, b.row) }

fn index_of(cells: [Cell], cell: Cell) -> Size? {
  index = cells.partition_point(each => is_before(each, cell))
  if cells.get(index) == cell { index } else { none }
}

// The vehicles that cross the cell, times the seconds that each one loses there.
fn delay_in(field: Field, thresholds: Thresholds, cell: Cell) -> Int {
  // No slow cell can cancel another's delay.
  claim if is_slow(field, thresholds, cell) { result >= 0 }

  traffic = field.at(cell) else return 0
  lost_ms = crossing_ms(traffic.speed) - crossing_ms(thresholds.free)
  ms_per_hour = 1000 * hour
  (Int(traffic.flow) * cell_seconds * lost_ms + ms_per_hour / 2) / ms_per_hour
}

fn crossing_ms(speed: Speed) -> Int { cell_meters * hour * kmh / max(speed, crawl) }
