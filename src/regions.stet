// Finds the connected slow regions of the map, and the delay in each.
part proofs/regions

import graph
import ./clock { hour, minute }
import ./field { Field }
import ./grid { Cell, cell_meters, cell_seconds }
import ./sensors { Speed, kmh }

// A slow region that's over sooner than this isn't called a jam.
const min_jam_seconds = 5 * minute

// Vehicles that were counted were moving, so a lower speed is a rounding of about this.
const crawl = 1 * kmh

// Traffic is slow below `slow`, and its delay is measured against `free`.
pub data Thresholds { slow: Speed, free: Speed } where slow <= free

pub data Region {
  cells: List<Cell>,  // by column, and then by row
  delay: Int,         // vehicle-seconds
}

pub fn Region.first_column(self) -> Int { @cells[0].column }

// The column after its last.
pub fn Region.end_column(self) -> Int { @cells[@cells.size - 1].column + 1 }

// Its farthest cell downstream in each of its columns.
pub fn Region.heads(self) -> List<Cell> {
  claim every head in result { @cells.has(head) }

  @cells.chunks_by(cell => cell.column).map(column => column[column.size - 1])
}

// Its farthest cell upstream in each of its columns.
pub fn Region.tails(self) -> List<Cell> {
  @cells.chunks_by(cell => cell.column).map(column => column[0])
}

pub fn Region.has(self, cell: Cell) -> Bool { index_of(@cells, cell) is not none }

pub fn is_slow(field: Field, thresholds: Thresholds, cell: Cell) -> Bool {
  field.at(cell) is some(traffic) and traffic.speed < thresholds.slow
}

pub spec fn occurrences(cell: Cell, cells: [Cell]) -> Int {
  cells.sum(each => if each == cell { 1 } else { 0 })
}

spec fn share_a_side(a: Cell, b: Cell) -> Bool {
  (a.column - b.column).abs() + (a.row - b.row).abs() == 1
}

// No slow cell outside `cells` shares a side with one of them.
spec fn is_closed(field: Field, thresholds: Thresholds, cells: [Cell]) -> Bool {
  every cell in cells {
    every other: Cell {
      if share_a_side(cell, other) and is_slow(field, thresholds, other) { cells.has(other) }
    }
  }
}

// The cells can't be divided without parting two slow cells that share a side.
spec fn is_connected(field: Field, thresholds: Thresholds, cells: [Cell]) -> Bool {
  every part: List<Cell> {
    if is_closed(field, thresholds, part) {
      every a in cells {
        every b in cells { part.has(a) == part.has(b) }
      }
    }
  }
}

// The cells are all of one connected slow region, and nothing else.
pub spec fn is_whole_region(field: Field, thresholds: Thresholds, cells: [Cell]) -> Bool {
  every cell in cells { is_slow(field, thresholds, cell) }
    and is_closed(field, thresholds, cells)
    and is_connected(field, thresholds, cells)
}

// The cells span five minutes, which is ten columns.
pub spec fn is_lasting(cells: [Cell]) -> Bool {
  any first in cells {
    any last in cells { last.column + 1 - first.column >= 10 }
  }
}

spec fn in_order(cells: [Cell]) -> Bool {
  every j in 0..cells.size {
    every i in 0..j { is_before(cells[i], cells[j]) }
  }
}

// The regions that last long enough to be jams, with the worst first.
pub fn ranked_jams(field: Field, thresholds: Thresholds) -> List<Region> {
  // A slow cell is counted at most once among all the jams, and any other cell not at all.
  claim every cell: Cell {
    result.sum(jam => occurrences(cell, jam.cells))
      <= if is_slow(field, thresholds, cell) { 1 } else { 0 }
  }

  claim every jam in result {
    jam.delay == jam.cells.sum(cell => delay_in(field, thresholds, cell))
  }

  claim every rank in 1..result.size { result[rank - 1].delay >= result[rank].delay }

  // The jams are just the regions that last. None is split, joined to another or left out.
  claim every jam in result {
    is_whole_region(field, thresholds, jam.cells) and is_lasting(jam.cells)
  }

  claim every cells: List<Cell> {
    if is_whole_region(field, thresholds, cells) and is_lasting(cells) {
      any jam in result {
        every cell in cells { jam.cells.has(cell) }
      }
    }
  }

  slow_regions(field, thresholds).filter(lasts).sorted_by(region => -region.delay)
}

fn lasts(region: Region) -> Bool {
  claim if in_order(region.cells) { result == is_lasting(region.cells) }

  (region.end_column() - region.first_column()) * cell_seconds >= min_jam_seconds
}

fn slow_regions(field: Field, thresholds: Thresholds) -> List<Region> {
  claim every cell: Cell {
    result.sum(region => occurrences(cell, region.cells))
      == if is_slow(field, thresholds, cell) { 1 } else { 0 }
  }

  claim every region in result {
    region.delay == region.cells.sum(cell => delay_in(field, thresholds, cell))
  }

  claim every region in result {
    in_order(region.cells) and is_whole_region(field, thresholds, region.cells)
  }

  claim every cell: Cell {
    if is_slow(field, thresholds, cell) {
      any region in result { region.cells.has(cell) }
    }
  }

  slow = slow_cells(field, thresholds)
  labels = group_labels(slow)
  groups = grouped(slow, labels)
  prove every group in groups { is_whole_region(field, thresholds, group) } by {
    group_is_whole(field, thresholds, slow, labels, group)
  }

  groups.map(cells => Region { cells, delay: cells.sum(cell => delay_in(field, thresholds, cell)) })
}

fn slow_cells(field: Field, thresholds: Thresholds) -> List<Cell> {
  claim every cell: Cell {
    occurrences(cell, result) == if is_slow(field, thresholds, cell) { 1 } else { 0 }
  }

  claim every cell: Cell { result.has(cell) == is_slow(field, thresholds, cell) }
  claim in_order(result)

  var cells = List<Cell>()
  for column in 0..field.columns.size {
    for row in 0..field.columns[column].rows.size {
      invariant every cell: Cell {
        occurrences(cell, cells)
          == if is_slow(field, thresholds, cell) and is_before(cell, Cell { column, row }) {
            1
          } else {
            0
          }
      }

      invariant in_order(cells)

      here = Cell { column, row }
      if is_slow(field, thresholds, here) { cells.push(here) }
    }
  }

  cells
}

fn grouped(cells: [Cell], labels: [Size]) -> List<List<Cell>> {
  proved require in_order(cells), labels.size == cells.size
  claim every cell: Cell {
    result.sum(group => occurrences(cell, group)) == occurrences(cell, cells)
  }

  claim every group in result { in_order(group) and is_group(cells, labels, group) }
  claim every cell in cells {
    any group in result { group.has(cell) }
  }

  var groups = Map<Size, List<Cell>>()
  for index, here in cells {
    invariant every cell: Cell {
      groups.values().sum(group => occurrences(cell, group)) == occurrences(cell, cells[..index])
    }

    invariant every i in 0..index { groups.has(labels[i]) }
    invariant every _, group in groups {
      every cell in group { cells[..index].has(cell) }
    }

    invariant every _, group in groups { in_order(group) }
    invariant every label, group in groups {
      every i in 0..cells.size { group.has(cells[i]) == (i < index and labels[i] == label) }
    }

    groups.get_or_insert(labels[index], []).push(here)
  }

  groups.values()
}

// Cells are connected if they share a side.
fn group_labels(cells: [Cell]) -> List<Size> {
  proved require in_order(cells)
  claim labels_regions(cells, result)

  var sets = graph.UnionFind.new()
  for index, cell in cells {
    invariant every j in 0..index {
      every i in 0..j {
        if share_a_side(cells[i], cells[j]) { sets.smallest_in_set(i) == sets.smallest_in_set(j) }
      }
    }

    invariant every part: List<Cell> {
      if keeps_neighbors_together(cells, part) {
        every i in 0..cells.size {
          part.has(cells[i]) == part.has(cells[sets.smallest_in_set(i)])
        }
      }
    }

    for neighbor in [cell.moved(-1, 0), cell.moved(0, -1)] {
      if index_of(cells, neighbor) is some(other) { _ = sets.union(index, other) }
    }
  }

  sets.labels(cells.size)
}

fn is_before(a: Cell, b: Cell) -> Bool { (a.column, a.row) < (b.column, b.row) }

fn index_of(cells: [Cell], cell: Cell) -> Size? {
  claim if result is some(found) { cells.get(found) == cell }
  claim if in_order(cells) {
    every i in 0..cells.size {
      if cells[i] == cell { result == i }
    }
  }

  index = cells.partition_point(each => is_before(each, cell))
  if cells.get(index) == cell { index } else { none }
}

// The vehicles that cross the cell, times the seconds that each one loses there.
pub fn delay_in(field: Field, thresholds: Thresholds, cell: Cell) -> Int {
  // No slow cell can cancel another's delay.
  claim if is_slow(field, thresholds, cell) { result >= 0 }

  traffic = field.at(cell) else return 0
  lost_ms = crossing_ms(traffic.speed) - crossing_ms(thresholds.free)
  ms_per_hour = 1000 * hour
  (Int(traffic.flow) * cell_seconds * lost_ms + ms_per_hour / 2) / ms_per_hour
}

fn crossing_ms(speed: Speed) -> Int { cell_meters * hour * kmh / max(speed, crawl) }
