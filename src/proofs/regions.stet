// Why the slow cells that have one label are a whole connected region.
part of regions

// Of any two of the cells that share a side, `part` has both or neither.
spec fn keeps_neighbors_together(cells: [Cell], part: [Cell]) -> Bool {
  every a in cells {
    every b in cells {
      if share_a_side(a, b) { part.has(a) == part.has(b) }
    }
  }
}

// Cells have the same label if they're connected, and not otherwise.
spec fn labels_regions(cells: [Cell], labels: [Size]) -> Bool {
  labels.size == cells.size
    and every i in 0..cells.size { labels[i] < cells.size }
    and every j in 0..cells.size {
      every i in 0..j {
        if share_a_side(cells[i], cells[j]) { labels[i] == labels[j] }
      }
    }
    and every part: List<Cell> {
      if keeps_neighbors_together(cells, part) {
        every i in 0..cells.size { part.has(cells[i]) == part.has(cells[labels[i]]) }
      }
    }
}

// The group is all the cells that have some one label.
spec fn is_group(cells: [Cell], labels: [Size], group: [Cell]) -> Bool {
  every cell in group { cells.has(cell) } and any label: Size {
    every i in 0..cells.size { group.has(cells[i]) == (labels.get(i) == label) }
  }
}

proof fn group_is_whole(
  field: Field,
  thresholds: Thresholds,
  slow: [Cell],
  labels: [Size],
  group: [Cell],
) {
  require every cell: Cell { slow.has(cell) == is_slow(field, thresholds, cell) }
  require labels_regions(slow, labels), is_group(slow, labels, group)
  claim is_whole_region(field, thresholds, group)

  // So a closed part has all of the cells with one label or none, and the group is connected.
  prove every part: List<Cell> {
    if is_closed(field, thresholds, part) { keeps_neighbors_together(slow, part) }
  }
}
