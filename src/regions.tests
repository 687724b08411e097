import ./testing/default_thresholds { usual }
import ./testing/sketched_maps { sketch }
import ./traffic { Traffic }

test "regions join along sides, and not at corners or across hatching" {
  field = sketch([
    "#.#..#",
    "###..?",
    "...#.#",
  ])
  expect slow_regions(field, usual).map(region => region.cells.size) == [5, 1, 1, 1]
}

test "traffic at the threshold isn't slow" {
  expect slow_regions(sketch(["#"]), Thresholds { slow: 10 * kmh, free: 80 * kmh }) == []
}

test "delay is what the drivers lose in all" {
  // 3,600 vehicles in the hour each take 360 s over this kilometer, instead of 45 s.
  field = sketch(List.filled(10, "#".repeat(120)))
  expect ranked_jams(field, usual).map(jam => jam.delay) == [3600 * 315]
}

test "jams are ranked by delay, and last at least five minutes" {
  field = sketch([
    "#########.............",
    "#########..##########.",
    "...........##########.",
    "......................",
    "~~~~~~~~~~~~~~~~~~~~~~",
  ])
  expect ranked_jams(field, usual).map(jam => (jam.first_column(), jam.end_column()))
    == [(11, 21), (0, 22)]
}

// Grows a region by the slow cells that touch it, until there are no more.
fn flooded(slow: [Cell], seed: Cell) -> List<Cell> {
  var region: List<Cell> = [seed]
  loop {
    grown =
      slow.filter(a => region.any(b => (a.column - b.column).abs() + (a.row - b.row).abs() <= 1))
    if grown == region { return region }
    region = grown
  }
}

test "regions match a plain flood fill" (patch: sketched_maps.Patch) {
  var slow = List<Cell>(), expected = List<List<Cell>>()
  for column, marks in patch {
    for row, mark in marks {
      if mark is :jammed | :heavy { slow.push(Cell { column, row }) }
    }
  }

  for seed in slow { expected.push_unique(flooded(slow, seed)) }
  expect slow_regions(sketched_maps.field_of(patch), usual).map(region => region.cells) == expected
}

test "a cell's delay is its vehicles times the time that each loses" (
  speed: Speed,
  free: Speed,
  flow: u16,
) {
  var field = sketch(["#"])
  field.columns[0].rows[0] = Traffic { speed: min(speed, free), flow }
  seconds = [min(speed, free), free].map(tenths => 360.0 / max(F64(tenths) / 10.0, 1.0))
  vehicles = F64(flow) / 120.0

  // Each vehicle's time is kept to a millisecond, and the cell's total to the nearest second.
  delay = delay_in(field, Thresholds { slow: free, free }, Cell { column: 0, row: 0 })
  expect F64(delay).is_near(vehicles * (seconds[0] - seconds[1]), 0.5 + 0.001 * vehicles)
}
