import ./clock
import ./road
import ./testing/plain_blockages
import ./testing/random_closures
import ./wording/summary

test "the report lists just the blockages that a plain search finds" (seed: u64) {
  readings = random_closures.draw(seed)
  found = random_closures.study_of(readings, seed)
  blockages = plain_blockages.blockages_in(readings, found.field.grid).map(
    group => (
      group.map(closure => closure.start).sorted()[0],
      group.map(closure => closure.sensors.0).sorted()[0],
      group.map(closure => closure.sensors.1).sorted()[group.size - 1],
      group.map(closure => closure.end).sorted()[group.size - 1],
    )
  )

  var expected = ""
  for (start, first, last, end) in blockages.sorted() {
    ends = [first, last].map(index => "S{index} at {road.post(readings[index].position)}")
    expected.add("   {ends.join(" to ")}: {clock.period(start, end)}\n")
  }

  heading = "Road blocked or sensors down, so delay may be missing"
  written = text(found, "") + "\n"
  if blockages.is_empty() {
    expect not written.contains(heading)
  } else {
    expect written.contains("\n{summary.total(found)}\n\n{heading}\n{expected}\n")
  }
}

test "the drawn roads have blockages of every shape, and some have none" {
  found = List.filled_by(100, seed => {
    readings = random_closures.draw(u64(seed))
    plain_blockages.blockages_in(readings, random_closures.study_of(readings, u64(seed)).field.grid)
  })

  groups = found.flat_map(blockages => blockages)
  expect found.count(blockages => blockages.is_empty()) >= 3
  expect found.count(blockages => blockages.size > 1) >= 10
  expect groups.count(group => group.size >= 3) >= 10
  expect groups.count(group => group.any(each => each.sensors.1 - each.sensors.0 > 1)) >= 10
}
