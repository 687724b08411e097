import ./testing/screened_sensors { sensor }
import ./testing/sketched_maps { only_jam, sketch }

const free_speed = 80 * kmh

test "a car takes each cell at its speed, and hatching at the free speed" {
  journey = whole_road(sketch(["....", "####", "????"]), free_speed, 1)
  expect journey.points.map(point => (point.ms, point.mm))
    == [(30_000, 0), (34_500, 100_000), (60_000, 170_833), (70_501, 200_000), (75_001, 300_000)]
}

test "a car waits in a standstill until the map ends" {
  area = grid.Grid { start: 0, origin: 0, columns: 20, rows: 5 }
  journey = whole_road(field.fill([sensor(0, 10, _ => 0)], area, 1000), free_speed, 0)
  expect journey.seconds() == 600
  expect journey.meters() < 17  // The test sensor wavers by 0.1 km/h.
}

test "the worst crossing is that of the car that meets the longest queue" {
  map = sketch([
    "............",
    "###########.",
    "....####....",
    "....##......",
    "............",
  ])
  journey = worst_crossing(map, free_speed, only_jam(map))
  expect journey.points[0].cell() == Cell { column: 4, row: 1 }
  expect (journey.meters(), journey.seconds()) == (300, 108)
}

// Follows a car that moves a little every millisecond.
fn check_journey(patch: sketched_maps.Patch) {
  var meters = 0.0, ms = 0
  for point in whole_road(sketched_maps.field_of(patch), free_speed, 0).points {
    while ms < point.ms and meters < 600.0 {
      row = (meters / 100.0).floor().to_int() else panic("it's finite")
      speed = F64(patch[ms / 30_000][row].speed_kmh else 80) / 3600.0
      next = F64(patch[ms / 30_000][min(row + 1, 5)].speed_kmh else 80) / 3600.0

      // The part of the millisecond that's spent in the next row is driven at that row's speed.
      share = min((100.0 * F64(row + 1) - meters) / speed, 1.0)
      meters += share * speed + (1.0 - share) * next
      ms += 1
    }

    expect meters.is_near(F64(point.mm) / 1000.0, 1.0)
  }
}

test "a journey matches a car that moves a little every millisecond" (patch: sketched_maps.Patch) {
  check_journey(patch)
}

test "a journey stays true where each fast cell multiplies a small error" {
  var patch: sketched_maps.Patch = [[:jammed; 6]; 6]
  patch[0][0] = :heavy
  for (column, row) in [(0, 1), (2, 4), (3, 5)] { patch[column][row] = :free }
  check_journey(patch)
}
