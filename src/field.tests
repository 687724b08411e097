import ./sensors { Reading, Sensor }
import ./testing/screened_sensors { sensor }

// An hour of 4 km.
const area = Grid { start: 0, origin: 0, columns: 120, rows: 40 }

fn Field.kmh_at(self, column: Int, row: Int) -> Int {
  (@at(Cell { column, row }) else panic("the cell is hatched")).speed / kmh
}

test "steady speeds are interpolated between unevenly spaced sensors" {
  sensors = [sensor(50, 60, _ => 80), sensor(450, 60, _ => 40), sensor(2450, 60, _ => 60)]
  field = fill(sensors, area, 1000)
  expect [0, 1, 2, 4, 9, 14, 24, 34].map(row => field.kmh_at(60, row))
    == [80, 70, 60, 40, 45, 50, 60, 60]
}

test "a jam wave travels upstream between two sensors in one piece" {
  // At 15 km/h it takes 8 minutes to cover the 2 km, so it's halfway at minute 26.
  downstream = sensor(2050, 60, minute => if 20 <= minute < 24 { 5 } else { 35 })
  upstream = sensor(50, 60, minute => if 28 <= minute < 32 { 5 } else { 35 })
  field = fill([upstream, downstream], area, 1000)
  expect field.kmh_at(2 * 26, 10) <= 7
  expect field.kmh_at(2 * each(22, 30), 10) >= 34  // A plain mean would give 20.
}

test "a change in free traffic travels downstream" {
  // At 70 km/h it takes 3 minutes to cover the 3.5 km.
  upstream = sensor(0, 60, minute => if 20 <= minute < 23 { 110 } else { 80 })
  downstream = sensor(3500, 60, minute => if 23 <= minute < 26 { 110 } else { 80 })
  field = fill([upstream, downstream], area, 2000)
  expect field.kmh_at(2 * 23, 17) >= 105  // A plain mean would give 95.
}

test "a sensor that's frozen at a crawl leaves no trace" {
  readings = List.filled_by(60, i => Reading { time: 60 * i, speed: 50, count: 9 })
  frozen = screening.screen(Sensor { name: "F", position: 1500, readings })
  (first, last) = (sensor(0, 60, _ => 80), sensor(3000, 60, _ => 70))
  expect fill([first, frozen, last], area, 1000) == fill([first, last], area, 1000)
}

type Steps = Int where 0 <= it <= 80  // of 50 m each, so that distances often equal the reach
type Minute = Int where 2 <= it <= 12

// A sensor that loses its rows during the minutes `start..end`.
data LossySensor { steps: Steps, start: Minute, end: Minute, speed: u8 } where speed < 250

test "just the cells that are too far from a working sensor are hatched" (road: List<LossySensor>) {
  sensors = road.map(lossy => sensor(50 * lossy.steps, 14, minute => {
    if lossy.start <= minute < lossy.end { none } else { Int(lossy.speed) }
  }))

  field = fill(sensors, Grid { ..area, columns: 24 }, 600)
  for column in 0..24 {
    time = 30 * column + 15
    working = road.filter(lossy => not (60 * lossy.start + 60 <= time < 60 * lossy.end - 60))
    expect field.columns[column].working.map(spot => spot.position)
      == working.map(lossy => Position(50 * lossy.steps)).sorted()
    for row in 0..40 {
      is_near = working.any(lossy => (50 * lossy.steps - (100 * row + 50)).abs() <= 600)
      expect (field.at(Cell { column, row }) is not none) == is_near
    }
  }
}
