import ./sensors { Count, Speed }

// A sensor that works for 200 readings, except that `size` of them, from the 10th, are `broken`.
fn broken_for(size: Int, broken: fn(Int) -> (Speed?, Count), interval: Int = minute) -> Screened {
  readings = List.filled_by(200, i => {
    healthy: (Speed?, Count) = (700 + i % 7, 50 + i % 5)
    (speed, count) = if 10 <= i < 10 + size { broken(i) } else { healthy }
    Reading { time: i * interval, speed, count }
  })

  screen(Sensor { name: "A", position: 0, readings })
}

test "a frozen sensor is rejected from its first repeated reading until it recovers" {
  size = each(15, 60, 190)
  sensor = broken_for(size, _ => (120, 9))
  expect sensor.faults
    == [Fault { symptom: :frozen, start: 10 * minute, end: (10 + size) * minute }]
  expect sensor.readings.size == 200 - size
  expect sensor.readings.all(reading => reading.speed != 120)
}

fn Screened.symptoms(self) -> List<Symptom> { @faults.map(fault => fault.symptom) }

test "each symptom has to last for its time" {
  expect broken_for(14, _ => (120, 9)).symptoms() == []
  expect broken_for(14, _ => (none, 0)).symptoms() == []
  expect broken_for(15, _ => (none, 0)).symptoms() == [:silent]
  expect broken_for(29, i => (120, 9 + i % 2)).symptoms() == []
  expect broken_for(30, i => (120, 9 + i % 2)).symptoms() == [:stuck_speed]
  expect broken_for(29, i => (120 + i % 2, 9)).symptoms() == []
  expect broken_for(30, i => (120 + i % 2, 9)).symptoms() == [:stuck_count]
}

test "a few long readings may agree by chance" {
  expect broken_for(3, _ => (120, 9), 5 * minute).symptoms() == []
  expect broken_for(4, _ => (120, 9), 5 * minute).symptoms() == [:frozen]
  expect broken_for(11, i => (120, 9 + i % 2), 5 * minute).symptoms() == []
  expect broken_for(12, i => (120, 9 + i % 2), 5 * minute).symptoms() == [:stuck_speed]
}

test "blanks don't hide a stuck speed" {
  expect broken_for(41, i => if i % 4 == 0 { (none, 0) } else { (120, 9) }).symptoms()
    == [:stuck_speed]
}

test "a long crawl isn't a fault" {
  expect broken_for(180, i => (50 + i % 3, 9 + i % 2)).readings.size == 200
}

fn interval_of(times: [Int]) -> Interval? {
  usual_interval(times.map(time => Reading { time, speed: none, count: 0 }))
}

expect interval_of([0, 60, 120, 300, 900, 5000]) == 60
expect interval_of([0, 120, 180]) == 60
expect interval_of([0, 2 * hour]) is none
expect interval_of([0]) is none
expect interval_of([]) is none
