import random
import ./sensors { Sensor }
import ./testing/screened_sensors

test "a sensor works from a minute before a reading until a minute after it" {
  sensor = screened_sensors.sensor(0, 20, minute => if 5 <= minute < 15 { none } else { 80 })
  expect measured(sensor, each(-60, 359, 840, 1259)) is not none
  expect measured(sensor, each(-61, 360, 839, 1260)) is none
}

test "flow is per hour, whatever the interval" {
  interval = each(20, 60, 300, 3600)
  readings = List.filled_by(3, i => Reading { time: i * interval, speed: 800, count: interval })
  sensor = screening.screen(Sensor { name: "A", position: 0, readings })
  expect measured(sensor, interval) == Traffic { speed: 800, flow: 3600 }
}

test "an empty minute lowers the flow, and not the speed" {
  readings: List<Reading> = [
    Reading { time: 0, speed: 800, count: 2 },
    Reading { time: 60, speed: none, count: 0 },
  ]
  sensor = screening.screen(Sensor { name: "A", position: 0, readings })
  expect measured(sensor, 60) == Traffic { speed: 800, flow: 60 }
}

// This asks about the harm, and doesn't go through the rule for a changed interval.
test "a spell at another interval gives the true flow, or none and a fault" (seed: u64) {
  var rng = random.new(seed), readings = List<Reading>(), time = 0
  lengths = [20, 30, 60, 67, 120, 300, 900]
  (usual, other) = (lengths[rng.below(7)], lengths[rng.below(7)])
  (first, size) = (rng.below(50), 11 + rng.below(25))

  // A vehicle passes each second, and every other reading counts one too many.
  for i in 0..90 {
    length = if first <= i < first + size { other } else { usual }
    readings.push(Reading { time, speed: 800 + i % 3, count: length + i % 2 })
    time += length
  }

  sensor = screening.screen(Sensor { name: "A", position: 0, readings })
  for reading in readings {
    match measured(sensor, reading.time) {
      some(traffic) => expect 3600 <= traffic.flow <= 3600 + clock.hour.ceil_div(usual)
      none => expect sensor.faults.any(fault => fault.start <= reading.time < fault.end)
    }
  }
}
