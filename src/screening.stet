// Rejects what a sensor says while it's stuck.
import ./clock { hour, minute }
import ./road { Position }
import ./sensors { Reading, Sensor, in_time_order }

// The seconds that one reading covers.
pub type Interval = Int where 1 <= it <= hour

// Real traffic varies, so a value that repeats for this long, and this many times, is a fault.
// One number repeats by chance more easily than two do, so it has to last longer.
pub table Symptom | description: Str  | min_seconds: Int | min_readings: Int {
  silent          | "counted nothing" | 15 * minute      | 4
  frozen          | "frozen"          | 15 * minute      | 4
  stuck_speed     | "speed stuck"     | 30 * minute      | 12
  stuck_count     | "count stuck"     | 30 * minute      | 12
}

pub data Fault { symptom: Symptom, start: Int, end: Int }

// A sensor with only the readings that can be trusted. The map is made from these alone.
pub type Screened {
  pub readonly name: Text,
  pub readonly position: Position,
  pub readonly interval: Interval?,  // none if it reports too seldom to be used
  pub readonly readings: List<Reading>,
  pub readonly faults: List<Fault>,
  pub readonly impossible_rows: Int,
}
  claim in_time_order(@readings)
  claim every reading in @readings {
    every fault in @faults { reading.time < fault.start or reading.time >= fault.end }
  }

// A sensor is working within a minute of a trusted reading that has a speed.
pub spec fn Screened.is_working(self, time: Int) -> Bool {
  @interval is some(length) and any reading in @readings {
    reading.speed is not none and reading.time - 60 <= time < reading.time + length + 60
  }
}

// Nothing is made up, and a reading is only dropped for a fault that's reported.
pub spec fn Screened.is_screened_from(self, sensor: Sensor) -> Bool {
  @name == sensor.name
    and @position == sensor.position
    and every reading in @readings { sensor.readings.has(reading) }
    and every reading in sensor.readings {
      @readings.has(reading) or any fault in @faults { fault.start <= reading.time < fault.end }
    }
}

pub fn screen(sensor: Sensor) -> Screened {
  proved require in_time_order(sensor.readings)
  claim result.is_screened_from(sensor)

  interval = usual_interval(sensor.readings)
  faults: List<Fault> = if interval is some(seconds) {
    find_faults(sensor.readings, seconds)
  } else {
    []
  }

  readings = sensor.readings.filter(
    reading => not faults.any(fault => fault.start <= reading.time < fault.end)
  )

  Screened {
    name: sensor.name,
    position: sensor.position,
    interval,
    readings,
    faults,
    impossible_rows: sensor.impossible_rows,
  }
}

// The commonest gap between readings, which stays right even if many are lost.
fn usual_interval(readings: [Reading]) -> Interval? {
  var gaps = Map<Int, Int>()
  for i in 1..readings.size { gaps.increment(readings[i].time - readings[i - 1].time) }
  Interval.of((try gaps.entry_list().min_by(gap => (-gap.value, gap.key))).key)
}

fn find_faults(readings: [Reading], interval: Interval) -> List<Fault> {
  // A blank now and then doesn't show that a stuck speed has come loose.
  with_speeds = readings.filter(reading => reading.speed is not none)

  var faults = List<Fault>()
  for symptom in Symptom.all {
    runs = match symptom {
      :silent => readings.split_where(reading => reading.count > 0)
      :frozen => readings.chunks_by(reading => (reading.speed, reading.count))
      :stuck_speed => with_speeds.chunks_by(reading => reading.speed)
      :stuck_count => readings.chunks_by(reading => reading.count)
    }

    for run in runs {
      if run.size < symptom.min_readings { continue }
      start = run[0].time
      end = run[run.size - 1].time + interval
      if end - start < symptom.min_seconds { continue }

      // A frozen sensor also has a stuck speed and a stuck count, but it's one fault.
      if not faults.any(known => known.start <= start and end <= known.end) {
        faults.push(Fault { symptom, start, end })
      }
    }
  }

  faults.sorted_by(fault => fault.start)
}
