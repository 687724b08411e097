// Rejects what a sensor says while it's faulty, and counts that no road could carry. This file
// applies the rules in order. Each has its own part, with its constants, its spec and its code.
part screening/interval, screening/stuck, screening/changed_interval, screening/error_codes
part screening/faults, screening/fault_index, proofs/stuck

import ./clock { minute }
import ./road { Position }
import ./sensors { Interval, Reading, Sensor, in_time_order }
import ./stops { Stop, are_in_order, are_the_stops }

// A sensor with only the readings that can be trusted. The map is made from these alone.
pub type Screened {
  pub readonly name: Text,
  pub readonly position: Position,
  pub readonly interval: Interval?,  // none if it reports too seldom to be used
  pub readonly readings: List<Reading>,
  pub readonly faults: List<Fault>,
  pub readonly impossible_rows: Int,
  pub readonly stops: List<Stop>,
}
  claim in_time_order(@readings) and are_in_order(@stops)
  claim every reading in @readings {
    every fault in @faults { reading.time < fault.start or reading.time >= fault.end }
  }

  claim every reading in @readings { not counts_too_many(reading, @interval) }

pub spec fn Screened.is_stopped(self, time: Int) -> Bool {
  any stop in @stops { stop.start <= time < stop.end }
}

// A sensor is working within a minute of a trusted reading that has a speed.
pub spec fn Screened.is_working(self, time: Int) -> Bool {
  @interval is some(length) and any reading in @readings {
    reading.speed is not none and reading.time - 60 <= time < reading.time + length + 60
  }
}

// Nothing is made up, a reading is only dropped for a fault or as one more impossible row, and the
// faults are just the times when the sensor was stuck or had changed its interval. The stops are
// just the times when it was stopped.
pub spec fn Screened.is_screened_from(self, sensor: Sensor) -> Bool {
  @name == sensor.name
    and @position == sensor.position
    and every seconds: Interval {
      (@interval == seconds) == is_commonest_gap(sensor.readings, seconds)
    }
    and every reading in @readings { sensor.readings.has(reading) }
    and every reading in sensor.readings {
      @readings.has(reading) or is_in_fault(reading, @faults) or counts_too_many(reading, @interval)
    }
    and @impossible_rows
      == sensor.impossible_rows + sensor.readings.count(
        reading => not is_in_fault(reading, @faults) and counts_too_many(reading, @interval)
      )
    and if @interval is some(seconds) {
      kept_or_faulty = sensor.readings.filter(
        reading => not counts_too_many(reading, @interval) or is_in_fault(reading, @faults)
      )
      are_the_faults(@faults, sensor.readings, seconds)
        and are_the_stops(@stops, kept_or_faulty, @readings, seconds, kept_or_faulty.size)
    } else {
      @faults.size == 0 and @stops.size == 0
    }
}

pub fn screen(sensor: Sensor) -> Screened {
  proved require in_time_order(sensor.readings)
  claim result.is_screened_from(sensor)

  interval = usual_interval(sensor.readings)
  faults: List<Fault> = if interval is some(seconds) {
    find_faults(sensor.readings, seconds)
  } else {
    []
  }

  // An error code is left out like a lost row, unless it's already rejected as part of a fault.
  faulty = FaultIndex(faults)
  prove every reading: Reading {
    is_in_fault(reading, faulty.outermost) == is_in_fault(reading, faults)
  }

  kept_or_faulty =
    sensor.readings.filter(reading => not has_error_code(reading, interval) or faulty.has(reading))
  readings = kept_or_faulty.filter(reading => not faulty.has(reading))
  stopped: List<Stop> = if interval is some(seconds) {
    stops.find(kept_or_faulty, readings, seconds)
  } else {
    []
  }

  Screened {
    name: sensor.name,
    position: sensor.position,
    interval,
    readings,
    faults,
    impossible_rows: sensor.impossible_rows + sensor.readings.size - kept_or_faulty.size,
    stops: stopped,
  }
}
