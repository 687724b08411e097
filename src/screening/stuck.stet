// Finds the times when a sensor was stuck.
part of screening

// Real traffic varies, so a value that repeats for this long, and this many times, is a fault.
// One number repeats by chance more easily than two do, so it has to last longer.
pub table Symptom | description: Str  | min_seconds: Int | min_readings: Int {
  silent          | "counted nothing" | 15 * minute      | 4
  speedless       | "gave no speed"   | 15 * minute      | 4
  frozen          | "frozen"          | 15 * minute      | 4
  stuck_speed     | "speed stuck"     | 30 * minute      | 12
  stuck_count     | "count stuck"     | 30 * minute      | 12
}

// The readings that can show the symptom. A blank says nothing about a stuck speed.
spec fn Symptom.evidence(self, readings: [Reading]) -> [Reading] {
  if self is :frozen | :stuck_speed {
    readings.filter(reading => reading.speed is not none)
  } else {
    readings
  }
}

spec fn Symptom.is_in_both(self, a: Reading, b: Reading) -> Bool {
  match self {
    :silent => a.count == 0 and b.count == 0
    :speedless => a.speed is none and b.speed is none
    :frozen => a.speed == b.speed and a.count == b.count
    :stuck_speed => a.speed == b.speed
    :stuck_count => a.count == b.count
  }
}

spec fn Symptom.persists(self, readings: [Reading], first: Int, last: Int) -> Bool {
  0 <= first <= last < readings.size
    and every i in first..=last { @is_in_both(readings[first], readings[i]) }
}

// NOTES.md's rule for when the readings `first..=last` show that a sensor is stuck.
spec fn Symptom.is_shown(self, readings: [Reading], first: Int, last: Int, interval: Int) -> Bool {
  if not @persists(readings, first, last) { return false }
  seconds = readings[last].time + interval - readings[first].time
  match self {
    :silent | :speedless | :frozen => seconds >= 15 * 60 and last + 1 - first >= 4
    :stuck_speed | :stuck_count => seconds >= 30 * 60 and last + 1 - first >= 12
  }
}

// Each run of readings that shows the symptom is inside one of the faults.
spec fn Symptom.is_always_found(self, readings: [Reading], interval: Int, faults: [Fault]) -> Bool {
  seen = @evidence(readings)
  every last in 0..seen.size {
    every first in 0..=last {
      if @is_shown(seen, first, last, interval) {
        covers(faults, seen[first].time, seen[last].time + interval)
      }
    }
  }
}

// The fault lasts just as long as some run of readings that shows the symptom.
spec fn Symptom.explains(self, fault: Fault, readings: [Reading], interval: Int) -> Bool {
  seen = @evidence(readings)
  any last in 0..seen.size {
    any first in 0..=last {
      @is_shown(seen, first, last, interval)
        and fault.start == seen[first].time
        and fault.end == seen[last].time + interval
    }
  }
}

fn Symptom.faults_in(self, readings: [Reading], interval: Interval) -> List<Fault> {
  proved require in_time_order(readings)
  claim @is_always_found(readings, interval, result)
  claim every fault in result { fault.is_real(readings, interval) }

  // A blank now and then doesn't show that a stuck speed has come loose.
  seen: [Reading] = if self is :frozen | :stuck_speed {
    readings.filter(reading => reading.speed is not none)
  } else {
    readings
  }

  prove seen == @evidence(readings) and in_time_order(seen)

  var faults = List<Fault>()
  runs = @runs_in(seen)
  for index, run in runs {
    invariant every done in runs[..index] {
      if done.size >= @min_readings
          and done[done.size - 1].time + interval - done[0].time >= @min_seconds {
        covers(faults, done[0].time, done[done.size - 1].time + interval)
      }
    }

    if run.size < @min_readings { continue }
    start = run[0].time
    end = run[run.size - 1].time + interval
    if end - start >= @min_seconds { faults.push(Fault { reason: :stuck(self), start, end }) }
  }

  faults
}

fn Symptom.runs_in(self, readings: [Reading]) -> List<[Reading]> {
  claim @has_only_runs(readings, result)
  claim @has_every_run(readings, result)

  proof runs_are_right(self, readings)
  match self {
    :silent => readings.split_where(reading => reading.count > 0)
    :speedless => readings.split_where(reading => reading.speed is not none)
    :frozen => readings.chunks_by(reading => (reading.speed, reading.count))
    :stuck_speed => readings.chunks_by(reading => reading.speed)
    :stuck_count => readings.chunks_by(reading => reading.count)
  }
}
