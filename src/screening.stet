// Rejects what a sensor says while it's faulty, and counts that no road could carry.
part proofs/stuck

import ./clock { hour, minute }
import ./road { Position }
import ./sensors { Reading, Sensor, in_time_order }
import ./stops { Stop, are_in_order, are_the_stops }

// The seconds that one reading covers.
pub type Interval = Int where 1 <= it <= hour

// Real traffic varies, so a value that repeats for this long, and this many times, is a fault.
// One number repeats by chance more easily than two do, so it has to last longer.
pub table Symptom | description: Str  | min_seconds: Int | min_readings: Int {
  silent          | "counted nothing" | 15 * minute      | 4
  speedless       | "gave no speed"   | 15 * minute      | 4
  frozen          | "frozen"          | 15 * minute      | 4
  stuck_speed     | "speed stuck"     | 30 * minute      | 12
  stuck_count     | "count stuck"     | 30 * minute      | 12
}

// Lost rows leave odd gaps too, but seldom this many equal ones in a row.
const min_changed_gaps = 10

pub const max_vehicles_per_minute = 500

pub type Reason = stuck(Symptom) | changed_interval

pub fn Reason.description(self) -> Str {
  match self {
    :stuck(symptom) => symptom.description
    :changed_interval => "changed interval"
  }
}

pub data Fault { reason: Reason, start: Int, end: Int }

// A sensor with only the readings that can be trusted. The map is made from these alone.
pub type Screened {
  pub readonly name: Text,
  pub readonly position: Position,
  pub readonly interval: Interval?,  // none if it reports too seldom to be used
  pub readonly readings: List<Reading>,
  pub readonly faults: List<Fault>,
  pub readonly impossible_rows: Int,
  pub readonly stops: List<Stop>,
}
  claim in_time_order(@readings) and are_in_order(@stops)
  claim every reading in @readings {
    every fault in @faults { reading.time < fault.start or reading.time >= fault.end }
  }

  claim every reading in @readings { not counts_too_many(reading, @interval) }

pub spec fn Screened.is_stopped(self, time: Int) -> Bool {
  any stop in @stops { stop.start <= time < stop.end }
}

spec fn counts_too_many(reading: Reading, interval: Interval?) -> Bool {
  interval is some(seconds) and 60 * reading.count > 500 * seconds
}

// A sensor is working within a minute of a trusted reading that has a speed.
pub spec fn Screened.is_working(self, time: Int) -> Bool {
  @interval is some(length) and any reading in @readings {
    reading.speed is not none and reading.time - 60 <= time < reading.time + length + 60
  }
}

// The readings that can show the symptom. A blank says nothing about a stuck speed.
spec fn Symptom.evidence(self, readings: [Reading]) -> [Reading] {
  if self is :frozen | :stuck_speed {
    readings.filter(reading => reading.speed is not none)
  } else {
    readings
  }
}

spec fn Symptom.is_in_both(self, a: Reading, b: Reading) -> Bool {
  match self {
    :silent => a.count == 0 and b.count == 0
    :speedless => a.speed is none and b.speed is none
    :frozen => a.speed == b.speed and a.count == b.count
    :stuck_speed => a.speed == b.speed
    :stuck_count => a.count == b.count
  }
}

spec fn Symptom.persists(self, readings: [Reading], first: Int, last: Int) -> Bool {
  0 <= first <= last < readings.size
    and every i in first..=last { @is_in_both(readings[first], readings[i]) }
}

// NOTES.md's rule for when the readings `first..=last` show that a sensor is stuck.
spec fn Symptom.is_shown(self, readings: [Reading], first: Int, last: Int, interval: Int) -> Bool {
  if not @persists(readings, first, last) { return false }
  seconds = readings[last].time + interval - readings[first].time
  match self {
    :silent | :speedless | :frozen => seconds >= 15 * 60 and last + 1 - first >= 4
    :stuck_speed | :stuck_count => seconds >= 30 * 60 and last + 1 - first >= 12
  }
}

// Each run of readings that shows the symptom is inside one of the faults.
spec fn Symptom.is_always_found(self, readings: [Reading], interval: Int, faults: [Fault]) -> Bool {
  seen = @evidence(readings)
  every last in 0..seen.size {
    every first in 0..=last {
      if @is_shown(seen, first, last, interval) {
        covers(faults, seen[first].time, seen[last].time + interval)
      }
    }
  }
}

spec fn covers(faults: [Fault], start: Int, end: Int) -> Bool {
  any fault in faults { fault.start <= start and end <= fault.end }
}

// NOTES.md's rule for when the readings `first..=last` show that the interval has changed.
spec fn shows_change(readings: [Reading], first: Int, last: Int, interval: Int) -> Bool {
  gap = gap_before(readings, last)
  last - first >= 10
    and 10 * (gap - interval).abs() > interval
    and every i in first + 1..=last { gap_before(readings, i) == gap }
}

// Each change that's shown by the readings before `end` is inside one of the faults.
spec fn has_every_change(faults: [Fault], readings: [Reading], interval: Int, end: Int) -> Bool {
  every last in 0..min(end, readings.size) {
    every first in 0..=last {
      if shows_change(readings, first, last, interval) {
        covers(faults, readings[first].time, readings[last].time + interval)
      }
    }
  }
}

// The fault lasts just as long as some run of readings that shows its reason.
spec fn Fault.is_real(self, readings: [Reading], interval: Int) -> Bool {
  match @reason {
    :stuck(symptom) => {
      seen = symptom.evidence(readings)
      any last in 0..seen.size {
        any first in 0..=last {
          symptom.is_shown(seen, first, last, interval)
            and @start == seen[first].time
            and @end == seen[last].time + interval
        }
      }
    }
    :changed_interval => any last in 0..readings.size {
      any first in 0..=last {
        shows_change(readings, first, last, interval)
          and @start == readings[first].time
          and @end == readings[last].time + interval
      }
    }
  }
}

// Nothing is made up, a reading is only dropped for a fault or as one more impossible row, and the
// faults are just the times when the sensor was stuck or had changed its interval. The stops are
// just the times when it was stopped.
pub spec fn Screened.is_screened_from(self, sensor: Sensor) -> Bool {
  @name == sensor.name
    and @position == sensor.position
    and every seconds: Interval {
      (@interval == seconds) == is_commonest_gap(sensor.readings, seconds)
    }
    and every reading in @readings { sensor.readings.has(reading) }
    and every reading in sensor.readings {
      @readings.has(reading) or is_in_fault(reading, @faults) or counts_too_many(reading, @interval)
    }
    and @impossible_rows
      == sensor.impossible_rows + sensor.readings.count(
        reading => not is_in_fault(reading, @faults) and counts_too_many(reading, @interval)
      )
    and if @interval is some(seconds) {
      kept_or_faulty = sensor.readings.filter(
        reading => not counts_too_many(reading, @interval) or is_in_fault(reading, @faults)
      )
      are_the_faults(@faults, sensor.readings, seconds)
        and are_the_stops(@stops, kept_or_faulty, @readings, seconds, kept_or_faulty.size)
    } else {
      @faults.size == 0 and @stops.size == 0
    }
}

spec fn is_in_fault(reading: Reading, faults: [Fault]) -> Bool {
  any fault in faults { fault.start <= reading.time < fault.end }
}

spec fn are_the_faults(faults: [Fault], readings: [Reading], interval: Int) -> Bool {
  every symptom: Symptom { symptom.is_always_found(readings, interval, faults) }
    and has_every_change(faults, readings, interval, readings.size)
    and every fault in faults { fault.is_real(readings, interval) }
}

pub fn screen(sensor: Sensor) -> Screened {
  proved require in_time_order(sensor.readings)
  claim result.is_screened_from(sensor)

  interval = usual_interval(sensor.readings)
  faults: List<Fault> = if interval is some(seconds) {
    find_faults(sensor.readings, seconds)
  } else {
    []
  }

  // An error code is left out like a lost row, unless it's already rejected as part of a fault.
  faulty = FaultIndex(faults)
  prove every reading: Reading {
    is_in_fault(reading, faulty.outermost) == is_in_fault(reading, faults)
  }

  kept_or_faulty =
    sensor.readings.filter(reading => not has_error_code(reading, interval) or faulty.has(reading))
  readings = kept_or_faulty.filter(reading => not faulty.has(reading))
  stopped: List<Stop> = if interval is some(seconds) {
    stops.find(kept_or_faulty, readings, seconds)
  } else {
    []
  }

  Screened {
    name: sensor.name,
    position: sensor.position,
    interval,
    readings,
    faults,
    impossible_rows: sensor.impossible_rows + sensor.readings.size - kept_or_faulty.size,
    stops: stopped,
  }
}

// A sensor can have tens of thousands of faults in a year, so they're searched by halves. With none
// inside an earlier one, the last that starts by some time is also the one that ends latest.
type FaultIndex { outermost: List<Fault> }
  claim every j in 0..@outermost.size {
    every i in 0..j {
      @outermost[i].start <= @outermost[j].start and @outermost[i].end < @outermost[j].end
    }
  }

fn FaultIndex.new(faults: [Fault]) -> FaultIndex {
  claim every fault in result.outermost { faults.has(fault) }
  claim every fault in faults { covers(result.outermost, fault.start, fault.end) }

  var outermost = List<Fault>()
  by_start = faults.sorted_by(fault => fault.start)
  for index, fault in by_start {
    invariant every kept in outermost { by_start[..index].has(kept) }
    invariant every done in by_start[..index] { covers(outermost, done.start, done.end) }

    if outermost.last() is some(last) and fault.end <= last.end { continue }
    outermost.push(fault)
  }

  FaultIndex { outermost }
}

fn FaultIndex.encloses(self, start: Int, end: Int) -> Bool {
  claim result == covers(@outermost, start, end)

  begun = @outermost.partition_point(fault => fault.start <= start)
  begun > 0 and end <= @outermost[begun - 1].end
}

fn FaultIndex.has(self, reading: Reading) -> Bool {
  claim result == is_in_fault(reading, @outermost)

  @encloses(reading.time, reading.time + 1)
}

fn has_error_code(reading: Reading, interval: Interval?) -> Bool {
  interval is some(seconds) and reading.count * minute > max_vehicles_per_minute * seconds
}

// How many times one reading follows another by this many seconds.
spec fn gap_count(readings: [Reading], seconds: Int) -> Int {
  range_list(1, readings.size).count(i => gap_before(readings, i) == seconds)
}

spec fn gap_before(readings: [Reading], index: Int) -> Int {
  if 0 < index < readings.size { readings[index].time - readings[index - 1].time } else { 0 }
}

// No gap is commoner, and none that's as common is shorter.
spec fn is_commonest_gap(readings: [Reading], seconds: Int) -> Bool {
  count = gap_count(readings, seconds)
  count > 0 and every other: Int {
    gap_count(readings, other) < count or (gap_count(readings, other) == count and seconds <= other)
  }
}

// The commonest gap between readings, which stays right even if many are lost.
fn usual_interval(readings: [Reading]) -> Interval? {
  claim every seconds: Interval { (result == seconds) == is_commonest_gap(readings, seconds) }

  var gaps = Map<Int, Int>()
  for i in 1..readings.size {
    invariant every seconds: Int {
      (gaps.get(seconds) else 0) == range_list(1, i).count(k => gap_before(readings, k) == seconds)
    }

    invariant every _, count in gaps { count > 0 }

    gaps.increment(readings[i].time - readings[i - 1].time)
  }

  Interval.of((try gaps.entry_list().min_by(gap => (-gap.value, gap.key))).key)
}

fn find_faults(readings: [Reading], interval: Interval) -> List<Fault> {
  proved require in_time_order(readings)
  claim are_the_faults(result, readings, interval)

  var faults = List<Fault>()
  for index, symptom in Symptom.all {
    invariant every fault in faults { fault.is_real(readings, interval) }
    invariant every done in Symptom.all[..index] {
      done.is_always_found(readings, interval, faults)
    }

    add_new(edit faults, symptom.faults_in(readings, interval))
  }

  add_new(edit faults, interval_changes(readings, interval))
  faults.sorted_by(fault => fault.start)
}

// A count only gives a flow if its reading is as long as the sensor's interval.
fn interval_changes(readings: [Reading], interval: Interval) -> List<Fault> {
  proved require in_time_order(readings)
  claim has_every_change(result, readings, interval, readings.size)
  claim every fault in result { fault.is_real(readings, interval) }

  var faults = List<Fault>(), first = 0
  for last in 1..readings.size {
    invariant every i in first + 1..last { gap_before(readings, i) == gap_before(readings, last) }
    invariant first == 0
      or last >= readings.size
      or gap_before(readings, first) != gap_before(readings, last)
    invariant has_every_change(faults, readings, interval, first + 1)

    gap = readings[last].time - readings[last - 1].time
    if last + 1 < readings.size and readings[last + 1].time - readings[last].time == gap {
      continue
    }

    if last - first >= min_changed_gaps and 10 * (gap - interval).abs() > interval {
      (start, end) = (readings[first].time, readings[last].time + interval)
      faults.push(Fault { reason: :changed_interval, start, end })
    }

    first = last
  }

  faults
}

// A frozen sensor also has a stuck speed and a stuck count, but it's one fault.
fn add_new(edit faults: List<Fault>, found: [Fault]) {
  claim every fault in faults { (old faults).has(fault) or found.has(fault) }
  claim every fault in old faults { faults.has(fault) }
  claim every fault in found { covers(faults, fault.start, fault.end) }

  known = FaultIndex(faults)
  faults += found.filter(fault => not known.encloses(fault.start, fault.end))
}

fn Symptom.faults_in(self, readings: [Reading], interval: Interval) -> List<Fault> {
  proved require in_time_order(readings)
  claim @is_always_found(readings, interval, result)
  claim every fault in result { fault.is_real(readings, interval) }

  // A blank now and then doesn't show that a stuck speed has come loose.
  seen: [Reading] = if self is :frozen | :stuck_speed {
    readings.filter(reading => reading.speed is not none)
  } else {
    readings
  }

  prove seen == @evidence(readings) and in_time_order(seen)

  var faults = List<Fault>()
  runs = @runs_in(seen)
  for index, run in runs {
    invariant every done in runs[..index] {
      if done.size >= @min_readings
          and done[done.size - 1].time + interval - done[0].time >= @min_seconds {
        covers(faults, done[0].time, done[done.size - 1].time + interval)
      }
    }

    if run.size < @min_readings { continue }
    start = run[0].time
    end = run[run.size - 1].time + interval
    if end - start >= @min_seconds { faults.push(Fault { reason: :stuck(self), start, end }) }
  }

  faults
}

fn Symptom.runs_in(self, readings: [Reading]) -> List<[Reading]> {
  claim @has_only_runs(readings, result)
  claim @has_every_run(readings, result)

  proof runs_are_right(self, readings)
  match self {
    :silent => readings.split_where(reading => reading.count > 0)
    :speedless => readings.split_where(reading => reading.speed is not none)
    :frozen => readings.chunks_by(reading => (reading.speed, reading.count))
    :stuck_speed => readings.chunks_by(reading => reading.speed)
    :stuck_count => readings.chunks_by(reading => reading.count)
  }
}
