// Finds the times when a sensor's readings came at another interval than its own.
part of screening

// Lost rows leave odd gaps too, but seldom this many equal ones in a row.
const min_changed_gaps = 10

// NOTES.md's rule for when the readings `first..=last` show that the interval has changed.
spec fn shows_change(readings: [Reading], first: Int, last: Int, interval: Int) -> Bool {
  gap = gap_before(readings, last)
  last - first >= 10
    and 10 * (gap - interval).abs() > interval
    and every i in first + 1..=last { gap_before(readings, i) == gap }
}

// Each change that's shown by the readings before `end` is inside one of the faults.
spec fn has_every_change(faults: [Fault], readings: [Reading], interval: Int, end: Int) -> Bool {
  every last in 0..min(end, readings.size) {
    every first in 0..=last {
      if shows_change(readings, first, last, interval) {
        covers(faults, readings[first].time, readings[last].time + interval)
      }
    }
  }
}

// The fault lasts just as long as some run of readings that shows a change.
spec fn change_explains(fault: Fault, readings: [Reading], interval: Int) -> Bool {
  any last in 0..readings.size {
    any first in 0..=last {
      shows_change(readings, first, last, interval)
        and fault.start == readings[first].time
        and fault.end == readings[last].time + interval
    }
  }
}

// A count only gives a flow if its reading is as long as the sensor's interval.
fn interval_changes(readings: [Reading], interval: Interval) -> List<Fault> {
  proved require in_time_order(readings)
  claim has_every_change(result, readings, interval, readings.size)
  claim every fault in result { fault.is_real(readings, interval) }

  var faults = List<Fault>(), first = 0
  for last in 1..readings.size {
    invariant every i in first + 1..last { gap_before(readings, i) == gap_before(readings, last) }
    invariant first == 0
      or last >= readings.size
      or gap_before(readings, first) != gap_before(readings, last)
    invariant has_every_change(faults, readings, interval, first + 1)

    gap = readings[last].time - readings[last - 1].time
    if last + 1 < readings.size and readings[last + 1].time - readings[last].time == gap {
      continue
    }

    if last - first >= min_changed_gaps and 10 * (gap - interval).abs() > interval {
      (start, end) = (readings[first].time, readings[last].time + interval)
      faults.push(Fault { reason: :changed_interval, start, end })
    }

    first = last
  }

  faults
}
