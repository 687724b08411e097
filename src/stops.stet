// Finds when a sensor on a busy road counted nothing. This rejects no reading: blockages.stet
// looks for neighbors that were stopped together.
import ./clock { Time, minute }
import ./sensors { Interval, Reading, in_time_order }

// A busy road doesn't empty for this long, so either it's blocked or the sensor is down.
const min_stop_seconds = 3 * minute
const busy_seconds = 15 * minute
const min_busy_vehicles = 150

pub data Stop { start: Int, end: Int }

pub spec fn are_in_order(stops: [Stop]) -> Bool {
  every j in 0..stops.size {
    every i in 0..j {
      stops[i].start < stops[j].start and stops[i].end < stops[j].end
    }
  }
}

spec fn are_zeros(readings: [Reading], first: Int, last: Int) -> Bool {
  0 <= first <= last < readings.size and every i in first..=last { readings[i].count == 0 }
}

// NOTES.md's rule for when the sensor is stopped during the run of zeros `first..=last`.
spec fn shows_stop(
  kept_or_faulty: [Reading],
  kept: [Reading],
  first: Int,
  last: Int,
  interval: Int,
) -> Bool {
  are_zeros(kept_or_faulty, first, last)
    and (first == 0 or kept_or_faulty[first - 1].count > 0)
    and (last + 1 == kept_or_faulty.size or kept_or_faulty[last + 1].count > 0)
    and kept_or_faulty[last].time + interval - kept_or_faulty[first].time >= 3 * 60
    and counted_before(kept, kept_or_faulty[first].time) >= 150
}

spec fn counted_before(readings: [Reading], time: Int) -> Int {
  readings.sum(reading => if time - 15 * 60 <= reading.time < time {
    Int(reading.count)
  } else {
    0
  })
}

// The stops are just those that are shown by runs that end before `end`.
pub spec fn are_the_stops(
  stops: [Stop],
  kept_or_faulty: [Reading],
  kept: [Reading],
  interval: Int,
  end: Int,
) -> Bool {
  every last in 0..min(end, kept_or_faulty.size) {
    every first in 0..=last {
      if shows_stop(kept_or_faulty, kept, first, last, interval) {
        any stop in stops {
          stop.start == kept_or_faulty[first].time
            and stop.end == kept_or_faulty[last].time + interval
        }
      }
    }
  }
    and every stop in stops {
      any last in 0..min(end, kept_or_faulty.size) {
        any first in 0..=last {
          shows_stop(kept_or_faulty, kept, first, last, interval)
            and stop.start == kept_or_faulty[first].time
            and stop.end == kept_or_faulty[last].time + interval
        }
      }
    }
}

// A long run of zeros is rejected as a fault, so the runs are looked for in faulty readings too.
// An error code that was left out is in neither list, so it doesn't end a run.
pub fn find(kept_or_faulty: [Reading], kept: [Reading], interval: Interval) -> List<Stop> {
  proved require in_time_order(kept_or_faulty) and in_time_order(kept)
  claim are_the_stops(result, kept_or_faulty, kept, interval, kept_or_faulty.size)
  claim are_in_order(result)

  var stops = List<Stop>(), first = 0
  for last, reading in kept_or_faulty {
    // The readings before `first` are settled, and any since then are one run of zeros.
    invariant are_the_stops(stops, kept_or_faulty, kept, interval, first)
    invariant first == last or are_zeros(kept_or_faulty, first, last)
    invariant first == 0
      or first == kept_or_faulty.size
      or kept_or_faulty[first - 1].count > 0
      or kept_or_faulty[first].count > 0

    if reading.count == 0 and kept_or_faulty.get(last + 1)?.count == 0 { continue }
    (start, end) = (kept_or_faulty[first].time, reading.time + interval)
    if reading.count == 0 and end - start >= min_stop_seconds and was_busy(kept, start) {
      stops.push(Stop { start, end })
    }

    first = last + 1
  }

  stops
}

fn was_busy(readings: [Reading], time: Time) -> Bool {
  proved require in_time_order(readings)
  claim result == (counted_before(readings, time) >= 150)

  first = readings.partition_point(reading => reading.time < time - busy_seconds)
  end = readings.partition_point(reading => reading.time < time)
  readings[first..end].sum(reading => reading.count) >= min_busy_vehicles
}
