// Finds blockages the slow way, as a model to compare the program with.
import ../grid { Grid }
import ../screening
import ../sensors { Sensor }

// Tries NOTES.md's rule for a stop on every stretch of readings.
fn stops_of(sensor: Sensor) -> List<(Int, Int)> {
  screened = screening.screen(sensor)
  interval = screened.interval else return []
  kept_or_faulty = sensor.readings.filter(
    reading => screened.readings.has(reading)
      or screened.faults.any(fault => fault.start <= reading.time < fault.end)
  )

  var stops = List<(Int, Int)>()
  for first in 0..kept_or_faulty.size {
    for last in first..kept_or_faulty.size {
      if kept_or_faulty[last].count > 0 { break }
      if kept_or_faulty.get(first - 1)?.count == 0 or kept_or_faulty.get(last + 1)?.count == 0 {
        continue
      }

      (start, end) = (kept_or_faulty[first].time, kept_or_faulty[last].time + interval)
      before = screened.readings.filter(reading => 0 < start - reading.time <= 900)
      if end - start >= 180 and before.sum(reading => reading.count) >= 150 {
        stops.push((start, end))
      }
    }
  }

  stops
}

// Two neighbors, by their indexes, that are both stopped from `start` until `end`.
pub data Closure { sensors: (Int, Int), stops: [(Int, (Int, Int)); 2], start: Int, end: Int }

pub fn closures_in(readings: [Sensor], area: Grid) -> List<Closure> {
  var closures = List<Closure>(), previous: Int? = none
  for index, sensor in readings {
    if screening.screen(sensor).interval is none { continue }
    before = replace(edit previous, index) else continue
    for a in stops_of(readings[before]) {
      for b in stops_of(sensor) {
        start = max(max(a.0, b.0), area.start)
        end = min(min(a.1, b.1), area.time(area.columns))
        if start >= end { continue }
        closures.push(Closure {
          sensors: (before, index),
          stops: [(before, a), (index, b)],
          start,
          end,
        })
      }
    }
  }

  closures
}

// Closures that share a stop are one blockage.
pub fn blockages_in(readings: [Sensor], area: Grid) -> List<List<Closure>> {
  var groups = List<List<Closure>>()
  for closure in closures_in(readings, area) {
    joined =
      groups.filter(group => group.any(other => other.stops.any(stop => closure.stops.has(stop))))
    groups.retain(group => not joined.has(group))
    groups.push(joined.flat_map(group => group) + [closure])
  }

  groups
}
