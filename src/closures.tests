// Draws short roads whose sensors often count nothing, and finds their blockages the slow way.
import random
import ./clock { minute }
import ./grid { Grid }
import ./helpers { usual }
import ./screening
import ./sensors { Reading, Sensor }
import ./study { Settings, Study }

type Spell = busy | queued | light | zeros | lost | frozen | error_code

// Light traffic is close to 150 vehicles in 15 minutes, and a spell of zeros to 3 minutes.
pub fn draw(seed: u64) -> List<Sensor> {
  var rng = random.new(seed), position = 0
  List.filled_by(6, index => {
    interval = [30, 60, 60, 60, 90, 180][rng.below(6)]
    traffic: Spell = [Spell.busy, :busy, :queued, :light][rng.below(4)]
    var readings = List<Reading>(), time = 0
    while time < 50 * minute {
      spells = [
        traffic,
        traffic,
        traffic,
        :zeros,
        :zeros,
        :zeros,
        :zeros,
        :lost,
        :frozen,
        :error_code,
      ]
      spell = spells[rng.below(spells.size)]
      end = time + minute * if rng.below(10) == 0 { 16 } else { 1 + rng.below(5) }
      while time < min(end, 50 * minute) {
        if spell.reading(time, interval, rng.below(3)) is some(reading) { readings.push(reading) }
        time += interval
      }
    }

    if index > 0 and rng.below(8) == 0 { readings.truncate(1) }
    position += 50 * (2 + rng.below(20))
    Sensor { name: "S{index}", position, readings }
  })
}

fn Spell.reading(self, time: Int, interval: Int, noise: Int) -> Reading? {
  match self {
    :busy => Reading { time, speed: 750 + noise, count: interval + noise }
    :queued => Reading { time, speed: 120 + noise, count: interval + noise }
    :light => Reading { time, speed: 750 + noise, count: interval / 3 + noise }
    :zeros => Reading { time, speed: none, count: 0 }
    :lost => none
    :frozen => Reading { time, speed: 555, count: 99 }
    :error_code => Reading { time, speed: 750 + noise, count: 9999 }
  }
}

// Half of the studies are of only a part of the time.
pub fn study_of(readings: [Sensor], seed: u64) -> Study {
  settings = Settings { thresholds: usual, reach: 600 }
  since = Int(seed / 2 % 20) * minute
  part = Settings { ..settings, since, until: since + 20 * minute }
  study.analyze(readings, [], if seed % 2 == 0 { settings } else { part })
}

// Tries the ticket's rule on every stretch of readings.
fn stops_of(sensor: Sensor) -> List<(Int, Int)> {
  screened = screening.screen(sensor)
  interval = screened.interval else return []
  sent = sensor.readings.filter(
    reading => screened.readings.has(reading)
      or screened.faults.any(fault => fault.start <= reading.time < fault.end)
  )

  var stops = List<(Int, Int)>()
  for first in 0..sent.size {
    for last in first..sent.size {
      if sent[last].count > 0 { break }
      if sent.get(first - 1)?.count == 0 or sent.get(last + 1)?.count == 0 { continue }
      (start, end) = (sent[first].time, sent[last].time + interval)
      before = screened.readings.filter(reading => 0 < start - reading.time <= 900)
      if end - start >= 180 and before.sum(reading => reading.count) >= 150 {
        stops.push((start, end))
      }
    }
  }

  stops
}

// Two neighbors, by their indexes, that are both stopped from `start` until `end`.
pub data Closure { sensors: (Int, Int), stops: [(Int, (Int, Int)); 2], start: Int, end: Int }

pub fn closures_in(readings: [Sensor], area: Grid) -> List<Closure> {
  var closures = List<Closure>(), previous: Int? = none
  for index, sensor in readings {
    if screening.screen(sensor).interval is none { continue }
    before = replace(edit previous, index) else continue
    for a in stops_of(readings[before]) {
      for b in stops_of(sensor) {
        start = max(max(a.0, b.0), area.start)
        end = min(min(a.1, b.1), area.time(area.columns))
        if start >= end { continue }
        closures.push(Closure {
          sensors: (before, index),
          stops: [(before, a), (index, b)],
          start,
          end,
        })
      }
    }
  }

  closures
}

// Closures that share a stop are one blockage.
pub fn blockages_in(readings: [Sensor], area: Grid) -> List<List<Closure>> {
  var groups = List<List<Closure>>()
  for closure in closures_in(readings, area) {
    joined =
      groups.filter(group => group.any(other => other.stops.any(stop => closure.stops.has(stop))))
    groups.retain(group => not joined.has(group))
    groups.push(joined.flat_map(group => group) + [closure])
  }

  groups
}
