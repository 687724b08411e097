// Runs the whole analysis, from readings to findings.
import ./blockages { Blockage }
import ./causes { Cause }
import ./clock { Time }
import ./field { Field }
import ./grid { Cell, Grid }
import ./input { BadInput }
import ./interchanges { Interchange }
import ./journeys { Journey }
import ./regions { Region, Thresholds, is_lasting, is_whole_region }
import ./road
import ./screening { Screened }
import ./sensors { Sensor, in_road_order, in_time_order }
import ./tails { Tail }

pub data Settings {
  thresholds: Thresholds,
  reach: Int,     // meters from a working sensor, beyond which the map is hatched
  near: Int = 0,  // meters from a jam's post, within which an interchange outside its gap names it
  since: Time? = none,
  until: Time? = none,
}

pub data Jam { region: Region, cause: Cause, tail: Tail, worst_crossing: Journey }

// The picture and the report are made from a Study, so the rules of the analysis are stated here.
pub type Study {
  pub readonly settings: Settings,
  pub readonly sensors: List<Screened>,
  pub readonly interchanges: List<Interchange>,
  pub readonly field: Field,
  pub readonly jams: List<Jam>,
  pub readonly blockages: List<Blockage>,
}
  claim @field.is_hatched_beyond(@settings.reach, @sensors)
  claim are_the_lasting_regions(@jams, @field, @settings.thresholds)
  claim counts_delay_once(@jams, @field, @settings.thresholds)
  claim has_worst_first(@jams)
  claim every jam in @jams { blames_only_what_was_seen(jam, @field, @sensors) }
  claim every jam in @jams { jam.tail.is_believable(@settings.thresholds.free) }
  claim blockages.misses_none(@blockages, @sensors, @field.grid)

// No lasting slow region is split, joined to another or left out, and nothing else is a jam.
spec fn are_the_lasting_regions(jams: [Jam], speeds: Field, thresholds: Thresholds) -> Bool {
  every jam in jams {
    is_whole_region(speeds, thresholds, jam.region.cells) and is_lasting(jam.region.cells)
  }
    and every cells: List<Cell> {
      if is_whole_region(speeds, thresholds, cells) and is_lasting(cells) {
        any jam in jams {
          every cell in cells { jam.region.cells.has(cell) }
        }
      }
    }
}

// No cell is counted twice, only slow cells are counted, and a jam's delay is that of its cells.
spec fn counts_delay_once(jams: [Jam], speeds: Field, thresholds: Thresholds) -> Bool {
  every cell: Cell {
    jams.sum(jam => regions.occurrences(cell, jam.region.cells))
      <= if regions.is_slow(speeds, thresholds, cell) { 1 } else { 0 }
  }
    and every jam in jams {
      jam.region.delay == jam.region.cells.sum(cell => regions.delay_in(speeds, thresholds, cell))
    }
}

spec fn has_worst_first(jams: [Jam]) -> Bool {
  every rank in 1..jams.size { jams[rank - 1].region.delay >= jams[rank].region.delay }
}

// What's blamed is a cell of the jam, and the unhatched gap between two working sensors there.
spec fn blames_only_what_was_seen(jam: Jam, speeds: Field, sensors: [Screened]) -> Bool {
  site = jam.cause.site() else return true
  time = speeds.grid.exact_middle_time(site.cell.column)
  jam.region.cells.has(site.cell)
    and causes.is_in_sight(speeds, site)
    and field.has_working_sensor(sensors, time, site.gap.upstream)
    and field.has_working_sensor(sensors, time, site.gap.downstream)
}

// The map reaches every sensor, and every trusted reading that begins in the chosen period.
spec fn takes_in_everything(area: Grid, sensors: [Screened], settings: Settings) -> Bool {
  every sensor in sensors {
    area.has_position(sensor.position) and every reading in sensor.readings {
      if sensor.interval is not none and settings.includes(reading.time) {
        area.has_time(reading.time)
      }
    }
  }
}

spec fn Settings.includes(self, time: Int) -> Bool {
  if @since is some(since) and time < since { return false }
  if @until is some(until) { time < until } else { true }
}

pub fn analyze(raw: [Sensor], interchanges: [Interchange], settings: Settings) -> Study {
  proved require in_road_order(raw)
  proved require every sensor in raw { in_time_order(sensor.readings) }
  claim if succeeds {
    result.settings == settings and result.interchanges == interchanges
  }

  claim if succeeds {
    result.sensors.size == raw.size
      and every index, sensor in raw { result.sensors[index].is_screened_from(sensor) }
  }

  claim if succeeds {
    takes_in_everything(result.field.grid, result.sensors, settings)
  }

  // All the readings are screened, since a short period may not show that a sensor is stuck.
  screened = raw.map(screening.screen)
  speeds = field.fill(screened, grid_for(screened, settings), settings.reach)
  jams = find_jams(speeds, settings.thresholds)
  blocked = blockages.find(screened, speeds.grid)
  Study { settings, sensors: screened, interchanges, field: speeds, jams, blockages: blocked }
}

fn find_jams(speeds: Field, thresholds: Thresholds) -> List<Jam> {
  claim are_the_lasting_regions(result, speeds, thresholds)
  claim counts_delay_once(result, speeds, thresholds)
  claim has_worst_first(result)
  claim every jam in result { jam.tail.is_believable(thresholds.free) }
  claim every jam in result {
    if jam.cause.site() is some(site) {
      jam.region.cells.has(site.cell) and causes.is_in_sight(speeds, site)
    }
  }

  ranked = regions.ranked_jams(speeds, thresholds)
  jams = ranked.map(region => examine(speeds, thresholds, region))
  prove every cell: Cell {
    jams.sum(jam => regions.occurrences(cell, jam.region.cells))
      == ranked.sum(region => regions.occurrences(cell, region.cells))
  }

  jams
}

fn examine(speeds: Field, thresholds: Thresholds, region: Region) -> Jam {
  claim identical(result.region, region)
  claim result.tail.is_believable(thresholds.free)

  Jam {
    region,
    cause: causes.find(speeds, thresholds.slow, region),
    tail: tails.trace(speeds, thresholds.free, region),
    worst_crossing: journeys.worst_crossing(speeds, thresholds.free, region),
  }
}

// Takes a position that came from one of the sensors, as those of a site do.
pub fn Study.sensor_at(self, position: Int) -> read Screened {
  claim result.position == position and @sensors.has(result)

  @sensors.first_where(sensor => sensor.position == position) else panic("a sensor is there")
}

// The map takes in stuck sensors too, so that what's missing shows as hatching.
fn grid_for(sensors: [Screened], settings: Settings) -> Grid {
  claim if succeeds { takes_in_everything(result, sensors, settings) }

  times = sensors.flat_map(outer_times)
  (some(earliest), some(latest)) = (times.min(), times.max())
    else fail BadInput { message: why_nothing_is_left(sensors) }

  start = max(earliest, settings.since else earliest)
  end = min(latest, settings.until else latest)
  if start >= end {
    fail BadInput { message: "the readings only cover {clock.period(earliest, latest)}" }
  }

  positions = sensors.map(sensor => sensor.position).sorted()
  (first, last) = (positions[0], positions[positions.size - 1])
  grid.covering(start, end, first, last) else {
    extent = "{road.post(first)} to {road.post(last)}, {clock.period(start, end)},"
    fail BadInput {
      message: "{extent} is too much for one map: choose a part with --from and --to",
    }
  }
}

// There's no report to list the rejections in. A sensor in use that has neither a kept reading nor
// a fault must have lost them all for their counts.
fn why_nothing_is_left(sensors: [Screened]) -> Text {
  if sensors.all(sensor => sensor.interval is none) { return "no sensor has enough readings" }
  "every usable sensor counts over {screening.max_vehicles_per_minute} vehicles a minute"
}

// Times that include the first and the last for which the sensor reported.
fn outer_times(sensor: Screened) -> List<Int> {
  claim if sensor.interval is not none {
    every reading in sensor.readings {
      result.any(time => time <= reading.time) and result.any(time => time > reading.time)
    }
  }

  interval = sensor.interval else return []
  var times = List<Int>()
  for fault in sensor.faults { times += [fault.start, fault.end] }
  if sensor.readings.first() is some(first) { times.push(first.time) }
  if sensor.readings.last() is some(last) { times.push(last.time + interval) }
  times
}
