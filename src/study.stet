// Runs the whole analysis, from readings to findings.
import ./causes { Cause, Site }
import ./interchanges { Interchange }
import ./clock { Time }
import ./field { Field }
import ./grid { Cell, Grid }
import ./input { BadInput }
import ./journeys { Journey }
import ./regions { Region, Thresholds }
import ./road
import ./screening { Screened }
import ./sensors { Sensor, Speed, in_time_order }
import ./tails { Tail }

pub data Settings {
  thresholds: Thresholds,
  reach: Int,  // meters from a working sensor, beyond which the map is hatched
  since: Time? = none,
  until: Time? = none,
}

pub data Jam { region: Region, cause: Cause, tail: Tail, worst_crossing: Journey }

pub data Study {
  settings: Settings,
  sensors: List<Screened>,
  interchanges: List<Interchange>,
  field: Field,
  jams: List<Jam>,  // with the worst first
}

pub fn analyze(raw: [Sensor], interchanges: [Interchange], settings: Settings) -> Study {
  proved require every sensor in raw { in_time_order(sensor.readings) }

  // All the readings are screened, since a short period may not show that a sensor is stuck.
  screened = raw.map(screening.screen)
  speeds = field.fill(screened, grid_for(screened, settings), settings.reach)
  jams = find_jams(speeds, settings.thresholds)
  Study { settings, sensors: screened, interchanges, field: speeds, jams }
}

fn find_jams(speeds: Field, thresholds: Thresholds) -> List<Jam> {
  // No cell is counted twice, and only slow cells are counted.
  claim every cell: Cell {
    result.sum(jam => regions.occurrences(cell, jam.region.cells))
      <= if regions.is_slow(speeds, thresholds, cell) { 1 } else { 0 }
  }

  claim every rank in 1..result.size { result[rank - 1].region.delay >= result[rank].region.delay }
  claim every jam in result {
    if jam.cause.site() is some(site) { causes.is_in_sight(speeds, site) }
  }

  ranked = regions.ranked_jams(speeds, thresholds)
  jams = ranked.map(region => examine(speeds, thresholds.free, region))
  prove every cell: Cell {
    jams.sum(jam => regions.occurrences(cell, jam.region.cells))
      == ranked.sum(region => regions.occurrences(cell, region.cells))
  }

  jams
}

fn examine(speeds: Field, free: Speed, region: Region) -> Jam {
  claim identical(result.region, region)

  Jam {
    region,
    cause: causes.find(speeds, region),
    tail: tails.trace(speeds, region),
    worst_crossing: journeys.worst_crossing(speeds, free, region),
  }
}

// Only an interchange between the site's two sensors can be what's holding traffic up.
pub fn Study.interchange_at(self, site: Site) -> Interchange? {
  claim if result is some(found) { site.upstream <= found.position <= site.downstream }

  estimate = @field.grid.middle_position(site.cell.row)
  @interchanges
    .filter(interchange => site.upstream <= interchange.position <= site.downstream)
    .min_by(interchange => (interchange.position - estimate).abs())
}

// The map takes in stuck sensors too, so that what's missing shows as hatching.
fn grid_for(sensors: [Screened], settings: Settings) -> Grid {
  times = sensors.flat_map(outer_times)
  (some(earliest), some(latest)) = (times.min(), times.max())
    else fail BadInput { message: "no sensor has enough readings" }

  start = max(earliest, settings.since else earliest)
  end = min(latest, settings.until else latest)
  if start >= end {
    fail BadInput { message: "the readings only cover {clock.period(earliest, latest)}" }
  }

  positions = sensors.map(sensor => sensor.position).sorted()
  (first, last) = (positions[0], positions[positions.size - 1])
  grid.covering(start, end, first, last) else {
    extent = "{road.post(first)} to {road.post(last)}, {clock.period(start, end)},"
    fail BadInput {
      message: "{extent} is too much for one map: choose a part with --from and --to",
    }
  }
}

// Times that include the first and the last for which the sensor reported.
fn outer_times(sensor: Screened) -> List<Int> {
  interval = sensor.interval else return []
  var times = List<Int>()
  for fault in sensor.faults { times += [fault.start, fault.end] }
  if sensor.readings.first() is some(first) { times.push(first.time) }
  if sensor.readings.last() is some(last) { times.push(last.time + interval) }
  times
}
