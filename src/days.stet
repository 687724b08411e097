// Tells, date by date, whether a place jammed, was clear or wasn't watched.
import ./clock { day }
import ./field
import ./grid { Grid }
import ./places { Episode, Place }
import ./road { Gap }
import ./study { Study }
import ./traffic

const min_watched_days = 3

pub type Day = jammed(delay: Int) | clear | unwatched

pub table Kind | description: Str {
  unknown      | "too few to tell"
  one_off      | "one-off"
  occasional   | "occasional"
  recurring    | "recurring"
}

pub data TypicalJam { time_of_day: Int, seconds: Int }

// It has a Day for each of the map's dates.
pub data History { typical: TypicalJam, days: List<Day> }

// The midnight that begins each date that the map covers any of.
pub fn dates(grid: Grid) -> List<Int> { midnights(grid.start, grid.time(grid.columns)) }

fn midnights(start: Int, end: Int) -> List<Int> {
  claim every time: Int {
    result.has(time) == (is_midnight(time) and start < time + 24 * 3600 and time < end)
  }

  first = start.floor_div(day)
  times = List.filled_by(end.ceil_div(day) - first, index => (first + index) * day)
  prove every time: Int {
    if is_midnight(time) and start < time + day and time < end {
      times.get(time.floor_div(day) - first) == time
    }
  }

  times
}

// A jam counts whole on the date when it began. Each date is given by its midnight.
pub fn daily_delays(jams: [Episode]) -> Map<Int, Int> {
  claim are_the_delays(result, jams)

  var delays = Map<Int, Int>()
  for index, jam in jams {
    invariant are_the_delays(delays, jams[..index])

    delays.get_or_insert(jam.start.floor_div(day) * day, 0) += jam.delay
  }

  delays
}

spec fn is_midnight(time: Int) -> Bool { time.floor_mod(24 * 3600) == 0 }

spec fn are_the_delays(delays: Map<Int, Int>, jams: [Episode]) -> Bool {
  every midnight: Int {
    if is_midnight(midnight) {
      delays.has(midnight) == jams.any(jam => began_on(midnight, jam))
        and (delays.get(midnight) else 0)
          == places.cost(jams.filter(jam => began_on(midnight, jam)))
    }
  }
}

spec fn began_on(midnight: Int, jam: Episode) -> Bool { 0 <= jam.start - midnight < 24 * 3600 }

// The columns of the map, from the one that has `start` up to the one that has `end`, in whose
// middle both of the gap's sensors are working.
spec fn watched_columns(study: Study, gap: Gap, start: Int, end: Int) -> Int {
  area = study.field.grid
  first = max((start - area.start).floor_div(30), 0)
  beyond = min((end - area.start).floor_div(30), area.columns)
  range_list(first, beyond).count(column => are_both_working(study, gap, column))
}

spec fn are_both_working(study: Study, gap: Gap, column: Int) -> Bool {
  time = study.field.grid.exact_middle_time(column)
  field.has_working_sensor(study.sensors, time, gap.upstream)
    and field.has_working_sensor(study.sensors, time, gap.downstream)
}

// No blockage is marked on any of the gap's road, at any time of the date.
spec fn is_open_all_day(study: Study, gap: Gap, midnight: Int) -> Bool {
  every blockage in study.blockages {
    every part in blockage.parts {
      max(part.upstream, gap.upstream) >= min(part.downstream, gap.downstream)
        or max(part.start, midnight) >= min(part.end, midnight + 24 * 3600)
    }
  }
}

spec fn is_fair(
  verdict: Day,
  study: Study,
  place: Place,
  typical: TypicalJam,
  midnight: Int,
) -> Bool {
  start = midnight + typical.time_of_day
  match verdict {
    :jammed(delay) => place.jams.any(jam => began_on(midnight, jam))
      and delay == places.cost(place.jams.filter(jam => began_on(midnight, jam)))
    :unwatched => not place.jams.any(jam => began_on(midnight, jam))
    :clear => not place.jams.any(jam => began_on(midnight, jam))
      and 2 * 30 * watched_columns(study, place.gap, start, start + typical.seconds)
        >= typical.seconds
      and is_open_all_day(study, place.gap, midnight)
  }
}

// It's gathered once for a place, so that no date has to search all the jams and blockages.
data Evidence { delays: Map<Int, Int>, blocked: Set<Int>, working: List<Bool> }

pub fn history(study: Study, place: Place) -> History {
  claim result.days.size == dates(study.field.grid).size
  claim every i, midnight in dates(study.field.grid) {
    is_fair(result.days[i], study, place, result.typical, midnight)
  }

  typical = typical_jam(place.jams)
  evidence = Evidence {
    delays: daily_delays(place.jams),
    blocked: blocked_dates(study, place.gap),
    working: both_working(study, place.gap),
  }

  days = dates(study.field.grid).map(midnight => judge(study, place, typical, evidence, midnight))
  History { typical, days }
}

fn judge(
  study: Study,
  place: Place,
  typical: TypicalJam,
  evidence: Evidence,
  midnight: Int,
) -> Day {
  proved require is_midnight(midnight), are_the_delays(evidence.delays, place.jams)
  proved require evidence.blocked.has(midnight) or is_open_all_day(study, place.gap, midnight)
  proved require is_true_to_sensors(evidence.working, study, place.gap)
  claim is_fair(result, study, place, typical, midnight)

  if evidence.delays.get(midnight) is some(delay) { return :jammed(delay) }
  if evidence.blocked.has(midnight) { return :unwatched }

  // Time that's off the map wasn't seen.
  (area, start) = (study.field.grid, midnight + typical.time_of_day)
  first = area.column_at(start).clamp(0, area.columns)
  beyond = area.column_at(start + typical.seconds).clamp(0, area.columns)
  seen = evidence.working[first..beyond].count(is_working => is_working) * grid.cell_seconds
  proof counts_only_watched(evidence.working, study, place.gap, first, beyond)
  if 2 * seen >= typical.seconds { :clear } else { :unwatched }
}

proof fn counts_only_watched(working: [Bool], study: Study, gap: Gap, first: Int, beyond: Int) {
  require is_true_to_sensors(working, study, gap), 0 <= first <= beyond <= working.size
  claim working[first..beyond].count(is_working => is_working)
    <= range_list(first, beyond).count(column => are_both_working(study, gap, column))

  if first < beyond { counts_only_watched(working, study, gap, first, beyond - 1) }
}

fn typical_jam(jams: [Episode]) -> TypicalJam {
  worst = jams
    .group_by(jam => jam.start.floor_div(day))
    .filter_map((_, begun) => begun.max_by(jam => jam.delay))
  TypicalJam {
    time_of_day: lower_median(worst.map(jam => jam.start.floor_mod(day))),
    seconds: lower_median(worst.map(jam => jam.seconds)),
  }
}

fn lower_median(values: [Int]) -> Int { values.sorted()[(values.size - 1) / 2] }

spec fn is_true_to_sensors(working: [Bool], study: Study, gap: Gap) -> Bool {
  working.size == study.field.grid.columns and every column in 0..working.size {
    if working[column] { are_both_working(study, gap, column) }
  }
}

// For each column of the map, whether the sensors at both ends of the gap are working.
fn both_working(study: Study, gap: Gap) -> List<Bool> {
  claim is_true_to_sensors(result, study, gap)

  grid = study.field.grid
  (first, second) = (study.sensor_at(gap.upstream), study.sensor_at(gap.downstream))
  List.filled_by(grid.columns, column => {
    time = grid.middle_time(column)
    traffic.measured(first, time) is not none and traffic.measured(second, time) is not none
  })
}

// A blockage's bounds may take in road and time that aren't marked, so this goes by its parts.
fn blocked_dates(study: Study, gap: Gap) -> Set<Int> {
  claim every midnight: Int {
    if is_midnight(midnight) {
      result.has(midnight) or is_open_all_day(study, gap, midnight)
    }
  }

  var blocked = Set<Int>()
  for blockage in study.blockages {
    for part in blockage.parts {
      if part.upstream < gap.downstream and gap.upstream < part.downstream {
        blocked.extend(midnights(part.start, part.end))
      }
    }
  }

  blocked
}

pub fn History.jammed_days(self) -> Int { @days.count(each => each is :jammed(_)) }

pub fn History.watched_days(self) -> Int { @days.count(each => each is not :unwatched) }

pub fn History.kind(self) -> Kind { kind_of(@jammed_days(), @watched_days()) }

fn kind_of(jammed: Int, watched: Int) -> Kind {
  if watched < min_watched_days { return :unknown }
  if jammed == 1 { return :one_off }
  if 2 * jammed >= watched { :recurring } else { :occasional }
}

// Its position among the dates, and its delay. The earliest wins a tie.
pub fn History.worst_day(self) -> (Size, Int) {
  var jammed = List<(Size, Int)>()
  for index, each in @days {
    if each is :jammed(delay) { jammed.push((index, delay)) }
  }

  jammed.max_by(((_, delay)) => delay) else panic("a place has a jam")
}
