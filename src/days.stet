// Tells, date by date, whether a place jammed, was clear or wasn't watched.
import ./clock { day }
import ./field
import ./grid { Grid }
import ./places { Episode, Gap, Place }
import ./study { Study }
import ./traffic

const min_watched_days = 3

pub type Day = jammed(delay: Int) | clear | unwatched

pub table Kind | description: Str {
  unknown      | "too few to tell"
  one_off      | "one-off"
  occasional   | "occasional"
  recurring    | "recurring"
}

pub data TypicalJam { time_of_day: Int, seconds: Int }

// It has a Day for each of the map's dates.
pub data History { typical: TypicalJam, days: List<Day> }

// The midnight that begins each date that the map covers any of.
pub fn dates(grid: Grid) -> List<Int> {
  first = grid.start.floor_div(day)
  List.filled_by(grid.time(grid.columns).ceil_div(day) - first, index => (first + index) * day)
}

// A jam counts whole on the date when it began.
pub fn delay_on(midnight: Int, jams: [Episode]) -> Int? {
  begun = jams.filter(jam => midnight <= jam.start < midnight + day)
  if begun.is_empty() { none } else { places.total_delay(begun) }
}

spec fn began_on(midnight: Int, jam: Episode) -> Bool { 0 <= jam.start - midnight < 24 * 3600 }

// The columns of the map, from the one that has `start` up to the one that has `end`, in whose
// middle both of the gap's sensors are working.
spec fn watched_columns(study: Study, gap: Gap, start: Int, end: Int) -> Int {
  area = study.field.grid
  first = max((start - area.start).floor_div(30), 0)
  beyond = min((end - area.start).floor_div(30), area.columns)
  range_list(first, beyond).count(column => are_both_working(study, gap, column))
}

spec fn are_both_working(study: Study, gap: Gap, column: Int) -> Bool {
  time = study.field.grid.exact_middle_time(column)
  field.has_working_sensor(study.sensors, time, gap.upstream)
    and field.has_working_sensor(study.sensors, time, gap.downstream)
}

// No blockage is marked on any of the gap's road, at any time of the date.
spec fn is_open_all_day(study: Study, gap: Gap, midnight: Int) -> Bool {
  every blockage in study.blockages {
    every part in blockage.parts {
      max(part.upstream, gap.upstream) >= min(part.downstream, gap.downstream)
        or max(part.start, midnight) >= min(part.end, midnight + 24 * 3600)
    }
  }
}

spec fn is_fair(
  verdict: Day,
  study: Study,
  place: Place,
  typical: TypicalJam,
  midnight: Int,
) -> Bool {
  start = midnight + typical.time_of_day
  match verdict {
    :jammed(delay) => place.jams.any(jam => began_on(midnight, jam))
      and delay == places.cost(place.jams.filter(jam => began_on(midnight, jam)))
    :unwatched => not place.jams.any(jam => began_on(midnight, jam))
    :clear => not place.jams.any(jam => began_on(midnight, jam))
      and 2 * 30 * watched_columns(study, place.gap, start, start + typical.seconds)
        >= typical.seconds
      and is_open_all_day(study, place.gap, midnight)
  }
}

pub fn history(study: Study, place: Place) -> History {
  claim result.days.size == dates(study.field.grid).size
  claim every i, midnight in dates(study.field.grid) {
    is_fair(result.days[i], study, place, result.typical, midnight)
  }

  typical = typical_jam(place.jams)
  working = both_working(study, place.gap)
  days = dates(study.field.grid).map(midnight => judge(study, place, typical, working, midnight))
  History { typical, days }
}

fn judge(study: Study, place: Place, typical: TypicalJam, working: [Bool], midnight: Int) -> Day {
  proved require is_true_to_sensors(working, study, place.gap)
  claim is_fair(result, study, place, typical, midnight)

  if delay_on(midnight, place.jams) is some(delay) { return :jammed(delay) }
  if is_blocked(study, place.gap, midnight) { return :unwatched }

  // Time that's off the map wasn't seen.
  (area, start) = (study.field.grid, midnight + typical.time_of_day)
  first = area.column_at(start).clamp(0, area.columns)
  beyond = area.column_at(start + typical.seconds).clamp(0, area.columns)
  seen = working[first..beyond].count(is_working => is_working) * grid.cell_seconds
  proof counts_only_watched(working, study, place.gap, first, beyond)
  if 2 * seen >= typical.seconds { :clear } else { :unwatched }
}

proof fn counts_only_watched(working: [Bool], study: Study, gap: Gap, first: Int, beyond: Int) {
  require is_true_to_sensors(working, study, gap), 0 <= first <= beyond <= working.size
  claim working[first..beyond].count(is_working => is_working)
    <= range_list(first, beyond).count(column => are_both_working(study, gap, column))

  if first < beyond { counts_only_watched(working, study, gap, first, beyond - 1) }
}

fn typical_jam(jams: [Episode]) -> TypicalJam {
  worst = jams
    .group_by(jam => jam.start.floor_div(day))
    .filter_map((_, begun) => begun.max_by(jam => jam.delay))
  TypicalJam {
    time_of_day: lower_median(worst.map(jam => jam.start.floor_mod(day))),
    seconds: lower_median(worst.map(jam => jam.seconds)),
  }
}

fn lower_median(values: [Int]) -> Int { values.sorted()[(values.size - 1) / 2] }

spec fn is_true_to_sensors(working: [Bool], study: Study, gap: Gap) -> Bool {
  working.size == study.field.grid.columns and every column in 0..working.size {
    if working[column] { are_both_working(study, gap, column) }
  }
}

// For each column of the map, whether the sensors at both ends of the gap are working.
fn both_working(study: Study, gap: Gap) -> List<Bool> {
  claim is_true_to_sensors(result, study, gap)

  grid = study.field.grid
  (first, second) = (study.sensor_at(gap.upstream), study.sensor_at(gap.downstream))
  List.filled_by(grid.columns, column => {
    time = grid.middle_time(column)
    traffic.measured(first, time) is not none and traffic.measured(second, time) is not none
  })
}

// A blockage's bounds may take in road and time that aren't marked, so this goes by its parts.
fn is_blocked(study: Study, gap: Gap, midnight: Int) -> Bool {
  study.blockages.any(
    blockage => blockage.parts.any(
      part => part.upstream < gap.downstream
        and gap.upstream < part.downstream
        and part.start < midnight + day
        and midnight < part.end
    )
  )
}

pub fn History.jammed_days(self) -> Int { @days.count(each => each is :jammed(_)) }

pub fn History.watched_days(self) -> Int { @days.count(each => each is not :unwatched) }

pub fn History.kind(self) -> Kind { kind_of(@jammed_days(), @watched_days()) }

fn kind_of(jammed: Int, watched: Int) -> Kind {
  if watched < min_watched_days { return :unknown }
  if jammed == 1 { return :one_off }
  if 2 * jammed >= watched { :recurring } else { :occasional }
}

// Its position among the dates, and its delay. The earliest wins a tie.
pub fn History.worst_day(self) -> (Size, Int) {
  var jammed = List<(Size, Int)>()
  for index, each in @days {
    if each is :jammed(delay) { jammed.push((index, delay)) }
  }

  jammed.max_by(((_, delay)) => delay) else panic("a place has a jam")
}
