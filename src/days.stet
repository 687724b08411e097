// Tells, date by date, whether a place jammed, was clear or wasn't watched.
import ./clock { day }
import ./grid { Grid }
import ./places { Episode, Gap, Place }
import ./study { Study }
import ./traffic

const min_watched_days = 3

pub type Day = jammed(delay: Int) | clear | unwatched

pub table Kind | description: Str {
  unknown      | "too few to tell"
  one_off      | "one-off"
  occasional   | "occasional"
  recurring    | "recurring"
}

pub data TypicalJam { time_of_day: Int, seconds: Int }

// It has a Day for each of the map's dates.
pub data History { typical: TypicalJam, days: List<Day> }

// The midnight that begins each date that the map covers any of.
pub fn dates(grid: Grid) -> List<Int> {
  first = grid.start.floor_div(day)
  List.filled_by(grid.time(grid.columns).ceil_div(day) - first, index => (first + index) * day)
}

// A jam counts whole on the date when it began.
pub fn delay_on(midnight: Int, jams: [Episode]) -> Int? {
  begun = jams.filter(jam => midnight <= jam.start < midnight + day)
  if begun.is_empty() { none } else { places.total_delay(begun) }
}

pub fn history(study: Study, place: Place) -> History {
  grid = study.field.grid
  typical = typical_jam(place.jams)
  working = both_working(study, place.gap)
  days = dates(grid).map(midnight => {
    if delay_on(midnight, place.jams) is some(delay) { return Day.jammed(delay) }
    seen = seconds_seen(grid, working, midnight + typical.time_of_day, typical.seconds)
    if 2 * seen >= typical.seconds and not is_blocked(study, place.gap, midnight) {
      Day.clear
    } else {
      Day.unwatched
    }
  })

  History { typical, days }
}

fn typical_jam(jams: [Episode]) -> TypicalJam {
  worst = jams
    .group_by(jam => jam.start.floor_div(day))
    .filter_map((_, begun) => begun.max_by(jam => jam.delay))
  TypicalJam {
    time_of_day: lower_median(worst.map(jam => jam.start.floor_mod(day))),
    seconds: lower_median(worst.map(jam => jam.seconds)),
  }
}

fn lower_median(values: [Int]) -> Int { values.sorted()[(values.size - 1) / 2] }

// For each column of the map, whether the sensors at both ends of the gap are working.
fn both_working(study: Study, gap: Gap) -> List<Bool> {
  grid = study.field.grid
  (first, second) = (study.sensor_at(gap.upstream), study.sensor_at(gap.downstream))
  List.filled_by(grid.columns, column => {
    time = grid.middle_time(column)
    traffic.measured(first, time) is not none and traffic.measured(second, time) is not none
  })
}

// Time that's off the map wasn't seen.
fn seconds_seen(area: Grid, working: [Bool], start: Int, seconds: Int) -> Int {
  first = area.column_at(start).clamp(0, area.columns)
  beyond = area.column_at(start + seconds).clamp(0, area.columns)
  working[first..beyond].count(is_working => is_working) * grid.cell_seconds
}

// A blockage's bounds may take in road and time that aren't marked, so this goes by its parts.
fn is_blocked(study: Study, gap: Gap, midnight: Int) -> Bool {
  study.blockages.any(
    blockage => blockage.parts.any(
      part => part.upstream < gap.downstream
        and gap.upstream < part.downstream
        and part.start < midnight + day
        and midnight < part.end
    )
  )
}

pub fn Day.delay(self) -> Int? {
  if self is :jammed(delay) { delay } else { none }
}

pub fn History.jammed_days(self) -> Int { @days.count(each => each is :jammed(_)) }

pub fn History.watched_days(self) -> Int { @days.count(each => each is not :unwatched) }

pub fn History.kind(self) -> Kind { kind_of(@jammed_days(), @watched_days()) }

fn kind_of(jammed: Int, watched: Int) -> Kind {
  if watched < min_watched_days { return :unknown }
  if jammed == 1 { return :one_off }
  if 2 * jammed >= watched { :recurring } else { :occasional }
}

// Its position among the dates, and its delay. The earliest wins a tie.
pub fn History.worst_day(self) -> (Size, Int) {
  var jammed = List<(Size, Int)>()
  for index, each in @days {
    if each is :jammed(delay) { jammed.push((index, delay)) }
  }

  jammed.max_by(((_, delay)) => delay) else panic("a place has a jam")
}
