// Puts the findings into words.
import printf
import ./blockages { Area }
import ./causes { Site }
import ./clock { hour, minute }
import ./grid { Cell }
import ./journeys { Journey }
import ./naming
import ./road
import ./screening { Screened }
import ./study { Jam, Study }
import ./tails { Leg, Tail }

pub fn text(study: Study, title: Str) -> Text {
  var lines = List<Text>()
  for index, jam in study.jams {
    lines += ["", "{index + 1}. {naming.jam_name(study, jam)}: {vehicle_hours(jam.region.delay)}"]
    for line in details(study, jam) { lines.push("   {line}") }
  }

  around(lines, study, title)
}

// Puts the heading and the warnings before the lines of a ranking, and the rejections after them.
pub fn around(ranking: [Text], study: Study, title: Str) -> Text {
  var lines: List<Text> = [title, extent(study), coverage(study)]
  if interval_warning(study) is some(warning) { lines.push(warning) }
  lines.push(total(study))

  if not study.blockages.is_empty() { lines += [""] + blockage_lines(study) }
  lines.extend(ranking)

  rejected = study.sensors.flat_map(rejections)
  if not rejected.is_empty() { lines += ["", "Rejected readings"] }
  for line in rejected { lines.push("   {line}") }
  lines.map(line => "{printf.replace_control_chars(line)}\n").join("")
}

// The report's warnings alone, for an output that has no room for them.
pub fn warnings(study: Study) -> List<Text> {
  var lines = List<Text>()
  if interval_warning(study) is some(warning) { lines.push(warning) }
  if not study.blockages.is_empty() { lines += blockage_lines(study) }
  lines.map(line => printf.replace_control_chars(line))
}

fn blockage_lines(study: Study) -> List<Text> {
  heading: List<Text> = ["Road blocked or sensors down, so delay may be missing"]
  heading + study.blockages.map(blockage => "   {where_and_when(study, blockage.bounds)}")
}

pub fn extent(study: Study) -> Text {
  grid = study.field.grid
  period = clock.period(grid.start, grid.time(grid.columns))
  end = road.last_posted(grid.origin, grid.position(grid.rows))
  "{road.post(grid.origin)} to {road.post(end)}, {period}"
}

pub fn coverage(study: Study) -> Text {
  grid = study.field.grid
  hatched = study.field.columns.sum(column => column.rows.count(cell => cell is none))

  // Rounding up keeps 0% for a map with no hatching at all.
  percent = (100 * hatched).ceil_div(grid.columns * grid.rows)
  sensors = study.sensors.size.with_noun("sensor", "sensors")
  "{sensors}, with {percent}% of the map too far from a working one"
}

pub fn interval_warning(study: Study) -> Text? {
  if not study.sensors.any(sensor => sensor.interval is some(seconds) and seconds > 10 * minute) {
    return none
  }

  "Readings over 10 minutes long can hide delay and show false bottlenecks"
}

pub fn blockage_warning(study: Study) -> Text? {
  if study.blockages.is_empty() { return none }
  "{study.blockages.size.with_noun("blockage", "blockages")}, so delay may be missing"
}

pub fn total(study: Study) -> Text {
  if study.jams.is_empty() { return "No jams were seen" }
  delay = vehicle_hours(study.jams.sum(jam => jam.region.delay))
  "{study.jams.size.with_noun("jam", "jams")} cost {delay}"
}

fn where_and_when(study: Study, area: Area) -> Text {
  ends = study.sensors.filter_map(
    sensor => if sensor.position == area.upstream or sensor.position == area.downstream {
      name_and_post(sensor)
    } else {
      none
    }
  )
  "{ends.join(" to ")}: {clock.period(area.start, area.end)}"
}

pub fn vehicle_hours(delay: Int) -> Text {
  if delay < 10 * hour { return "{hours_to_a_tenth(delay)} vehicle-hours" }
  "{((delay + hour / 2) / hour).with_commas()} vehicle-hours"
}

pub fn hours_to_a_tenth(delay: Int) -> Text { (F64(delay) / F64(hour)).to_fixed(1) }

fn post_of(study: Study, cell: Cell) -> Text {
  road.post(study.field.grid.middle_position(cell.row))
}

pub fn details(study: Study, jam: Jam) -> List<Text> {
  grid = study.field.grid
  period = clock.period(grid.time(jam.region.first_column()), grid.time(jam.region.end_column()))
  summary: List<Text> = ["{period}, up to {km(jam.tail.longest_queue)} long", cause(study, jam)]
  summary + tail_lines(study, jam.tail) + [crossing(study, jam.worst_crossing)]
}

fn cause(study: Study, jam: Jam) -> Text {
  match jam.cause {
    :bottleneck(site) => "Bottleneck {whereabouts(study, site)}"
    :passing_wave(site) => "Began {whereabouts(study, site)}"
    :hidden(head) => "No working sensor close enough beyond {post_of(study, head)}"
    :began_unseen => "A moving jam that began out of sight"
  }
}

fn whereabouts(study: Study, site: Site) -> Text {
  sensors = study.sensors.filter_map(
    sensor => if sensor.position == site.gap.upstream or sensor.position == site.gap.downstream {
      sensor.name
    } else {
      none
    }
  )
  "near {road.post(site.estimate(study.field.grid))}, between {sensors.join(" and ")}"
}

fn tail_lines(study: Study, tail: Tail) -> List<Text> {
  var lines = List<Text>()
  if tail.growth is some(leg) { lines.push("Tail ran upstream {travel(leg)}") }

  time = clock.hours_and_minutes(study.field.grid.time(tail.farthest.column))
  caveat = if tail.leaves_sight { ", and may have gone farther" } else { "" }
  lines.push("Tail reached {post_of(study, tail.farthest)} at {time}{caveat}")

  if tail.retreat is some(leg) { lines.push("Tail drew back {travel(leg)}") }
  lines
}

fn travel(leg: Leg) -> Text {
  "{km(leg.meters)} in {minutes(leg.seconds)}, at {leg.kmh().to_fixed(1)} km/h"
}

fn crossing(study: Study, journey: Journey) -> Text {
  time = clock.hours_and_minutes(study.field.grid.time(journey.points[0].cell().column))
  (distance, duration) = (km(journey.meters()), minutes(journey.seconds()))
  leaves_sight = journey.points.any(point => study.field.at(point.cell()) is none)
  driven = if leaves_sight {
    "at least {distance} and {duration}"
  } else {
    "{distance} in {duration}"
  }

  "Worst crossing: {driven}, joining at {time}"
}

fn km(meters: Int) -> Text { "{(F64(meters) / 1000.0).to_fixed(1)} km" }

pub fn minutes(seconds: Int) -> Text {
  if seconds < 2 * minute { "{seconds} s" } else { "{(seconds + minute / 2) / minute} min" }
}

// A line for each reason that some of the sensor's readings weren't used.
pub fn rejections(sensor: Screened) -> List<Text> {
  var reasons = sensor.faults.map(
    fault => "{fault.reason.description()} {clock.period(fault.start, fault.end)}"
  )
  if sensor.interval is none { reasons.push("too few readings") }
  if sensor.impossible_rows > 0 {
    reasons.push(sensor.impossible_rows.with_noun("impossible reading", "impossible readings"))
  }

  reasons.map(reason => "{name_and_post(sensor)}: {reason}")
}

fn name_and_post(sensor: Screened) -> Text { "{sensor.name} at {road.post(sensor.position)}" }
