// The lines under a jam's name, in the report and on its card beside the map.
import ../causes { Site }
import ../clock
import ../grid { Cell }
import ../journeys { Journey }
import ../road
import ../study { Jam, Study }
import ../tails { Leg, Tail }
import ./amounts { km, minutes }
import ./sensor_labels

pub fn describe(study: Study, jam: Jam) -> List<Text> {
  grid = study.field.grid
  period = clock.period(grid.time(jam.region.first_column()), grid.time(jam.region.end_column()))
  summary: List<Text> = ["{period}, up to {km(jam.tail.longest_queue)} long", cause(study, jam)]
  summary + tail_lines(study, jam.tail) + [crossing(study, jam.worst_crossing)]
}

fn cause(study: Study, jam: Jam) -> Text {
  match jam.cause {
    :bottleneck(site) => "Bottleneck {whereabouts(study, site)}"
    :passing_wave(site) => "Began {whereabouts(study, site)}"
    :hidden(head) => "No working sensor close enough beyond {post_of(study, head)}"
    :began_unseen => "A moving jam that began out of sight"
  }
}

fn whereabouts(study: Study, site: Site) -> Text {
  (upstream, downstream) = sensor_labels.at_ends(study, site.gap)
  "near {road.post(site.estimate(study.field.grid))}, between {upstream} and {downstream}"
}

fn tail_lines(study: Study, tail: Tail) -> List<Text> {
  var lines = List<Text>()
  if tail.growth is some(leg) { lines.push("Tail ran upstream {travel(leg)}") }

  time = clock.hours_and_minutes(study.field.grid.time(tail.farthest.column))
  caveat = if tail.leaves_sight { ", and may have gone farther" } else { "" }
  lines.push("Tail reached {post_of(study, tail.farthest)} at {time}{caveat}")

  if tail.retreat is some(leg) { lines.push("Tail drew back {travel(leg)}") }
  lines
}

fn travel(leg: Leg) -> Text {
  "{km(leg.meters)} in {minutes(leg.seconds)}, at {leg.kmh().to_fixed(1)} km/h"
}

fn crossing(study: Study, journey: Journey) -> Text {
  time = clock.hours_and_minutes(study.field.grid.time(journey.points[0].cell().column))
  (distance, duration) = (km(journey.meters()), minutes(journey.seconds()))
  leaves_sight = journey.points.any(point => study.field.at(point.cell()) is none)
  driven = if leaves_sight {
    "at least {distance} and {duration}"
  } else {
    "{distance} in {duration}"
  }

  "Worst crossing: {driven}, joining at {time}"
}

fn post_of(study: Study, cell: Cell) -> Text {
  road.post(study.field.grid.middle_position(cell.row))
}
