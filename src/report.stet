// Puts the findings into words.
import printf
import ./blockages { Area }
import ./clock { minute }
import ./naming
import ./study { Study }
import ./wording/amounts
import ./wording/jam_details
import ./wording/sensor_labels
import ./wording/summary

pub fn text(study: Study, title: Str) -> Text {
  var lines = List<Text>()
  for index, jam in study.jams {
    lines += [
      "",
      "{index + 1}. {naming.jam_name(study, jam)}: {amounts.vehicle_hours(jam.region.delay)}",
    ]
    for line in jam_details.describe(study, jam) { lines.push("   {line}") }
  }

  around(lines, study, title)
}

// Puts the heading and the warnings before the lines of a ranking, and the rejections after them.
pub fn around(ranking: [Text], study: Study, title: Str) -> Text {
  var lines: List<Text> = [title, summary.extent(study), summary.coverage(study)]
  if interval_warning(study) is some(warning) { lines.push(warning) }
  lines.push(summary.total(study))

  if not study.blockages.is_empty() { lines += [""] + blockage_lines(study) }
  lines.extend(ranking)

  rejected = study.sensors.flat_map(sensor_labels.rejections)
  if not rejected.is_empty() { lines += ["", "Rejected readings"] }
  for line in rejected { lines.push("   {line}") }
  lines.map(line => "{printf.replace_control_chars(line)}\n").join("")
}

// The report's warnings alone, for an output that has no room for them.
pub fn warnings(study: Study) -> List<Text> {
  var lines = List<Text>()
  if interval_warning(study) is some(warning) { lines.push(warning) }
  if not study.blockages.is_empty() { lines += blockage_lines(study) }
  lines.map(line => printf.replace_control_chars(line))
}

fn blockage_lines(study: Study) -> List<Text> {
  heading: List<Text> = ["Road blocked or sensors down, so delay may be missing"]
  heading + study.blockages.map(blockage => "   {where_and_when(study, blockage.bounds)}")
}

pub fn interval_warning(study: Study) -> Text? {
  if not study.sensors.any(sensor => sensor.interval is some(seconds) and seconds > 10 * minute) {
    return none
  }

  "Readings over 10 minutes long can hide delay and show false bottlenecks"
}

pub fn blockage_warning(study: Study) -> Text? {
  if study.blockages.is_empty() { return none }
  "{study.blockages.size.with_noun("blockage", "blockages")}, so delay may be missing"
}

fn where_and_when(study: Study, area: Area) -> Text {
  ends =
    [area.upstream, area.downstream].map(end => sensor_labels.name_and_post(study.sensor_at(end)))
  "{ends.join(" to ")}: {clock.period(area.start, area.end)}"
}
