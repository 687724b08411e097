// Lays out the page of plain text that `report` and `bottlenecks` both print.
import printf
import ../study { Study }
import ./sensor_labels
import ./summary
import ./warnings

// Puts the heading and the warnings before the lines of a ranking, and the rejections after them.
pub fn with_ranking(study: Study, title: Str, ranking: [Text]) -> Text {
  var lines: List<Text> = [title, summary.extent(study), summary.coverage(study)]
  var below_total = List<Text>()
  for warning in warnings.in_study(study) {
    match warning {
      :long_readings => lines += warning.lines(study)
      :blocked_road => below_total += [""] + warning.lines(study)
    }
  }

  lines.push(summary.total(study))
  lines += below_total
  lines.extend(ranking)

  rejected = study.sensors.flat_map(sensor_labels.rejections)
  if not rejected.is_empty() { lines += ["", "Rejected readings"] }
  for line in rejected { lines.push("   {line}") }
  lines.map(line => "{printf.replace_control_chars(line)}\n").join("")
}
