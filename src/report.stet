// Puts the findings into words.
import printf
import ./clock
import ./road
import ./screening { Screened }

pub fn text(sensors: [Screened]) -> Text {
  var lines: List<Text> = [sensors.size.with_noun("sensor", "sensors")]
  rejected = sensors.flat_map(rejections)
  if not rejected.is_empty() { lines += ["", "Rejected readings"] }
  for line in rejected { lines.push("   {line}") }
  lines.map(line => "{printf.replace_control_chars(line)}\n").join("")
}

// A line for each reason that some of the sensor's readings weren't used.
pub fn rejections(sensor: Screened) -> List<Text> {
  var reasons =
    sensor.faults.map(fault => "{fault.symptom.description} {period(fault.start, fault.end)}")
  if sensor.interval is none { reasons.push("too few readings") }
  if sensor.impossible_rows > 0 {
    reasons.push(sensor.impossible_rows.with_noun("impossible reading", "impossible readings"))
  }

  reasons.map(reason => "{sensor.name} at {road.post(sensor.position)}: {reason}")
}

// The end has its date only if that's another day.
fn period(start: Int, end: Int) -> Text {
  is_same_day = clock.date(start) == clock.date(end)
  until = if is_same_day { clock.hours_and_minutes(end) } else { clock.date_and_time(end) }
  "{clock.date_and_time(start)} to {until}"
}

expect period(0, 90 * clock.minute) == "1970-01-01 00:00 to 01:30"
expect period(23 * clock.hour, 25 * clock.hour) == "1970-01-01 23:00 to 1970-01-02 01:00"
