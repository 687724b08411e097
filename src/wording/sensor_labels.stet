// How every output refers to sensors, and to their rejected readings.
import ../clock
import ../road { Gap }
import ../screening { Screened }
import ../study { Study }

// The names of the gap's upstream and downstream sensors.
pub fn at_ends(study: Study, gap: Gap) -> (Text, Text) {
  (study.sensor_at(gap.upstream).name, study.sensor_at(gap.downstream).name)
}

pub fn name_and_post(sensor: Screened) -> Text { "{sensor.name} at {road.post(sensor.position)}" }

// A line for each reason that some of the sensor's readings weren't used.
pub fn rejections(sensor: Screened) -> List<Text> {
  var reasons = sensor.faults.map(
    fault => "{fault.reason.description()} {clock.period(fault.start, fault.end)}"
  )
  if sensor.interval is none { reasons.push("too few readings") }
  if sensor.impossible_rows > 0 {
    reasons.push(sensor.impossible_rows.with_noun("impossible reading", "impossible readings"))
  }

  reasons.map(reason => "{name_and_post(sensor)}: {reason}")
}
