// How every output writes a delay, a duration or a distance.
import ../clock { hour, minute }
import ../study { Study }

pub fn vehicle_hours(delay: Int) -> Text {
  if delay < 10 * hour { return "{hours_to_a_tenth(delay)} vehicle-hours" }
  "{((delay + hour / 2) / hour).with_commas()} vehicle-hours"
}

pub fn hours_to_a_tenth(delay: Int) -> Text { (F64(delay) / F64(hour)).to_fixed(1) }

pub fn minutes(seconds: Int) -> Text {
  if seconds < 2 * minute { "{seconds} s" } else { "{(seconds + minute / 2) / minute} min" }
}

pub fn km(meters: Int) -> Text { "{(F64(meters) / 1000.0).to_fixed(1)} km" }

pub fn delay_and_share(study: Study, delay: Int) -> Text {
  share = percent(delay, study.jams.sum(jam => jam.region.delay))
  "{vehicle_hours(delay)}, {share}% of the delay"
}

// A jam may have no delay, if it's barely slow and nearly empty.
fn percent(part: Int, whole: Int) -> Int {
  if whole == 0 { 0 } else { (200 * part + whole) / (2 * whole) }
}

expect [percent(1, 200), percent(1, 201), percent(5, 200), percent(7, 7)] == [1, 0, 3, 100]
expect percent(0, 0) == 0
