// Tells a count that no road could carry, which must be a sensor's error code.
part of screening

pub const max_vehicles_per_minute = 500

// The rule as the claims state it. It's kept apart from the code, which it checks.
spec fn counts_too_many(reading: Reading, interval: Interval?) -> Bool {
  interval is some(seconds) and 60 * reading.count > 500 * seconds
}

fn has_error_code(reading: Reading, interval: Interval?) -> Bool {
  interval is some(seconds) and reading.count * minute > max_vehicles_per_minute * seconds
}
