// The state of traffic at one place and time, and what one sensor says of it.
import ./clock { hour }
import ./screening { Screened }
import ./sensors { Interval, Reading, Speed, in_time_order }

pub type Flow = u32  // vehicles per hour, in all lanes

pub data Traffic { speed: Speed, flow: Flow }

// A sensor still counts as working this long either side of a reading, so that losing one short
// reading doesn't leave a hole in the map.
const grace_seconds = 60

fn rounded(speed: F64, flow: F64) -> Traffic {
  Traffic {
    speed: speed.round().to_int() else panic("a mean of speeds is finite"),
    flow: Flow(flow.round().to_int() else panic("a mean of flows is finite")),
  }
}

// The traffic that's `share` of the way from this to `other`.
pub fn Traffic.toward(self, other: Traffic, share: F64) -> Traffic {
  require 0.0 <= share <= 1.0

  rounded(
    F64(@speed) + share * (F64(other.speed) - F64(@speed)),
    F64(@flow) + share * (F64(other.flow) - F64(@flow)),
  )
}

// The sensor's readings around `time`, averaged, or none if it isn't working then.
pub fn measured(sensor: Screened, time: Int) -> Traffic? {
  claim (result is not none) == sensor.is_working(time)

  interval = try sensor.interval

  // A reading's weight is greatest if `time` is in its middle, and falls to zero at `radius`.
  centered = time - interval / 2
  radius = interval + grace_seconds
  nearby = starting_between(sensor.readings, centered - radius, centered + radius)
  if not nearby.any(reading => shows_working(reading, interval, time)) { return none }

  // A reading with no speed still has a count, so the two have their own weights.
  var speeds = 0.0, speed_weight = 0.0, counts = 0.0, count_weight = 0.0
  for reading in nearby {
    weight = F64(radius - (reading.time - centered).abs())
    counts += weight * F64(reading.count)
    count_weight += weight
    if reading.speed is some(speed) {
      speeds += weight * F64(speed)
      speed_weight += weight
    }
  }

  rounded(speeds / speed_weight, counts / count_weight * F64(hour) / F64(interval))
}

fn shows_working(reading: Reading, interval: Interval, time: Int) -> Bool {
  reading.speed is not none
    and reading.time - grace_seconds <= time < reading.time + interval + grace_seconds
}

fn starting_between(readings: [Reading], after: Int, before: Int) -> [Reading] {
  proved require in_time_order(readings)
  claim every reading in result { readings.has(reading) }
  claim every reading in readings {
    if after < reading.time < before { result.has(reading) }
  }

  later = readings[readings.partition_point(reading => reading.time <= after)..]
  later[..later.find_where(reading => reading.time >= before) else later.size]
}
