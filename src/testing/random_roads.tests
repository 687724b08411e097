// Draws short roads that have a queue, wide gaps and broken sensors, so that jams meet hatching.
import random
import ../road { Direction }
import ../sensors { Reading, Sensor }

pub const minutes = 40

pub table Outage | symbol: Str {
  lost           | "?"
  dead           | "0"
  frozen         | "F"
}

// A sensor that's out for the minutes `out.0..out.1`, and in a queue for `queued.0..queued.1`.
pub data Station { position: Int, outage: Outage, out: (Int, Int), queued: (Int, Int) }

pub fn draw(seed: u64) -> List<Station> {
  var rng = random.new(seed), stations = List<Station>(), position = 0
  (head, queue_start, queue_minutes) = (1 + rng.below(4), rng.below(10), 3 + rng.below(25))
  for index in 0..6 {
    out_start = rng.below(minutes - 20)
    out_minutes = if rng.below(3) == 0 { 15 + rng.below(6) } else { 0 }
    arrival = queue_start + 3 * (head - index)
    stations.push(Station {
      position,
      outage: Outage.all[rng.below(3)],
      out: (out_start, out_start + out_minutes),
      queued: if index <= head { (arrival, arrival + queue_minutes) } else { (0, 0) },
    })

    // Multiples of 50 m often put a cell's middle exactly at the reach.
    position += 50 * (2 + rng.below(28))
  }

  stations
}

pub fn Station.is_out(self, minute: Int) -> Bool { @out.0 <= minute < @out.1 }

fn Station.is_queued(self, minute: Int) -> Bool { @queued.0 <= minute < @queued.1 }

// What the station sends, if it repeats `frozen_speed` while it's frozen.
pub fn Station.sensor(self, frozen_speed: Int = 55) -> Sensor {
  var readings = List<Reading>()
  for minute in 0..minutes {
    time = 60 * minute
    speed = if @is_queued(minute) { 120 } else { 750 }
    if not @is_out(minute) {
      readings.push(Reading { time, speed: speed + minute % 2, count: 50 + minute % 2 })
      continue
    }

    match @outage {
      :lost => {}
      :dead => readings.push(Reading { time, speed: none, count: 0 })
      :frozen => readings.push(Reading { time, speed: frozen_speed, count: 9 })
    }
  }

  Sensor { name: "S{@position}", position: @position, readings }
}

// The stations as a sketch for `readings_from`. Traffic enters at K10, whichever way the posts run.
pub fn sketch_of(stations: [Station], direction: Direction) -> Text {
  var sketch = ""
  for station in stations {
    post = 10_000 + if direction is :increasing { station.position } else { -station.position }
    sketch.add("S{station.position},{F64(post) / 1000.0} ")
    for minute in 0..minutes { sketch.add(station.symbol(minute)) }
    sketch.add("\n")
  }

  sketch
}

fn Station.symbol(self, minute: Int) -> Str {
  if @is_out(minute) { @outage.symbol } else if @is_queued(minute) { "@" } else { "." }
}
