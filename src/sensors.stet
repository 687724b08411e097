// Reads the sensors' readings from CSV.
import csv
import ./clock { Time, hour }
import ./input { BadInput }
import ./road { Direction, Position }

// Speeds are whole tenths of a km/h, so `40 * kmh` is 40 km/h.
pub const kmh = 10
pub type Speed = Int where 0 <= it <= 250 * kmh

// This is more than any road carries in one reading, and less than the error code 32,767.
pub type Count = Int where 0 <= it <= 30_000

// The seconds that one reading covers.
pub type Interval = Int where 1 <= it <= hour

// The vehicles that passed in the interval that begins at `time`, and their mean speed.
pub data Reading { time: Time, speed: Speed?, count: Count }

pub data Sensor {
  name: Text,
  position: Position,
  readings: List<Reading>,   // in order of time
  impossible_rows: Int = 0,  // left out for an error code, such as a speed of -1 or 255
}

pub spec fn in_time_order(readings: [Reading]) -> Bool {
  every j in 0..readings.size {
    every i in 0..j { readings[i].time < readings[j].time }
  }
}

pub spec fn in_road_order(sensors: [Sensor]) -> Bool {
  every i in 1..sensors.size { sensors[i - 1].position < sensors[i].position }
}

data Row { sensor: Text, km: Text, time: Text, speed: F64?, count: Int? }
Row is csv.Csv

// Returns the sensors in the order that traffic passes them. Rows may come in any order.
pub fn parse(text: Str, direction: Direction) -> List<Sensor> {
  claim if succeeds {
    in_road_order(result) and every sensor in result { in_time_order(sensor.readings) }
  }

  var by_name = Map<Text, Sensor>()
  input.each_row<Row>(text, row => add_row(edit by_name, row, direction))
  if by_name.is_empty() { fail BadInput { message: "there are no readings" } }

  var sensors = by_name.values()
  sensors.sort_by(sensor => sensor.position)
  for edit sensor in sensors { sensor.put_in_order() }
  for i in 1..sensors.size { check_apart(sensors[i - 1], sensors[i]) }
  sensors
}

fn add_row(edit by_name: Map<Text, Sensor>, row: Row, direction: Direction) {
  if row.sensor.is_empty() { fail BadInput { message: "the sensor has no name" } }
  position = input.position(row.km, direction)
  time = clock.parse(row.time)
    else fail BadInput { message: "time should look like 2027-01-08 07:30" }

  edit sensor =
    by_name.get_or_insert(row.sensor, Sensor { name: row.sensor, position, readings: [] })
  if sensor.position != position {
    fail BadInput {
      message: "{sensor.name} was at {road.post(sensor.position)} on an earlier line",
    }
  }

  match row.reading(time) {
    some(reading) => sensor.readings.push(reading)
    none => sensor.impossible_rows += 1
  }
}

// Returns none if no road could have produced the row's numbers.
fn Row.reading(self, time: Time) -> Reading? {
  count = try Count.of(try @count)

  // With no vehicle to measure, whatever a sensor gives as the speed is a placeholder.
  if count > 0 and @speed is some(given) {
    speed = try Speed.of(try (given * F64(kmh)).round().to_int())
    return Reading { time, speed, count }
  }

  Reading { time, speed: none, count }
}

fn Sensor.put_in_order(edit self) {
  claim if succeeds { in_time_order(@readings) }

  @readings.sort_by_int(reading => reading.time)
  @readings.dedup()
  for i in 1..@readings.size {
    time = @readings[i].time
    if @readings[i - 1].time == time {
      fail BadInput {
        message: "{@name} has two different readings for {clock.date_and_time(time)}",
      }
    }
  }
}

// Two sensors at one post are usually two lanes or both carriageways, and either would give a
// wrong delay if one were taken for the whole road.
fn check_apart(first: Sensor, second: Sensor) {
  if first.position != second.position { return }
  place = "{first.name} and {second.name} are both at {road.post(first.position)}"
  fail BadInput { message: "{place}: give one carriageway, with its lanes combined" }
}
