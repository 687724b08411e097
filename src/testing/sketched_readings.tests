// Writes a file of readings from a sketch. Each line has a sensor's name and post, and then a word
// for each day, with a symbol for each step of time:
//
//   .          free traffic
//   ~ # % @ !  a queue, at 25, 20, 18, 12 or 10 km/h
//   -          the reading before it goes on
//   ?          a lost row
//   0          nothing is counted
//   _          vehicles are counted, with no speed
//   F f        the sensor is frozen, at 12 or 75 km/h
//   S C        only its speed, or only its count, is stuck
import ../clock { day, minute }

pub const header: Text = "sensor,km,time,speed,count\n"

table queue_kmh(symbol: u8) -> Int? {
  '~'  => 25
  '#'  => 20
  '%'  => 18
  '@'  => 12
  '!'  => 10
  else => none
}

// What's added to the speed and the count at a line and a step, so that no sensor looks stuck.
pub fn usual_waver(_line: Int, step: Int) -> (Int, Int) { (step % 3, step % 4) }

// The first word begins at `start`, and a step is `minutes` long. A sensor counts `vehicles` a
// minute, or `queued_vehicles` in a queue if that's given.
pub fn readings_from(
  sketch: Str,
  start: Str = "2027-01-08 07:00",
  minutes: Int = 1,
  free_kmh: Int = 80,
  vehicles: Int = 40,
  queued_vehicles: Int? = none,
  waver: fn(Int, Int) -> (Int, Int) = usual_waver,
) -> Text {
  first_time = clock.parse(start) else panic("that's not a time")
  var text = header
  for index, line in sketch.lines() {
    words = line.words().list()
    for date, word in words[1..] {
      for step, symbol in word.bytes {
        if symbol is '?' | '-' { continue }
        length = minutes * (word.skip(step + 1, "-") - step)

        (extra_kmh, extra_count) = waver(index, step)
        speed = (queue_kmh(symbol) else free_kmh) + extra_kmh
        per_minute = if queue_kmh(symbol) is none {
          vehicles
        } else {
          queued_vehicles else vehicles
        }

        count = length * per_minute + extra_count
        time = clock.date_and_time(first_time + date * day + step * minutes * minute)
        text.add("{words[0]},{time},{sent(symbol, speed, count)}\n")
      }
    }
  }

  text
}

// The speed and the count that a sensor sends, given the true ones.
fn sent(symbol: u8, speed: Int, count: Int) -> Text {
  match symbol {
    '0' => ",0"
    '_' => ",{count}"
    'F' => "12,31"
    'f' => "75,31"
    'S' => "70,{count}"
    'C' => "{speed},55"
    '.' | '~' | '#' | '%' | '@' | '!' => "{speed},{count}"
    else => panic("that's not a symbol")
  }
}
