// Roads that were watched for a while on each of several days, from Monday 2027-01-04.
import ../clock { day, hour, minute }

// `0` is a reading that counts nothing, and `?` one that's lost.
table speed_of(symbol: u8) -> Int? {
  '.'  => 85
  '~'  => 25
  '#'  => 20
  '%'  => 18
  '@'  => 12
  '!'  => 10
  else => none
}

// Each sensor has its name and post, and then a word for each day, with a symbol for each reading.
// The readings are `minutes` long, and the first is at `start` each day.
pub fn readings(sensors: Str, minutes: Int = 5, start: Int = 7 * hour) -> Text {
  monday = clock.parse("2027-01-04 00:00") else panic("that's a time")
  var text = "sensor,km,time,speed,count\n"
  for line in sensors.lines() {
    words = line.words().list()
    for date, word in words[1..] {
      for i, symbol in word.bytes {
        time = clock.date_and_time(monday + date * day + start + i * minutes * minute)
        if symbol == '0' { text.add("{words[0]},{time},,0\n") }
        speed = speed_of(symbol) else continue
        per_minute = if symbol == '.' { 60 } else { 50 }
        text.add("{words[0]},{time},{speed + i % 3},{minutes * per_minute + i % 4}\n")
      }
    }
  }

  text
}

pub const queue_and_crash = """
  A,0   .......... .......... ..@@@@@@.. .......... ..........
  B,0.8 .......... .......... ..@@@@@@.. .......... ..........
  C,1.6 ..####.... .#####.... .......... .....%%%%. ...#####..
  D,2.4 ..####.... .#####.... .......... ##...%%%%. ...#####..
  E,3.2 .......... .......... .......... .......... ..........
  """

pub const outages = """
  A,0   ........ ........ ........ ........ ???????? ........
  B,0.8 ..####.. ..#####. ........ ..####.. ???????? ........
  C,1.6 ..####.. ..#####. ........ ..####.. ???????? ........
  D,2.4 ........ ???????? ...~~... ???????? ???????? ........
  E,3.2 ........ ........ ........ ???????? ???????? ........
  F,4   ........ ........ ........ ........ ???????? ........
  """

pub const twins = """
  A,3.2 ....... ....... ....... ....... .......
  B,2.4 ....... ..###.. ....... ..###.. .......
  C,1.6 ....... ....... ....... ....... .......
  D,0.8 ..###.. ....... ..###.. ....... .......
  E,0   ....... ....... ....... ....... ???????
  """

pub const wave_and_midnight = """
  A,0   .............!!!!.........................
  B,0.8 ..........!!!!............................
  C,1.6 .......!!!!.............##############....
  D,2.4 ...!!!!.................##############....
  E,3.2 ..........................................
  """

pub const closure = """
  A,0   .......... .......... .......... .......... ..........
  B,0.8 .####..... .......00. .......... .......... ..........
  C,1.6 .......... .......00. .......... .......... ..........
  """

pub const quiet = """
  A,0   ... ...
  B,0.8 ... ...
  """
